// Spreads amounts through processes that are joined by links. A link says how much of its target
// each unit of its source brings with it. Folding spreads demand from customers to their suppliers,
// and the totals spread emissions the other way.
import graph
import ./loops { Loop }
import ./model { Model }
import ./recipes { Term }

pub data BadLoop { process: Text, reason: loops.Unsolvable }

pub BadLoop is Shown {
  fn text(self) -> Text { "the loop through {@process} {@reason.message}" }
}

// A block is a loop, or a process that isn't in one. Links between blocks lead to lower numbers.
pub type Network {
  links: List<List<Term>>,
  blocks: graph.Components,
  solvers: List<Loop?>,
  // These are all zero and false between calls. They're kept so that a call only costs as much as
  // the part that it reaches.
  arriving: List<F64>,
  is_waiting: List<Bool>,
}

// `links` has a list for each of the model's processes.
pub fn Network.new(source: Model, take links: List<List<Term>>) -> Network fails BadLoop {
  blocks = loops.graph_of(links).strongly_connected_components()

  var solvers = List<Loop?>()
  for block in 0..blocks.count {
    members = blocks.members(block)
    inner = loops.links_among(members, links)
    if inner.all(outgoing => outgoing.is_empty()) {
      solvers.push(none)
    } else {
      solvers.push(Loop.new(inner) catch refusal {
        blamed = members[refusal.member else (members.size - 1)]
        fail BadLoop { process: source.processes[blamed].id, reason: refusal.reason }
      })
    }
  }

  arriving = List.filled(links.size, 0.0)
  is_waiting = List.filled(blocks.count, false)
  Network { links, blocks, solvers, arriving, is_waiting }
}

// Returns the total at each process that the seeds reach, unless it's zero. No seed may be
// negative.
pub fn Network.spread(edit self, seeds: [Term]) -> List<Term> {
  var totals = List<Term>(), waiting = Heap<u32>(), amounts = List<F64>()
  for seed in seeds { @deliver(seed.target, seed.amount, edit waiting) }

  while waiting.pop(is_upstream) is some(block) {
    amounts.clear()
    for member in @blocks.members(block) { amounts.push(replace(edit @arriving[member], 0.0)) }
    if @solvers[block] is some(solver) { solver.solve(edit amounts) }
    @is_waiting[block] = false

    for position, amount in amounts {
      if amount == 0.0 { continue }
      member = @blocks.members(block)[position]
      totals.push(Term { target: member, amount })
      for at in 0..@links[member].size {
        link = @links[member][at]
        if @blocks.labels[link.target] != block {
          @deliver(link.target, amount * link.amount, edit waiting)
        }
      }
    }
  }

  totals
}

fn Network.deliver(edit self, process: Size, amount: F64, edit waiting: Heap<u32>) {
  @arriving[process] += amount
  block = @blocks.labels[process]
  if not replace(edit @is_waiting[block], true) { waiting.push(block, is_upstream) }
}

fn is_upstream(block: u32, other: u32) -> Bool { block > other }
