// Says which confidential processes are one supplier, and which suppliers stand between a customer
// and each process that it needs.
import graph
import ./model { Model, Process }
import ./recipes { Term }

spec fn have_one_company(a: Process, b: Process) -> Bool {
  a.is_confidential and b.is_confidential and a.company is not none and a.company == b.company
}

// Returns each process's supplier, which goes by the position of its first process.
pub fn of(source: Model) -> List<Size> {
  claim result.size == source.processes.size
  claim every i in 0..result.size {
    every j in 0..result.size {
      (result[i] == result[j])
        == (i == j or have_one_company(source.processes[i], source.processes[j]))
    }
  }

  var suppliers = List<Size>(), firsts = Map<Text, Size>()
  for at, process in source.processes {
    invariant suppliers.size == at
    invariant every company, first in firsts {
      first < at
        and source.processes[first].is_confidential
        and source.processes[first].company == company
    }

    invariant every i in 0..at {
      if source.processes[i].is_confidential and source.processes[i].company is some(company) {
        firsts.get(company) == suppliers[i]
      } else {
        suppliers[i] == i
      }
    }

    if process.is_confidential and process.company is some(company) {
      suppliers.push(firsts.get_or_insert(company, at))
    } else {
      suppliers.push(at)
    }
  }

  suppliers
}

// The processes that a customer's purchases reach along `links`. In `stops`, each is followed by
// all those that can only be reached through it.
pub type Routes { links: [List<Term>], purchases: [Term], stops: List<Stop> }

// Those behind the process come before position `end`.
data Stop { process: Size, end: Size }

pub fn Routes.new(links: [List<Term>], purchases: [Term]) -> Routes {
  // The graph has only what's reached, so that its cost doesn't depend on the rest of the model.
  reached = graph.reachable(targets(purchases), process => targets(links[process])).keys()
  var nodes = Map<Size, Size>()
  for node, process in reached { nodes[process] = node }

  customer = reached.size
  routes = graph.Graph.filled_by(customer + 1, (edges, node) => {
    outgoing = if node == customer { purchases } else { links[reached[node]][..] }
    for link in outgoing { edges.add(nodes[link.target]) }
  })

  // In this tree, a node is below those that every route to it passes through.
  tree = routes.dominators(customer).tree
  order = tree.postorder([customer])[..reached.size]
  var sizes = List.filled(reached.size, Size(1))
  for node in order {
    sizes[node] += tree.successors(node).sum(below => sizes[below])
  }

  var stops = List<Stop>()
  for node in reverse order {
    stops.push(Stop { process: reached[node], end: stops.size + sizes[node] })
  }

  Routes { links, purchases, stops }
}

// Returns the head of each process. That's the first process that every route to it passes through,
// which is itself if they share no other.
fn Routes.heads(self) -> Map<Size, Size> {
  var found = Map<Size, Size>(), at = 0
  while @stops.get(at) is some(head) {
    for stop in @stops[at..head.end] { found[stop.process] = head.process }
    at = head.end
  }

  found
}

// Returns the gateways of each process, in order.
// They're the suppliers that every route to it passes through, its own included, except for any
// that's wholly behind another. There's always one, and only companies can make it more.
//
// Merging a company's processes into one node won't do, since that would make up routes that enter
// at one of them and leave from another.
pub fn Routes.gateways(self, suppliers: [Size]) -> Map<Size, List<Size>> {
  heads = @heads()

  // A supplier whose processes all have one head either runs that head, or is wholly behind it.
  var first_heads = Map<Size, Size>(), scattered = Set<Size>()
  for process, head in heads {
    supplier = suppliers[process]
    if first_heads.get_or_insert(supplier, head) != head { scattered.add(supplier) }
  }

  if scattered.is_empty() {
    return Map.of_pairs(heads.map((process, head) => (process, [suppliers[head]])))
  }

  var found = @always_passed(process => {
    supplier = suppliers[process]
    if heads[process] == process or scattered.has(supplier) { supplier } else { none }
  })

  // What's passed on the way to all of a supplier's processes is itself, and any that it's behind.
  var in_front = Map<Size, List<Size>>()
  for process, passed in found {
    keep_common(edit in_front.get_or_insert_by(suppliers[process], () => copy passed), passed)
  }

  for _, edit passed in found { passed.retain(supplier => in_front[supplier].size == 1) }
  found
}

// A supplier's branch is the processes that can only be reached through it, its own included. Every
// supplier has one, however far behind others it is. They're kept as spans of the stops, since a
// list of them for each supplier in a long chain would fill memory.
pub type Branches { positions: Map<Size, Size>, spans: Map<Size, List<Span>> }

data Span { start: Size, end: Size }

pub fn Routes.branches(self, suppliers: [Size]) -> Branches {
  var positions = Map<Size, Size>(), spans = Map<Size, List<Span>>()
  for at, stop in @stops {
    positions[stop.process] = at
    add_span(edit spans.get_or_insert(suppliers[stop.process], []), at, stop)
  }

  // A company with several spans may stand before a process that none of its own does alone.
  split = Set.of(spans.keys().filter(supplier => spans[supplier].size > 1))
  if not split.is_empty() {
    passed = @always_passed(process => if split.has(suppliers[process]) {
      suppliers[process]
    } else {
      none
    })

    for supplier in split { spans[supplier].clear() }
    for at, stop in @stops {
      for supplier in passed[stop.process] { add_span(edit spans[supplier], at, stop) }
    }
  }

  Branches { positions, spans }
}

fn add_span(edit spans: List<Span>, at: Size, stop: Stop) {
  if at >= (spans.last()?.end else 0) { spans.push(Span { start: at, end: stop.end }) }
}

// Takes what each process adds to a figure, and returns a supplier outside whose branch they come
// to no more than `residue`. Of several, it's the one with the smallest branch, so not a mere
// reseller.
pub fn Branches.sole(self, amounts: [Term], residue: F64) -> Size? {
  var sums = List.filled(@positions.size + 1, 0.0)
  for term in amounts { sums[@positions[term.target] + 1] += term.amount }
  for at in 1..sums.size { sums[at] += sums[at - 1] }

  total = sums[@positions.size]
  alone = @spans.filter_map((supplier, spans) => {
    inside = spans.sum(span => sums[span.end] - sums[span.start])
    if inside != 0.0 and (total - inside).abs() <= residue {
      some((spans.sum(span => span.end - span.start), supplier))
    } else {
      none
    }
  })

  alone.min()?.1
}

// For each process, the suppliers that `marked` gives on every route to it, in order.
fn Routes.always_passed(self, marked: fn(Size) -> Size?) -> Map<Size, List<Size>> {
  var found = Map<Size, List<Size>>(), arrivals = Deque<(Size, List<Size>)>()
  for purchase in @purchases { arrivals.push_back((purchase.target, [])) }

  // Each list starts as one route's, and shrinks as others arrive.
  while arrivals.pop_front() is some((process, before)) {
    var passed = before
    if marked(process) is some(supplier) {
      at = passed.partition_point(other => other < supplier)
      if passed.get(at) != supplier { passed.insert(at, supplier) }
    }

    if found.get(process) is some(known) {
      keep_common(edit passed, known)
      if passed.size == known.size { continue }
    }

    for link in @links[process] { arrivals.push_back((link.target, passed)) }
    found[process] = passed
  }

  found
}

// `others` has to be in order.
fn keep_common(edit suppliers: List<Size>, others: [Size]) {
  suppliers.retain(
    supplier => others.get(others.partition_point(other => other < supplier)) == supplier
  )
}

fn targets(terms: [Term]) -> List<Size> { terms.map(term => term.target) }
