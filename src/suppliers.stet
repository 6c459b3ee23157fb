// Says which confidential processes are one supplier, and which suppliers stand between a customer
// and each process that it needs.
import graph
import ./model { Model, Process }
import ./recipes { Term }

spec fn have_one_company(a: Process, b: Process) -> Bool {
  a.is_confidential and b.is_confidential and a.company is not none and a.company == b.company
}

// Returns each process's supplier, which goes by the position of its first process.
pub fn of(source: Model) -> List<Size> {
  claim result.size == source.processes.size
  claim every i in 0..result.size {
    every j in 0..result.size {
      (result[i] == result[j])
        == (i == j or have_one_company(source.processes[i], source.processes[j]))
    }
  }

  var suppliers = List<Size>(), firsts = Map<Text, Size>()
  for at, process in source.processes {
    invariant suppliers.size == at
    invariant every company, first in firsts {
      first < at
        and source.processes[first].is_confidential
        and source.processes[first].company == company
    }

    invariant every i in 0..at {
      if source.processes[i].is_confidential and source.processes[i].company is some(company) {
        firsts.get(company) == suppliers[i]
      } else {
        suppliers[i] == i
      }
    }

    if process.is_confidential and process.company is some(company) {
      suppliers.push(firsts.get_or_insert(company, at))
    } else {
      suppliers.push(at)
    }
  }

  suppliers
}

// The processes that a customer's purchases reach along `links`. In `stops`, each is followed by
// all those that can only be reached through it. `positions` says where each process is there.
pub type Routes {
  links: [List<Term>],
  purchases: List<Term>,
  stops: List<Stop>,
  positions: Map<Size, Size>,
}

// Those behind the process come before position `end`. `head` is the position of the first process
// that every route to it passes through, which is its own if they share no other.
data Stop { process: Size, supplier: Size, head: Size, end: Size }

pub fn Routes.new(links: [List<Term>], supplier_of: [Size], take purchases: List<Term>) -> Routes {
  // The graph has only what's reached, so that its cost doesn't depend on the rest of the model.
  reached = graph.reachable(targets(purchases), process => targets(links[process])).keys()
  var nodes = Map<Size, Size>()
  for node, process in reached { nodes[process] = node }

  customer = reached.size
  routes = graph.Graph.filled_by(customer + 1, (edges, node) => {
    outgoing = if node == customer { purchases[..] } else { links[reached[node]][..] }
    for link in outgoing { edges.add(nodes[link.target]) }
  })

  // In this tree, a node is below those that every route to it passes through.
  tree = routes.dominators(customer).tree
  order = tree.postorder([customer])[..reached.size]
  var sizes = List.filled(reached.size, Size(1))
  for node in order {
    sizes[node] += tree.successors(node).sum(below => sizes[below])
  }

  var stops = List<Stop>(), positions = nodes, head: Size = 0
  for node in reverse order {
    (at, process) = (stops.size, reached[node])
    if stops.get(head)?.end == at { head = at }
    stops.push(Stop { process, supplier: supplier_of[process], head, end: at + sizes[node] })
    positions[process] = at
  }

  Routes { links, purchases, stops, positions }
}

pub fn Routes.position_of(self, process: Size) -> Size {
  @positions.get(process) else panic("demand only goes where the links lead")
}

// What lies behind a supplier: the processes that can only be reached through it, its own included.
// They're kept as spans of the stops, since a list of them for each supplier in a long chain would
// fill memory.
pub type Branch { pub readonly supplier: Size, spans: List<Span> = [] }

data Span { start: Size, end: Size }

pub fn Branch.process_count(self) -> Int { @spans.sum(span => span.end - span.start) }

// Adds the stop at this position, and all that's behind it. The stops have to come in order.
fn Branch.add(edit self, at: Size, stop: Stop) {
  if at >= (@spans.last()?.end else 0) { @spans.push(Span { start: at, end: stop.end }) }
}

// Every supplier has a branch, however far behind others it is.
pub fn Routes.branches(self) -> List<Branch> { @branches_where(_ => true) }

// The branches of some suppliers, in order. `is_wanted` gets the positions of a supplier's stops.
fn Routes.branches_where(self, is_wanted: fn([Size]) -> Bool) -> List<Branch> {
  var by_supplier: List<Size> = List.filled_by(@stops.size, at => at), branches = List<Branch>()
  by_supplier.sort_by_int(at => @stops[at].supplier)
  for own in by_supplier.chunks_by(at => @stops[at].supplier) {
    if not is_wanted(own) { continue }
    var branch = Branch { supplier: @stops[own[0]].supplier }
    for at in own { branch.add(at, @stops[at]) }
    branches.push(branch)
  }

  @widen_companies(edit branches)
  branches
}

// A company with several spans may stand before a process that none of its own does alone. Merging
// its processes into one node of the graph won't do, since that would make up routes that enter at
// one of them and leave from another.
fn Routes.widen_companies(self, edit branches: [Branch]) {
  var split = Map<Size, Size>()
  for index, branch in branches {
    if branch.spans.size > 1 { split[branch.supplier] = index }
  }

  if split.is_empty() { return }
  for _, index in split { branches[index].spans.clear() }
  for at, passed in @always_passed(@stops.map(stop => split.get(stop.supplier))) {
    for index in passed { branches[index].add(at, @stops[at]) }
  }
}

// For each stop, the marks that are on every route to it, in order. Each stop may have one mark.
fn Routes.always_passed(self, marks: [Size?]) -> List<List<Size>> {
  var found = List.filled_by(@stops.size, _ => List<Size>())
  var is_reached = List.filled(@stops.size, false), arrivals = Deque<(Size, List<Size>)>()
  for purchase in @purchases { arrivals.push_back((@position_of(purchase.target), [])) }

  // Each list starts as one route's, and shrinks as others arrive.
  while arrivals.pop_front() is some((at, before)) {
    var passed = before
    if marks[at] is some(mark) {
      place = passed.partition_point(other => other < mark)
      if passed.get(place) != mark { passed.insert(place, mark) }
    }

    if replace(edit is_reached[at], true) {
      keep_common(edit passed, found[at])
      if passed.size == found[at].size { continue }
    }

    for link in @links[@stops[at].process] {
      arrivals.push_back((@position_of(link.target), passed))
    }

    found[at] = passed
  }

  found
}

// Returns the gateways of the process at each position, in order. They're the suppliers whose
// branches it's in, except for any that's wholly behind another. There's always one, and only
// companies can make it more.
pub fn Routes.gateways(self) -> List<List<Size>> {
  // Leaving out the plainest cases first keeps the lists short, even in a long chain.
  var branches = @branches_where(own => not @is_behind_one_head(own))
  candidates = @owners(branches)
  if candidates.all(suppliers => suppliers.size == 1) { return candidates }

  branches.retain(branch => not branch.is_inside_another(candidates))
  @owners(branches)
}

// For each stop, the suppliers of those branches that it's in.
fn Routes.owners(self, branches: [Branch]) -> List<List<Size>> {
  var found = List.filled_by(@stops.size, _ => List<Size>())
  for branch in branches {
    for span in branch.spans {
      for edit suppliers in found[span.start..span.end] { suppliers.push(branch.supplier) }
    }
  }

  found
}

// Whether these stops all have the same head, and it isn't one of them.
fn Routes.is_behind_one_head(self, positions: [Size]) -> Bool {
  head = @stops[positions[0]].head
  positions.all(at => at != head and @stops[at].head == head)
}

// `owners` has, for each stop, the suppliers whose branches it's in, in order.
fn Branch.is_inside_another(self, owners: [List<Size>]) -> Bool {
  var common = copy owners[@spans[0].start]
  for span in @spans[1..] { keep_common(edit common, owners[span.start]) }
  common.size > 1
}

// What the processes add to one figure, as a running sum over the stops.
pub type Tally { sums: List<F64> }

pub fn Routes.tally(self, by_process: [Term]) -> Tally {
  var sums = List.filled(@stops.size + 1, 0.0)
  for term in by_process { sums[@position_of(term.target) + 1] += term.amount }
  for at in 1..sums.size { sums[at] += sums[at - 1] }
  Tally { sums }
}

pub fn Tally.whole(self) -> F64 { @sums[@sums.size - 1] }

pub fn Tally.inside(self, branch: Branch) -> F64 {
  branch.spans.sum(span => @sums[span.end] - @sums[span.start])
}

// `others` has to be in order.
fn keep_common(edit items: List<Size>, others: [Size]) {
  items.retain(item => others.get(others.partition_point(other => other < item)) == item)
}

fn targets(terms: [Term]) -> List<Size> { terms.map(term => term.target) }
