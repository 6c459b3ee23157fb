// Says which confidential processes are one supplier, and which suppliers stand between a customer
// and each process that it needs.
import graph
import ./model { Model, Process }
import ./recipes { Term }

spec fn have_one_company(a: Process, b: Process) -> Bool {
  a.is_confidential and b.is_confidential and a.company is not none and a.company == b.company
}

// Returns each process's supplier, which goes by the position of its first process.
pub fn of(source: Model) -> List<Size> {
  claim result.size == source.processes.size
  claim every i in 0..result.size {
    every j in 0..result.size {
      (result[i] == result[j])
        == (i == j or have_one_company(source.processes[i], source.processes[j]))
    }
  }

  var suppliers = List<Size>(), firsts = Map<Text, Size>()
  for at, process in source.processes {
    invariant suppliers.size == at
    invariant every company, first in firsts {
      first < at
        and source.processes[first].is_confidential
        and source.processes[first].company == company
    }

    invariant every i in 0..at {
      if source.processes[i].is_confidential and source.processes[i].company is some(company) {
        firsts.get(company) == suppliers[i]
      } else {
        suppliers[i] == i
      }
    }

    if process.is_confidential and process.company is some(company) {
      suppliers.push(firsts.get_or_insert(company, at))
    } else {
      suppliers.push(at)
    }
  }

  suppliers
}

// Returns the gateways of each process that a customer's purchases reach along `links`, in order.
// They're the suppliers that every route to it passes through, its own included, except for any
// that's wholly behind another. There's always one, and only companies can make it more.
//
// Merging a company's processes into one node won't do, since that would make up routes that enter
// at one of them and leave from another.
pub fn gateways(
  links: [List<Term>],
  purchases: [Term],
  suppliers: [Size],
) -> Map<Size, List<Size>> {
  heads = heads_of(links, purchases)

  // A supplier whose processes all have one head either runs that head, or is wholly behind it.
  var first_heads = Map<Size, Size>(), scattered = Set<Size>()
  for process, head in heads {
    supplier = suppliers[process]
    if first_heads.get_or_insert(supplier, head) != head { scattered.add(supplier) }
  }

  if scattered.is_empty() {
    return Map.of_pairs(heads.map((process, head) => (process, [suppliers[head]])))
  }

  var found = always_passed(links, purchases, process => {
    supplier = suppliers[process]
    if heads[process] == process or scattered.has(supplier) { supplier } else { none }
  })

  // What's passed on the way to all of a supplier's processes is itself, and any that it's behind.
  var in_front = Map<Size, List<Size>>()
  for process, passed in found {
    keep_common(edit in_front.get_or_insert_by(suppliers[process], () => copy passed), passed)
  }

  for _, edit passed in found { passed.retain(supplier => in_front[supplier].size == 1) }
  found
}

// For each process that's reached, the suppliers that `marked` gives on every route to it, in
// order.
fn always_passed(
  links: [List<Term>],
  purchases: [Term],
  marked: fn(Size) -> Size?,
) -> Map<Size, List<Size>> {
  var found = Map<Size, List<Size>>(), arrivals = Deque<(Size, List<Size>)>()
  for purchase in purchases { arrivals.push_back((purchase.target, [])) }

  // Each list starts as one route's, and shrinks as others arrive.
  while arrivals.pop_front() is some((process, before)) {
    var passed = before
    if marked(process) is some(supplier) {
      at = passed.partition_point(other => other < supplier)
      if passed.get(at) != supplier { passed.insert(at, supplier) }
    }

    if found.get(process) is some(known) {
      keep_common(edit passed, known)
      if passed.size == known.size { continue }
    }

    for link in links[process] { arrivals.push_back((link.target, passed)) }
    found[process] = passed
  }

  found
}

// `others` has to be in order.
fn keep_common(edit suppliers: List<Size>, others: [Size]) {
  suppliers.retain(
    supplier => others.get(others.partition_point(other => other < supplier)) == supplier
  )
}

// Returns the head of each process that's reached. That's the first process that every route to it
// passes through, which is itself if they share no other.
fn heads_of(links: [List<Term>], purchases: [Term]) -> Map<Size, Size> {
  // The graph has only what's reached, so that its cost doesn't depend on the rest of the model.
  reached = graph.reachable(targets(purchases), process => targets(links[process])).keys()
  var nodes = Map<Size, Size>()
  for node, process in reached { nodes[process] = node }

  customer = reached.size
  routes = graph.Graph.filled_by(customer + 1, (edges, node) => {
    outgoing = if node == customer { purchases } else { links[reached[node]][..] }
    for link in outgoing { edges.add(nodes[link.target]) }
  })

  // In this tree, a node is below those that every route to it passes through.
  tree = routes.dominators(customer).tree
  var found = Map<Size, Size>()
  for head in tree.successors(customer) {
    var pending: List<u32> = [head]
    while pending.pop() is some(node) {
      found[reached[node]] = reached[head]
      pending.extend(tree.successors(node))
    }
  }

  found
}

fn targets(terms: [Term]) -> List<Size> { terms.map(term => term.target) }
