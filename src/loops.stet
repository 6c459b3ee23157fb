// Solves one loop: a group of members in which each leads, in the end, to all the others. A link
// from one member to another says how much of the second each unit of the first brings with it.
//
// Elimination copes with any loop, but its cost grows with the cube of the size. Following the
// links round and round is much quicker for a large loop, unless it gives back nearly all that
// enters it. So a large loop is tried that way first, with elimination for any tight loops in it.
import graph
import ./recipes { Term }
import ./tight_loops

const max_small_size = 64
const max_eliminated_size = 5000  // Its matrix takes 200 MB.

// How long to follow the links, if elimination is there to fall back on, and if it isn't.
const quick_rounds = 500
const patient_rounds = 20_000

// How long to follow them before each search for tight loops. A longer look shows fainter ones.
const search_rounds = [50, 100, 200]

// A tight loop is only worth eliminating if it multiplies what enters some member by this much.
const min_tight_gain = 1.2

// A loop has to keep more than this share of what it makes. Any less may be just rounding error.
const min_surplus = 1e-12

pub table Unsolvable | message: Str {
  runaway            | "consumes as much as it makes, or more"
  unsettled          | "doesn't settle: it consumes nearly as much as it makes, or more"
}

// `member` is one of those at fault, if that's only a part of the loop.
pub data Refusal { reason: Unsolvable, member: Size? = none }

pub type Loop = eliminated(Factors) | followed(Circuit)

// Neither a link nor a starting amount may be negative.
pub fn Loop.new(links: [List<Term>]) -> Loop fails Refusal {
  solver = choose_solver(links)
  if solver.keeps_too_little(links.size) { fail Refusal { reason: :runaway } }
  solver
}

fn choose_solver(links: [List<Term>]) -> Loop fails Refusal {
  if links.size > max_small_size {
    can_eliminate = links.size <= max_eliminated_size
    max_rounds = if can_eliminate { quick_rounds } else { patient_rounds }
    if settling_circuit(links, max_rounds) is some(circuit) { return :followed(circuit) }
    if not can_eliminate { fail Refusal { reason: :unsettled } }
  }

  :eliminated(Factors.new(links))
}

// Returns none if it's still too slow with shortcuts for its tight loops.
fn settling_circuit(links: [List<Term>], max_rounds: Size) -> Circuit? fails Refusal {
  var circuit = Circuit.new(links)
  for rounds in search_rounds {
    trial = circuit.trial(rounds)
    if trial.has_settled { return circuit }
    circuit = Circuit.with_shortcuts(links, tight_loops.find(links, trial.totals))
  }

  if circuit.trial(max_rounds).has_settled { circuit } else { none }
}

// Replaces the amount that enters at each member with that member's total.
pub fn Loop.solve(self, edit amounts: [F64]) {
  match self {
    :eliminated(factors) => factors.solve(edit amounts)
    :followed(circuit) => _ = circuit.follow(edit amounts, max_steps: none)
  }
}

// No single pivot shows this, since a small one magnifies the rounding in those after it. Solving
// multiplies some member's amount by at least 1 / the share that the loop keeps. The first solve
// brings the amounts into the loop's own proportions, so that the members' units don't matter.
fn Loop.keeps_too_little(self, size: Size) -> Bool {
  var once = List.filled(size, 1.0)
  @solve(edit once)
  var twice = once.map(amount => amount * min_surplus)
  @solve(edit twice)
  for member, amount in twice {
    if amount > once[member] { return true }
  }

  false
}

// The LU factors of the identity matrix less the links, in one square.
pub type Factors { rows: List<List<F64>> }

// Since no link is negative, this needs no pivoting, and the pivots are all positive exactly when
// the loop makes more than it consumes.
fn Factors.new(links: [List<Term>]) -> Factors fails Refusal {
  size = links.size
  var rows = List.filled_by(size, _ => List.filled(size, 0.0))
  for member, outgoing in links {
    rows[member][member] += 1.0
    for link in outgoing { rows[link.target][member] -= link.amount }
  }

  for pivot in 0..size {
    if not (rows[pivot][pivot] > min_surplus) { fail Refusal { reason: :runaway } }
    for below in pivot + 1..size {
      if rows[below][pivot] == 0.0 { continue }
      rows.edit_two(pivot, below, (pivot_row, row) => {
        factor = row[pivot] / pivot_row[pivot]
        row[pivot] = factor
        for column in pivot + 1..size { row[column] -= factor * pivot_row[column] }
      })
    }
  }

  Factors { rows }
}

fn Factors.solve(self, edit amounts: [F64]) {
  for at, row in @rows { amounts[at] -= dot(row[..at], amounts[..at]) }
  for at, row in reverse @rows {
    amounts[at] = (amounts[at] - dot(row[at + 1..], amounts[at + 1..])) / row[at]
  }
}

// Each member's total, if one unit enters at `entry`.
fn Factors.totals_for(self, entry: Size) -> List<F64> {
  var amounts = List.filled(@rows.size, 0.0)
  amounts[entry] = 1.0
  @solve(edit amounts)
  amounts
}

fn dot(first: [F64], second: [F64]) -> F64 {
  var sum = 0.0
  for at, number in first { sum += number * second[at] }
  sum
}

// The links that stay among `members`, with each target as a position in `members`.
pub fn links_among(members: [u32], links: [List<Term>]) -> List<List<Term>> {
  var positions = Map<Size, Size>()
  for position, member in members { positions[member] = position }
  members.map(member => {
    links[member].filter_map(link => Term { ..link, target: try positions.get(link.target) })
  })
}

pub fn graph_of(links: [List<Term>]) -> graph.Graph {
  graph.Graph.of(links, (edges, outgoing) => {
    for link in outgoing { edges.add(link.target) }
  })
}

// A member's link to itself is kept apart, as the share of its own product that it has left.
// `order` has the members in the direction of the links, as far as a loop allows. Amounts that set
// off in that order catch up with each other, where otherwise each might go all the way round
// alone. `outlets` has each member whose total builds up at an extra member, and that extra one.
pub type Circuit {
  links: List<List<Term>>,
  surpluses: List<F64>,
  order: List<u32>,
  outlets: List<(Size, Size)> = [],
}

// Each member of a tight loop gets an outlet, which takes over its links to the outside. What
// enters the member goes straight to the loop's outlets, with all its turns already added up.
fn Circuit.with_shortcuts(links: [List<Term>], groups: [List<u32>]) -> Circuit fails Refusal {
  var changed = copy links, outlets = List<(Size, Size)>()
  for members in groups {
    factors = Factors.new(links_among(members, links)) catch refusal {
      fail Refusal { ..refusal, member: members[0] }
    }

    gains = List.filled_by(members.size, entry => factors.totals_for(entry))
    if List.filled_by(members.size, at => gains[at][at]).all(gain => gain < min_tight_gain) {
      continue
    }

    first = changed.size
    for at, member in members {
      outlets.push((member, first + at))
      changed.push(links[member].filter(link => not members.has(u32(link.target))))
      changed[member] =
        List.filled_by(members.size, to => Term { target: first + to, amount: gains[at][to] })
    }
  }

  Circuit { ..Circuit.new(changed), outlets }
}

fn Circuit.new(links: [List<Term>]) -> Circuit fails Refusal {
  members = List.filled_by(links.size, member => member)

  // allow(slow-guard): checking the members once costs less than the search itself
  order = graph_of(links).postorder(members).reversed()
  var circuit = Circuit { links: [], surpluses: [], order }
  for member, outgoing in links {
    surplus = 1.0 - outgoing.filter(link => link.target == member).sum(link => link.amount)
    if not (surplus > min_surplus) { fail Refusal { reason: :runaway, member } }
    circuit.links.push(outgoing.filter(link => link.target != member))
    circuit.surpluses.push(surplus)
  }

  circuit
}

data Trial { has_settled: Bool, totals: List<F64> }

// If it settles with an amount entering at every member, it settles for any amounts.
fn Circuit.trial(self, rounds: Size) -> Trial {
  var totals = List.filled(@links.size - @outlets.size, 1.0)
  has_stopped = @follow(edit totals, rounds * @links.size)
  Trial { has_settled: has_stopped and totals.all(total => total.is_finite()), totals }
}

// Replaces the amount that enters at each member with its total. Returns false if it gave up.
fn Circuit.follow(self, edit amounts: [F64], max_steps: Int?) -> Bool {
  var totals = copy amounts
  totals.grow_to(@links.size, 0.0)
  has_settled = @pass_round(edit totals, max_steps)
  for (member, outlet) in @outlets { totals[member] = totals[outlet] }
  for member, edit amount in amounts { amount = totals[member] }
  has_settled
}

// Passes amounts along the links until what's left is negligible.
fn Circuit.pass_round(self, edit totals: [F64], max_steps: Int?) -> Bool {
  var arriving = copy totals, queue = Deque<Size>(), steps = 0
  var is_queued = arriving.map(amount => amount != 0.0)
  for member in @order {
    if is_queued[member] { queue.push_back(member) }
  }

  totals.fill(0.0)
  while queue.pop_front() is some(member) {
    if steps == max_steps { return false }
    steps += 1
    is_queued[member] = false
    amount = replace(edit arriving[member], 0.0) / @surpluses[member]
    totals[member] += amount
    for link in @links[member] {
      next = link.target
      arriving[next] += amount * link.amount
      if not is_queued[next] and not is_negligible(arriving[next], totals[next]) {
        is_queued[next] = true
        queue.push_back(next)
      }
    }
  }

  // Overflow stops the passing too, and this keeps it from going unnoticed.
  for member, amount in arriving { totals[member] += amount }
  true
}

// A subnormal amount may round back to itself when it's scaled down, and so would circle forever.
fn is_negligible(amount: F64, total: F64) -> Bool {
  not (amount > total * F64.epsilon() and amount >= F64.smallest_normal())
}
