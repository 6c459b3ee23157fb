import random

// Each member passes on all that it gets, except that the last passes `gain` to the first.
fn ring(size: Size, gain: F64) -> List<List<Term>> {
  List.filled_by(size, member => {
    is_last = member == size - 1
    [Term { target: (member + 1) % size, amount: if is_last { gain } else { 1.0 } }]
  })
}

fn solved(solver: Loop, take amounts: List<F64>) -> List<F64> {
  solver.solve(edit amounts)
  amounts
}

fn entering_at_first(size: Size, amount: F64) -> List<F64> {
  List.filled_by(size, member => if member == 0 { amount } else { 0.0 })
}

test "a ring's totals are the sum of a geometric series" {
  (size, gain) = each((1, 0.5), (2, 0.999999), (100, 0.5), (100, 0.999999), (5001, 0.5))
  expected = 3.0 / (1.0 - gain)
  totals = solved(Loop.new(ring(size, gain)), entering_at_first(size, 3.0))
  expect totals.all(total => (total - expected).abs() <= 1e-13 * expected)
}

test "how a ring's members are numbered makes no difference" (seed: u64) {
  size = 1000
  var rng = random.new(seed), numbers: List<Size> = List.filled_by(size, member => member)
  rng.shuffle(edit numbers)
  var links = List.filled_by(size, _ => List<Term>())
  for member, outgoing in ring(size, 0.5) {
    links[numbers[member]] = outgoing.map(link => Term { ..link, target: numbers[link.target] })
  }

  solver = Loop.new(links)
  expect solver is :followed(_)
  totals = solved(solver, List.filled_by(size, at => if at == numbers[0] { 1.0 } else { 0.0 }))
  expect totals.all(total => (total - 2.0).abs() <= 1e-13)
}

test "a large loop is only eliminated if it's slow to settle" {
  expect Loop.new(ring(100, 0.5)) is :followed(_)
  expect Loop.new(ring(100, 0.999999)) is :eliminated(_)
}

test "a loop that consumes all that it makes is refused" {
  expect Loop.new(ring(each(1, 2, 100), each(1.0, 1.0 - 1e-15, 1.5, 1e200))) fails :runaway
}

// Each member passes on `gain` in all, in two very uneven parts, one of which goes round a ring.
fn uneven_loop(seed: u64, size: Size, gain: F64) -> List<List<Term>> {
  var rng = random.new(seed)
  List.filled_by(size, member => {
    small = rng.float() * 0.1.powi(rng.below(9))
    other = if rng.chance(0.5) { member } else { rng.below(size) }
    [
      Term { target: (member + 1) % size, amount: gain * small },
      Term { target: other, amount: gain * (1.0 - small) },
    ]
  })
}

test "whether a loop is refused depends on the share that it keeps, and not on its shape" (
  seed: u64,
) {
  size = each(2, 3, 6, 70)
  expect Loop.new(uneven_loop(seed, size, each(1.0, 1.0 - 1e-13))) fails :runaway

  // What enters is all kept in the end.
  totals = solved(Loop.new(uneven_loop(seed, size, 1.0 - 1e-9)), entering_at_first(size, 1.0))
  expect (totals.sum() * 1e-9 - 1.0).abs() <= 1e-5
}

test "a runaway loop that's too large to eliminate is refused" {
  expect Loop.new(ring(5001, 1e10)) fails :unsettled
}

test "the tiniest amount stops circling, and overflow shows" {
  solver = Loop.new(ring(100, 0.9))
  expect solved(solver, entering_at_first(100, 5e-324)).all(total => total < 1e-300)
  expect solved(solver, entering_at_first(100, 1e308)).any(total => not total.is_finite())
}

test "both methods give totals that balance" (seed: u64) {
  var rng = random.new(seed)
  size = rng.between(1, 8)
  links = List.filled_by(size, _ => {
    List.filled_by(3, _ => Term { target: rng.below(size), amount: 0.3 * rng.float() })
  })

  entering = List.filled_by(size, _ => F64(rng.below(3)))

  for solver in [Loop.eliminated(Factors.new(links)), Loop.followed(Circuit.new(links))] {
    totals = solved(solver, entering)
    var received = copy entering
    for member, outgoing in links {
      for link in outgoing { received[link.target] += totals[member] * link.amount }
    }

    for member, total in totals { expect (total - received[member]).abs() <= 1e-14 * total }
  }
}
