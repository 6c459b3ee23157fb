import random { Rng }

// Each member passes on all that it gets, except that the last passes `gain` to the first.
fn ring(size: Size, gain: F64) -> List<List<Term>> {
  List.filled_by(size, member => {
    is_last = member == size - 1
    [Term { target: (member + 1) % size, amount: if is_last { gain } else { 1.0 } }]
  })
}

fn solved(solver: Loop, take amounts: List<F64>) -> List<F64> {
  solver.solve(edit amounts)
  amounts
}

fn entering_at_first(size: Size, amount: F64) -> List<F64> {
  List.filled_by(size, member => if member == 0 { amount } else { 0.0 })
}

test "a ring's totals are the sum of a geometric series" {
  (size, gain) = each((1, 0.5), (2, 0.999999), (100, 0.5), (100, 0.999999), (5001, 0.5))
  expected = 3.0 / (1.0 - gain)
  totals = solved(Loop.new(ring(size, gain)), entering_at_first(size, 3.0))
  expect totals.all(total => (total - expected).abs() <= 1e-13 * expected)
}

test "how a ring's members are numbered makes no difference" (seed: u64) {
  size = 1000
  var rng = random.new(seed), numbers: List<Size> = List.filled_by(size, member => member)
  rng.shuffle(edit numbers)
  var links = List.filled_by(size, _ => List<Term>())
  for member, outgoing in ring(size, 0.5) {
    links[numbers[member]] = outgoing.map(link => Term { ..link, target: numbers[link.target] })
  }

  solver = Loop.new(links)
  expect solver is :followed(_)
  totals = solved(solver, List.filled_by(size, at => if at == numbers[0] { 1.0 } else { 0.0 }))
  expect totals.all(total => (total - 2.0).abs() <= 1e-13)
}

test "a large loop is only eliminated if it's slow to settle" {
  expect Loop.new(ring(100, 0.5)) is :followed(_)
  expect Loop.new(ring(100, 0.999999)) is :eliminated(_)
}

test "a loop that consumes all that it makes is refused" {
  expect Loop.new(ring(each(1, 2, 100), each(1.0, 1.0 - 1e-15, 1.5, 1e200))) fails Refusal {
    reason: :runaway,
    ..,
  }
}

// Each member passes on `gain` in all, in two very uneven parts, one of which goes round a ring.
fn uneven_loop(seed: u64, size: Size, gain: F64) -> List<List<Term>> {
  var rng = random.new(seed)
  List.filled_by(size, member => {
    small = rng.float() * 0.1.powi(rng.below(9))
    other = if rng.chance(0.5) { member } else { rng.below(size) }
    [
      Term { target: (member + 1) % size, amount: gain * small },
      Term { target: other, amount: gain * (1.0 - small) },
    ]
  })
}

test "whether a loop is refused depends on the share that it keeps, and not on its shape" (
  seed: u64,
) {
  size = each(2, 3, 6, 70)
  expect Loop.new(uneven_loop(seed, size, each(1.0, 1.0 - 1e-13))) fails Refusal {
    reason: :runaway,
    ..,
  }

  // What enters is all kept in the end.
  totals = solved(Loop.new(uneven_loop(seed, size, 1.0 - 1e-9)), entering_at_first(size, 1.0))
  expect (totals.sum() * 1e-9 - 1.0).abs() <= 1e-5
}

test "a runaway loop that's too large to eliminate is refused" {
  expect Loop.new(ring(5001, 1e10)) fails Refusal { reason: :unsettled, .. }
}

test "the tiniest amount stops circling, and overflow shows" {
  solver = Loop.new(ring(100, 0.9))
  expect solved(solver, entering_at_first(100, 5e-324)).all(total => total < 1e-300)
  expect solved(solver, entering_at_first(100, 1e308)).any(total => not total.is_finite())
}

test "both methods give totals that balance" (seed: u64) {
  var rng = random.new(seed)
  size = rng.between(1, 8)
  links = List.filled_by(size, _ => {
    List.filled_by(3, _ => Term { target: rng.below(size), amount: 0.3 * rng.float() })
  })

  entering = List.filled_by(size, _ => F64(rng.below(3)))

  for solver in [Loop.eliminated(Factors.new(links)), Loop.followed(Circuit.new(links))] {
    expect_balanced(links, solver, entering)
  }
}

// A loop in which each member passes on half of what it gets, to eight others.
fn large_loop(edit rng: Rng, size: Size) -> List<List<Term>> {
  List.filled_by(size, member => List.filled_by(8, at => {
    Term { target: if at == 0 { (member + 1) % size } else { rng.below(size) }, amount: 0.0625 }
  }))
}

// Adds a few members that pass `gain` round among themselves, and half of the rest to the first
// `large_size`. One of those feeds them, or many do.
fn add_tight_loop(edit rng: Rng, edit links: List<List<Term>>, large_size: Size, gain: F64) {
  (first, size, shortcuts) = (links.size, rng.between(2, 6), rng.below(4))
  for member in 0..size {
    var inner: List<Term> = [
      Term { target: first + (member + 1) % size, amount: 0.1 + rng.float() },
    ]
    for _ in 0..shortcuts {
      inner.push(Term { target: first + rng.below(size), amount: rng.float() })
    }

    sum = inner.sum(link => link.amount)
    links.push(inner.map(link => Term { ..link, amount: gain * link.amount / sum }))
    links[first + member].push(Term {
      target: rng.below(large_size),
      amount: 0.5 * max(1.0 - gain, 1e-9),
    })
  }

  for _ in 0..if rng.chance(0.5) { 1 } else { large_size } {
    links[rng.below(large_size)].push(Term { target: first + rng.below(size), amount: 0.001 })
  }
}

// The same loop with its members in other units, and perhaps with its links the other way, as they
// are for the totals.
fn restated(edit rng: Rng, links: [List<Term>]) -> List<List<Term>> {
  scales = links.map(_ => 1000.0.powi(rng.below(3)))
  is_reversed = rng.chance(0.5)
  var changed = links.map(_ => List<Term>())
  for member, outgoing in links {
    for link in outgoing {
      (from, target) = if is_reversed {
        (link.target, Size(member))
      } else {
        (Size(member), link.target)
      }

      changed[from].push(Term { target, amount: link.amount * scales[target] / scales[from] })
    }
  }

  changed
}

fn expect_balanced(links: [List<Term>], solver: Loop, entering: [F64]) {
  totals = solved(solver, copy entering)
  var received = copy entering
  for member, outgoing in links {
    for link in outgoing { received[link.target] += totals[member] * link.amount }
  }

  for member, total in totals { expect (total - received[member]).abs() <= 1e-14 * total }
}

// The large loop takes about 40 rounds by itself.
test "tight loops inside a large one hardly slow it down" (seed: u64) {
  var rng = random.new(seed), links = large_loop(edit rng, 300)
  for _ in 0..rng.between(1, 5) {
    gain = 1.0 - 0.1.pow(0.5 + 6.0 * rng.float())
    add_tight_loop(edit rng, edit links, 300, gain)
  }

  links = restated(edit rng, links)
  solver = Loop.new(links)
  expect solver is :followed(circuit) and circuit.trial(80).has_settled
  expect_balanced(links, solver, entering_at_first(links.size, 1.0))
}

test "a tight loop that consumes all that it makes is refused, and gets the blame" (seed: u64) {
  var rng = random.new(seed), links = large_loop(edit rng, 300)
  add_tight_loop(edit rng, edit links, 300, 0.99)
  first = links.size
  add_tight_loop(edit rng, edit links, 300, each(1.0, 1.001, 2.0))
  expect Loop.new(restated(edit rng, links)) fails Refusal {
    reason: :runaway,
    member: some(member),
  } and member >= first
}
