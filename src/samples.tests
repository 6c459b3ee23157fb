// Random models, and a plain way to work out their totals, for the tests of several modules.
import random { Rng }
import ./model { Exchange, Model, Process, Substance, Unit }

const units: List<Unit> = [
  Unit { name: "kg", dimension: "mass", scale: 1.0 },
  Unit { name: "kWh", dimension: "energy", scale: 3.6 },
  Unit { name: "g", dimension: "mass", scale: 0.001 },
  Unit { name: "item", dimension: "count", scale: 1.0 },
  Unit { name: "MJ", dimension: "energy", scale: 1.0 },
  Unit { name: "t", dimension: "mass", scale: 1000.0 },
  Unit { name: "dozen", dimension: "count", scale: 12.0 },
]

// Any unit that has the same dimension as this one.
fn unit_like(edit rng: Rng, unit: Size) -> Size {
  loop {
    other = rng.below(units.size)
    if units[other].dimension == units[unit].dimension { return other }
  }
}

fn random_substances(edit rng: Rng) -> List<Substance> {
  ["CO2", "CH4", "SF6"].map(name => Substance { name, unit: rng.below(units.size) })
}

fn random_process(edit rng: Rng, at: Size, is_confidential: Bool) -> Process {
  Process { id: "p{at}", name: "Plant {at}", unit: rng.below(units.size), is_confidential }
}

// `share` is how much the customer uses for each 1 that it makes, both in units whose scale is 1.
fn add_input(edit rng: Rng, edit processes: [Process], customer: Size, target: Size, share: F64) {
  unit = unit_like(edit rng, processes[target].unit)
  amount = share * units[processes[customer].unit].scale / units[unit].scale
  processes[customer].inputs.push(Exchange { target, amount, unit })
}

fn random_emission(edit rng: Rng, substances: [Substance], target: Size) -> Exchange {
  amount = if rng.chance(0.1) { 0.0 } else { 10.0 * rng.float() - 2.0 }
  Exchange { target, amount, unit: unit_like(edit rng, substances[target].unit) }
}

// Returns a model with loops, repeats, zeros, credits and units of three dimensions. No process's
// shares come to more than 0.75, so its loops always settle.
pub fn random_model(seed: u64, max_processes: Size = 7) -> Model {
  var rng = random.new(seed)
  substances = random_substances(edit rng)
  count = rng.between(1, max_processes)
  var processes = List.filled_by(count, at => {
    is_confidential = rng.chance(0.5)
    random_process(edit rng, at, is_confidential)
  })

  for at in 0..count {
    for _ in 0..rng.below(4) {
      share = if rng.chance(0.1) { 0.0 } else { 0.25 * rng.float() }
      target = rng.below(count)
      add_input(edit rng, edit processes, at, target, share)
    }

    for _ in 0..rng.below(3) {
      target = rng.below(substances.size)
      processes[at].emissions.push(random_emission(edit rng, substances, target))
    }
  }

  Model.new(units, substances, processes) catch e { panic("{e}") }
}

// Returns a model whose first `loop_size` processes are confidential and all in one loop, where
// each passes `gain` on to the others. Six public ones buy from it, and it buys a little from them.
// Most of its members emit CO2, two emit CH4 and one SF6.
pub fn model_with_loop(seed: u64, loop_size: Size, gain: F64) -> Model {
  var rng = random.new(seed)
  substances = random_substances(edit rng)
  count = loop_size + 6
  var processes = List.filled_by(count, at => random_process(edit rng, at, at < loop_size))
  for at in 0..loop_size {
    (split, shortcut, public) =
      (0.2 + 0.8 * rng.float(), rng.below(loop_size), loop_size + rng.below(6))
    add_input(edit rng, edit processes, at, (at + 1) % loop_size, gain * split)
    add_input(edit rng, edit processes, at, shortcut, gain * (1.0 - split))
    if rng.chance(0.1) { add_input(edit rng, edit processes, at, public, 0.005) }
    processes[at].emissions.push(random_emission(edit rng, substances, 0))
  }

  for substance in [1, 1, 2] {
    emission = random_emission(edit rng, substances, substance)
    processes[rng.below(loop_size)].emissions.push(emission)
  }

  for at in loop_size..count {
    for _ in 0..rng.between(1, 3) {
      target = rng.below(count)
      add_input(edit rng, edit processes, at, target, 0.25)
    }
  }

  Model.new(units, substances, processes) catch e { panic("{e}") }
}

// Returns a model whose first process is its only public one. The confidential ones mostly buy from
// those after them, so they often share suppliers, and many of them only resell.
pub fn model_with_shared_suppliers(seed: u64) -> Model {
  var rng = random.new(seed)
  substances = random_substances(edit rng)
  count = rng.between(4, 8)
  var processes = List.filled_by(count, at => random_process(edit rng, at, at > 0))
  for at in 0..count {
    for target in 0..count {
      share = 0.1 * rng.float()
      if rng.chance(if target > at { 0.5 } else { 0.1 }) {
        add_input(edit rng, edit processes, at, target, share)
      }
    }

    for target in 0..substances.size {
      emission = random_emission(edit rng, substances, target)
      if rng.chance(0.3) { processes[at].emissions.push(emission) }
    }
  }

  Model.new(units, substances, processes) catch e { panic("{e}") }
}

// Returns a model whose first process is its only public one. Each of the others is bought by one
// or two of the few before it, so most are far behind other suppliers.
pub fn model_with_long_chains(seed: u64) -> Model {
  var rng = random.new(seed)
  substances = random_substances(edit rng)
  count = rng.between(5, 20)
  var processes = List.filled_by(count, at => random_process(edit rng, at, at > 0))
  for at in 1..count {
    for _ in 0..if rng.chance(0.25) { 2 } else { 1 } {
      (customer, share) = (rng.between(max(at - 3, 0), at - 1), 0.5 + rng.float())
      add_input(edit rng, edit processes, customer, at, share)
    }

    if rng.chance(0.7) {
      processes[at].emissions.push(random_emission(edit rng, substances, 0))
    }
  }

  Model.new(units, substances, processes) catch e { panic("{e}") }
}

// Gives the only public process, which is the first, one more confidential supplier. That one buys
// from the others, and has credits for all that they emit on its behalf.
pub fn with_offset_supplier(source: Model, seed: u64) -> Model {
  var rng = random.new(seed), processes = copy source.processes
  added = processes.size
  processes.push(random_process(edit rng, added, true))
  add_input(edit rng, edit processes, 0, added, 0.1)
  for _ in 0..rng.between(1, 3) {
    target = rng.between(1, added - 1)
    add_input(edit rng, edit processes, added, target, 0.1)
  }

  var suppliers = copy processes
  suppliers[0] = Process { ..processes[0], inputs: [], emissions: [] }
  upstream = Model.new(units, source.substances, suppliers) catch e { panic("{e}") }
  for target, substance in source.substances {
    total = plain_totals(upstream, substance.name, amount => amount)[added]
    amount = -total / units[substance.unit].scale
    processes[added].emissions.push(Exchange { target, amount, unit: substance.unit })
  }

  Model.new(units, source.substances, processes) catch e { panic("{e}") }
}

// The same model, in which each process of one kind also has large lines that cancel out.
pub fn with_cancelling_lines(source: Model, seed: u64, is_confidential: Bool) -> Model {
  var rng = random.new(seed +% 2), processes = copy source.processes
  for edit process in processes {
    if process.is_confidential != is_confidential { continue }
    for target, substance in source.substances {
      var sum = 0.0
      for _ in 0..rng.between(1, 3) {
        (amount, unit) = (1e8 * rng.float(), unit_like(edit rng, substance.unit))
        process.emissions.push(Exchange { target, amount: amount / units[unit].scale, unit })
        sum += amount
      }

      unit = unit_like(edit rng, substance.unit)
      process.emissions.push(Exchange { target, amount: -sum / units[unit].scale, unit })
    }
  }

  Model.new(units, source.substances, processes) catch e { panic("{e}") }
}

// The same model, with most of its processes run by a few companies.
pub fn with_companies(source: Model, seed: u64) -> Model {
  var rng = random.new(seed +% 1), processes = copy source.processes
  count = rng.between(1, 1 + processes.size / 2)
  for edit process in processes {
    if rng.chance(0.8) { process.company = "Firm {rng.below(count)}" }
  }

  Model.new(source.units, source.substances, processes) catch e { panic("{e}") }
}

// Adds one tier at a time until that changes nothing. No sample needs as many tiers as it allows.
pub fn settled(size: Size, next_tier: fn([F64]) -> List<F64>) -> List<F64> {
  var amounts = List.filled(size, 0.0)
  for _ in 0..5000 {
    next = next_tier(amounts)
    if next == amounts { break }
    amounts = next
  }

  amounts
}

// What one unit of each product emits of a substance, found by adding one tier of suppliers at a
// time. It converts to units whose scale is 1, and shares no code with the program.
pub fn plain_totals(source: Model, substance: Str, signed: fn(F64) -> F64) -> List<F64> {
  scales = source.units.map(unit => unit.scale)
  own = source.processes.map(process => {
    process.emissions
      .filter(emission => source.substances[emission.target].name == substance)
      .sum(emission => signed(emission.amount) * scales[emission.unit])
  })

  settled(own.size, totals => List.filled_by(own.size, at => {
    own[at] + source.processes[at].inputs.sum(input => {
      supplier = source.processes[input.target]
      input.amount * scales[input.unit] / scales[supplier.unit] * totals[input.target]
    })
  }))
}
