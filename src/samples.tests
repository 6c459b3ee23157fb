// Random models, and a plain way to work out their totals, for the tests of several modules.
import random
import ./model { Exchange, Model, Process, Substance, Unit }

// Returns a model with loops, repeats, zeros, credits and mixed units. No process consumes more
// than 0.75 kg for each kg that it makes, so its loops always settle.
pub fn random_model(seed: u64, max_processes: Size = 7) -> Model {
  var rng = random.new(seed)
  units = [
    Unit { name: "kg", dimension: "mass", scale: 1.0 },
    Unit { name: "g", dimension: "mass", scale: 0.001 },
    Unit { name: "t", dimension: "mass", scale: 1000.0 },
  ]
  substances = ["CO2", "CH4", "SF6"].map(name => Substance { name, unit: rng.below(3) })
  count = rng.between(1, max_processes)
  processes = List.filled_by(count, at => {
    unit = rng.below(3)
    is_confidential = rng.chance(0.5)
    inputs = List.filled_by(rng.below(4), _ => {
      kilograms = if rng.chance(0.1) { 0.0 } else { 0.25 * rng.float() * units[unit].scale }
      given = rng.below(3)
      Exchange { target: rng.below(count), amount: kilograms / units[given].scale, unit: given }
    })

    emissions = List.filled_by(rng.below(3), _ => {
      amount = if rng.chance(0.1) { 0.0 } else { 10.0 * rng.float() - 2.0 }
      Exchange { target: rng.below(3), amount, unit: rng.below(3) }
    })

    Process { id: "p{at}", name: "Plant {at}", unit, is_confidential, inputs, emissions }
  })

  Model.new(copy units, substances, processes) catch e { panic("{e}") }
}

// What one unit of each product emits of a substance, found by adding one tier of suppliers at a
// time. It works in kilograms throughout, and shares no code with the program.
pub fn plain_totals(source: Model, substance: Str, signed: fn(F64) -> F64) -> List<F64> {
  kilograms = source.units.map(unit => unit.scale)
  var totals = List.filled(source.processes.size, 0.0)
  for _ in 0..150 {
    totals = source.processes.map(process => {
      own = process.emissions
        .filter(emission => source.substances[emission.target].name == substance)
        .sum(emission => signed(emission.amount) * kilograms[emission.unit])
      own + process.inputs.sum(input => {
        supplier = source.processes[input.target]
        input.amount * kilograms[input.unit] / kilograms[supplier.unit] * totals[input.target]
      })
    })
  }

  totals
}
