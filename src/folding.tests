import ./listing
import ./model { Process }
import ./model_file
import ./samples

const header = "unit kg mass 1\nsubstance CO2 kg\n"

fn reduced_listing(text: Str) -> Text { listing.render(fold(listing.parse(text)).reduced) }

test "a loop among confidential processes is folded in full" {
  // Each kilogram of power takes 2 kg of power and 1 kg of fuel in all.
  expect reduced_listing(
    header + """
      process bread kg Bread
        uses 3 kg power
        emits 1 kg CO2
      confidential process power kg Power
        uses 0.5 kg fuel
        emits 3 kg CO2
      confidential process fuel kg Fuel
        uses 1 kg power
        uses 4 kg water
        emits 1 kg CO2
      process water kg Water
      """
  ) == header + """

    process bread kg Bread
      uses 12 kg water
      emits 22 kg CO2

    process water kg Water

    """
}

test "a loop through a confidential process becomes an input of the customer's own product" {
  expect reduced_listing(
    header + """
      process power kg Power
        uses 0.5 kg fuel
      confidential process fuel kg Fuel
        uses 0.25 kg power
        emits 1 kg CO2
      """
  ) == header + "\nprocess power kg Power\n  uses 0.125 kg power\n  emits 0.5 kg CO2\n"
}

test "units and substances that only removed processes needed are dropped" {
  expect reduced_listing("""
    unit drum mass 200
    unit kg mass 1
    substance solvent drum
    substance CO2 kg
    confidential process unused kg Unused
      emits 1 kg solvent
    confidential process resin drum Resin
      emits 1 drum CO2
    process paint kg Paint
      uses 50 kg resin
    """)
    == header + "\nprocess paint kg Paint\n  emits 50 kg CO2\n"
}

test "if everything is confidential, nothing is left" {
  expect reduced_listing(header + "confidential process a kg A\nemits 1 kg CO2") == ""
}

test "a figure that overflows is refused" {
  text = "process a kg A\nuses 1e200 kg b\nconfidential process b kg B\nemits 1e200 kg CO2"
  expect reduced_listing(header + text) fails TooLarge { process: "a" }
}

test "the products that remain keep their totals" (seed: u64) {
  source = samples.random_model(seed)
  reduced = fold(source).reduced
  kept = List
    .filled_by(source.processes.size, at => at)
    .filter(at => not source.processes[at].is_confidential)
  expect reduced.processes.map(process => process.id) == kept.map(at => source.processes[at].id)

  for substance in source.substances {
    before = samples.plain_totals(source, substance.name, amount => amount)
    gross = samples.plain_totals(source, substance.name, amount => amount.abs())
    after = samples.plain_totals(reduced, substance.name, amount => amount)
    for at, original in kept {
      expect (after[at] - before[original]).abs() <= 1e-12 * gross[original]
    }
  }
}

test "what the removed processes are called makes no difference to the file" (seed: u64) {
  source = samples.random_model(seed)
  renamed = Model.new(source.units, source.substances, source.processes.map(process => {
    if process.is_confidential {
      Process { ..process, id: "x{process.id}", name: "X" }
    } else {
      process
    }
  }))

  expect model_file.encode(fold(renamed).reduced) == model_file.encode(fold(source).reduced)
}
