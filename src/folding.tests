// The figures in a reduced model. exposure.tests has the warnings, and blending.tests has --blend.
import ./listing
import ./loops
import ./model { Process }
import ./model_file
import ./plain_model { expect_plain_totals, expect_plain_warnings }
import ./samples

const header = "unit kg mass 1\nsubstance CO2 kg\n"

fn reduced_listing(text: Str) -> Text { listing.render(fold(listing.parse(text)).reduced) }

test "a loop among confidential processes is folded in full" {
  // Each kilogram of power takes 2 kg of power and 1 kg of fuel in all.
  expect reduced_listing(
    header + """
      process bread kg Bread
        uses 3 kg power
        emits 1 kg CO2
      confidential process power kg Power
        uses 0.5 kg fuel
        emits 3 kg CO2
      confidential process fuel kg Fuel
        uses 1 kg power
        uses 4 kg water
        emits 1 kg CO2
      process water kg Water
      """
  ) == header + """

    process bread kg Bread
      uses 12 kg water
      emits 22 kg CO2

    process water kg Water

    """
}

test "a loop through a confidential process becomes an input of the customer's own product" {
  expect reduced_listing(
    header + """
      process power kg Power
        uses 0.5 kg fuel
      confidential process fuel kg Fuel
        uses 0.25 kg power
        emits 1 kg CO2
      """
  ) == header + "\nprocess power kg Power\n  uses 0.125 kg power\n  emits 0.5 kg CO2\n"
}

test "units and substances that only removed processes needed are dropped" {
  expect reduced_listing("""
    unit drum mass 200
    unit kg mass 1
    substance solvent drum
    substance CO2 kg
    confidential process unused kg Unused
      emits 1 kg solvent
    confidential process resin drum Resin
      emits 1 drum CO2
    process paint kg Paint
      uses 50 kg resin
    """)
    == header + "\nprocess paint kg Paint\n  emits 50 kg CO2\n"
}

test "if everything is confidential, nothing is left" {
  expect reduced_listing(header + "confidential process a kg A\nemits 1 kg CO2") == ""
}

test "a figure that overflows is refused" {
  text = "process a kg A\nuses 1e200 kg b\nconfidential process b kg B\nemits 1e200 kg CO2"
  expect reduced_listing(header + text) fails TooLarge { process: "a" }
}

test "the products that remain keep their totals" (seed: u64) {
  expect_plain_totals(samples.random_model(seed))
}

test "everything keeps its unit, and each figure is in the unit of what it measures" (seed: u64) {
  source = samples.random_model(seed)
  reduced = fold(source).reduced
  for substance in reduced.substances {
    original = source.substances.first_where(each => each.name == substance.name)
      else panic("a new substance")
    expect reduced.units[substance.unit] == source.units[original.unit]
  }

  for process in reduced.processes {
    original =
      source.processes.first_where(each => each.id == process.id) else panic("a new process")
    expect reduced.units[process.unit] == source.units[original.unit]
    expect process.inputs.all(input => input.unit == reduced.processes[input.target].unit)
    expect process.emissions.all(
      emission => emission.unit == reduced.substances[emission.target].unit
    )
  }

  for at in 0..reduced.units.size {
    expect reduced.processes.any(each => each.unit == at)
      or reduced.substances.any(each => each.unit == at)
  }
}

test "one line in a unit of another dimension is refused, wherever it is" (seed: u64) {
  source = samples.random_model(seed)
  for at, process in source.processes {
    for line in 0..process.inputs.size + process.emissions.size {
      var processes = copy source.processes
      edit lists = processes[at]
      edit exchange = if line < process.inputs.size {
        lists.inputs[line]
      } else {
        lists.emissions[line - process.inputs.size]
      }

      dimension = source.units[exchange.unit].dimension
      exchange.unit =
        source.units.find_where(unit => unit.dimension != dimension) else panic("there are three")
      expect fold(
        Model.new(source.units, source.substances, processes)
      ) fails recipes.IncompatibleUnits { process: id, .. } and id == process.id
    }
  }
}

test "what the removed processes are called makes no difference to the file" (seed: u64) {
  source = samples.random_model(seed)
  renamed = Model.new(source.units, source.substances, source.processes.map(process => {
    if process.is_confidential {
      Process { ..process, id: "x{process.id}", name: "X" }
    } else {
      process
    }
  }))

  expect model_file.encode(fold(renamed).reduced) == model_file.encode(fold(source).reduced)
}

// A loop this large is solved by following its links, unless it's slow to settle.
test "a large loop of confidential processes gets the plain figures and warnings" (seed: u64) {
  (gain, is_followed) = each((0.75, true), (0.985, false))
  size = 65 + Int(seed % 30)
  source = samples.model_with_loop(seed, size, gain)
  links = recipes.of(source)[..size].map(recipe => recipes.confidential_inputs(source, recipe))
  expect (loops.Loop.new(links) is :followed(_)) == is_followed

  expect_plain_totals(source)
  expect_plain_warnings(source)
}

test "a model with many loops gets the plain figures and warnings" {
  source = samples.random_model(each(1, 2, 3, 4), max_processes: 200)
  expect_plain_totals(source)
  expect_plain_warnings(source)
}
