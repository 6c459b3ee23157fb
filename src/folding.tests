import ./listing
import ./model { Process }
import ./model_file
import ./samples

const header = "unit kg mass 1\nsubstance CO2 kg\n"

fn reduced_listing(text: Str) -> Text { listing.render(fold(listing.parse(text)).reduced) }

test "a loop among confidential processes is folded in full" {
  // Each kilogram of power takes 2 kg of power and 1 kg of fuel in all.
  expect reduced_listing(
    header + """
      process bread kg Bread
        uses 3 kg power
        emits 1 kg CO2
      confidential process power kg Power
        uses 0.5 kg fuel
        emits 3 kg CO2
      confidential process fuel kg Fuel
        uses 1 kg power
        uses 4 kg water
        emits 1 kg CO2
      process water kg Water
      """
  ) == header + """

    process bread kg Bread
      uses 12 kg water
      emits 22 kg CO2

    process water kg Water

    """
}

test "a loop through a confidential process becomes an input of the customer's own product" {
  expect reduced_listing(
    header + """
      process power kg Power
        uses 0.5 kg fuel
      confidential process fuel kg Fuel
        uses 0.25 kg power
        emits 1 kg CO2
      """
  ) == header + "\nprocess power kg Power\n  uses 0.125 kg power\n  emits 0.5 kg CO2\n"
}

test "units and substances that only removed processes needed are dropped" {
  expect reduced_listing("""
    unit drum mass 200
    unit kg mass 1
    substance solvent drum
    substance CO2 kg
    confidential process unused kg Unused
      emits 1 kg solvent
    confidential process resin drum Resin
      emits 1 drum CO2
    process paint kg Paint
      uses 50 kg resin
    """)
    == header + "\nprocess paint kg Paint\n  emits 50 kg CO2\n"
}

test "if everything is confidential, nothing is left" {
  expect reduced_listing(header + "confidential process a kg A\nemits 1 kg CO2") == ""
}

test "a figure that overflows is refused" {
  text = "process a kg A\nuses 1e200 kg b\nconfidential process b kg B\nemits 1e200 kg CO2"
  expect reduced_listing(header + text) fails TooLarge { process: "a" }
}

test "the products that remain keep their totals" (seed: u64) {
  source = samples.random_model(seed)
  reduced = fold(source).reduced
  kept = List
    .filled_by(source.processes.size, at => at)
    .filter(at => not source.processes[at].is_confidential)
  expect reduced.processes.map(process => process.id) == kept.map(at => source.processes[at].id)

  for substance in source.substances {
    before = samples.plain_totals(source, substance.name, amount => amount)
    gross = samples.plain_totals(source, substance.name, amount => amount.abs())
    after = samples.plain_totals(reduced, substance.name, amount => amount)
    for at, original in kept {
      expect (after[at] - before[original]).abs() <= 1e-12 * gross[original]
    }
  }
}

test "what the removed processes are called makes no difference to the file" (seed: u64) {
  source = samples.random_model(seed)
  renamed = Model.new(source.units, source.substances, source.processes.map(process => {
    if process.is_confidential {
      Process { ..process, id: "x{process.id}", name: "X" }
    } else {
      process
    }
  }))

  expect model_file.encode(fold(renamed).reduced) == model_file.encode(fold(source).reduced)
}

// Process 0 is the customer, and the confidential processes a, b and c are 1, 2 and 3.
fn causes(customer: Str, a: Str, b: Str, c: Str) -> List<Exposure> {
  text = """
    process customer kg Customer
    {customer}
    confidential process a kg A
    {a}
    confidential process b kg B
    {b}
    confidential process c kg C
    {c}
    """
  fold(listing.parse(header + text)).warnings.map(warning => warning.cause)
}

const emits = "emits 1 kg CO2\n"
const buys_both = "uses 1 kg a\nuses 1 kg b\n"

test "two suppliers hide each other" {
  expect causes(buys_both, emits, emits, "").is_empty()
  expect causes(buys_both, emits + "uses 1 kg b", emits, "").is_empty()
}

test "nothing else hides a supplier" {
  expect causes("uses 1 kg a\n" + emits, emits, emits, "") == [:only_from(1)]
  expect causes("uses 1 kg a\nuses 2 kg a", emits + emits, "", "") == [:only_from(1)]
  expect causes("uses 1 kg a\nuses 0 kg b", emits, emits, "") == [:only_from(1)]
  expect causes(buys_both, emits, "emits 0 kg CO2", "") == [:only_from(1)]
  expect causes(buys_both, emits, emits + "emits -1 kg CO2", "") == [:only_from(1)]
  expect causes("uses 1 kg a\nuses 1e-200 kg b", emits, "emits 1e-200 kg CO2", "")
    == [:only_from(1)]
}

test "a supplier is exposed even if it's reached by two routes" {
  expect causes(buys_both, "uses 1 kg c", "uses 1 kg c", emits) == [:only_from(3)]
}

test "a sole direct supplier is exposed even if it has suppliers of its own" {
  expect causes(buys_both, emits + "uses 1 kg c", "", emits + "uses 0.5 kg a") == [:only_through(1)]
}

// The confidential processes that a purchase from `start` reaches.
fn upstream(source: Model, start: Size) -> List<Size> {
  var reached: List<Size> = [start]
  for _ in source.processes {
    for process in copy reached {
      for input in source.processes[process].inputs {
        if input.amount > 0.0 and source.processes[input.target].is_confidential {
          reached.push_unique(input.target)
        }
      }
    }
  }

  reached
}

fn lists(process: Process, figure: Figure) -> Bool {
  match figure {
    :input(target) => process.inputs.any(each => each.target == target and each.amount != 0.0)
    :emission(target) => process.emissions.any(each => each.target == target and each.amount != 0.0)
  }
}

test "the warnings are those that a plain search finds" (seed: u64) {
  source = samples.random_model(seed)
  positions: List<Size> = List.filled_by(source.processes.size, at => at)
  public = positions.filter(at => not source.processes[at].is_confidential)
  figures = public.map(at => Figure.input(at)) + [0, 1, 2].map(at => Figure.emission(at))

  var expected = List<Warning>()
  for customer in public {
    for figure in figures {
      direct = positions.filter(at => {
        not public.has(at)
          and lists(source.processes[customer], :input(at))
          and upstream(source, at).any(other => lists(source.processes[other], figure))
      })

      origins = positions.filter(at => {
        lists(source.processes[at], figure) and direct.any(first => upstream(source, first).has(at))
      })

      if origins is [supplier] {
        expected.push(Warning { customer, figure, cause: :only_from(supplier) })
      } else if direct is [supplier] {
        expected.push(Warning { customer, figure, cause: :only_through(supplier) })
      }
    }
  }

  expect fold(source).warnings == expected
}
