// These tests run the real main on a simulated machine. So do those in protection.tests,
// removed_names.tests, titles.tests and saving.tests, which share the helpers here.
import random
import server/scenarios { CommandResult, read_file_bytes, run_command, write_file }
import ./samples

pub const bicycle: Str = embed "../examples/bicycle.txt"
pub const trailer: Str = embed "../examples/trailer.txt"

// Runs a test's commands on a machine where the listing is in.txt, and its model file is `in`.
pub fn with_model(text: Str, scene: fn()) {
  scenarios.run(main, autostart: false, files: [("in.txt", text)], () => {
    expect run_command("pack in.txt in") == CommandResult {}
    scene()
  })
}

pub fn refusal(exit_code: u8, message: Str) -> CommandResult {
  CommandResult { exit_code, stderr: "footfold: {message}\n" }
}

pub fn leak_refusal(secret: Str, label: Str) -> CommandResult {
  refusal(1, "the confidential \"{secret}\" would survive in \"{label}\": rename one of them")
}

const refinery = """
  unit kg mass 1
  unit drum mass 200
  unit t mass 1000
  unit MJ energy 1
  substance CO2 kg
  process power MJ "Grid power"
    uses 0.5 kg s1
    emits 3 kg CO2
  confidential process s1 kg "Harbor refinery"
    uses 1 MJ power
    emits 1 kg CO2
  process flour t Flour
    uses 1.25 drum s1
  process air kg Air
  """

// pack, show and totals

test "what show prints packs into the same file" with scenarios {
  with_model(bicycle, () => {
    shown = run_command("show in").stdout
    expect shown.contains("confidential process sup-102 item 'Okafor tires'\n  uses 0.5 kg fuel\n")
    write_file("again.txt", shown)
    expect run_command("pack again.txt again") == CommandResult {}
    expect read_file_bytes("again") == read_file_bytes("in")
  })
}

test "totals prints a table for each product" with scenarios {
  text = """
    unit kg mass 1
    substance CO2 kg
    process a kg Apples
      uses 0.25 kg a
      emits 1 kg CO2
    process b kg Berries
    """
  with_model(text, () => {
    expect run_command("totals in").stdout == """
      Apples (a), per kg
                          total
        CO2 (kg)  1.33333333333
      Berries (b), per kg
        no emissions

      """
  })
}

test "totals has a table for a confidential process too" with scenarios {
  stdout = """
    Grid power (power), per MJ
                total
      CO2 (kg)      7
    Harbor refinery (s1), per kg
                total
      CO2 (kg)      8
    Flour (flour), per t
                total
      CO2 (kg)   2000
    Air (air), per kg
      no emissions

    """
  with_model(refinery, () => { expect run_command("totals in") == CommandResult { stdout } })
}

test "bad input exits with 1, and a bad command or path with 2" with scenarios {
  with_model(bicycle, () => {
    write_file("bad.txt", "substance CO2 kg")
    expect run_command("pack bad.txt out") == refusal(1, "line 1: the unit kg isn't declared")
    expect read_file_bytes("out") is none
    expect run_command("show in.txt") == refusal(1, "this isn't a model file")
    expect run_command("show x") == refusal(2, "\"x\": no such file or folder")
    expect run_command("pack in.txt ./in.txt") == refusal(2, "the output would overwrite the input")
    expect run_command("").exit_code == 2
  })
}

test "a reader that goes away ends the tool with 141" with scenarios {
  with_model(bicycle, () => {
    process = scenarios.start_command("show in")
    process.close_output()
    expect process.wait_for_exit(1m) == 141
  })
}

// Folds that succeed

test "fold writes the reduced model, compares the totals and warns" with scenarios {
  with_model(bicycle, () => {
    stdout = """
      City bicycle (bicycle), per item
                  before  after  difference
        CO2 (kg)    44.4   44.4     1.6e-16
        SF6 (g)     0.05   0.05           0
      Grid power (power), per kWh
                          before           after  difference
        CO2 (kg)  0.733333333333  0.733333333333           0
      Fuel oil (fuel), per kg
                          before           after  difference
        CO2 (kg)  0.666666666667  0.666666666667           0
      Removed 3 processes and kept 3, with 2 warnings.
      The largest relative difference is 1.6e-16, and the tolerance is 1e-9.

      """
    stderr = """
      warning: bicycle: the folded use of fuel comes from just one confidential supplier, Okafor tires (sup-102)
      warning: bicycle: the folded emission of SF6 comes from just one confidential supplier, Brightwater smelter (sup-103)

      """
    expect run_command("fold in out") == CommandResult { stdout, stderr }
    expect run_command("show out").stdout.contains("""
      process bicycle item 'City bicycle'
        uses 46 kWh power
        uses 1 kg fuel
        emits 10 kg CO2
        emits 0.05 g SF6

      """)

    file = read_file_bytes("out") else panic("fold succeeded")
    expect ["sup-", "Halvorsen", "Okafor", "Brightwater"].all(secret => not file.contains(secret))
  })
}

test "a loop through a supplier folds exactly, after two wrong outputs are refused" with scenarios {
  stdout = """
    Grid power (power), per MJ
                before  after  difference
      CO2 (kg)       7      7           0
    Flour (flour), per t
                before  after  difference
      CO2 (kg)    2000   2000           0
    Air (air), per kg
      no emissions
    Removed 1 process and kept 3, with 4 warnings.
    The largest relative difference is 0, and the tolerance is 0.

    """
  with_model(refinery, () => {
    full = read_file_bytes("in")
    write_file("cut", "SFPM cut short")
    expect run_command("fold in cut") == refusal(
      2,
      "the output may hold confidential processes, but is damaged or of a later version: remove it first",
    )
    expect run_command("fold in ./in") == refusal(2, "the output would overwrite the input")
    expect scenarios.read_file("cut") == "SFPM cut short" and read_file_bytes("in") == full

    outcome = run_command("fold in out --tolerance 0")
    expect outcome.exit_code == 0 and outcome.stdout == stdout
    expect outcome.stderr.count("just one confidential supplier, Harbor refinery (s1)\n") == 4
    expect run_command("show out").stdout == """
      unit kg mass 1
      unit t mass 1000
      unit MJ energy 1
      substance CO2 kg

      process power MJ 'Grid power'
        uses 0.5 MJ power
        emits 3.5 kg CO2

      process flour t Flour
        uses 250 MJ power
        emits 250 kg CO2

      process air kg Air

      """
  })
}

test "folding a reduced model changes nothing" with scenarios {
  with_model(bicycle, () => {
    expect run_command("fold in out").exit_code == 0
    expect run_command("fold out again --tolerance 0").stderr == ""
    expect read_file_bytes("again") == read_file_bytes("out")
  })
}

test "a sound model is never refused, and its file has only the strings that were searched" (
  seed: u64,
) with scenarios {
  source = each(samples.random_model(seed), samples.model_with_loop(seed, 70, 0.985))
  with_model(listing.render(source), () => {
    outcome = run_command("fold in out")
    expect outcome.exit_code == 0
    expect outcome.stderr.lines().size == folding.fold(source).warnings.size

    // The search sees the strings that the tables refer to, so the file mustn't have any others.
    file = read_file_bytes("out") else panic("fold succeeded")
    reduced = model_file.decode(file)
    pool = file[6..].split(0).list().first_items(Int(file[5])).map(label => label.utf8_lossy())
    expect Set.of(pool) == Set.of(reduced.labels().map(label => copy label))
    expect file == model_file.encode(reduced)
    expect source.processes.all(
      process => not process.is_confidential
        or not pool.has(process.id) and not pool.has(process.name)
    )
  })
}

// Folds that are refused

test "a fold that's refused says why, and leaves the output as it was" with scenarios {
  (text, options, expected) = each(
    (
      bicycle.replace("uses 14 kWh", "uses 14 kg"),
      "",
      refusal(
        1,
        "incompatible units: sup-103 lists power in kg (mass), but it's measured in kWh (energy)",
      ),
    ),
    (
      bicycle.replace("City bicycle", "Bicycle with OKAFOR TIRES"),
      "",
      leak_refusal("Okafor tires", "Bicycle with OKAFOR TIRES"),
    ),
    (
      bicycle.replace("uses 14 kWh power", "uses 0.4 item sup-101"),
      "",
      refusal(1, "the loop through sup-101 consumes as much as it makes, or more"),
    ),
    (
      copy bicycle,
      "--tolerance 0",
      refusal(
        1,
        "the CO2 total of bicycle would go from 44.39999999999999 to 44.4, which is outside the tolerance of 0",
      ),
    ),
  )
  with_model(text, () => {
    write_file("out", "earlier")
    expect run_command("fold in out {options}") == expected
    expect scenarios.read_file("out") == "earlier"
  })
}

test "incompatible units are refused even in a process that nobody buys from" with scenarios {
  text = """
    unit kg mass 1
    unit kWh energy 3.6
    substance CO2 kg
    process chair kg Chair
      emits 1 kg CO2
    process power kWh "Grid power"
      emits 0.5 kg CO2
    confidential process s1 kg Smelter
      uses 14 kg power
    """
  with_model(text, () => {
    message = "incompatible units: s1 lists power in kg (mass), but it's measured in kWh (energy)"
    expect run_command("fold in out") == refusal(1, message)
    expect read_file_bytes("out") is none
  })
}

const extremes = [0.0, 5e-324, 1e-308, 1e-160, 1e-17, 0.5, 1.0, 1e17, 1e160, 1.7e308]

// The same model, with about a quarter of its scales and amounts replaced by extreme ones.
fn with_extremes(source: Model, seed: u64) -> Model {
  var rng = random.new(seed), units = copy source.units, processes = copy source.processes
  for edit unit in units {
    if rng.chance(0.25) { unit.scale = extremes[1 + rng.below(extremes.size - 1)] }
  }

  for edit process in processes {
    for edit input in process.inputs {
      if rng.chance(0.25) { input.amount = extremes[rng.below(extremes.size)] }
    }

    for edit emission in process.emissions {
      if rng.chance(0.25) {
        emission.amount = emission.amount.sign() * extremes[rng.below(extremes.size)]
      }
    }
  }

  Model.new(units, source.substances, processes)
}

test "extreme numbers are folded or refused, and never crash the command" (seed: u64)
    with scenarios {
  source = with_extremes(samples.random_model(seed), seed)
  options = each("", "--max-share 60", "--max-share 60 --blend")
  with_model(listing.render(source), () => {
    outcome = run_command("fold in out {options}")
    if read_file_bytes("out") is none {
      expect outcome.exit_code == 1 and outcome.stderr.starts_with("footfold: ")
    } else {
      expect outcome.exit_code == 0
    }
  })
}
