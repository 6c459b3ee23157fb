// These tests run the real main on a simulated machine.
import file_details
import random
import system { FakeDisk, FakeStdout }
import server/scenarios { CommandResult, read_file_bytes, run_command, write_file }
import ./samples

const bicycle: Str = embed "../examples/bicycle.txt"
const trailer: Str = embed "../examples/trailer.txt"

// Runs a test's commands on a machine where the listing is in.txt, and its model file is `in`.
fn with_model(text: Str, scene: fn()) {
  scenarios.run(main, autostart: false, files: [("in.txt", text)], () => {
    expect run_command("pack in.txt in") == CommandResult {}
    scene()
  })
}

fn refusal(exit_code: u8, message: Str) -> CommandResult {
  CommandResult { exit_code, stderr: "footfold: {message}\n" }
}

test "what show prints packs into the same file" with scenarios {
  with_model(bicycle, () => {
    shown = run_command("show in").stdout
    expect shown.contains("confidential process sup-102 item 'Okafor tires'\n  uses 0.5 kg fuel\n")
    write_file("again.txt", shown)
    expect run_command("pack again.txt again") == CommandResult {}
    expect read_file_bytes("again") == read_file_bytes("in")
  })
}

test "totals prints a table for each product" with scenarios {
  text = """
    unit kg mass 1
    substance CO2 kg
    process a kg Apples
      uses 0.25 kg a
      emits 1 kg CO2
    process b kg Berries
    """
  with_model(text, () => {
    expect run_command("totals in").stdout == """
      Apples (a), per kg
                          total
        CO2 (kg)  1.33333333333
      Berries (b), per kg
        no emissions

      """
  })
}

test "bad input exits with 1, and a bad command or path with 2" with scenarios {
  with_model(bicycle, () => {
    write_file("bad.txt", "substance CO2 kg")
    expect run_command("pack bad.txt out") == refusal(1, "line 1: the unit kg isn't declared")
    expect read_file_bytes("out") is none
    expect run_command("show in.txt") == refusal(1, "this isn't a model file")
    expect run_command("show x") == refusal(2, "\"x\": no such file or folder")
    expect run_command("pack in.txt ./in.txt") == refusal(2, "the output would overwrite the input")
    expect run_command("").exit_code == 2
  })
}

test "a reader that goes away ends the tool with 141" with scenarios {
  with_model(bicycle, () => {
    process = scenarios.start_command("show in")
    process.close_output()
    expect process.wait_for_exit(1m) == 141
  })
}

test "a fold whose reader goes away saves the model, and ends quietly with 141" with scenarios {
  with_model(bicycle, () => {
    warnings = run_command("fold in expected").stderr
    process = scenarios.start_command("fold in out")
    process.close_output()
    expect process.wait_for_exit(1m) == 141
    expect process.stderr() == warnings
    expect read_file_bytes("out") == read_file_bytes("expected")
  })
}

test "fold writes the reduced model, compares the totals and warns" with scenarios {
  with_model(bicycle, () => {
    stdout = """
      City bicycle (bicycle), per item
                  before  after  difference
        CO2 (kg)    44.4   44.4     1.6e-16
        SF6 (g)     0.05   0.05           0
      Grid power (power), per kWh
                          before           after  difference
        CO2 (kg)  0.733333333333  0.733333333333           0
      Fuel oil (fuel), per kg
                          before           after  difference
        CO2 (kg)  0.666666666667  0.666666666667           0
      Removed 3 processes and kept 3, with 2 warnings.
      The largest relative difference is 1.6e-16, and the tolerance is 1e-9.

      """
    stderr = """
      warning: bicycle: the folded use of fuel comes from just one confidential supplier, Okafor tires (sup-102)
      warning: bicycle: the folded emission of SF6 comes from just one confidential supplier, Brightwater smelter (sup-103)

      """
    expect run_command("fold in out") == CommandResult { stdout, stderr }
    expect run_command("show out").stdout.contains("""
      process bicycle item 'City bicycle'
        uses 46 kWh power
        uses 1 kg fuel
        emits 10 kg CO2
        emits 0.05 g SF6

      """)

    file = read_file_bytes("out") else panic("fold succeeded")
    expect ["sup-", "Halvorsen", "Okafor", "Brightwater"].all(secret => not file.contains(secret))
  })
}

const refinery = """
  unit kg mass 1
  unit drum mass 200
  unit t mass 1000
  unit MJ energy 1
  substance CO2 kg
  process power MJ "Grid power"
    uses 0.5 kg s1
    emits 3 kg CO2
  confidential process s1 kg "Harbor refinery"
    uses 1 MJ power
    emits 1 kg CO2
  process flour t Flour
    uses 1.25 drum s1
  process air kg Air
  """

test "totals has a table for a confidential process too" with scenarios {
  stdout = """
    Grid power (power), per MJ
                total
      CO2 (kg)      7
    Harbor refinery (s1), per kg
                total
      CO2 (kg)      8
    Flour (flour), per t
                total
      CO2 (kg)   2000
    Air (air), per kg
      no emissions

    """
  with_model(refinery, () => { expect run_command("totals in") == CommandResult { stdout } })
}

test "a loop through a supplier folds exactly, after two wrong outputs are refused" with scenarios {
  stdout = """
    Grid power (power), per MJ
                before  after  difference
      CO2 (kg)       7      7           0
    Flour (flour), per t
                before  after  difference
      CO2 (kg)    2000   2000           0
    Air (air), per kg
      no emissions
    Removed 1 process and kept 3, with 4 warnings.
    The largest relative difference is 0, and the tolerance is 0.

    """
  with_model(refinery, () => {
    full = read_file_bytes("in")
    write_file("cut", "SFPM cut short")
    expect run_command("fold in cut") == refusal(
      2,
      "the output may hold confidential processes, but is damaged or of a later version: remove it first",
    )
    expect run_command("fold in ./in") == refusal(2, "the output would overwrite the input")
    expect scenarios.read_file("cut") == "SFPM cut short" and read_file_bytes("in") == full

    outcome = run_command("fold in out --tolerance 0")
    expect outcome.exit_code == 0 and outcome.stdout == stdout
    expect outcome.stderr.count("just one confidential supplier, Harbor refinery (s1)\n") == 4
    expect run_command("show out").stdout == """
      unit kg mass 1
      unit t mass 1000
      unit MJ energy 1
      substance CO2 kg

      process power MJ 'Grid power'
        uses 0.5 MJ power
        emits 3.5 kg CO2

      process flour t Flour
        uses 250 MJ power
        emits 250 kg CO2

      process air kg Air

      """
  })
}

test "incompatible units are refused even in a process that nobody buys from" with scenarios {
  text = """
    unit kg mass 1
    unit kWh energy 3.6
    substance CO2 kg
    process chair kg Chair
      emits 1 kg CO2
    process power kWh "Grid power"
      emits 0.5 kg CO2
    confidential process s1 kg Smelter
      uses 14 kg power
    """
  with_model(text, () => {
    message = "incompatible units: s1 lists power in kg (mass), but it's measured in kWh (energy)"
    expect run_command("fold in out") == refusal(1, message)
    expect read_file_bytes("out") is none
  })
}

test "a warning says when a figure only passes through one supplier" with scenarios {
  with_model(bicycle.replace("uses 2 item sup-102", ""), () => {
    expect run_command("fold in out").stderr.contains(
      "emission of CO2 comes through just one confidential supplier, Halvorsen frames (sup-101)\n"
    )
  })
}

// What a fold of the trailer example prints, given what it says about the removed processes.
fn trailer_report(summary: Str) -> Text {
  """
    City bicycle (bicycle), per item
                before  after  difference
      CO2 (kg)    17.5   17.5           0
    Cargo trailer (trailer), per item
                before  after  difference
      CO2 (kg)      10     10           0
    Grid power (power), per kWh
                before  after  difference
      CO2 (kg)     0.5    0.5           0
    Fuel oil (fuel), per kg
                before  after  difference
      CO2 (kg)     2.5    2.5           0
    Removed 5 processes and kept 4, with {summary}
    The largest relative difference is 0, and the tolerance is 1e-9.

    """
}

const meridian_warning =
  "warning: bicycle: the folded use of fuel comes from just one confidential supplier, Meridian\n"

test "a warning gives a company's name alone" with scenarios {
  with_model(trailer, () => {
    expect run_command("fold in out")
      == CommandResult { stdout: trailer_report("1 warning."), stderr: meridian_warning }
  })
}

const okafor_warning = "warning: bicycle: the folded use of power comes mostly through one "
  + "confidential supplier, Okafor tires (s3)\n"

test "--max-share also warns about a figure that's mostly one supplier's" with scenarios {
  with_model(trailer, () => {
    expect run_command("fold in out --max-share 75") == CommandResult {
      stdout: trailer_report("2 warnings."),
      stderr: okafor_warning + meridian_warning,
    }

    expect run_command("fold in out --max-share 74.9").stderr.ends_with(
      "the folded emission of CO2 comes mostly from one confidential supplier, Meridian\n"
    )
    expect run_command("fold in out --max-share 100") == run_command("fold in out")
  })
}

test "--max-share takes a number from 50 to 100" with scenarios {
  with_model(trailer, () => {
    wrong = each("49.99", "100.01", "0.75", "-75", "75%", "nan", "inf", "")
    expect run_command("fold in out --max-share {wrong}").exit_code == 2
    expect read_file_bytes("out") is none
    expect run_command("fold in out --max-share 50").exit_code == 0
  })
}

const blended_trailer = """
  unit kg mass 1
  unit kWh energy 3.6
  unit item count 1
  substance CO2 kg

  process bicycle item 'City bicycle'
    uses 1 kg fuel
    emits 15 kg CO2

  process trailer item 'Cargo trailer'
    uses 16 kWh power
    emits 2 kg CO2

  process power kWh 'Grid power'
    emits 0.5 kg CO2

  process fuel kg 'Fuel oil'
    uses 1 kWh power
    emits 2 kg CO2

  """

test "--blend changes the exposed process, and prints only the warnings that remain"
    with scenarios {
  with_model(trailer, () => {
    expect run_command("fold in out --blend")
      == CommandResult { stdout: trailer_report("0 warnings.\nBlended 1 process.") }
    expect run_command("show out").stdout == blended_trailer

    expect run_command("fold in out --blend --max-share 60") == CommandResult {
      stdout: trailer_report("1 warning.\nBlended 1 process."),
      stderr: "warning: bicycle: the folded emission of CO2 comes mostly from one confidential supplier, Meridian\n",
    }

    expect run_command("fold out again --blend").stdout.contains("\nBlended 0 processes.\n")
    expect read_file_bytes("again") == read_file_bytes("out")
  })
}

test "--strict prints every warning, then refuses, and leaves the output as it was" with scenarios {
  (options, warnings, count) = each(
    ("", copy meridian_warning, "1 figure is"),
    ("--max-share 75", okafor_warning + meridian_warning, "2 figures are"),
  )
  with_model(trailer, () => {
    stderr = "{warnings}footfold: {count} exposed, so --strict refuses the fold\n"
    expect run_command("fold in out --strict {options}") == CommandResult { exit_code: 1, stderr }
    expect read_file_bytes("out") is none
  })
}

test "--strict goes by the warnings that remain after blending" with scenarios {
  with_model(trailer, () => {
    expect run_command("fold in out --max-share 75 --blend --strict")
      == CommandResult { stdout: trailer_report("0 warnings.\nBlended 1 process.") }

    refused = run_command("fold in out --max-share 60 --blend --strict")
    expect refused.exit_code == 1 and refused.stdout == ""
    expect refused.stderr.ends_with(
      "Meridian\nfootfold: 1 figure is exposed, so --strict refuses the fold\n"
    )
    expect run_command("show out").stdout == blended_trailer
  })
}

test "--strict changes a fold only if it has a warning" (seed: u64) with scenarios {
  source = samples.with_companies(samples.model_with_shared_suppliers(seed), seed)
  options = each("", "--blend", "--max-share 90 --blend")
  with_model(listing.render(source), () => {
    write_file("out", "earlier")
    lenient = run_command("fold in lenient {options}")
    strict = run_command("fold in out --strict {options}")
    expect lenient.exit_code == 0
    if lenient.stderr == "" {
      expect strict == lenient and read_file_bytes("out") == read_file_bytes("lenient")
    } else {
      expect strict.exit_code == 1
        and strict.stdout == ""
        and strict.stderr.starts_with(lenient.stderr)
      expect scenarios.read_file("out") == "earlier"
    }
  })
}

// Expects a strict fold to be refused for one warning, and no other.
fn expect_exposed(text: Str, options: Str, warning: Str) {
  stderr = "warning: {warning}\nfootfold: 1 figure is exposed, so --strict refuses the fold\n"
  with_model(text, () => {
    expect run_command("fold in out --strict {options}") == CommandResult { exit_code: 1, stderr }
    expect read_file_bytes("out") is none
  })
}

test "offset power doesn't hide a lone supplier" with scenarios {
  (lines, dyed, used) = each(
    ("emits 0.7 kg CO2\nemits -0.7 kg CO2", 0.05, 1000),
    ("emits 700 g CO2\nemits -0.7 kg CO2", 0.05, 1000),
    ("emits 0.1 kg CO2\nemits 0.2 kg CO2\nemits -0.3 kg CO2", 0.002, 100),
  )
  text = """
    unit kg mass 1
    unit g mass 0.001
    unit kWh energy 1
    substance CO2 kg
    process chair kg Chair
      uses 1 kg s1
      uses 1 kg s2
    process power kWh "Offset power"
      {lines}
    confidential process s1 kg Dyer
      emits {dyed} kg CO2
    confidential process s2 kg Smelter
      uses {used} kWh power
    """
  expect_exposed(
    text,
    "--blend",
    "chair: the folded emission of CO2 comes from just one confidential supplier, Dyer (s1)",
  )
}

test "a supplier's emission that comes back through the customer is no second supplier's"
    with scenarios {
  text = """
    unit kg mass 1
    substance SF6 kg
    process pallet kg Pallet
      uses 1 kg s1
      uses 1 kg s2
    confidential process s1 kg Haulier
      uses 0.001 kg pallet
    confidential process s2 kg Smelter
      emits 3 kg SF6
    """
  expect_exposed(
    text,
    "--blend",
    "pallet: the folded emission of SF6 comes from just one confidential supplier, Smelter (s2)",
  )
}

test "blending drops a \"through just one\" warning, and --max-share is the guard" with scenarios {
  text = """
    unit kg mass 1
    substance SF6 kg
    process pallet kg Pallet
      uses 1 kg s1
      uses 1 kg s2
    confidential process s1 kg Haulier
      uses 0.001 kg pallet
    confidential process s2 kg Smelter
      uses 1 kg s3
      emits 3 kg SF6
    confidential process s3 kg Mine
      emits 0.1 kg SF6
    """
  with_model(text, () => {
    expect run_command("fold in out").stderr.contains("SF6 comes through just one")
    expect run_command("fold in out --blend --strict").exit_code == 0
  })

  expect_exposed(
    text,
    "--blend --max-share 99",
    "pallet: the folded emission of SF6 comes mostly through one confidential supplier, Smelter (s2)",
  )
}

test "a reseller's credit doesn't hide a lone supplier behind it" with scenarios {
  text = """
    unit kg mass 1
    substance CO2 kg
    process chair kg Chair
      uses 1 kg s1
      uses 1 kg s2
    confidential process s1 kg Haulier
      emits 1 kg CO2
    confidential process s2 kg Reseller
      uses 1 kg s3
      emits -1 kg CO2
    confidential process s3 kg Mill
      uses 1 kg s4
      emits 2 kg CO2
    confidential process s4 kg Mine
      emits 3 kg CO2
    """
  warning =
    "chair: the folded emission of CO2 comes through just one confidential supplier, Mill (s3)"
  expect_exposed(text, each("", "--blend"), warning)

  stdout = """
    Chair (chair), per kg
                before  after  difference
      CO2 (kg)       5      5           0
    Removed 4 processes and kept 1, with 1 warning.
    The largest relative difference is 0, and the tolerance is 1e-9.

    """
  with_model(text, () => {
    expect run_command("fold in out") == CommandResult { stdout, stderr: "warning: {warning}\n" }
  })
}

test "blending never gets a sound model refused" (seed: u64) with scenarios {
  source = each(samples.random_model(seed), samples.model_with_loop(seed, 70, 0.985))
  with_model(listing.render(source), () => {
    expect run_command("fold in out --blend --max-share 50 --tolerance 1e-12").exit_code == 0
  })
}

test "nothing is saved if any warning is lost"
    with Fs, Disk, FileInfo, FileControl = FakeDisk.new() {
  Fs.files["in"] = model_file.encode(listing.parse(bicycle))
  for _ in 0..each(0, 1) { Stderr.write.answer_next(:done) }
  Stderr.write.answer_next(:failed(:full))
  expect fold("in", "out", FoldOptions {}) fails io.Error {
    path: "standard error",
    reason: :full,
    ..,
  }

  expect not Fs.files.has("out")
}

// Says whether the output is no longer the file that the test began with.
fn is_replaced() -> Bool { io.read("out") != "earlier".bytes }

test "no error of fold hides that the output was replaced, or says that it was saved if it wasn't"
    with Fs, Disk, FileInfo, FileControl = FakeDisk.new(), Stdout, Console = FakeStdout.new() {
  io.save("in", model_file.encode(listing.parse(bicycle)))
  io.save("out", "earlier")
  Fs.failing_changes = [each(0..12)]
  Stderr.write.answer_next(each(:done, :failed(:full)))
  Stdout.lost = each(true, false)

  fold("in", "out", FoldOptions { tolerance: each(1e-9, 0.0) }) catch e {
    if "{e}".contains("the reduced model was saved") {
      Disk.restart(0)
      expect is_replaced()
    } else {
      expect not is_replaced() or "{e}".contains("may have been replaced")
      expect Stdout.flush never called
    }

    return
  }

  expect not Stdout.lost
}

test "nor does an error of pack hide that the output was replaced"
    with Fs, Disk, FileInfo, FileControl = FakeDisk.new() {
  io.save("in.txt", bicycle)
  io.save("out", "earlier")
  Fs.failing_changes = [each(0..12)]
  pack("in.txt", "out") catch e {
    expect not is_replaced() or "{e}".contains("may have been replaced")
  }
}

test "folding a reduced model changes nothing" with scenarios {
  with_model(bicycle, () => {
    expect run_command("fold in out").exit_code == 0
    expect run_command("fold out again --tolerance 0").stderr == ""
    expect read_file_bytes("again") == read_file_bytes("out")
  })
}

test "a sound model is never refused, and its file has only the strings that were searched" (
  seed: u64,
) with scenarios {
  source = each(samples.random_model(seed), samples.model_with_loop(seed, 70, 0.985))
  with_model(listing.render(source), () => {
    outcome = run_command("fold in out")
    expect outcome.exit_code == 0
    expect outcome.stderr.lines().size == folding.fold(source).warnings.size

    // The search sees the strings that the tables refer to, so the file mustn't have any others.
    file = read_file_bytes("out") else panic("fold succeeded")
    reduced = model_file.decode(file)
    pool = file[6..].split(0).list().first_items(Int(file[5])).map(label => label.utf8_lossy())
    expect Set.of(pool) == Set.of(reduced.labels().map(label => copy label))
    expect file == model_file.encode(reduced)
    expect source.processes.all(
      process => not process.is_confidential
        or not pool.has(process.id) and not pool.has(process.name)
    )
  })
}

const extremes = [0.0, 5e-324, 1e-308, 1e-160, 1e-17, 0.5, 1.0, 1e17, 1e160, 1.7e308]

// The same model, with about a quarter of its scales and amounts replaced by extreme ones.
fn with_extremes(source: Model, seed: u64) -> Model {
  var rng = random.new(seed), units = copy source.units, processes = copy source.processes
  for edit unit in units {
    if rng.chance(0.25) { unit.scale = extremes[1 + rng.below(extremes.size - 1)] }
  }

  for edit process in processes {
    for edit input in process.inputs {
      if rng.chance(0.25) { input.amount = extremes[rng.below(extremes.size)] }
    }

    for edit emission in process.emissions {
      if rng.chance(0.25) {
        emission.amount = emission.amount.sign() * extremes[rng.below(extremes.size)]
      }
    }
  }

  Model.new(units, source.substances, processes)
}

test "extreme numbers are folded or refused, and never crash the command" (seed: u64)
    with scenarios {
  source = with_extremes(samples.random_model(seed), seed)
  options = each("", "--max-share 60", "--max-share 60 --blend")
  with_model(listing.render(source), () => {
    outcome = run_command("fold in out {options}")
    if read_file_bytes("out") is none {
      expect outcome.exit_code == 1 and outcome.stderr.starts_with("footfold: ")
    } else {
      expect outcome.exit_code == 0
    }
  })
}

test "a fold that's refused says why, and leaves the output as it was" with scenarios {
  (text, options, message) = each(
    (
      bicycle.replace("uses 14 kWh", "uses 14 kg"),
      "",
      "incompatible units: sup-103 lists power in kg (mass), but it's measured in kWh (energy)",
    ),
    (
      bicycle.replace("City bicycle", "Bicycle with OKAFOR TIRES"),
      "",
      "the confidential \"Okafor tires\" would survive in \"Bicycle with OKAFOR TIRES\": rename one of them",
    ),
    (
      bicycle.replace("uses 14 kWh power", "uses 0.4 item sup-101"),
      "",
      "the loop through sup-101 consumes as much as it makes, or more",
    ),
    (
      copy bicycle,
      "--tolerance 0",
      "the CO2 total of bicycle would go from 44.39999999999999 to 44.4, which is outside the tolerance of 0",
    ),
  )
  with_model(text, () => {
    write_file("out", "earlier")
    expect run_command("fold in out {options}") == refusal(1, message)
    expect scenarios.read_file("out") == "earlier"
  })
}

test "a removed name is refused with other spacing or punctuation" with scenarios {
  (public, confidential, secret, label) = each(
    (
      "frame item 'Frame from Acme Steel Inc'",
      "sup-101 kg 'Acme Steel, Inc.'",
      "Acme Steel, Inc.",
      "Frame from Acme Steel Inc",
    ),
    ("AcmeSteelFrame item Frame", "sup-101 kg 'Acme Steel'", "Acme Steel", "AcmeSteelFrame"),
    ("frame item www.acme.steel", "sup-101 kg 'Acme Steel'", "Acme Steel", "www.acme.steel"),
    ("frame item 'Acme Steel'", "sup-101 kg AcmeSteel", "AcmeSteel", "Acme Steel"),
    ("sup101 item Frame", "sup-101 kg 'Acme Steel'", "sup-101", "sup101"),
    ("sup/101 item Frame", "sup-101 kg 'Acme Steel'", "sup-101", "sup/101"),
    ("frame item 'Frame, part sup1.2'", "sup-1-2 kg 'Acme Steel'", "sup-1-2", "Frame, part sup1.2"),
  )
  text = """
    unit kg mass 1
    unit item count 1
    substance CO2 kg
    process {public}
      uses 2 kg {confidential.cut(' ').0}
      emits 1 kg CO2
    confidential process {confidential}
      emits 3 kg CO2
    """
  with_model(text, () => {
    message = "the confidential \"{secret}\" would survive in \"{label}\": rename one of them"
    expect run_command("fold in out") == refusal(1, message)
    expect read_file_bytes("out") is none
  })
}

test "a confidential process's company is a removed name" with scenarios {
  text = """
    unit kg mass 1
    unit item count 1
    substance CO2 kg
    process frame item "Frame by MeridianMetals"
      uses 2 kg s1
    confidential process s1 kg "North plant"
      company "Meridian Metals"
      emits 3 kg CO2
    """
  with_model(text, () => {
    expect run_command("fold in out") == refusal(
      1,
      "the confidential \"Meridian Metals\" would survive in \"Frame by MeridianMetals\": rename one of them",
    )
    expect read_file_bytes("out") is none
  })
}

test "the shared file records no company, even a public process's" with scenarios {
  // The grid's company is in its name, and the fuel's also runs a confidential process.
  text = bicycle
    .replace("\"Grid power\"", "\"Grid power\"\ncompany Grid")
    .replace("\"Fuel oil\"", "\"Fuel oil\"\ncompany Meridian")
    .replace("\"Okafor tires\"", "\"Okafor tires\"\ncompany Meridian")
  with_model(bicycle, () => {
    write_file("companies.txt", text)
    expect run_command("pack companies.txt companies") == CommandResult {}
    expect run_command("show companies").stdout.contains("'Grid power'\n  company Grid\n")
    expect run_command("fold companies out").exit_code == 0
    expect run_command("fold in expected").exit_code == 0
    expect read_file_bytes("out") == read_file_bytes("expected")
  })
}

test "strings that only resemble a removed name may stay" with scenarios {
  text = """
    unit kg mass 1
    unit item count 1
    substance CO2 kg
    process coat item "Al coating"
      uses 2 kg s1
      uses 1 kg sup-101
      emits 1 kg CO2
    process sup12 item "Acme Bikes 1, part sup1012"
      uses 1 item coat
      uses 4 kg sup-1-2
      uses 0.5 kg s1
    confidential process s1 kg "Alcoa"
      emits 3 kg CO2
    confidential process sup-101 kg "Acme Steel"
      emits 2 kg CO2
    confidential process sup-1-2 kg "***"
      emits 0.25 kg CO2
    """
  stdout = """
    Al coating (coat), per item
                before  after  difference
      CO2 (kg)       9      9           0
    Acme Bikes 1, part sup1012 (sup12), per item
                before  after  difference
      CO2 (kg)    11.5   11.5           0
    Removed 3 processes and kept 2, with 0 warnings.
    The largest relative difference is 0, and the tolerance is 1e-9.

    """
  with_model(text, () => {
    expect run_command("fold in out") == CommandResult { stdout }
  })
}

test "fold refuses to overwrite its input, or to take a tolerance that allows anything"
    with scenarios {
  with_model(bicycle, () => {
    expect run_command("fold in ./in") == refusal(2, "the output would overwrite the input")
    expect run_command("fold in out --tolerance {each("1", "-1", "nan")}").exit_code == 2
  })
}

const holds_confidential =
  "the output holds confidential processes, so it won't be replaced: are the arguments swapped?"

test "swapped arguments leave the full model alone" with scenarios {
  with_model(bicycle, () => {
    full = read_file_bytes("in")
    expect run_command("fold in out").exit_code == 0
    expect run_command("fold out in") == refusal(2, holds_confidential)
    expect read_file_bytes("in") == full
  })
}

test "a model is replaced exactly when it has no confidential process" (seed: u64) with scenarios {
  sample = samples.random_model(seed, 3)
  earlier = each(sample, samples.with_companies(sample, seed))
  file = model_file.encode(listing.parse(listing.render(earlier) + each("", "title Annual")))
  with_model(trailer, () => {
    write_file("out", file)
    outcome = run_command("fold in out {each("", "--strict", "--blend --strict")}")
    if earlier.processes.any(process => process.is_confidential) {
      expect outcome == refusal(2, holds_confidential)
      expect read_file_bytes("out") == file
    } else {
      expect outcome.exit_code != 2
      expect (read_file_bytes("out") != file) == (outcome.exit_code == 0)
    }
  })
}

test "a model that's damaged, or of a later version, may be a full one, and is left alone" (
  seed: u64,
) with scenarios {
  var rng = random.new(seed), file = model_file.encode(listing.parse(bicycle))
  at = rng.between(9, file.size - 1)
  match each(0..3) {
    0 => file.truncate(at)
    1 => file[at] ^= 1
    else => file[4] = 4
  }

  with_model(bicycle, () => {
    write_file("out", file)
    outcome = run_command("fold in out")
    expect outcome.exit_code == 2 and outcome.stdout == ""
    expect outcome.stderr.starts_with("footfold: the output may hold confidential processes")
    expect read_file_bytes("out") == file
  })
}

test "so is a file that can be written but not read" with scenarios {
  with_model(bicycle, () => {
    write_file("out", "earlier")
    scenarios.main_host().edit_disk(disk => {
      with Fs, Disk, FileInfo, FileControl = edit disk { file_details.chmod("out", 0o200) }
    })

    expect run_command("fold in out") == refusal(2, "\"out\": access is denied")
    expect scenarios.read_file("out") == "earlier"
    expect run_command("pack in.txt out") == CommandResult {}
  })
}

test "fold replaces a file that isn't a model, and pack replaces anything" with scenarios {
  with_model(bicycle, () => {
    write_file("out", each("", "SFP", bicycle))
    expect run_command("fold in out").exit_code == 0
    expect run_command("show out").stdout.contains("City bicycle")
    expect run_command("pack in.txt in") == CommandResult {}
  })
}

test "whatever fails, the output is the old file or the new one" with scenarios {
  with_model(bicycle, () => {
    write_file("out", "earlier")
    scenarios.check_all_or_nothing("fold in out")
  })
}

test "two commands on the same files act as if one ran after the other" with scenarios {
  (first, second) = each(
    ("fold in out", "fold in out"),
    ("fold in out", "pack in.txt out"),
    ("pack in.txt out", "fold in out"),
    ("fold in out", "show out"),
  )
  with_model(bicycle, () => {
    if each(true, false) { write_file("out", "earlier") }
    scenarios.check_concurrent(first, second)
  })
}

const seating = """
  unit kg mass 1
  unit item count 1
  substance CO2 kg
  process chair item "Office chair"
    uses 2 kg sup-101
  title "Seating range, 2026 data"
    uses 1 kg sup-102
    emits 1 kg CO2
  confidential process sup-101 kg "Harbor steel"
    emits 2 kg CO2
  confidential process sup-102 kg "Upland foam"
    emits 3 kg CO2
  """

test "show prints the title first" with scenarios {
  stdout = """
    title 'Seating range, 2026 data'
    unit kg mass 1
    unit item count 1
    substance CO2 kg

    process chair item 'Office chair'
      uses 2 kg sup-101
      uses 1 kg sup-102
      emits 1 kg CO2

    confidential process sup-101 kg 'Harbor steel'
      emits 2 kg CO2

    confidential process sup-102 kg 'Upland foam'
      emits 3 kg CO2

    """
  with_model(seating, () => { expect run_command("show in") == CommandResult { stdout } })
}

test "a mistake in a title is reported with its line, and says that it's the title" with scenarios {
  forms = "expected one of: title TEXT, unit NAME DIMENSION SCALE, substance NAME UNIT, "
    + "[confidential] process ID UNIT NAME, company NAME, "
    + "uses AMOUNT UNIT ID, emits AMOUNT UNIT SUBSTANCE"
  (text, message) = each(
    ("title Draft\nunit kg mass 1\ntitle Final\n", "line 3: the model already has a title"),
    ("title Draft\ntitle Draft", "line 2: the model already has a title"),
    ("\ntitle ''", "line 2: a title must have 1 to 1000 bytes, and no control characters"),
    ("title 'Two\nlines'", "line 1: a quote is left open in the title"),
    ("title", "line 1: {forms}"),
    ("title Two words", "line 1: {forms}"),
  )
  with_model(seating, () => {
    write_file("bad.txt", text)
    expect run_command("pack bad.txt out") == refusal(1, message)
    expect read_file_bytes("out") is none
  })
}

const chair_report = """
  Office chair (chair), per item
              before  after  difference
    CO2 (kg)       8      8           0
  Removed 2 processes and kept 1, with 0 warnings.
  The largest relative difference is 0, and the tolerance is 1e-9.

  """

const folded_chair = """
  unit kg mass 1
  unit item count 1
  substance CO2 kg

  process chair item 'Office chair'
    emits 8 kg CO2

  """

test "fold carries the title over, and doesn't print it" with scenarios {
  with_model(seating, () => {
    expect run_command("fold in out") == CommandResult { stdout: chair_report }
    expect run_command("show out").stdout == "title 'Seating range, 2026 data'\n" + folded_chair
  })
}

// Titles for `seating`, and the removed name that each would give away.
const leaking_titles = [
  ("Chairs of Harbor steel", "Harbor steel"),
  ("UPLANDFOAM, 2026", "Upland foam"),
  ("Without sup101", "sup-101"),
  ("Méridian's chairs", "Meridian"),
]

fn leak_refusal(secret: Str, title: Str) -> CommandResult {
  refusal(1, "the confidential \"{secret}\" would survive in \"{title}\": rename one of them")
}

test "a title that names a removed process or its company isn't carried over" with scenarios {
  (title, secret) = leaking_titles[each(0..leaking_titles.size)]
  with_model(seating.replace("Seating range, 2026 data", title) + "\ncompany Meridian", () => {
    expect run_command("fold in out") == leak_refusal(secret, title)
    expect read_file_bytes("out") is none
  })
}

test "a title changes no figure, and nothing that fold or totals prints" (seed: u64)
    with scenarios {
  text = listing.render(samples.with_companies(samples.random_model(seed), seed))
  options = each("", "--max-share 60 --blend")
  with_model(text, () => {
    write_file("titled.txt", text + "title Annual")
    expect run_command("pack titled.txt titled") == CommandResult {}
    expect run_command("totals titled") == run_command("totals in")

    plain = run_command("fold in plain {options}")
    expected = "title Annual\n" + run_command("show plain").stdout
    expect plain.exit_code == 0 and run_command("fold titled out {options}") == plain
    expect run_command("show out").stdout == expected

    expect run_command("fold in given --title Annual {options}") == plain
    expect read_file_bytes("given") == read_file_bytes("out")
  })
}

test "--title replaces the title, and a wrong one leaves the output as it was" with scenarios {
  wrong = each("", "é".repeat(500) + "x", "a\tb", "a\nb", "\u{1b}[2J")
  with_model(seating, () => {
    expect run_command("fold in out --title 'Chair footprint for retailers' --strict")
      == CommandResult { stdout: chair_report }

    refused = run_command("fold in out --title '{wrong}'")
    expect refused.exit_code == 2 and refused.stdout == ""
    expect refused.stderr.contains("--title") and refused.stderr.contains("1 to 1000 bytes")
    expect run_command("show out").stdout
      == "title 'Chair footprint for retailers'\n" + folded_chair
  })
}

test "--title takes any title, but not an option that follows it" with scenarios {
  title = each("é".repeat(500), " 2026 ", "-draft-")
  with_model(seating, () => {
    expect run_command("fold in out --title --strict").exit_code == 2
    expect run_command("fold in out --title='{title}'").exit_code == 0
    expect model_file.decode(read_file_bytes("out") else panic("fold succeeded")).title == title
  })
}

test "--title can't name a removed process or its company, but can replace a title that does"
    with scenarios {
  (title, secret) = leaking_titles[each(0..leaking_titles.size)]
  with_model(seating + "\ncompany Meridian", () => {
    expect run_command("fold in out --title \"{title}\"") == leak_refusal(secret, title)
    expect read_file_bytes("out") is none

    write_file(
      "leaking.txt",
      seating.replace("Seating range, 2026 data", title) + "\ncompany Meridian",
    )
    expect run_command("pack leaking.txt leaking") == CommandResult {}
    expect run_command("fold leaking out --title Chairs") == CommandResult { stdout: chair_report }
    expect read_file_bytes("out")
      == model_file.encode(listing.parse("title Chairs\n" + folded_chair))
  })
}
