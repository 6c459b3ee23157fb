// The warnings that the command prints, and its options for protecting suppliers.
import server/scenarios { CommandResult, read_file_bytes, run_command, write_file }
import ./listing
import ./main { bicycle, trailer, with_model }
import ./samples

// What a fold of the trailer example prints, given what it says about the removed processes.
fn trailer_report(summary: Str) -> Text {
  """
    City bicycle (bicycle), per item
                before  after  difference
      CO2 (kg)    17.5   17.5           0
    Cargo trailer (trailer), per item
                before  after  difference
      CO2 (kg)      10     10           0
    Grid power (power), per kWh
                before  after  difference
      CO2 (kg)     0.5    0.5           0
    Fuel oil (fuel), per kg
                before  after  difference
      CO2 (kg)     2.5    2.5           0
    Removed 5 processes and kept 4, with {summary}
    The largest relative difference is 0, and the tolerance is 1e-9.

    """
}

const meridian_warning =
  "warning: bicycle: the folded use of fuel comes from just one confidential supplier, Meridian\n"

const okafor_warning = "warning: bicycle: the folded use of power comes mostly through one "
  + "confidential supplier, Okafor tires (s3)\n"

// Expects a strict fold to be refused for one warning, and no other.
fn expect_exposed(text: Str, options: Str, warning: Str) {
  stderr = "warning: {warning}\nfootfold: 1 figure is exposed, so --strict refuses the fold\n"
  with_model(text, () => {
    expect run_command("fold in out --strict {options}") == CommandResult { exit_code: 1, stderr }
    expect read_file_bytes("out") is none
  })
}

// Warnings

test "a warning says when a figure only passes through one supplier" with scenarios {
  with_model(bicycle.replace("uses 2 item sup-102", ""), () => {
    expect run_command("fold in out").stderr.contains(
      "emission of CO2 comes through just one confidential supplier, Halvorsen frames (sup-101)\n"
    )
  })
}

test "a warning gives a company's name alone" with scenarios {
  with_model(trailer, () => {
    expect run_command("fold in out")
      == CommandResult { stdout: trailer_report("1 warning."), stderr: meridian_warning }
  })
}

test "a reseller's credit doesn't hide a lone supplier behind it" with scenarios {
  text = """
    unit kg mass 1
    substance CO2 kg
    process chair kg Chair
      uses 1 kg s1
      uses 1 kg s2
    confidential process s1 kg Haulier
      emits 1 kg CO2
    confidential process s2 kg Reseller
      uses 1 kg s3
      emits -1 kg CO2
    confidential process s3 kg Mill
      uses 1 kg s4
      emits 2 kg CO2
    confidential process s4 kg Mine
      emits 3 kg CO2
    """
  warning =
    "chair: the folded emission of CO2 comes through just one confidential supplier, Mill (s3)"
  expect_exposed(text, each("", "--blend"), warning)

  stdout = """
    Chair (chair), per kg
                before  after  difference
      CO2 (kg)       5      5           0
    Removed 4 processes and kept 1, with 1 warning.
    The largest relative difference is 0, and the tolerance is 1e-9.

    """
  with_model(text, () => {
    expect run_command("fold in out") == CommandResult { stdout, stderr: "warning: {warning}\n" }
  })
}

// --max-share

test "--max-share also warns about a figure that's mostly one supplier's" with scenarios {
  with_model(trailer, () => {
    expect run_command("fold in out --max-share 75") == CommandResult {
      stdout: trailer_report("2 warnings."),
      stderr: okafor_warning + meridian_warning,
    }

    expect run_command("fold in out --max-share 74.9").stderr.ends_with(
      "the folded emission of CO2 comes mostly from one confidential supplier, Meridian\n"
    )
    expect run_command("fold in out --max-share 100") == run_command("fold in out")
  })
}

test "--max-share takes a number from 50 to 100" with scenarios {
  with_model(trailer, () => {
    wrong = each("49.99", "100.01", "0.75", "-75", "75%", "nan", "inf", "")
    expect run_command("fold in out --max-share {wrong}").exit_code == 2
    expect read_file_bytes("out") is none
    expect run_command("fold in out --max-share 50").exit_code == 0
  })
}

// --blend

const blended_trailer = """
  unit kg mass 1
  unit kWh energy 3.6
  unit item count 1
  substance CO2 kg

  process bicycle item 'City bicycle'
    uses 1 kg fuel
    emits 15 kg CO2

  process trailer item 'Cargo trailer'
    uses 16 kWh power
    emits 2 kg CO2

  process power kWh 'Grid power'
    emits 0.5 kg CO2

  process fuel kg 'Fuel oil'
    uses 1 kWh power
    emits 2 kg CO2

  """

test "--blend changes the exposed process, and prints only the warnings that remain"
    with scenarios {
  with_model(trailer, () => {
    expect run_command("fold in out --blend")
      == CommandResult { stdout: trailer_report("0 warnings.\nBlended 1 process.") }
    expect run_command("show out").stdout == blended_trailer

    expect run_command("fold in out --blend --max-share 60") == CommandResult {
      stdout: trailer_report("1 warning.\nBlended 1 process."),
      stderr: "warning: bicycle: the folded emission of CO2 comes mostly from one confidential supplier, Meridian\n",
    }

    expect run_command("fold out again --blend").stdout.contains("\nBlended 0 processes.\n")
    expect read_file_bytes("again") == read_file_bytes("out")
  })
}

test "offset power doesn't hide a lone supplier" with scenarios {
  (lines, dyed, used) = each(
    ("emits 0.7 kg CO2\nemits -0.7 kg CO2", 0.05, 1000),
    ("emits 700 g CO2\nemits -0.7 kg CO2", 0.05, 1000),
    ("emits 0.1 kg CO2\nemits 0.2 kg CO2\nemits -0.3 kg CO2", 0.002, 100),
  )
  text = """
    unit kg mass 1
    unit g mass 0.001
    unit kWh energy 1
    substance CO2 kg
    process chair kg Chair
      uses 1 kg s1
      uses 1 kg s2
    process power kWh "Offset power"
      {lines}
    confidential process s1 kg Dyer
      emits {dyed} kg CO2
    confidential process s2 kg Smelter
      uses {used} kWh power
    """
  expect_exposed(
    text,
    "--blend",
    "chair: the folded emission of CO2 comes from just one confidential supplier, Dyer (s1)",
  )
}

test "a supplier's emission that comes back through the customer is no second supplier's"
    with scenarios {
  text = """
    unit kg mass 1
    substance SF6 kg
    process pallet kg Pallet
      uses 1 kg s1
      uses 1 kg s2
    confidential process s1 kg Haulier
      uses 0.001 kg pallet
    confidential process s2 kg Smelter
      emits 3 kg SF6
    """
  expect_exposed(
    text,
    "--blend",
    "pallet: the folded emission of SF6 comes from just one confidential supplier, Smelter (s2)",
  )
}

test "blending drops a \"through just one\" warning, and --max-share is the guard" with scenarios {
  text = """
    unit kg mass 1
    substance SF6 kg
    process pallet kg Pallet
      uses 1 kg s1
      uses 1 kg s2
    confidential process s1 kg Haulier
      uses 0.001 kg pallet
    confidential process s2 kg Smelter
      uses 1 kg s3
      emits 3 kg SF6
    confidential process s3 kg Mine
      emits 0.1 kg SF6
    """
  with_model(text, () => {
    expect run_command("fold in out").stderr.contains("SF6 comes through just one")
    expect run_command("fold in out --blend --strict").exit_code == 0
  })

  expect_exposed(
    text,
    "--blend --max-share 99",
    "pallet: the folded emission of SF6 comes mostly through one confidential supplier, Smelter (s2)",
  )
}

test "blending never gets a sound model refused" (seed: u64) with scenarios {
  source = each(samples.random_model(seed), samples.model_with_loop(seed, 70, 0.985))
  with_model(listing.render(source), () => {
    expect run_command("fold in out --blend --max-share 50 --tolerance 1e-12").exit_code == 0
  })
}

// --strict

test "--strict prints every warning, then refuses, and leaves the output as it was" with scenarios {
  (options, warnings, count) = each(
    ("", copy meridian_warning, "1 figure is"),
    ("--max-share 75", okafor_warning + meridian_warning, "2 figures are"),
  )
  with_model(trailer, () => {
    stderr = "{warnings}footfold: {count} exposed, so --strict refuses the fold\n"
    expect run_command("fold in out --strict {options}") == CommandResult { exit_code: 1, stderr }
    expect read_file_bytes("out") is none
  })
}

test "--strict goes by the warnings that remain after blending" with scenarios {
  with_model(trailer, () => {
    expect run_command("fold in out --max-share 75 --blend --strict")
      == CommandResult { stdout: trailer_report("0 warnings.\nBlended 1 process.") }

    refused = run_command("fold in out --max-share 60 --blend --strict")
    expect refused.exit_code == 1 and refused.stdout == ""
    expect refused.stderr.ends_with(
      "Meridian\nfootfold: 1 figure is exposed, so --strict refuses the fold\n"
    )
    expect run_command("show out").stdout == blended_trailer
  })
}

test "--strict changes a fold only if it has a warning" (seed: u64) with scenarios {
  source = samples.with_companies(samples.model_with_shared_suppliers(seed), seed)
  options = each("", "--blend", "--max-share 90 --blend")
  with_model(listing.render(source), () => {
    write_file("out", "earlier")
    lenient = run_command("fold in lenient {options}")
    strict = run_command("fold in out --strict {options}")
    expect lenient.exit_code == 0
    if lenient.stderr == "" {
      expect strict == lenient and read_file_bytes("out") == read_file_bytes("lenient")
    } else {
      expect strict.exit_code == 1
        and strict.stdout == ""
        and strict.stderr.starts_with(lenient.stderr)
      expect scenarios.read_file("out") == "earlier"
    }
  })
}
