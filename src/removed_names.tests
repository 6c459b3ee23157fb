// What the command does about a removed name. leaks.tests has the search itself.
import server/scenarios { CommandResult, read_file_bytes, run_command, write_file }
import ./main { bicycle, leak_refusal, with_model }

test "a removed name is refused with other spacing or punctuation" with scenarios {
  (public, confidential, secret, label) = each(
    (
      "frame item 'Frame from Acme Steel Inc'",
      "sup-101 kg 'Acme Steel, Inc.'",
      "Acme Steel, Inc.",
      "Frame from Acme Steel Inc",
    ),
    ("AcmeSteelFrame item Frame", "sup-101 kg 'Acme Steel'", "Acme Steel", "AcmeSteelFrame"),
    ("frame item www.acme.steel", "sup-101 kg 'Acme Steel'", "Acme Steel", "www.acme.steel"),
    ("frame item 'Acme Steel'", "sup-101 kg AcmeSteel", "AcmeSteel", "Acme Steel"),
    ("sup101 item Frame", "sup-101 kg 'Acme Steel'", "sup-101", "sup101"),
    ("sup/101 item Frame", "sup-101 kg 'Acme Steel'", "sup-101", "sup/101"),
    ("frame item 'Frame, part sup1.2'", "sup-1-2 kg 'Acme Steel'", "sup-1-2", "Frame, part sup1.2"),
  )
  text = """
    unit kg mass 1
    unit item count 1
    substance CO2 kg
    process {public}
      uses 2 kg {confidential.cut(' ').0}
      emits 1 kg CO2
    confidential process {confidential}
      emits 3 kg CO2
    """
  with_model(text, () => {
    expect run_command("fold in out") == leak_refusal(secret, label)
    expect read_file_bytes("out") is none
  })
}

test "strings that only resemble a removed name may stay" with scenarios {
  text = """
    unit kg mass 1
    unit item count 1
    substance CO2 kg
    process coat item "Al coating"
      uses 2 kg s1
      uses 1 kg sup-101
      emits 1 kg CO2
    process sup12 item "Acme Bikes 1, part sup1012"
      uses 1 item coat
      uses 4 kg sup-1-2
      uses 0.5 kg s1
    confidential process s1 kg "Alcoa"
      emits 3 kg CO2
    confidential process sup-101 kg "Acme Steel"
      emits 2 kg CO2
    confidential process sup-1-2 kg "***"
      emits 0.25 kg CO2
    """
  stdout = """
    Al coating (coat), per item
                before  after  difference
      CO2 (kg)       9      9           0
    Acme Bikes 1, part sup1012 (sup12), per item
                before  after  difference
      CO2 (kg)    11.5   11.5           0
    Removed 3 processes and kept 2, with 0 warnings.
    The largest relative difference is 0, and the tolerance is 1e-9.

    """
  with_model(text, () => {
    expect run_command("fold in out") == CommandResult { stdout }
  })
}

test "a confidential process's company is a removed name" with scenarios {
  text = """
    unit kg mass 1
    unit item count 1
    substance CO2 kg
    process frame item "Frame by MeridianMetals"
      uses 2 kg s1
    confidential process s1 kg "North plant"
      company "Meridian Metals"
      emits 3 kg CO2
    """
  with_model(text, () => {
    expect run_command("fold in out") == leak_refusal("Meridian Metals", "Frame by MeridianMetals")
    expect read_file_bytes("out") is none
  })
}

test "the shared file records no company, even a public process's" with scenarios {
  // The grid's company is in its name, and the fuel's also runs a confidential process.
  text = bicycle
    .replace("\"Grid power\"", "\"Grid power\"\ncompany Grid")
    .replace("\"Fuel oil\"", "\"Fuel oil\"\ncompany Meridian")
    .replace("\"Okafor tires\"", "\"Okafor tires\"\ncompany Meridian")
  with_model(bicycle, () => {
    write_file("companies.txt", text)
    expect run_command("pack companies.txt companies") == CommandResult {}
    expect run_command("show companies").stdout.contains("'Grid power'\n  company Grid\n")
    expect run_command("fold companies out").exit_code == 0
    expect run_command("fold in expected").exit_code == 0
    expect read_file_bytes("out") == read_file_bytes("expected")
  })
}
