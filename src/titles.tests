// Titles, from the listing to the reduced model.
import server/scenarios { CommandResult, read_file_bytes, run_command, write_file }
import ./listing
import ./main { leak_refusal, refusal, with_model }
import ./model_file
import ./samples

const seating = """
  unit kg mass 1
  unit item count 1
  substance CO2 kg
  process chair item "Office chair"
    uses 2 kg sup-101
  title "Seating range, 2026 data"
    uses 1 kg sup-102
    emits 1 kg CO2
  confidential process sup-101 kg "Harbor steel"
    emits 2 kg CO2
  confidential process sup-102 kg "Upland foam"
    emits 3 kg CO2
  """

const chair_report = """
  Office chair (chair), per item
              before  after  difference
    CO2 (kg)       8      8           0
  Removed 2 processes and kept 1, with 0 warnings.
  The largest relative difference is 0, and the tolerance is 1e-9.

  """

const folded_chair = """
  unit kg mass 1
  unit item count 1
  substance CO2 kg

  process chair item 'Office chair'
    emits 8 kg CO2

  """

// Titles for `seating`, and the removed name that each would give away.
const leaking_titles = [
  ("Chairs of Harbor steel", "Harbor steel"),
  ("UPLANDFOAM, 2026", "Upland foam"),
  ("Without sup101", "sup-101"),
  ("Méridian's chairs", "Meridian"),
]

// A title in the listing

test "show prints the title first" with scenarios {
  stdout = """
    title 'Seating range, 2026 data'
    unit kg mass 1
    unit item count 1
    substance CO2 kg

    process chair item 'Office chair'
      uses 2 kg sup-101
      uses 1 kg sup-102
      emits 1 kg CO2

    confidential process sup-101 kg 'Harbor steel'
      emits 2 kg CO2

    confidential process sup-102 kg 'Upland foam'
      emits 3 kg CO2

    """
  with_model(seating, () => { expect run_command("show in") == CommandResult { stdout } })
}

test "a mistake in a title is reported with its line, and says that it's the title" with scenarios {
  forms = "expected one of: title TEXT, unit NAME DIMENSION SCALE, substance NAME UNIT, "
    + "[confidential] process ID UNIT NAME, company NAME, "
    + "uses AMOUNT UNIT ID, emits AMOUNT UNIT SUBSTANCE"
  (text, message) = each(
    ("title Draft\nunit kg mass 1\ntitle Final\n", "line 3: the model already has a title"),
    ("title Draft\ntitle Draft", "line 2: the model already has a title"),
    ("\ntitle ''", "line 2: a title must have 1 to 1000 bytes, and no control characters"),
    ("title 'Two\nlines'", "line 1: a quote is left open in the title"),
    ("title", "line 1: {forms}"),
    ("title Two words", "line 1: {forms}"),
  )
  with_model(seating, () => {
    write_file("bad.txt", text)
    expect run_command("pack bad.txt out") == refusal(1, message)
    expect read_file_bytes("out") is none
  })
}

test "fold carries the title over, and doesn't print it" with scenarios {
  with_model(seating, () => {
    expect run_command("fold in out") == CommandResult { stdout: chair_report }
    expect run_command("show out").stdout == "title 'Seating range, 2026 data'\n" + folded_chair
  })
}

test "a title that names a removed process or its company isn't carried over" with scenarios {
  (title, secret) = leaking_titles[each(0..leaking_titles.size)]
  with_model(seating.replace("Seating range, 2026 data", title) + "\ncompany Meridian", () => {
    expect run_command("fold in out") == leak_refusal(secret, title)
    expect read_file_bytes("out") is none
  })
}

test "a title changes no figure, and nothing that fold or totals prints" (seed: u64)
    with scenarios {
  text = listing.render(samples.with_companies(samples.random_model(seed), seed))
  options = each("", "--max-share 60 --blend")
  with_model(text, () => {
    write_file("titled.txt", text + "title Annual")
    expect run_command("pack titled.txt titled") == CommandResult {}
    expect run_command("totals titled") == run_command("totals in")

    plain = run_command("fold in plain {options}")
    expected = "title Annual\n" + run_command("show plain").stdout
    expect plain.exit_code == 0 and run_command("fold titled out {options}") == plain
    expect run_command("show out").stdout == expected

    expect run_command("fold in given --title Annual {options}") == plain
    expect read_file_bytes("given") == read_file_bytes("out")
  })
}

// --title

test "--title replaces the title, and a wrong one leaves the output as it was" with scenarios {
  wrong = each("", "é".repeat(500) + "x", "a\tb", "a\nb", "\u{1b}[2J")
  with_model(seating, () => {
    expect run_command("fold in out --title 'Chair footprint for retailers' --strict")
      == CommandResult { stdout: chair_report }

    refused = run_command("fold in out --title '{wrong}'")
    expect refused.exit_code == 2 and refused.stdout == ""
    expect refused.stderr.contains("--title") and refused.stderr.contains("1 to 1000 bytes")
    expect run_command("show out").stdout
      == "title 'Chair footprint for retailers'\n" + folded_chair
  })
}

test "--title takes any title, but not an option that follows it" with scenarios {
  title = each("é".repeat(500), " 2026 ", "-draft-")
  with_model(seating, () => {
    expect run_command("fold in out --title --strict").exit_code == 2
    expect run_command("fold in out --title='{title}'").exit_code == 0
    expect model_file.decode(read_file_bytes("out") else panic("fold succeeded")).title == title
  })
}

test "--title can't name a removed process or its company, but can replace a title that does"
    with scenarios {
  (title, secret) = leaking_titles[each(0..leaking_titles.size)]
  with_model(seating + "\ncompany Meridian", () => {
    expect run_command("fold in out --title \"{title}\"") == leak_refusal(secret, title)
    expect read_file_bytes("out") is none

    write_file(
      "leaking.txt",
      seating.replace("Seating range, 2026 data", title) + "\ncompany Meridian",
    )
    expect run_command("pack leaking.txt leaking") == CommandResult {}
    expect run_command("fold leaking out --title Chairs") == CommandResult { stdout: chair_report }
    expect read_file_bytes("out")
      == model_file.encode(listing.parse("title Chairs\n" + folded_chair))
  })
}
