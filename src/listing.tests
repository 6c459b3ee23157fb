const sample = """
  unit kg mass 1
  unit g mass 0.001
  substance 'carbon dioxide' kg

  process steel kg 'Rolled steel'
    uses 1500 g ore
    emits 1.8 kg 'carbon dioxide'

  confidential process ore kg 'Mine #3'
    uses 0.01 kg steel
    emits -20 g 'carbon dioxide'

  """

test "a listing is read, and written back the same" {
  parsed = parse(sample)
  expect parsed.processes[1] == Process {
    id: "ore",
    name: "Mine #3",
    unit: 0,
    is_confidential: true,
    inputs: [Exchange { target: 0, amount: 0.01, unit: 0 }],
    emissions: [Exchange { target: 0, amount: -20.0, unit: 1 }],
  }

  expect render(parsed) == sample
  expect render(parse("# A comment's here.\n\n" + sample.replace("\n", "\r\n"))) == sample
}

test "a company may be anywhere among its process's lines, and is written first" {
  first = sample.replace("  uses 1500", "  company 'Acme Steel'\n  uses 1500")
  last = sample.replace("\nconfidential", "company \"Acme Steel\"\nconfidential")
  parsed = parse(each(first, last))
  expect parsed.processes.map(process => process.company) == [some("Acme Steel"), none]
  expect render(parsed) == first
}

test "a process has one company at most, whose name is like any other" {
  expect parse(sample + "company Acme\ncompany {each("Acme", "Other")}") fails Mistake {
    line_number: 13,
    problem: :second_company("ore"),
  }

  expect parse(sample + "company {each("''", "x".repeat(1001))}") fails model.Invalid.bad_label
}

test "a title may be on any line, doesn't end a process, and is written first" {
  var lines = sample.lines()
  lines.insert(each(0..=11), "title \"Ores, 2026\"")
  expect render(parse(lines.join("\n"))) == "title 'Ores, 2026'\n" + sample
}

test "a title has 1 to 1,000 bytes, and no control characters" {
  longest = "é".repeat(500)
  expect parse("title {longest}").title == longest
  wrong = each("''", "{longest}x", "'a\tb'", "'a\rb'", "a\u{0}b", "a\u{7f}", `$'a\nb'`)
  expect problem_on_second_line("title {wrong}") == :bad_title
}

test "any title survives being written" (title: Text) {
  if not model.is_label(title) { return }
  expect parse(render(Model.new([], [], [], title))).title == title
}

test "any name and amount survive being written" (name: Text, amount: F64) {
  if not model.is_label(name) or not amount.is_finite() { return }
  emission = Exchange { target: 0, amount, unit: 0 }
  original = Model.new(
    [Unit { name, dimension: name, scale: 1.0 }],
    [Substance { name, unit: 0 }],
    [Process { id: name, name, unit: 0, company: each(none, some(name)), emissions: [emission] }],
  )
  expect parse(render(original)).processes == original.processes
}

fn problem_on_second_line(line: Str) -> Problem? {
  _ = parse("unit kg mass 1\n{line}\nprocess a kg A") catch Mistake { line_number: 2, problem } {
    return problem
  }

  none
}

test "a mistake is reported with its line" {
  expect problem_on_second_line("substance 'CO2 kg") == :open_quote
  expect problem_on_second_line("secret process b kg B") == :bad_statement
  expect problem_on_second_line("process b kg B confidential") == :bad_statement
  expect problem_on_second_line("unit g mass inf") == :not_a_number("inf")
  expect problem_on_second_line("substance CO2 t") == :undeclared("unit", "t")
  expect problem_on_second_line("uses 1 kg b") == :undeclared("process", "b")
  expect problem_on_second_line("emits 1 kg a") == :undeclared("substance", "a")
  expect problem_on_second_line("uses 1 kg a") == :outside_process
  expect problem_on_second_line("company Acme") == :outside_process
  expect problem_on_second_line(each("company", "company Acme Steel")) == :bad_statement
  expect parse(sample + "process ore g Ore") fails model.Invalid.duplicate("process", "ore")
}
