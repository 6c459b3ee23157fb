// A model as text, which is how people write one and read one. README.md gives the syntax.
import shlex
import ./model { Exchange, Model, Process, Substance, Unit }

pub data Mistake { line_number: Int, problem: Problem }

pub type Problem =
  | open_quote
  | bad_statement
  | not_a_number(Text)
  | undeclared(what: Text, name: Text)
  | outside_process
  | second_company(process: Text)
  | open_title
  | bad_title
  | second_title

pub Mistake is Shown {
  fn text(self) -> Text {
    reason = match @problem {
      :open_quote => "a quote is left open"
      :bad_statement => "expected one of: {statement_forms}"
      :not_a_number(word) => "{word} isn't a number"
      :undeclared(what, name) => "the {what} {name} isn't declared"
      :outside_process => "this has to follow a process"
      :second_company(process) => "the process {process} already has a company"
      :open_title => "a quote is left open in the title"
      :bad_title => "a title {model.label_rule}"
      :second_title => "the model already has a title"
    }

    "line {@line_number}: {reason}"
  }
}

const statement_forms = "title TEXT, unit NAME DIMENSION SCALE, substance NAME UNIT, "
  + "[confidential] process ID UNIT NAME, company NAME, "
  + "uses AMOUNT UNIT ID, emits AMOUNT UNIT SUBSTANCE"

pub fn parse(text: Str) -> Model {
  // A loop has to name a process before it's declared, so the names are collected first.
  var draft = Draft {}
  each_statement(text, words => draft.declare(words))
  each_statement(text, words => draft.add(words))
  Draft { title, units, substances, processes, .. } = take draft
  Model.new(units, substances, processes, title)
}

fn each_statement(text: Str, handle: fn([Str]) fails Problem) {
  for index, line in text.lines() {
    if line.is_blank() or line.trim_start().starts_with("#") { continue }
    words = shlex.split(line) else {
      problem: Problem = if line.words().first() == "title" { :open_title } else { :open_quote }
      fail Mistake { line_number: index + 1, problem }
    }

    handle(words.map(word => word[..])) catch problem {
      fail Mistake { line_number: index + 1, problem }
    }
  }
}

// The position that each name has in its table. A name that's declared twice is refused later, by
// `Model.new`.
type Names { what: Text, positions: Map<Text, Size> = Map() }

fn Names.declare(edit self, name: Str) { _ = @positions.get_or_insert(name, @positions.size) }

fn Names.find(self, name: Str) -> Size {
  @positions.get(name) else fail Problem.undeclared(@what, name)
}

type Draft {
  unit_names: Names = Names { what: "unit" },
  substance_names: Names = Names { what: "substance" },
  process_ids: Names = Names { what: "process" },
  title: Text? = none,
  units: List<Unit> = [],
  substances: List<Substance> = [],
  processes: List<Process> = [],
}

fn Draft.declare(edit self, words: [Str]) {
  match words {
    ["unit", name, ..] => @unit_names.declare(name)
    ["substance", name, ..] => @substance_names.declare(name)
    ["process", id, ..] | ["confidential", "process", id, ..] => @process_ids.declare(id)
    else => {}
  }
}

fn Draft.add(edit self, words: [Str]) {
  match words {
    ["title", title] => {
      if @title is not none { fail Problem.second_title }
      if not model.is_label(title) { fail Problem.bad_title }
      @title = title
    }
    ["unit", name, dimension, scale] => @units.push(Unit { name, dimension, scale: number(scale) })
    ["substance", name, unit] => @substances.push(Substance { name, unit: @unit_names.find(unit) })
    ["process", id, unit, name] | ["confidential", "process", id, unit, name] => {
      is_confidential = words[0] == "confidential"
      @processes.push(Process { id, name, unit: @unit_names.find(unit), is_confidential })
    }
    ["company", name] => {
      edit process = @processes.last() else fail Problem.outside_process
      if process.company is not none { fail Problem.second_company(process.id) }
      process.company = name
    }
    ["uses", amount, unit, id] => {
      input = @exchange(@process_ids.find(id), amount, unit)
      edit process = @processes.last() else fail Problem.outside_process
      process.inputs.push(input)
    }
    ["emits", amount, unit, substance] => {
      emission = @exchange(@substance_names.find(substance), amount, unit)
      edit process = @processes.last() else fail Problem.outside_process
      process.emissions.push(emission)
    }
    else => fail Problem.bad_statement
  }
}

fn Draft.exchange(self, target: Size, amount: Str, unit: Str) -> Exchange {
  Exchange { target, amount: number(amount), unit: @unit_names.find(unit) }
}

fn number(word: Str) -> F64 { word.to_float() else fail Problem.not_a_number(word) }

// Numbers are written in full, so `parse` gives the same model back.
pub fn render(source: Model) -> Text {
  units = source.units.map(unit => shlex.quote(unit.name))
  substances = source.substances.map(substance => shlex.quote(substance.name))
  ids = source.processes.map(process => shlex.quote(process.id))

  var text = ""
  if source.title is some(title) { text.add("title {shlex.quote(title)}\n") }
  for at, unit in source.units {
    text.add("unit {units[at]} {shlex.quote(unit.dimension)} {unit.scale}\n")
  }

  for at, substance in source.substances {
    text.add("substance {substances[at]} {units[substance.unit]}\n")
  }

  for at, process in source.processes {
    keyword = if process.is_confidential { "confidential process" } else { "process" }
    text.add("\n{keyword} {ids[at]} {units[process.unit]} {shlex.quote(process.name)}\n")
    if process.company is some(company) { text.add("  company {shlex.quote(company)}\n") }
    for input in process.inputs {
      text.add("  uses {input.amount} {units[input.unit]} {ids[input.target]}\n")
    }

    for emission in process.emissions {
      text.add("  emits {emission.amount} {units[emission.unit]} {substances[emission.target]}\n")
    }
  }

  text
}
