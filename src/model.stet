// A supply chain model: its units, the substances that it tracks, and its processes.
must not panic

// Many records may share one string of a file, so without a limit a small file could fill memory.
pub const max_label_bytes = 1000

pub const label_rule = "must have 1 to {max_label_bytes} bytes, and no control characters"

pub fn is_label(text: Str) -> Bool {
  1 <= text.size <= max_label_bytes and not text.chars.any(char => char.is_unsafe_to_print())
}

pub type Title = Text where is_label(it), "must have 1 to 1000 bytes, and no control characters"

// `scale` is the unit's size, relative to the others of its dimension.
pub data Unit { name: Text, dimension: Text, scale: F64 }

pub data Substance { name: Text, unit: Size }

// `target` is a position among the processes for an input, and the substances for an emission.
pub data Exchange { target: Size, amount: F64, unit: Size }

// The lists say what it takes to make one `unit` of the process's product.
pub data Process {
  id: Text,
  name: Text,
  unit: Size,
  is_confidential: Bool = false,
  company: Text? = none,
  inputs: List<Exchange> = [],
  emissions: List<Exchange> = [],
}

pub type Model {
  pub readonly title: Text?,
  pub readonly units: List<Unit>,
  pub readonly substances: List<Substance>,
  pub readonly processes: List<Process>,
}
  // Whatever a model refers to is in its tables.
  claim every substance in @substances { substance.unit < @units.size }
  claim every process in @processes {
    process.unit < @units.size
      and (every input in process.inputs {
        input.target < @processes.size and input.unit < @units.size
      })
      and (every emission in process.emissions {
        emission.target < @substances.size and emission.unit < @units.size
      })
  }
  // A name is enough to find a substance, which is how two models' totals are paired.
  claim @substances.all_distinct(substance => substance.name)

pub type Invalid =
  | bad_label
  | duplicate(what: Text, name: Text)
  | bad_scale(unit: Text)
  | bad_reference(owner: Text)
  | bad_amount(process: Text)

pub Invalid is Shown {
  fn text(self) -> Text {
    match self {
      :bad_label => "a name {label_rule}"
      :duplicate(what, name) => "the {what} {name} is declared twice"
      :bad_scale(unit) => "the scale of the unit {unit} must be a positive number"
      :bad_reference(owner) => "{owner} refers to something that isn't in the tables"
      :bad_amount(process) => "{process} has a negative input, or an amount that isn't a number"
    }
  }
}

// Whether each exchange's unit suits its target isn't checked here, so that a model with that
// mistake can still be read, shown and mended.
pub fn Model.new(
  take units: List<Unit>,
  take substances: List<Substance>,
  take processes: List<Process>,
  take title: Text? = none,
) -> Model fails Invalid {
  claim if succeeds {
    identical(result.units, old units)
      and identical(result.substances, old substances)
      and identical(result.processes, old processes)
      and result.title == old title
  }

  if not all_labels(title, units, substances, processes).all(is_label) { fail :bad_label }
  check_unique("unit", units.map(unit => unit.name[..]))
  check_unique("substance", substances.map(substance => substance.name[..]))
  check_unique("process", processes.map(process => process.id[..]))

  for unit in units {
    if not (unit.scale > 0.0 and unit.scale.is_finite()) { fail :bad_scale(unit.name) }
  }

  for substance in substances {
    if substance.unit >= units.size { fail :bad_reference(substance.name) }
  }

  for process in processes {
    if process.unit >= units.size
        or not are_in_range(process.inputs, processes.size, units.size)
        or not are_in_range(process.emissions, substances.size, units.size) {
      fail :bad_reference(process.id)
    }

    if not has_valid_amounts(process) { fail :bad_amount(process.id) }
  }

  Model { title, units, substances, processes }
}

// Every string in the model, in the order of its tables, with repeats.
pub fn Model.labels(self) -> List<Str> {
  claim if @title is some(title) { result.has(title) }
  claim every unit in @units { result.has(unit.name) and result.has(unit.dimension) }
  claim every substance in @substances { result.has(substance.name) }
  claim every process in @processes { result.has(process.id) and result.has(process.name) }
  claim every process in @processes {
    if process.company is some(company) { result.has(company) }
  }

  all_labels(@title, @units, @substances, @processes)
}

// The positions of the processes that aren't confidential.
pub spec fn public_positions(source: Model) -> [Int] {
  range_list(0, source.processes.size).filter(at => not source.processes[at].is_confidential)
}

pub spec fn keeps_public_processes(source: Model, reduced: Model) -> Bool {
  reduced.processes.size == public_positions(source).size
    and every at, position in public_positions(source) {
      reduced.processes[at].id == source.processes[position].id
        and reduced.processes[at].name == source.processes[position].name
        and not reduced.processes[at].is_confidential
        and reduced.processes[at].company is none
    }
}

fn all_labels(
  title: Text?,
  units: [Unit],
  substances: [Substance],
  processes: [Process],
) -> List<Str> {
  titles: List<Str> = if title is some(text) { [text[..]] } else { [] }
  titles
    + units.map(unit => unit.name[..])
    + units.map(unit => unit.dimension[..])
    + substances.map(substance => substance.name[..])
    + processes.map(process => process.id[..])
    + processes.map(process => process.name[..])
    + companies(processes)
}

// The company of each process that has one, with repeats.
pub fn companies(processes: [Process]) -> List<Str> {
  claim every process in processes {
    if process.company is some(company) { result.has(company) }
  }

  claim every name in result {
    any process in processes { process.company == name }
  }

  var names = List<Str>()
  for process in processes {
    if process.company is some(company) { names.push(company) }
  }

  names
}

fn check_unique(what: Str, names: [Str]) fails Invalid {
  claim succeeds == names.all_distinct(name => name)

  var seen = Set<Text>()
  for name in names {
    if not seen.add(name) { fail :duplicate(what, name) }
  }
}

fn are_in_range(exchanges: [Exchange], target_count: Size, unit_count: Size) -> Bool {
  exchanges.all(exchange => exchange.target < target_count and exchange.unit < unit_count)
}

// An emission may be negative, which is a credit.
fn has_valid_amounts(process: Process) -> Bool {
  process.inputs.all(input => input.amount.is_finite() and input.amount >= 0.0)
    and process.emissions.all(emission => emission.amount.is_finite())
}
