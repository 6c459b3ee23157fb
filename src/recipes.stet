// Brings a model's amounts to common units, which is what makes it safe to add them. The code that
// does arithmetic takes recipes, and never reads an exchange.
import ./model { Exchange, Model, Process, Unit }

// An amount of a product or a substance, in that product's or substance's own unit.
pub data Term { target: Size, amount: F64 }

// Each list is in order of target, with no target twice and no amount of zero.
pub data Recipe { inputs: List<Term>, emissions: List<Term> }

pub data IncompatibleUnits { process: Text, target: Text, given: Unit, expected: Unit }

pub IncompatibleUnits is Shown {
  fn text(self) -> Text {
    "incompatible units: {@process} lists {@target} in {@given.name} ({@given.dimension}), "
      + "but it's measured in {@expected.name} ({@expected.dimension})"
  }
}

pub spec fn has_compatible_units(source: Model, process: Process) -> Bool {
  (every input in process.inputs {
    have_one_dimension(source, input.unit, source.processes.get(input.target)?.unit)
  })
    and (every emission in process.emissions {
      have_one_dimension(source, emission.unit, source.substances.get(emission.target)?.unit)
    })
}

spec fn have_one_dimension(source: Model, first: Size, second: Size?) -> Bool {
  second is some(other)
    and source.units.get(first) is some(a)
    and source.units.get(other) is some(b)
    and a.dimension == b.dimension
}

// Returns a recipe for each process.
pub fn of(source: Model) -> List<Recipe> fails IncompatibleUnits {
  claim succeeds == every process in source.processes { has_compatible_units(source, process) }
  claim if succeeds { result.size == source.processes.size }

  var recipes = List<Recipe>()
  for process in source.processes {
    var inputs = List<Term>(), emissions = List<Term>()
    for input in process.inputs {
      supplier = source.processes[input.target]
      inputs.push(convert(input, source.units, supplier.unit, process.id, supplier.id))
    }

    for emission in process.emissions {
      substance = source.substances[emission.target]
      emissions.push(convert(emission, source.units, substance.unit, process.id, substance.name))
    }

    recipes.push(Recipe { inputs: merged(inputs), emissions: merged(emissions) })
  }

  recipes
}

pub fn confidential_inputs(source: Model, recipe: Recipe) -> List<Term> {
  recipe.inputs.filter(input => source.processes[input.target].is_confidential)
}

// For each substance that a process lists, the sum of its lines with credits counted as emissions.
// That's what the rounding error in the recipe's amount depends on.
pub fn gross_emissions(source: Model, process: Process) -> Map<Size, F64> {
  var sums = Map<Size, F64>()
  for emission in process.emissions {
    substance = source.substances[emission.target]
    term = convert(emission, source.units, substance.unit, process.id, substance.name)
    sums.get_or_insert(term.target, 0.0) += term.amount.abs()
  }

  sums
}

// `process` and `target` are names for the message.
fn convert(exchange: Exchange, units: [Unit], to: Size, process: Str, target: Str) -> Term {
  given = units[exchange.unit]
  expected = units[to]
  if given.dimension != expected.dimension {
    fail IncompatibleUnits { process, target, given, expected }
  }

  Term { target: exchange.target, amount: rescaled(exchange.amount, given.scale, expected.scale) }
}

// Returns amount * (from / to). The exponents are kept apart, since the ratio alone may be too
// large or too small for a float where the answer isn't.
fn rescaled(amount: F64, from: F64, to: F64) -> F64 {
  (fraction, exponent) = amount.frexp()
  (from_fraction, from_exponent) = from.frexp()
  (to_fraction, to_exponent) = to.frexp()
  (fraction * (from_fraction / to_fraction)).ldexp(exponent + from_exponent - to_exponent)
}

// Adds up the terms that have the same target. It keeps every target, in the order that they first
// come, which decides who is named when suppliers' shares tie.
pub fn summed_as_listed(terms: [Term]) -> List<Term> {
  var sums = Map<Size, F64>()
  for term in terms { sums.get_or_insert(term.target, 0.0) += term.amount }
  sums.map((target, amount) => Term { target, amount })
}

// The same sums as a recipe has them: in order of target, and without those that come to nothing.
// It has to sort anyway, and adding up neighbors is quicker than making a map too.
pub fn merged(take terms: List<Term>) -> List<Term> {
  terms.sort_by_int(term => term.target)
  var sums = List<Term>()
  for term in terms {
    if edit sums.last() is some(sum) and sum.target == term.target {
      sum.amount += term.amount
    } else {
      sums.push(term)
    }
  }

  sums.retain(sum => sum.amount != 0.0)
  sums
}
