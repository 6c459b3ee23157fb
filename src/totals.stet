// Works out what one unit of each product emits, over its whole supply chain.
import ./model { Model }
import ./network { Network }
import ./recipes { Recipe, Term }

// `gross` counts credits as if they were emissions. It's the size of the numbers that were added,
// which is what rounding error depends on, even where they cancel out.
pub data Total { substance: Size, net: F64, gross: F64 }

// A product's totals, in order of substance. Those that nothing contributes to are left out.
pub type Footprint = List<Total>

pub data TooLarge { process: Text }

pub TooLarge is Shown {
  fn text(self) -> Text { "the amounts for {@process} are too large to work with" }
}

// Whether each total is of a different substance, and each of those is below `end`.
pub spec fn is_in_order(footprint: [Total], end: Int) -> Bool {
  every j, total in footprint {
    total.substance < end and every i in 0..j { footprint[i].substance < total.substance }
  }
}

// Returns a footprint for each process.
pub fn of(source: Model) -> List<Footprint> {
  claim if succeeds { result.size == source.processes.size }
  claim if succeeds {
    every footprint in result { is_in_order(footprint, source.substances.size) }
  }

  by_recipes(source, recipes.of(source))
}

// The same, if the processes had these recipes in place of their own.
pub fn by_recipes(source: Model, all_recipes: [Recipe]) -> List<Footprint> {
  claim if succeeds { result.size == source.processes.size }
  claim if succeeds {
    every footprint in result { is_in_order(footprint, source.substances.size) }
  }

  var customers = List.filled_by(source.processes.size, _ => List<Term>())
  var emitters = List.filled_by(source.substances.size, _ => List<Term>())
  for process, recipe in all_recipes {
    for input in recipe.inputs {
      customers[input.target].push(Term { ..input, target: process })
    }

    for emission in recipe.emissions {
      emitters[emission.target].push(Term { ..emission, target: process })
    }
  }

  var chain = Network.new(source, customers)
  var footprints = List.filled_by(source.processes.size, _ => List<Total>())
  for substance, terms in emitters {
    invariant every footprint in footprints { is_in_order(footprint, substance) }

    // A network only spreads positive amounts, so the credits go through it separately. A NaN from
    // an overflow passes this filter, so that it's caught below.
    for sign in [1.0, -1.0] {
      seeds = terms.filter(term => term.amount.sign() != -sign)
      for share in chain.spread(seeds.map(seed => Term { ..seed, amount: seed.amount.abs() })) {
        add_share(edit footprints[share.target], substance, sign * share.amount)
      }
    }
  }

  for process, footprint in footprints {
    if footprint.any(total => not total.gross.is_finite()) {
      fail TooLarge { process: source.processes[process].id }
    }
  }

  footprints
}

fn add_share(edit footprint: Footprint, substance: Size, amount: F64) {
  claim if is_in_order(old footprint, substance + 1) { is_in_order(footprint, substance + 1) }

  if edit footprint.last() is some(total) and total.substance == substance {
    total.net += amount
    total.gross += amount.abs()
  } else {
    footprint.push(Total { substance, net: amount, gross: amount.abs() })
  }
}
