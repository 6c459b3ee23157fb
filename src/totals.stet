// Works out what one unit of each product emits, over its whole supply chain.
import ./model { Model }
import ./network { Network }
import ./recipes { Recipe, Term }

// `gross` counts credits as if they were emissions. It's the size of the numbers that were added,
// which is what rounding error depends on, even where they cancel out.
pub data Total { substance: Size, net: F64, gross: F64 }

// A product's totals, in order of substance. Those that nothing contributes to are left out.
pub type Footprint = List<Total>

pub data TooLarge { process: Text }

pub TooLarge is Shown {
  fn text(self) -> Text { "the amounts for {@process} are too large to work with" }
}

// Whether each total is of a different substance, and each of those is below `end`.
pub spec fn is_in_order(footprint: [Total], end: Int) -> Bool {
  every j, total in footprint {
    total.substance < end and every i in 0..j { footprint[i].substance < total.substance }
  }
}

// Returns a footprint for each process.
pub fn of(source: Model) -> List<Footprint> {
  claim if succeeds { result.size == source.processes.size }
  claim if succeeds {
    every footprint in result { is_in_order(footprint, source.substances.size) }
  }

  by_recipes(source, recipes.of(source))
}

// The same, if the processes had these recipes in place of their own.
pub fn by_recipes(source: Model, all_recipes: [Recipe]) -> List<Footprint> {
  claim if succeeds { result.size == source.processes.size }
  claim if succeeds {
    every footprint in result { is_in_order(footprint, source.substances.size) }
  }

  var chain = to_customers(source, all_recipes)
  along(source, edit chain, all_recipes, cancelled: [])
}

// Leads from each product to the processes that consume it.
pub fn to_customers(source: Model, all_recipes: [Recipe]) -> Network {
  Network.new(source, by_target(source.processes.size, all_recipes, recipe => recipe.inputs[..]))
}

// Spreads the recipes' emissions along `chain`. For each process that it has, `cancelled` says how
// much more its lines would come to if its credits were emissions, which only adds to `gross`.
pub fn along(
  source: Model,
  edit chain: Network,
  all_recipes: [Recipe],
  cancelled: [List<Term>],
) -> List<Footprint> {
  claim if succeeds { result.size == source.processes.size }
  claim if succeeds {
    every footprint in result { is_in_order(footprint, source.substances.size) }
  }

  emitters = by_target(source.substances.size, all_recipes, recipe => recipe.emissions[..])
  cancellers = by_target(source.substances.size, cancelled, terms => terms[..])
  var footprints = List.filled_by(source.processes.size, _ => List<Total>())
  for substance in 0..source.substances.size {
    invariant every footprint in footprints { is_in_order(footprint, substance) }

    for share in signed_shares(edit chain, emitters[substance]) {
      add_share(edit footprints[share.target], substance, share.amount, share.amount.abs())
    }

    for share in chain.spread(cancellers[substance]) {
      add_share(edit footprints[share.target], substance, 0.0, share.amount)
    }
  }

  for process, footprint in footprints {
    if footprint.any(total => not total.gross.is_finite()) {
      fail TooLarge { process: source.processes[process].id }
    }
  }

  footprints
}

// Turns a list for each process into a list for each target, whose terms give the processes.
fn by_target<T>(count: Size, processes: [T], terms_of: fn(T) -> [Term]) -> List<List<Term>> {
  var lists = List.filled_by(count, _ => List<Term>())
  for at, process in processes {
    for term in terms_of(process) { lists[term.target].push(Term { ..term, target: at }) }
  }

  lists
}

// What one substance's emitters add to each product, and then what its credits take away.
pub fn signed_shares(edit chain: Network, emitters: [Term]) -> List<Term> {
  var shares = List<Term>()

  // A network only spreads positive amounts, so the credits go through it separately. A NaN from
  // an overflow passes this filter, so that it shows in the totals.
  for sign in [1.0, -1.0] {
    seeds = emitters.filter(term => term.amount.sign() != -sign)
    for share in chain.spread(seeds.map(seed => Term { ..seed, amount: seed.amount.abs() })) {
      shares.push(Term { ..share, amount: sign * share.amount })
    }
  }

  shares
}

fn add_share(edit footprint: Footprint, substance: Size, net: F64, gross: F64) {
  claim if is_in_order(old footprint, substance + 1) { is_in_order(footprint, substance + 1) }

  if edit footprint.last() is some(total) and total.substance == substance {
    total.net += net
    total.gross += gross
  } else {
    footprint.push(Total { substance, net, gross })
  }
}
