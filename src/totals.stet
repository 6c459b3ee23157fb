// Works out what one unit of each product emits, over its whole supply chain.
import ./amounts { Amount }
import ./model { Model }
import ./network { Network }
import ./recipes { Recipe, Term }

// Like a term, it's an amount of a substance or a product, but it has the gross too.
pub data Total { target: Size, amount: Amount }

pub fn Total.of(term: Term) -> Total {
  Total { target: term.target, amount: Amount.of(term.amount) }
}

pub fn Total.net_term(self) -> Term { Term { target: @target, amount: @amount.net } }

// A product's total of each substance, in order. Those that nothing contributes to are left out.
pub type Footprint = List<Total>

pub fn amount_in(footprint: Footprint, substance: Size) -> Amount {
  at = footprint.partition_point(total => total.target < substance)
  if footprint.get(at) is some(total) and total.target == substance {
    total.amount
  } else {
    Amount {}
  }
}

pub data TooLarge { process: Text }

pub TooLarge is Shown {
  fn text(self) -> Text { "the amounts for {@process} are too large to work with" }
}

// Whether each total is of a different substance, and each of those is below `end`.
pub spec fn is_in_order(footprint: [Total], end: Int) -> Bool {
  every j, total in footprint {
    total.target < end and every i in 0..j { footprint[i].target < total.target }
  }
}

// Returns a footprint for each process. It adds up the recipes' amounts, and not their lines, so
// only a process's net credit counts toward the tolerance.
pub fn of(source: Model) -> List<Footprint> {
  claim if succeeds { result.size == source.processes.size }
  claim if succeeds {
    every footprint in result { is_in_order(footprint, source.substances.size) }
  }

  by_recipes(source, recipes.of(source))
}

// The same, if the processes had these recipes in place of their own.
pub fn by_recipes(source: Model, all_recipes: [Recipe]) -> List<Footprint> {
  claim if succeeds { result.size == source.processes.size }
  claim if succeeds {
    every footprint in result { is_in_order(footprint, source.substances.size) }
  }

  var chain = to_customers(source, all_recipes)
  releases = releases_of(source, process => all_recipes[process].emissions.map(Total.of))
  along(source, edit chain, releases)
}

// Leads from each product to the processes that consume it.
pub fn to_customers(source: Model, all_recipes: [Recipe]) -> Network {
  var links = List.filled_by(source.processes.size, _ => List<Term>())
  for process, recipe in all_recipes {
    for input in recipe.inputs { links[input.target].push(Term { ..input, target: process }) }
  }

  Network.new(source, links)
}

// What each process emits of one substance on balance, and how much more its gross is.
pub type Releases { net: List<Term> = [], excess: List<Term> = [] }

// Takes what each process emits itself, and returns it by substance.
pub fn releases_of<E>(
  source: Model,
  own_emissions: fn(Size) -> List<Total> fails E,
) -> List<Releases> {
  var found = List.filled_by(source.substances.size, _ => Releases {})
  for process in 0..source.processes.size {
    for own in own_emissions(process) {
      edit releases = found[own.target]
      releases.net.push(Term { target: process, amount: own.amount.net })
      excess = own.amount.gross - own.amount.net.abs()
      if excess > 0.0 {
        releases.excess.push(Term { target: process, amount: excess })
      }
    }
  }

  found
}

// Spreads each substance's emissions along `chain`, both the net amounts and the gross ones.
pub fn along(source: Model, edit chain: Network, releases: [Releases]) -> List<Footprint> {
  claim if succeeds { result.size == source.processes.size }
  claim if succeeds {
    every footprint in result { is_in_order(footprint, source.substances.size) }
  }

  var footprints = List.filled_by(source.processes.size, _ => List<Total>())
  for substance in 0..source.substances.size {
    invariant every footprint in footprints { is_in_order(footprint, substance) }

    for share in signed_shares(edit chain, releases[substance].net) {
      add_share(edit footprints[share.target], substance, Amount.of(share.amount))
    }

    for share in chain.spread(releases[substance].excess) {
      add_share(edit footprints[share.target], substance, Amount { gross: share.amount })
    }
  }

  for process, footprint in footprints {
    if footprint.any(total => not total.amount.gross.is_finite()) {
      fail TooLarge { process: source.processes[process].id }
    }
  }

  footprints
}

// What one substance's emitters add to each product, and then what its credits take away.
pub fn signed_shares(edit chain: Network, emitters: [Term]) -> List<Term> {
  var shares = List<Term>()

  // A network only spreads positive amounts, so the credits go through it separately. A NaN from
  // an overflow passes this filter, so that it shows in the totals.
  for sign in [1.0, -1.0] {
    seeds = emitters.filter(term => term.amount.sign() != -sign)
    for share in chain.spread(seeds.map(seed => Term { ..seed, amount: seed.amount.abs() })) {
      shares.push(Term { ..share, amount: sign * share.amount })
    }
  }

  shares
}

fn add_share(edit footprint: Footprint, substance: Size, amount: Amount) {
  claim if is_in_order(old footprint, substance + 1) { is_in_order(footprint, substance + 1) }

  if edit footprint.last() is some(total) and total.target == substance {
    total.amount.add(amount)
  } else {
    footprint.push(Total { target: substance, amount })
  }
}
