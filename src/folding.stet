// Eliminates the confidential processes. For each customer that remains, it works out how much of
// each confidential product is needed, directly or through other confidential processes, and adds
// that much of their recipes to the customer's own.
import ./background { Background }
import ./exposure { Contribution, Exposure, Percent }
import ./ledgers { Ledger, Need }
import ./model { Model, Title, keeps_public_processes }
import ./network { Network }
import ./rebuild { Survivor }
import ./recipes { Recipe, Term, confidential_inputs, public_inputs }
import ./suppliers { Routes }
import ./totals { TooLarge }

pub data Protection { max_share: Percent = 100.0, blend: Bool = false }

pub data Folded { reduced: Model, warnings: List<Warning>, blended_count: Size }

// Its positions are in the source's numbering.
pub data Warning { customer: Size, figure: Figure, cause: Exposure }

pub type Figure = input(Size) | emission(Size)

fn Figure.target(self) -> Size {
  match self {
    :input(target) | :emission(target) => target
  }
}

pub fn fold(
  source: Model,
  protection: Protection = Protection {},
  new_title: Title? = none,
) -> Folded {
  claim if succeeds {
    every process in source.processes { recipes.has_compatible_units(source, process) }
  }

  // The public processes all come out, in order and under their own names, and nothing else does.
  claim if succeeds { keeps_public_processes(source, result.reduced) }

  claim if succeeds {
    if new_title is some(title) {
      result.reduced.title == title
    } else {
      result.reduced.title == source.title
    }
  }

  all_recipes = recipes.of(source)

  // Demand stops at a process that remains, since that one's own recipe goes on from there.
  confidential_part = List.filled_by(all_recipes.size, at => {
    if source.processes[at].is_confidential {
      Recipe { ..all_recipes[at], inputs: confidential_inputs(source, all_recipes[at]) }
    } else {
      Recipe { inputs: [], emissions: [] }
    }
  })

  links = confidential_part.map(recipe => copy recipe.inputs)
  var chain = Network.new(source, links), survivors = List<Survivor>(), warnings = List<Warning>()

  // An input has no credits, so one purchase can't cancel out, and only a limit needs it weighed.
  max_share = protection.max_share
  weighed = if max_share < 100.0 { bought_directly(source, all_recipes) } else { Set<Size>() }
  plain = Ledgers {
    inputs: ledgers.of_inputs(source, all_recipes, edit chain, weighed),
    emissions: ledgers.of_emissions(
      source,
      all_recipes,
      totals.by_recipes(source, confidential_part),
    ),
  }

  supplier_of = suppliers.of(source)
  var blender: Blender? = if protection.blend {
    Blender.new(source, all_recipes, supplier_of)
  } else {
    none
  }

  var blended_count: Size = 0
  for customer, process in source.processes {
    invariant survivors.map(survivor => Int(survivor.position))
      == range_list(0, customer).filter(at => not source.processes[at].is_confidential)

    if process.is_confidential { continue }
    own = all_recipes[customer]
    purchases = confidential_inputs(source, own)
    routes = Routes.new(links, supplier_of, purchases)
    gateways = routes.gateways()

    needs = chain.spread(purchases).map(demand => Need {
      process: demand.target,
      amount: demand.amount,
      supplier: supplier_of[demand.target],
      gateways: gateways[routes.position_of(demand.target)],
    })

    buyer = Customer { position: customer, own, purchases, needs, routes }

    var outcome = plain.fold_into(buyer, source, supplier_of, max_share)
    if edit blender is some(instead) and not outcome.warnings.is_empty() {
      afresh = instead.ledgers.fold_into(buyer, source, supplier_of, max_share)
      outcome = instead.with_kept_warnings(afresh, unblended: outcome)
      blended_count += 1
    }

    survivors.push(Survivor { position: customer, recipe: outcome.recipe })
    warnings.extend(outcome.warnings)
  }

  reduced = rebuild.model_of(source, survivors, new_title else source.title)
  Folded { reduced, warnings, blended_count }
}

// A public process. `purchases` are the confidential products in its own recipe.
data Customer {
  position: Size,
  own: read Recipe,
  purchases: [Term],
  needs: [Need],
  routes: read Routes,
}

data Ledgers { inputs: Ledger, emissions: Ledger }

// `consumed` has the public products that the customer's suppliers add to its inputs.
data Outcome { recipe: Recipe, consumed: List<Term>, warnings: List<Warning> }

// The recipe and the warnings come from the same contributions, so what's judged is what's written.
fn Ledgers.fold_into(
  self,
  customer: Customer,
  source: Model,
  supplier_of: [Size],
  max_share: Percent,
) -> Outcome {
  inputs = @inputs.contributions(customer.needs)
  emissions = @emissions.contributions(customer.needs)
  consumed = terms_of(inputs)
  recipe = Recipe {
    inputs: recipes.merged(public_inputs(source, customer.own) + consumed),
    emissions: recipes.merged(customer.own.emissions + terms_of(emissions)),
  }

  if not is_finite(recipe) {
    fail TooLarge { process: source.processes[customer.position].id }
  }

  var warnings = List<Warning>()
  input_shares = @inputs.direct_shares(customer.purchases, supplier_of)
  for (target, cause) in exposure.exposed_figures(
    inputs, input_shares, customer.routes, max_share,
  ) {
    warnings.push(Warning { customer: customer.position, figure: :input(target), cause })
  }

  emission_shares = @emissions.direct_shares(customer.purchases, supplier_of)
  for (target, cause) in exposure.exposed_figures(
    emissions, emission_shares, customer.routes, max_share,
  ) {
    warnings.push(Warning { customer: customer.position, figure: :emission(target), cause })
  }

  Outcome { recipe, consumed, warnings }
}

data Blender { ledgers: Ledgers, background: Background }

fn Blender.new(source: Model, all_recipes: [Recipe], supplier_of: [Size]) -> Blender {
  background = Background.new(source, all_recipes, supplier_of)
  emissions = ledgers.blended(source, all_recipes, background.footprints)
  Blender { ledgers: Ledgers { inputs: ledgers.empty(source), emissions }, background }
}

// Blending counts a product's totals as those of the supplier that consumed it. That hides nobody
// if they're only the lone supplier's own emission coming back, so then its warning stays.
fn Blender.with_kept_warnings(edit self, take blended: Outcome, unblended: Outcome) -> Outcome {
  var warnings = Map.of(blended.warnings, warning => (warning.figure, warning))
  for warning in unblended.warnings {
    if warning.figure is :emission(substance)
        and warning.cause is :only_from(supplier)
        and warnings.get(warning.figure) != warning
        and @background.is_all_from(unblended.consumed, substance, supplier) {
      warnings[warning.figure] = warning
    }
  }

  blended.warnings = warnings.values().sorted_by(warning => warning.figure.target())
  blended
}

// The confidential products that public processes buy.
fn bought_directly(source: Model, all_recipes: [Recipe]) -> Set<Size> {
  var bought = Set<Size>()
  for at, recipe in all_recipes {
    if source.processes[at].is_confidential { continue }
    for purchase in confidential_inputs(source, recipe) { bought.add(purchase.target) }
  }

  bought
}

fn terms_of(parts: [Contribution]) -> List<Term> {
  parts.map(part => Term { target: part.target, amount: part.amount })
}

fn is_finite(recipe: Recipe) -> Bool {
  recipe.inputs.all(term => term.amount.is_finite())
    and recipe.emissions.all(term => term.amount.is_finite())
}
