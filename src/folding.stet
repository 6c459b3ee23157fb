// Eliminates the confidential processes. For each customer that remains, it works out how much of
// each confidential product is needed, directly or through other confidential processes, and adds
// that much of their recipes to the customer's own.
import ./background { Background }
import ./exposure { Contribution, Exposure, Percent }
import ./inventory { Inventory }
import ./ledgers { Ledger, Need }
import ./model { Model, Title, keeps_public_processes }
import ./network { Network }
import ./rebuild { Survivor }
import ./recipes { Recipe, Term }
import ./suppliers { Routes }
import ./totals { TooLarge }

pub data Protection { max_share: Percent = 100.0, blend: Bool = false }

pub data Folded { reduced: Model, warnings: List<Warning>, blended_count: Size }

// Its positions are in the source's numbering.
pub data Warning { customer: Size, figure: Figure, cause: Exposure }

pub type Figure = input(Size) | emission(Size)

fn Figure.target(self) -> Size {
  match self {
    :input(target) | :emission(target) => target
  }
}

pub fn fold(
  source: Model,
  protection: Protection = Protection {},
  new_title: Title? = none,
) -> Folded {
  claim if succeeds {
    every process in source.processes { recipes.has_compatible_units(source, process) }
  }

  // The public processes all come out, in order and under their own names, and nothing else does.
  claim if succeeds { keeps_public_processes(source, result.reduced) }

  claim if succeeds {
    if new_title is some(title) {
      result.reduced.title == title
    } else {
      result.reduced.title == source.title
    }
  }

  inventory = Inventory.new(source)
  var chain = Network.new(source, inventory.links)
  var survivors = List<Survivor>(), warnings = List<Warning>()

  // An input has no credits, so one purchase can't cancel out, and only a limit needs it weighed.
  max_share = protection.max_share
  weighed = if max_share < 100.0 { bought_directly(inventory) } else { Set<Size>() }
  plain = Ledgers {
    inputs: ledgers.of_inputs(inventory, edit chain, weighed),
    emissions: ledgers.of_emissions(inventory),
  }

  var blender: Blender? = if protection.blend { Blender.new(inventory) } else { none }
  var blended_count: Size = 0
  for customer, process in source.processes {
    invariant survivors.map(survivor => Int(survivor.position))
      == range_list(0, customer).filter(at => not source.processes[at].is_confidential)

    if process.is_confidential { continue }
    purchases = inventory.confidential_inputs(customer)
    routes = Routes.new(inventory.links, inventory.supplier_of, purchases)
    gateways = routes.gateways()

    needs = chain.spread(purchases).map(demand => Need {
      process: demand.target,
      amount: demand.amount,
      supplier: inventory.supplier_of[demand.target],
      gateways: gateways[routes.position_of(demand.target)],
    })

    buyer = Customer { position: customer, purchases, needs, routes }

    var outcome = plain.fold_into(buyer, inventory, max_share)
    if edit blender is some(instead) and not outcome.warnings.is_empty() {
      afresh = instead.ledgers.fold_into(buyer, inventory, max_share)
      outcome = instead.with_kept_warnings(afresh, unblended: outcome)
      blended_count += 1
    }

    survivors.push(Survivor { position: customer, recipe: outcome.recipe })
    warnings.extend(outcome.warnings)
  }

  reduced = rebuild.model_of(source, survivors, new_title else source.title)
  Folded { reduced, warnings, blended_count }
}

// A public process. `purchases` are the confidential products in its own recipe.
data Customer { position: Size, purchases: [Term], needs: [Need], routes: read Routes }

data Ledgers { inputs: Ledger, emissions: Ledger }

// `consumed` has the public products that the customer's suppliers add to its inputs.
data Outcome { recipe: Recipe, consumed: List<Term>, warnings: List<Warning> }

// The recipe and the warnings come from the same contributions, so what's judged is what's written.
fn Ledgers.fold_into(
  self,
  customer: Customer,
  inventory: Inventory,
  max_share: Percent,
) -> Outcome {
  inputs = @inputs.contributions(customer.needs)
  emissions = @emissions.contributions(customer.needs)
  consumed = terms_of(inputs)
  recipe = Recipe {
    inputs: recipes.merged(inventory.public_inputs(customer.position) + consumed),
    emissions: recipes.merged(inventory.recipes[customer.position].emissions + terms_of(emissions)),
  }

  if not is_finite(recipe) {
    fail TooLarge { process: inventory.source.processes[customer.position].id }
  }

  var warnings = List<Warning>()
  input_shares = @inputs.direct_shares(customer.purchases, inventory.supplier_of)
  for (target, cause) in exposure.exposed_figures(
    inputs, input_shares, customer.routes, max_share,
  ) {
    warnings.push(Warning { customer: customer.position, figure: :input(target), cause })
  }

  emission_shares = @emissions.direct_shares(customer.purchases, inventory.supplier_of)
  for (target, cause) in exposure.exposed_figures(
    emissions, emission_shares, customer.routes, max_share,
  ) {
    warnings.push(Warning { customer: customer.position, figure: :emission(target), cause })
  }

  Outcome { recipe, consumed, warnings }
}

data Blender { ledgers: Ledgers, background: Background }

fn Blender.new(inventory: Inventory) -> Blender {
  background = Background.new(inventory)
  emissions = ledgers.blended(inventory, background.footprints)
  Blender { ledgers: Ledgers { inputs: ledgers.empty(inventory), emissions }, background }
}

// Blending counts a product's totals as those of the supplier that consumed it. That hides nobody
// if they're only the lone supplier's own emission coming back, so then its warning stays.
fn Blender.with_kept_warnings(edit self, take blended: Outcome, unblended: Outcome) -> Outcome {
  var warnings = Map.of(blended.warnings, warning => (warning.figure, warning))
  for warning in unblended.warnings {
    if warning.figure is :emission(substance)
        and warning.cause is :only_from(supplier)
        and warnings.get(warning.figure) != warning
        and @background.is_all_from(unblended.consumed, substance, supplier) {
      warnings[warning.figure] = warning
    }
  }

  blended.warnings = warnings.values().sorted_by(warning => warning.figure.target())
  blended
}

// The confidential products that public processes buy.
fn bought_directly(inventory: Inventory) -> Set<Size> {
  var bought = Set<Size>()
  for at in 0..inventory.recipes.size {
    if inventory.is_confidential(at) { continue }
    for purchase in inventory.confidential_inputs(at) { bought.add(purchase.target) }
  }

  bought
}

fn terms_of(parts: [Contribution]) -> List<Term> {
  parts.map(part => Term { target: part.target, amount: part.amount })
}

fn is_finite(recipe: Recipe) -> Bool {
  recipe.inputs.all(term => term.amount.is_finite())
    and recipe.emissions.all(term => term.amount.is_finite())
}
