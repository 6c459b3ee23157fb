// Eliminates the confidential processes. For each customer that remains, it works out how much of
// each confidential product is needed, directly or through other confidential processes, and adds
// that much of their recipes to the customer's own.
import ./exposure { Contribution, Exposure, Percent }
import ./ledgers { Need }
import ./model { Model, keeps_public_processes }
import ./network { Network }
import ./rebuild { Survivor }
import ./recipes { Recipe, Term, confidential_inputs, public_inputs }
import ./suppliers
import ./totals { TooLarge }

pub data Protection { max_share: Percent = 100.0 }

pub data Folded { reduced: Model, warnings: List<Warning> }

// Its positions are in the source's numbering.
pub data Warning { customer: Size, figure: Figure, cause: Exposure }

pub type Figure = input(Size) | emission(Size)

pub fn fold(source: Model, protection: Protection = Protection {}) -> Folded {
  claim if succeeds {
    every process in source.processes { recipes.has_compatible_units(source, process) }
  }

  // The public processes all come out, in order and under their own names, and nothing else does.
  claim if succeeds { keeps_public_processes(source, result.reduced) }

  all_recipes = recipes.of(source)

  // Demand stops at a process that remains, since that one's own recipe goes on from there.
  confidential_part = List.filled_by(all_recipes.size, at => {
    if source.processes[at].is_confidential {
      Recipe { ..all_recipes[at], inputs: confidential_inputs(source, all_recipes[at]) }
    } else {
      Recipe { inputs: [], emissions: [] }
    }
  })

  links = confidential_part.map(recipe => copy recipe.inputs)
  var chain = Network.new(source, links), survivors = List<Survivor>(), warnings = List<Warning>()

  // An input has no credits, so one purchase can't cancel out, and only a limit needs it weighed.
  max_share = protection.max_share
  weighed = if max_share < 100.0 { bought_directly(source, all_recipes) } else { Set<Size>() }
  input_ledger = ledgers.of_inputs(source, all_recipes, edit chain, weighed)
  emission_ledger =
    ledgers.of_emissions(source, all_recipes, totals.by_recipes(source, confidential_part))
  supplier_of = suppliers.of(source)
  for customer, process in source.processes {
    invariant survivors.map(survivor => Int(survivor.position))
      == range_list(0, customer).filter(at => not source.processes[at].is_confidential)

    if process.is_confidential { continue }
    own = all_recipes[customer]
    purchases = confidential_inputs(source, own)
    gateways = suppliers.gateways(links, purchases, supplier_of)

    needs = chain.spread(purchases).map(demand => Need {
      process: demand.target,
      amount: demand.amount,
      supplier: supplier_of[demand.target],
      gateways: gateways.get(demand.target) else panic("demand only goes where the links lead"),
    })

    inputs = input_ledger.contributions(needs)
    emissions = emission_ledger.contributions(needs)
    recipe = Recipe {
      inputs: added(public_inputs(source, own), inputs),
      emissions: added(own.emissions, emissions),
    }

    if not is_finite(recipe) { fail TooLarge { process: process.id } }
    survivors.push(Survivor { position: customer, recipe })

    for (target, cause) in exposure.exposed_figures(
      inputs,
      input_ledger.shares(purchases, supplier_of),
      max_share,
    ) {
      warnings.push(Warning { customer, figure: :input(target), cause })
    }

    for (target, cause) in exposure.exposed_figures(
      emissions,
      emission_ledger.shares(purchases, supplier_of),
      max_share,
    ) {
      warnings.push(Warning { customer, figure: :emission(target), cause })
    }
  }

  Folded { reduced: rebuild.model_of(source, survivors), warnings }
}

// The confidential products that public processes buy.
fn bought_directly(source: Model, all_recipes: [Recipe]) -> Set<Size> {
  var bought = Set<Size>()
  for at, recipe in all_recipes {
    if source.processes[at].is_confidential { continue }
    for purchase in confidential_inputs(source, recipe) { bought.add(purchase.target) }
  }

  bought
}

fn added(own: [Term], parts: [Contribution]) -> List<Term> {
  recipes.merged(own + parts.map(part => Term { target: part.target, amount: part.amount }))
}

fn is_finite(recipe: Recipe) -> Bool {
  recipe.inputs.all(term => term.amount.is_finite())
    and recipe.emissions.all(term => term.amount.is_finite())
}
