// Eliminates the confidential processes. For each customer that remains, it works out how much of
// each confidential product is needed, directly or through other confidential processes, and adds
// that much of their recipes to the customer's own.
import ./exposure { Contribution, Exposure }
import ./model { Model, keeps_public_processes }
import ./network { Network }
import ./rebuild { Survivor }
import ./recipes { Recipe, Term }
import ./suppliers
import ./totals { Footprint, TooLarge }

pub data Folded { reduced: Model, warnings: List<Warning> }

// Its positions are in the source's numbering.
pub data Warning { customer: Size, figure: Figure, cause: Exposure }

pub type Figure = input(Size) | emission(Size)

pub fn fold(source: Model) -> Folded {
  claim if succeeds {
    every process in source.processes { recipes.has_compatible_units(source, process) }
  }

  // The public processes all come out, in order and under their own names, and nothing else does.
  claim if succeeds { keeps_public_processes(source, result.reduced) }

  all_recipes = recipes.of(source)

  // Demand stops at a process that remains, since that one's own recipe goes on from there.
  confidential_part = List.filled_by(all_recipes.size, at => {
    if source.processes[at].is_confidential {
      Recipe { ..all_recipes[at], inputs: confidential_inputs(source, all_recipes[at]) }
    } else {
      Recipe { inputs: [], emissions: [] }
    }
  })

  links = confidential_part.map(recipe => copy recipe.inputs)
  gross_emissions = source.processes.map(process => {
    if process.is_confidential {
      recipes.gross_emissions(source, process)
    } else {
      Map<Size, F64>()
    }
  })

  var chain = Network.new(source, links), survivors = List<Survivor>(), warnings = List<Warning>()
  footprints = totals.by_recipes(source, confidential_part)
  supplier_of = suppliers.of(source)
  for customer, process in source.processes {
    invariant survivors.map(survivor => Int(survivor.position))
      == range_list(0, customer).filter(at => not source.processes[at].is_confidential)

    if process.is_confidential { continue }
    own = all_recipes[customer]
    purchases = confidential_inputs(source, own)
    gateways = suppliers.gateways(links, purchases, supplier_of)

    var inputs = List<Contribution>(), emissions = List<Contribution>()
    for demand in chain.spread(purchases) {
      recipe = all_recipes[demand.target]
      supplier = supplier_of[demand.target]
      passed = gateways.get(demand.target) else panic("demand only goes where the links lead")
      inputs.extend(
        contributions(public_inputs(source, recipe), demand, supplier, passed, term => term.amount)
      )
      gross = gross_emissions[demand.target]
      emissions.extend(
        contributions(recipe.emissions, demand, supplier, passed, term => gross[term.target])
      )
    }

    recipe = Recipe {
      inputs: added(public_inputs(source, own), inputs),
      emissions: added(own.emissions, emissions),
    }

    if not is_finite(recipe) { fail TooLarge { process: process.id } }
    survivors.push(Survivor { position: customer, recipe })

    // An input has no credits, so one purchase can't cancel out, and isn't worth a solve to weigh.
    for (target, cause) in exposure.exposed_figures(inputs, Map()) {
      warnings.push(Warning { customer, figure: :input(target), cause })
    }

    for (target, cause) in exposure.exposed_figures(
      emissions,
      shares(purchases, footprints, supplier_of),
    ) {
      warnings.push(Warning { customer, figure: :emission(target), cause })
    }
  }

  Folded { reduced: rebuild.model_of(source, survivors), warnings }
}

fn confidential_inputs(source: Model, recipe: Recipe) -> List<Term> {
  recipe.inputs.filter(input => source.processes[input.target].is_confidential)
}

fn public_inputs(source: Model, recipe: Recipe) -> List<Term> {
  recipe.inputs.filter(input => not source.processes[input.target].is_confidential)
}

// For each substance, how much of it comes with the purchases from each direct supplier.
fn shares(
  purchases: [Term],
  footprints: [Footprint],
  supplier_of: [Size],
) -> Map<Size, List<Term>> {
  var by_substance = Map<Size, List<Term>>()
  for purchase in purchases {
    for total in footprints[purchase.target] {
      share = Term { target: supplier_of[purchase.target], amount: purchase.amount * total.net }
      by_substance.get_or_insert(total.substance, []).push(share)
    }
  }

  for _, edit figure in by_substance { figure = exposure.summed(figure) }
  by_substance
}

fn contributions(
  terms: [Term],
  demand: Term,
  supplier: Size,
  gateways: [Size],
  gross_of: fn(Term) -> F64,
) -> List<Contribution> {
  from gateways

  terms.map(term => {
    amount = term.amount * demand.amount
    gross = gross_of(term) * demand.amount
    Contribution { target: term.target, amount, gross, supplier, gateways }
  })
}

fn added(own: [Term], parts: [Contribution]) -> List<Term> {
  recipes.merged(own + parts.map(part => Term { target: part.target, amount: part.amount }))
}

fn is_finite(recipe: Recipe) -> Bool {
  recipe.inputs.all(term => term.amount.is_finite())
    and recipe.emissions.all(term => term.amount.is_finite())
}
