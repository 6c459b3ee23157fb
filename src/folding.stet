// Eliminates the confidential processes. For each customer that remains, it works out how much of
// each confidential product is needed, directly or through other confidential processes, and adds
// that much of their recipes to the customer's own.
import ./model { Model }
import ./network { Network }
import ./rebuild { Survivor }
import ./recipes { Recipe, Term }
import ./totals { TooLarge }

pub data Folded { reduced: Model }

pub fn fold(source: Model) -> Folded {
  all_recipes = recipes.of(source)

  // Demand stops at a process that remains, since that one's own recipe goes on from there.
  links = List.filled_by(all_recipes.size, at => {
    if source.processes[at].is_confidential {
      confidential_inputs(source, all_recipes[at])
    } else {
      List<Term>()
    }
  })

  var chain = Network.new(source, links), survivors = List<Survivor>()
  for customer, process in source.processes {
    if process.is_confidential { continue }
    own = all_recipes[customer]
    var inputs = public_inputs(source, own), emissions = copy own.emissions
    for demand in chain.spread(confidential_inputs(source, own)) {
      recipe = all_recipes[demand.target]
      inputs.extend(scaled(public_inputs(source, recipe), demand.amount))
      emissions.extend(scaled(recipe.emissions, demand.amount))
    }

    recipe = Recipe { inputs: recipes.merged(inputs), emissions: recipes.merged(emissions) }
    if not is_finite(recipe) { fail TooLarge { process: process.id } }
    survivors.push(Survivor { position: customer, recipe })
  }

  Folded { reduced: rebuild.model_of(source, survivors) }
}

fn confidential_inputs(source: Model, recipe: Recipe) -> List<Term> {
  recipe.inputs.filter(input => source.processes[input.target].is_confidential)
}

fn public_inputs(source: Model, recipe: Recipe) -> List<Term> {
  recipe.inputs.filter(input => not source.processes[input.target].is_confidential)
}

fn scaled(terms: [Term], factor: F64) -> List<Term> {
  terms.map(term => Term { ..term, amount: term.amount * factor })
}

fn is_finite(recipe: Recipe) -> Bool {
  recipe.inputs.all(term => term.amount.is_finite())
    and recipe.emissions.all(term => term.amount.is_finite())
}
