// Eliminates the confidential processes. For each customer that remains, it works out how much of
// each confidential product is needed, directly or through other confidential processes, and adds
// that much of their recipes to the customer's own.
import ./blending { Blender }
import ./customers { Customer }
import ./exposure { Exposure, Percent }
import ./inventory { Inventory }
import ./ledgers { Addition, Ledger }
import ./model { Model, Title, keeps_public_processes }
import ./network { Network }
import ./rebuild { Survivor }
import ./recipes { Recipe }
import ./totals { TooLarge }

pub data Protection { max_share: Percent = 100.0, blend: Bool = false }

pub data Folded { reduced: Model, warnings: List<Warning>, blended_count: Size }

// Its positions are in the source's numbering.
pub data Warning { customer: Size, figure: Figure, cause: Exposure }

pub type Figure = input(Size) | emission(Size)

pub fn fold(
  source: Model,
  protection: Protection = Protection {},
  new_title: Title? = none,
) -> Folded {
  claim if succeeds {
    every process in source.processes { recipes.has_compatible_units(source, process) }
  }

  // The public processes all come out, in order and under their own names, and nothing else does.
  claim if succeeds { keeps_public_processes(source, result.reduced) }

  claim if succeeds {
    if new_title is some(title) {
      result.reduced.title == title
    } else {
      result.reduced.title == source.title
    }
  }

  inventory = Inventory.new(source)
  var folder = Folder.new(inventory, protection)
  var survivors = List<Survivor>(), warnings = List<Warning>(), blended_count: Size = 0
  for position, process in source.processes {
    invariant survivors.map(survivor => Int(survivor.position))
      == range_list(0, position).filter(at => not source.processes[at].is_confidential)

    if process.is_confidential { continue }
    outcome = folder.fold_into(position)
    warnings.extend(outcome.warnings)
    if outcome.is_blended { blended_count += 1 }
    survivors.push(Survivor { position, recipe: outcome.recipe })
  }

  reduced = rebuild.model_of(source, survivors, new_title else source.title)
  Folded { reduced, warnings, blended_count }
}

// What's worked out once, and then serves every customer.
type Folder {
  inventory: read Inventory,
  max_share: Percent,
  chain: Network,
  inputs: Ledger,
  emissions: Ledger,
  blender: Blender?,
}

fn Folder.new(inventory: Inventory, protection: Protection) -> Folder {
  var chain = Network.new(inventory.source, inventory.links)
  inputs = ledgers.of_inputs(inventory, edit chain, protection.max_share)
  emissions = ledgers.of_emissions(inventory)
  blender: Blender? = if protection.blend { Blender.new(inventory) } else { none }
  Folder { inventory, max_share: protection.max_share, chain, inputs, emissions, blender }
}

// Folds its suppliers into one public process.
fn Folder.fold_into(edit self, position: Size) -> Outcome {
  customer = Customer.new(@inventory, edit @chain, position)
  inputs = @inputs.addition_to(customer, @max_share)
  emissions = @emissions.addition_to(customer, @max_share)
  plain = Outcome.new(@inventory, position, inputs, emissions)
  if plain.warnings.is_empty() { return plain }

  edit blender = @blender else return plain
  blended = blender.blend(customer, inputs, emissions, @max_share)
  Outcome {
    ..Outcome.new(@inventory, position, inputs: Addition {}, emissions: blended),
    is_blended: true,
  }
}

data Outcome { recipe: Recipe, warnings: List<Warning>, is_blended: Bool = false }

// Adds what its suppliers bring to a customer's own recipe.
fn Outcome.new(
  inventory: Inventory,
  customer: Size,
  inputs: Addition,
  emissions: Addition,
) -> Outcome {
  recipe = Recipe {
    inputs: recipes.merged(inventory.public_inputs(customer) + inputs.terms),
    emissions: recipes.merged(inventory.recipes[customer].emissions + emissions.terms),
  }

  if not is_finite(recipe) {
    fail TooLarge { process: inventory.source.processes[customer].id }
  }

  var warnings = List<Warning>()
  for (product, cause) in inputs.exposed {
    warnings.push(Warning { customer, figure: :input(product), cause })
  }

  for (substance, cause) in emissions.exposed {
    warnings.push(Warning { customer, figure: :emission(substance), cause })
  }

  Outcome { recipe, warnings }
}

fn is_finite(recipe: Recipe) -> Bool {
  recipe.inputs.all(term => term.amount.is_finite())
    and recipe.emissions.all(term => term.amount.is_finite())
}
