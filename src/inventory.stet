// A model in the form that folding works on. Each list has an entry for each of its processes.
import ./amounts { Amount }
import ./model { Model }
import ./recipes { Recipe, Term }
import ./suppliers
import ./totals { Total }

pub type Inventory {
  pub readonly source: read Model,
  pub readonly recipes: List<Recipe>,
  pub readonly supplier_of: List<Size>,

  // The confidential products that a confidential process consumes. Demand stops at a process that
  // remains, since that one's own recipe goes on from there.
  pub readonly links: List<List<Term>>,
}

pub fn Inventory.new(source: Model) -> Inventory {
  claim if succeeds {
    every process in source.processes { recipes.has_compatible_units(source, process) }
  }

  all_recipes = recipes.of(source)
  links: List<List<Term>> = List.filled_by(all_recipes.size, at => {
    if source.processes[at].is_confidential {
      recipes.confidential_inputs(source, all_recipes[at])
    } else {
      []
    }
  })

  Inventory { source, recipes: all_recipes, supplier_of: suppliers.of(source), links }
}

pub fn Inventory.is_confidential(self, process: Size) -> Bool {
  @source.processes[process].is_confidential
}

pub fn Inventory.confidential_inputs(self, process: Size) -> List<Term> {
  recipes.confidential_inputs(@source, @recipes[process])
}

pub fn Inventory.public_inputs(self, process: Size) -> List<Term> {
  @recipes[process].inputs.filter(input => not @is_confidential(input.target))
}

// The emissions in a process's recipe, each with the gross of all the lines that it was added up
// from. So what rounding leaves of lines that cancel out can't pass for a supplier's share.
pub fn Inventory.own_emissions(self, process: Size) -> List<Total> {
  gross = recipes.gross_emissions(@source, @source.processes[process])
  @recipes[process].emissions.map(term => Total {
    target: term.target,
    amount: Amount { net: term.amount, gross: gross[term.target] },
  })
}
