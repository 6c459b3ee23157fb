// Builds the reduced model's tables from nothing, so that a unit or a substance which only removed
// processes needed is left behind, and no gap in the numbering shows where one was.
import ./model { Exchange, Model, Process, Substance }
import ./recipes { Recipe }

// A process that remains. Its position and its recipe's targets are in the source's numbering.
pub data Survivor { position: Size, recipe: Recipe }

// The survivors have to be in order, and their recipes may only consume each other's products.
pub fn model_of(source: Model, survivors: [Survivor], title: Text?) -> Model {
  require survivors.all(survivor => survivor.position < source.processes.size)

  claim result.title == title
  claim result.processes.size == survivors.size
  claim every at, survivor in survivors {
    result.processes[at].id == source.processes[survivor.position].id
      and result.processes[at].name == source.processes[survivor.position].name
      and not result.processes[at].is_confidential
      and result.processes[at].company is none
  }

  var emitted = Set<Size>(), used_units = Set<Size>()
  for survivor in survivors {
    used_units.add(source.processes[survivor.position].unit)
    for term in survivor.recipe.emissions { emitted.add(term.target) }
  }

  for substance in emitted { used_units.add(source.substances[substance].unit) }
  unit_numbers = Renumbering.of(used_units.keys())
  substance_numbers = Renumbering.of(emitted.keys())
  process_numbers = Renumbering.of(survivors.map(survivor => survivor.position))

  units = unit_numbers.kept().map(at => source.units[at])
  substances = substance_numbers.kept().map(at => {
    Substance { ..source.substances[at], unit: unit_numbers.find(source.substances[at].unit) }
  })

  // Every figure is written in its target's own unit, so a folded one looks like any other.
  processes = survivors.map(survivor => {
    process = source.processes[survivor.position]
    inputs = survivor.recipe.inputs.map(term => {
      unit = unit_numbers.find(source.processes[term.target].unit)
      Exchange { target: process_numbers.find(term.target), amount: term.amount, unit }
    })

    emissions = survivor.recipe.emissions.map(term => {
      target = substance_numbers.find(term.target)
      Exchange { target, amount: term.amount, unit: substances[target].unit }
    })

    unit = unit_numbers.find(process.unit)
    Process { id: process.id, name: process.name, unit, inputs, emissions }
  })

  Model.new(units, substances, processes, title) catch e {
    panic("the reduced model is invalid: {e}")
  }
}

// Numbers the rows of a table that are kept from 0 again, in the same order.
type Renumbering { new_positions: Map<Size, Size> }

fn Renumbering.of(kept: [Size]) -> Renumbering {
  var new_positions = Map<Size, Size>()
  for new_position, old_position in kept.sorted() { new_positions[old_position] = new_position }
  Renumbering { new_positions }
}

fn Renumbering.kept(self) -> List<Size> { @new_positions.keys() }

fn Renumbering.find(self, old_position: Size) -> Size {
  @new_positions.get(old_position) else panic("only rows that are kept are referred to")
}
