// Compares the totals of a reduced model with those of its source. It pairs products and substances
// by name, and takes nothing from the folding, so that it can catch a mistake there.
import ./model { Model }
import ./totals { Footprint }

pub type Tolerance = F64 where 0.0 <= it < 1.0, "must be at least 0, and less than 1"

// Near the smallest floats there are too few digits left for a relative difference to mean much.
const min_gross = 1e-200

// `substance` is a position in the source, and `gross` is the source's.
pub data Change { substance: Size, before: F64 = 0.0, after: F64 = 0.0, gross: F64 = 0.0 }

pub fn Change.difference(self) -> F64 { (@after - @before).abs() / max(@gross, min_gross) }

// `position` is the product's in the source.
pub data Product { position: Size, changes: List<Change> }

pub data Drift { process: Text, substance: Text, change: Change, tolerance: F64 }

pub Drift is Shown {
  fn text(self) -> Text {
    "the {@substance} total of {@process} would go from {@change.before} to {@change.after}, "
      + "which is outside the tolerance of {@tolerance}"
  }
}

pub spec fn is_within(products: [Product], tolerance: F64) -> Bool {
  every product in products {
    every change in product.changes { change.difference() <= tolerance }
  }
}

// Returns an entry for each of the source's processes that isn't confidential.
pub fn compare(source: Model, reduced: Model, tolerance: Tolerance) -> List<Product> {
  claim if succeeds { is_within(result, tolerance) }

  products = paired_totals(source, reduced)
  for product in products {
    for change in product.changes {
      if change.difference() <= tolerance { continue }
      process = source.processes[product.position].id
      fail Drift { process, substance: source.substances[change.substance].name, change, tolerance }
    }
  }

  products
}

fn paired_totals(source: Model, reduced: Model) -> List<Product> {
  before = totals.of(source)
  after = totals.of(reduced)
  substances = source_substances(source, reduced)

  var products = List<Product>()
  for position, process in source.processes {
    if process.is_confidential { continue }
    twin = reduced.processes[products.size]
    if twin.id != process.id or reduced.units[twin.unit] != source.units[process.unit] {
      panic("folding keeps the public products, in order and in their units")
    }

    changes = paired(before[position], after[products.size], substances)
    products.push(Product { position, changes })
  }

  if products.size != reduced.processes.size { panic("folding keeps only the public products") }
  products
}

// The position in the source of each of the reduced model's substances.
fn source_substances(source: Model, reduced: Model) -> List<Size> {
  var positions = Map<Text, Size>()
  for position, substance in source.substances { positions[substance.name] = position }
  reduced.substances.map(substance => {
    position = positions.get(substance.name) else panic("folding adds no substance")
    if reduced.units[substance.unit] != source.units[source.substances[position].unit] {
      panic("folding keeps each substance's unit")
    }

    position
  })
}

// A substance that only one side has counts as zero on the other.
fn paired(before: Footprint, after: Footprint, substances: [Size]) -> List<Change> {
  var changes = Map<Size, Change>()
  for total in before {
    changes[total.substance] = Change {
      substance: total.substance,
      before: total.net,
      gross: total.gross,
    }
  }

  for total in after {
    substance = substances[total.substance]
    changes.get_or_insert(substance, Change { substance }).after = total.net
  }

  changes.values()
}
