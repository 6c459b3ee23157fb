// Compares the totals of a reduced model with those of its source. It pairs products and substances
// by name, and takes nothing from the folding, so that it can catch a mistake there.
part comparison_proofs

import ./model { Model, keeps_public_processes, public_positions }
import ./totals { Footprint, Total, is_in_order }

pub type Tolerance = F64 where 0.0 <= it < 1.0, "must be at least 0, and less than 1"

// Near the smallest floats there are too few digits left for a relative difference to mean much.
const min_gross = 1e-200

// `substance` is a position in the source, and `gross` is the source's.
pub data Change { substance: Size, before: F64 = 0.0, after: F64 = 0.0, gross: F64 = 0.0 }

pub fn Change.difference(self) -> F64 { (@after - @before).abs() / max(@gross, min_gross) }

// `position` is the product's in the source.
pub data Product { position: Size, changes: List<Change> }

pub data Drift { process: Text, substance: Text, change: Change, tolerance: F64 }

pub Drift is Shown {
  fn text(self) -> Text {
    "the {@substance} total of {@process} would go from {@change.before} to {@change.after}, "
      + "which is outside the tolerance of {@tolerance}"
  }
}

pub spec fn is_within(products: [Product], tolerance: F64) -> Bool {
  every product in products {
    every change in product.changes { change.difference() <= tolerance }
  }
}

// A footprint's total of the substance that has this name, if it lists one.
pub spec fn total_of(owner: Model, footprint: [Total], name: Str) -> Total? {
  footprint.first_where(total => owner.substances.get(total.target)?.name == name)
}

// Whether `changes` has each substance that either footprint lists, with both footprints' figures.
pub spec fn sets_side_by_side(
  changes: [Change],
  source: Model,
  before: [Total],
  reduced: Model,
  after: [Total],
) -> Bool {
  (every total in before {
    any change in changes { change.substance == total.target }
  })
    and (every total in after {
      any change in changes {
        source.substances.get(change.substance)?.name == reduced.substances.get(total.target)?.name
      }
    })
    and (every change in changes {
      source.substances.get(change.substance) is some(substance)
        and identical(change.before, total_of(source, before, substance.name)?.amount.net else 0.0)
        and identical(change.gross, total_of(source, before, substance.name)?.amount.gross else 0.0)
        and identical(change.after, total_of(reduced, after, substance.name)?.amount.net else 0.0)
    })
}

// Whether `products` sets every public product's totals in the two models side by side.
pub spec fn lists_every_total(
  products: [Product],
  source: Model,
  before: [Footprint],
  reduced: Model,
  after: [Footprint],
) -> Bool {
  products.size == public_positions(source).size == after.size
    and every at, position in public_positions(source) {
      products[at].position == position
        and position < before.size
        and sets_side_by_side(products[at].changes, source, before[position], reduced, after[at])
    }
}

// Whether the two footprints agree on every substance of the source. This is the promise itself,
// so it's stated without `Change`.
pub spec fn keeps_totals(
  source: Model,
  before: [Total],
  reduced: Model,
  after: [Total],
  tolerance: F64,
) -> Bool {
  every substance in source.substances {
    was = total_of(source, before, substance.name)
    now = total_of(reduced, after, substance.name)
    ((now?.amount.net else 0.0) - (was?.amount.net else 0.0)).abs()
        / max(was?.amount.gross else 0.0, 1e-200)
      <= tolerance
  }
}

// Whether that goes for every public product, given both models' footprints.
pub spec fn keeps_every_total(
  source: Model,
  before: [Footprint],
  reduced: Model,
  after: [Footprint],
  tolerance: F64,
) -> Bool {
  after.size == public_positions(source).size and every at, position in public_positions(source) {
    position < before.size and keeps_totals(source, before[position], reduced, after[at], tolerance)
  }
}

// Returns an entry for each of the source's processes that isn't confidential.
pub fn compare(source: Model, reduced: Model, tolerance: Tolerance) -> List<Product> {
  claim if succeeds {
    keeps_every_total(source, totals.of(source), reduced, totals.of(reduced), tolerance)
  }

  claim if succeeds { is_within(result, tolerance) }
  claim if succeeds { keeps_public_processes(source, reduced) }
  claim if succeeds {
    lists_every_total(result, source, totals.of(source), reduced, totals.of(reduced))
  }

  products = paired_totals(source, reduced)
  for product in products {
    for change in product.changes {
      if change.difference() <= tolerance { continue }
      process = source.processes[product.position].id
      fail Drift { process, substance: source.substances[change.substance].name, change, tolerance }
    }
  }

  spec before = totals.of(source)
  spec after = totals.of(reduced)
  prove every at, position in public_positions(source) {
    keeps_totals(source, before[position], reduced, after[at], tolerance)
  } by {
    close_changes_keep_totals(
      products[at].changes,
      source,
      before[position],
      reduced,
      after[at],
      tolerance,
    )
  }

  products
}

fn paired_totals(source: Model, reduced: Model) -> List<Product> {
  claim if succeeds { keeps_public_processes(source, reduced) }
  claim if succeeds {
    lists_every_total(result, source, totals.of(source), reduced, totals.of(reduced))
  }

  before = totals.of(source)
  after = totals.of(reduced)
  substances = source_substances(source, reduced)

  var products = List<Product>()
  for position, process in source.processes {
    spec done = range_list(0, position).filter(at => not source.processes[at].is_confidential)

    invariant products.size == done.size and products.size <= reduced.processes.size
    invariant every at, kept in done {
      products[at].position == kept
        and reduced.processes[at].id == source.processes[kept].id
        and reduced.processes[at].name == source.processes[kept].name
        and not reduced.processes[at].is_confidential
        and reduced.processes[at].company is none
    }

    invariant every at, product in products {
      product.position < position
        and sets_side_by_side(product.changes, source, before[product.position], reduced, after[at])
    }

    if process.is_confidential { continue }
    twin = reduced.processes[products.size]
    if twin.id != process.id or twin.name != process.name or twin.is_confidential {
      panic("folding keeps the public products, in order")
    }

    if twin.company is not none { panic("folding keeps no company") }
    if reduced.units[twin.unit] != source.units[process.unit] {
      panic("folding keeps each product's unit")
    }

    changes = paired(before[position], after[products.size], substances)
    prove sets_side_by_side(changes, source, before[position], reduced, after[products.size])
    products.push(Product { position, changes })
  }

  if products.size != reduced.processes.size { panic("folding keeps only the public products") }
  products
}

// The position in the source of each of the reduced model's substances.
fn source_substances(source: Model, reduced: Model) -> List<Size> {
  claim result.size == reduced.substances.size
  claim every at, position in result {
    position < source.substances.size
      and source.substances[position].name == reduced.substances[at].name
  }

  var positions = Map<Text, Size>()
  for position, substance in source.substances { positions[substance.name] = position }
  reduced.substances.map(substance => {
    position = positions.get(substance.name) else panic("folding adds no substance")
    if reduced.units[substance.unit] != source.units[source.substances[position].unit] {
      panic("folding keeps each substance's unit")
    }

    position
  })
}

// A substance that only one side has counts as zero on the other.
fn paired(before: Footprint, after: Footprint, substances: [Size]) -> List<Change> {
  claim every total in before {
    any change in result { change.substance == total.target }
  }

  claim every total in after {
    any change in result { change.substance == substances.get(total.target) }
  }

  claim every change in result {
    starts_from(change, before)
      and ends_at(change, after, substances)
      and (substances.has(change.substance)
        or any total in before { total.target == change.substance })
  }

  var changes = Map<Size, Change>()
  for at, total in before {
    invariant every done in before[..at] { changes.has(done.target) }
    invariant every substance, change in changes {
      change.substance == substance
        and identical(change.after, 0.0)
        and starts_from(change, before)
        and any done in before { done.target == substance }
    }

    changes[total.target] = Change {
      substance: total.target,
      before: total.amount.net,
      gross: total.amount.gross,
    }
  }

  for at, total in after {
    invariant every done in before { changes.has(done.target) }
    invariant every done in after[..at] {
      done.target < substances.size and changes.has(substances[done.target])
    }

    invariant every substance, change in changes {
      change.substance == substance
        and starts_from(change, before)
        and (substances.has(substance) or any done in before { done.target == substance })
    }

    invariant every _, change in changes { ends_at(change, after[..at], substances) }

    substance = substances[total.target]
    changes.get_or_insert(substance, Change { substance }).after = total.amount.net
  }

  changes.values()
}
