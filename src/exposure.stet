// Finds the folded figures that give away something about a single confidential supplier.
part exposure_proofs

import ./recipes { Term }
import ./suppliers { Branch, Routes }

// What one confidential process's recipe adds to one of a customer's figures. `gross` is the same
// with that recipe's credits counted as emissions. suppliers.stet explains the last two fields.
pub data Contribution {
  target: Size,
  amount: F64,
  gross: F64,
  process: Size,
  supplier: Size,
  gateways: [Size],
}

// Less than this share of the amounts that were added may be just rounding error, and hides nobody.
pub const max_residue = 1e-12

pub type Percent = F64 where 50.0 <= it <= 100.0, "must be from 50 to 100"

pub type Exposure =
  | only_from(Size)       // The other suppliers' recipes add nothing to the figure.
  | only_through(Size)    // Several do, but the sum is still this one supplier's footprint.
  | mostly_from(Size)     // Its recipes list more of the figure than is allowed.
  | mostly_through(Size)  // More than is allowed comes with what the customer buys from it.

// Takes the contributions to one figure. The customer's own share doesn't hide a supplier's, since
// whoever knows it can subtract it.
pub fn of(parts: [Contribution]) -> Exposure? {
  require parts.size > 0

  claim (result is some(:only_from(_)))
    == every part in parts { part.supplier == parts[0].supplier }
  claim result is not some(:mostly_from(_) | :mostly_through(_))
  claim if result is some(:only_from(supplier)) { supplier == parts[0].supplier }
  claim if result is some(:only_through(supplier)) {
    every part in parts { part.gateways.has(supplier) }
  }

  // Whoever the supplier is, it never stands alone behind a figure that has no warning.
  claim if result is none {
    every supplier: Size {
      (any part in parts { part.supplier != supplier })
        and (any part in parts { not part.gateways.has(supplier) })
    }
  }

  first = parts[0]
  if parts.all(part => part.supplier == first.supplier) { return :only_from(first.supplier) }
  for gateway in first.gateways {
    if parts.all(part => part.gateways.has(gateway)) { return :only_through(gateway) }
  }

  none
}

// Judges a figure that several suppliers add to by how much each adds. `purchases` divides the same
// figure among the direct suppliers, or is empty.
fn by_amounts(
  parts: [Contribution],
  purchases: [Term],
  routes: Routes,
  branches: [Branch],
  max_share: Percent,
) -> Exposure? {
  by_supplier = summed(parts.map(part => Term { target: part.supplier, amount: part.amount }))
    .filter(share => share.amount != 0.0)
  if despite_others(parts, by_supplier, purchases, routes, branches) is some(exposure) {
    return exposure
  }

  if main_source(by_supplier, max_share) is some(supplier) { return :mostly_from(supplier) }

  :mostly_through(try main_source(purchases, max_share))
}

// The supplier whose share is more than `max_share` of them all, with their signs ignored. Rounding
// mustn't lift one that's just at the limit over it.
fn main_source(shares: [Term], max_share: Percent) -> Size? {
  if max_share == 100.0 { return none }
  limit = shares.sum(share => share.amount.abs()) * (max_share / 100.0 + max_residue)
  shares.first_where(share => share.amount.abs() > limit)?.target
}

// Finds a supplier that stands alone because what the others add cancels out, or is lost in the
// rounding.
fn despite_others(
  parts: [Contribution],
  by_supplier: [Term],
  purchases: [Term],
  routes: Routes,
  branches: [Branch],
) -> Exposure? {
  residue = parts.sum(part => part.gross * max_residue)
  if sole_source(by_supplier, total_of(by_supplier), residue) is some(supplier) {
    return :only_from(supplier)
  }

  var passing = List<Term>()
  for part in parts {
    for gateway in part.gateways { passing.push(Term { target: gateway, amount: part.amount }) }
  }

  // A part that has several gateways is in each one's share, so then those add up to too much.
  is_overlapping = passing.size > parts.size
  by_gateway = recipes.merged(passing)
  total = total_of(if is_overlapping { by_supplier } else { by_gateway })
  if sole_source(by_gateway, total, residue) is some(supplier) { return :only_through(supplier) }

  if sole_source(purchases, total_of(purchases), residue) is some(supplier) {
    return :only_through(supplier)
  }

  // Only a credit can leave a supplier alone that's behind one who isn't.
  if parts.all(part => part.amount > 0.0) { return none }
  tally = routes.tally(parts.map(part => Term { target: part.process, amount: part.amount }))
  alone = branches.filter_map(branch => {
    inside = tally.inside(branch)
    if inside == 0.0 or not ((tally.whole() - inside).abs() <= residue) { return none }
    some((branch.process_count(), branch.supplier))
  })

  // Of several, it's the one with the smallest branch, so not a mere reseller.
  :only_through(try alone.min()?.1)
}

// Adds up each supplier's shares. It keeps their order, which decides who is named in a tie.
pub fn summed(shares: [Term]) -> List<Term> {
  var sums = Map<Size, F64>()
  for share in shares { sums.get_or_insert(share.target, 0.0) += share.amount }
  sums.map((target, amount) => Term { target, amount })
}

fn total_of(shares: [Term]) -> F64 { shares.sum(share => share.amount) }

// The supplier without whose share the rest of `total` is no more than `residue`, if there is one.
fn sole_source(shares: [Term], total: F64, residue: F64) -> Size? {
  closest = try shares.min_by(share => (total - share.amount).abs())
  if (total - closest.amount).abs() <= residue { closest.target } else { none }
}

// Whether `part` adds to its figure, and all else that does has its supplier, or one of its
// gateways.
pub spec fn stands_alone(part: Contribution, all: [Contribution]) -> Bool {
  part.amount != 0.0
    and ((every other in all {
      other.target != part.target or other.amount == 0.0 or other.supplier == part.supplier
    })
      or (any gateway in part.gateways {
        every other in all {
          other.target != part.target or other.amount == 0.0 or other.gateways.has(gateway)
        }
      }))
}

// Takes the contributions to one of a customer's lists, and returns the exposed figures' targets.
// For the figures that it has, `purchases` says what each direct supplier's footprint adds.
// `branches` may be empty if no contribution is a credit.
pub fn exposed_figures(
  contributions: [Contribution],
  purchases: Map<Size, List<Term>>,
  routes: Routes,
  branches: [Branch],
  max_share: Percent,
) -> List<(Size, Exposure)> {
  // No figure is missed whose contributions all come from one supplier, or all through one.
  claim every part in contributions {
    if stands_alone(part, contributions) {
      any found in result { found.0 == part.target }
    }
  }

  // A contribution of nothing mustn't pass for a second supplier.
  var parts = contributions.filter(part => part.amount != 0.0)
  parts.sort_by_int(part => part.target)

  var exposed = List<(Size, Exposure)>()
  figures = parts.chunks_by(part => part.target)
  prove every part in contributions {
    if part.amount != 0.0 {
      any other in parts { identical(other, part) }
    }
  }

  proof every_part_has_a_figure(parts)
  for at, figure in figures {
    invariant every done in figures[..at] {
      every part in contributions {
        if done.size > 0 and done[0].target == part.target and stands_alone(part, contributions) {
          any found in exposed { found.0 == part.target }
        }
      }
    }

    prove every part in figure {
      part.target == figure[0].target
        and part.amount != 0.0
        and any other in contributions { identical(other, part) }
    }

    prove every part in contributions {
      if figure[0].target == part.target and stands_alone(part, contributions) {
        of(figure) is not none
      }
    } by {
      lone_part_is_exposed(part, figure, contributions)
    }

    target = figure[0].target
    if (of(figure)
          else by_amounts(figure, purchases.get(target) else [], routes, branches, max_share))
        is some(exposure) {
      exposed.push((target, exposure))
    }
  }

  exposed
}
