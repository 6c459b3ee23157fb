// Finds the folded figures that give away something about a single confidential supplier.
// `Judge.verdict` lists the rules, and each has a function below it.
part exposure_proofs

import ./amounts { Amount, max_residue }
import ./recipes { Term }
import ./suppliers { Branch, Routes }

// What one confidential process's recipe adds to one of a customer's figures. suppliers.stet
// explains the last two fields.
pub data Contribution {
  target: Size,
  amount: Amount,
  process: Size,
  supplier: Size,
  gateways: [Size],
}

pub type Percent = F64 where 50.0 <= it <= 100.0, "must be from 50 to 100"

pub type Exposure =
  | only_from(Size)       // The other suppliers' recipes add nothing to the figure.
  | only_through(Size)    // Several do, but the sum is still this one supplier's footprint.
  | mostly_from(Size)     // Its recipes list more of the figure than is allowed.
  | mostly_through(Size)  // More than is allowed comes with what the customer buys from it.

// Judges one customer's figures. Few of them need `branches`, so it's none until one does.
type Judge { routes: read Routes, max_share: Percent, branches: List<Branch>? = none }

// The first rule that finds a supplier decides who is named.
//
// `parts` are the contributions to one figure. They leave out the customer's own share, which hides
// nobody, since whoever knows it can subtract it. `direct_shares` divides the same figure among the
// suppliers that the customer buys from, or is empty.
fn Judge.verdict(edit self, parts: [Contribution], direct_shares: [Term]) -> Exposure? {
  require parts.size > 0

  claim if of(parts) is not none { result is not none }

  // Nobody else adds to the figure.
  if of(parts) is some(exposure) { return exposure }

  // What the others add cancels out, or is lost in the rounding.
  residue = parts.sum(part => part.amount.residue())
  by_recipe = shares_by_recipe(parts)
  if sole_share(by_recipe, residue) is some(supplier) { return :only_from(supplier) }
  if sole_gateway(parts, by_recipe, residue) is some(supplier) { return :only_through(supplier) }
  if sole_share(direct_shares, residue) is some(supplier) { return :only_through(supplier) }
  if @sole_branch(parts, residue) is some(supplier) { return :only_through(supplier) }

  // The others add something, but too little for --max-share.
  if main_share(by_recipe, @max_share) is some(supplier) { return :mostly_from(supplier) }
  if main_share(direct_shares, @max_share) is some(supplier) { return :mostly_through(supplier) }

  none
}

// Finds a supplier that lists all of a figure, or else the first gateway that all of it passes
// through, whatever the amounts are.
pub fn of(parts: [Contribution]) -> Exposure? {
  require parts.size > 0

  claim (result is some(:only_from(_)))
    == every part in parts { part.supplier == parts[0].supplier }
  claim result is not some(:mostly_from(_) | :mostly_through(_))
  claim if result is some(:only_from(supplier)) { supplier == parts[0].supplier }
  claim if result is some(:only_through(supplier)) {
    every part in parts { part.gateways.has(supplier) }
  }

  // Whoever the supplier is, it never stands alone behind a figure that has no warning.
  claim if result is none {
    every supplier: Size {
      (any part in parts { part.supplier != supplier })
        and (any part in parts { not part.gateways.has(supplier) })
    }
  }

  first = parts[0]
  if parts.all(part => part.supplier == first.supplier) { return :only_from(first.supplier) }
  for gateway in first.gateways {
    if parts.all(part => part.gateways.has(gateway)) { return :only_through(gateway) }
  }

  none
}

// Divides a figure by whose recipe lists it.
fn shares_by_recipe(parts: [Contribution]) -> List<Term> {
  recipes.summed_as_listed(parts.map(part => Term {
    target: part.supplier,
    amount: part.amount.net,
  })).filter(share => share.amount != 0.0)
}

// The supplier beside whose share the others come to no more than `residue`.
fn sole_share(shares: [Term], residue: F64) -> Size? {
  closest_share(shares, sum_of(shares), residue)
}

// The gateway that all of a figure passes through, but for `residue`.
fn sole_gateway(parts: [Contribution], by_recipe: [Term], residue: F64) -> Size? {
  var passing = List<Term>()
  for part in parts {
    for gateway in part.gateways {
      passing.push(Term { target: gateway, amount: part.amount.net })
    }
  }

  shares = recipes.merged(passing)
  if parts.all(part => part.gateways.size == 1) { return sole_share(shares, residue) }

  // A part that has several gateways is in each one's share, so those don't add up to the figure.
  // Using this sum above too would round differently, and change a few warnings right at the limit.
  closest_share(shares, sum_of(by_recipe), residue)
}

// The supplier whose branch has all of a figure, but for `residue`. Of several, it's the one with
// the smallest branch, so not a mere reseller, and then the first in the model.
fn Judge.sole_branch(edit self, parts: [Contribution], residue: F64) -> Size? {
  // Only a credit can leave a supplier alone that's behind one who isn't.
  if parts.all(part => part.amount.net > 0.0) { return none }
  if @branches is none { @branches = @routes.branches() }
  branches = try @branches

  tally = @routes.tally(parts.map(part => Term { target: part.process, amount: part.amount.net }))
  alone = branches.filter_map(branch => {
    share = tally.inside(branch)
    is_alone = share != 0.0 and (tally.whole() - share).abs() <= residue
    if is_alone { some((branch.process_count(), branch.supplier)) } else { none }
  })

  alone.min()?.1
}

// The supplier whose share is more than `max_share` of them all, with their signs ignored. Rounding
// mustn't lift one that's just at the limit over it.
fn main_share(shares: [Term], max_share: Percent) -> Size? {
  if max_share == 100.0 { return none }
  limit = shares.sum(share => share.amount.abs()) * (max_share / 100.0 + max_residue)
  shares.first_where(share => share.amount.abs() > limit)?.target
}

// The first supplier whose share is closest to `whole`, if that's within `residue`.
fn closest_share(shares: [Term], whole: F64, residue: F64) -> Size? {
  closest = try shares.min_by(share => (whole - share.amount).abs())
  if (whole - closest.amount).abs() <= residue { closest.target } else { none }
}

fn sum_of(shares: [Term]) -> F64 { shares.sum(share => share.amount) }

// Whether `part` adds to its figure, and all else that does has its supplier, or one of its
// gateways.
pub spec fn stands_alone(part: Contribution, all: [Contribution]) -> Bool {
  part.amount.net != 0.0
    and ((every other in all {
      other.target != part.target or other.amount.net == 0.0 or other.supplier == part.supplier
    })
      or (any gateway in part.gateways {
        every other in all {
          other.target != part.target or other.amount.net == 0.0 or other.gateways.has(gateway)
        }
      }))
}

// Takes the contributions to one of a customer's lists, and returns the exposed figures' targets.
// For the figures that it has, `direct_shares` says what each direct supplier's footprint adds.
pub fn exposed_figures(
  contributions: [Contribution],
  direct_shares: Map<Size, List<Term>>,
  routes: Routes,
  max_share: Percent,
) -> List<(Size, Exposure)> {
  // No figure is missed whose contributions all come from one supplier, or all through one.
  claim every part in contributions {
    if stands_alone(part, contributions) {
      any found in result { found.0 == part.target }
    }
  }

  // A contribution of nothing mustn't pass for a second supplier.
  var parts = contributions.filter(part => part.amount.net != 0.0)
  parts.sort_by_int(part => part.target)

  var judge = Judge { routes, max_share }, exposed = List<(Size, Exposure)>()
  figures = parts.chunks_by(part => part.target)
  prove every part in contributions {
    if part.amount.net != 0.0 {
      any other in parts { identical(other, part) }
    }
  }

  proof every_part_has_a_figure(parts)
  for at, figure in figures {
    invariant every done in figures[..at] {
      every part in contributions {
        if done.size > 0 and done[0].target == part.target and stands_alone(part, contributions) {
          any found in exposed { found.0 == part.target }
        }
      }
    }

    prove every part in figure {
      part.target == figure[0].target
        and part.amount.net != 0.0
        and any other in contributions { identical(other, part) }
    }

    prove every part in contributions {
      if figure[0].target == part.target and stands_alone(part, contributions) {
        of(figure) is not none
      }
    } by {
      lone_part_is_exposed(part, figure, contributions)
    }

    target = figure[0].target
    if judge.verdict(figure, direct_shares.get(target) else []) is some(exposure) {
      exposed.push((target, exposure))
    }
  }

  exposed
}
