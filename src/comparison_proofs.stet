// Terms and lemmas that only the proofs in comparison.stet need.
part of comparison

// Whether the change has the substance's total in `before`, or zero if there's none.
spec fn starts_from(change: Change, before: [Total]) -> Bool {
  (any total in before {
    total.target == change.substance
      and identical(change.before, total.amount.net)
      and identical(change.gross, total.amount.gross)
  })
    or (identical((change.before, change.gross), (0.0, 0.0))
      and every total in before { total.target != change.substance })
}

// The same for `after`, whose substances have these positions in the source.
spec fn ends_at(change: Change, after: [Total], substances: [Size]) -> Bool {
  (any total in after {
    substances.get(total.target) == change.substance and identical(change.after, total.amount.net)
  })
    or (identical(change.after, 0.0)
      and every total in after { substances.get(total.target) != change.substance })
}

// A substance that isn't among the changes is in neither footprint, so its total is zero in both.
proof fn close_changes_keep_totals(
  changes: [Change],
  source: Model,
  before: [Total],
  reduced: Model,
  after: [Total],
  tolerance: F64,
) {
  require tolerance >= 0.0, sets_side_by_side(changes, source, before, reduced, after)
  require every change in changes { change.difference() <= tolerance }

  claim keeps_totals(source, before, reduced, after, tolerance)
}
