// A slow, plain reading of the rules for totals, warnings and blending, which the tests compare
// with the program on random models. It calls none of the program's code but `fold`, which it
// judges.
import ./exposure { Exposure }
import ./folding { Figure, Protection, Warning, fold }
import ./model { Exchange, Model }
import ./recipes { Term }
import ./samples

// Totals

pub fn expect_plain_totals(source: Model, protection: Protection = Protection {}) {
  reduced = fold(source, protection).reduced
  kept = List
    .filled_by(source.processes.size, at => at)
    .filter(at => not source.processes[at].is_confidential)
  expect reduced.processes.map(process => process.id) == kept.map(at => source.processes[at].id)

  for substance in source.substances {
    before = samples.plain_totals(source, substance.name, amount => amount)
    gross = samples.plain_totals(source, substance.name, amount => amount.abs())
    after = samples.plain_totals(reduced, substance.name, amount => amount)
    for at, original in kept {
      expect (after[at] - before[original]).abs() <= 1e-12 * gross[original]
    }
  }
}

// What a customer needs, and by way of whom

// The first confidential process that has the same company, or else this one.
pub fn plain_supplier(source: Model, process: Size) -> Size {
  company = source.processes[process].company else return process
  source.processes.find_where(other => other.is_confidential and other.company == company)
    else process
}

// The confidential processes that the customer would still need if the supplier `gone` closed down.
pub fn upstream(source: Model, customer: Size, gone: Size?) -> Set<Size> {
  var reached = Set<Size>(), pending: List<Size> = [customer]
  while pending.pop() is some(process) {
    for input in source.processes[process].inputs {
      is_needed = input.amount > 0.0 and source.processes[input.target].is_confidential
      if is_needed and plain_supplier(source, input.target) != gone and reached.add(input.target) {
        pending.push(input.target)
      }
    }
  }

  reached
}

// For each supplier, the processes that the customer would no longer need if it closed down.
pub fn plain_branches(source: Model, customer: Size) -> Map<Size, Set<Size>> {
  needed = upstream(source, customer, none)
  all = Set.of(needed.map(process => plain_supplier(source, process))).keys().sorted()
  Map.of(all, gone => (gone, needed.difference(upstream(source, customer, gone))))
}

// For each confidential process that the customer needs, the suppliers without which it wouldn't be
// needed. That leaves out a supplier that wouldn't be needed at all without some other one.
fn plain_gateways(source: Model, customer: Size) -> Map<Size, List<Size>> {
  needed = upstream(source, customer, none).keys()
  all = Set.of(needed.map(process => plain_supplier(source, process))).keys().sorted()
  remaining = Map.of(all, gone => (gone, upstream(source, customer, gone)))
  foremost = all.filter(supplier => {
    own = needed.filter(process => plain_supplier(source, process) == supplier)
    all.all(other => other == supplier or own.any(process => remaining[other].has(process)))
  })

  Map.of(needed, process => (process, foremost.filter(gone => not remaining[gone].has(process))))
}

// How many units of each confidential product the customer needs for what it buys from one direct
// supplier, found one tier at a time.
pub fn plain_demand(source: Model, customer: Size, direct: Size) -> List<F64> {
  samples.settled(source.processes.size, demand => {
    var next = List.filled(source.processes.size, 0.0)
    for at, process in source.processes {
      made = if at == customer { 1.0 } else { demand[at] }
      for input in process.inputs {
        supplier = source.processes[input.target]
        if not supplier.is_confidential or (at == customer and input.target != direct) { continue }
        next[input.target] += made * input.amount * source.units[input.unit].scale
          / source.units[supplier.unit].scale
      }
    }

    next
  })
}

// The amounts other than zero that a process lists for a figure, in units whose scale is 1.
pub fn lines_for(source: Model, process: Size, figure: Figure) -> List<F64> {
  lines = match figure {
    :input(target) => source.processes[process].inputs.filter(line => line.target == target)
    :emission(target) => source.processes[process].emissions.filter(line => line.target == target)
  }

  lines.filter(line => line.amount != 0.0).map(line => line.amount * source.units[line.unit].scale)
}

// Warnings

// A confidential process that adds to a figure.
data Origin { process: Size, supplier: Size, net: F64, gross: F64, gateways: List<Size> }

// The supplier beside whom the others come to least, if that's no more than `residue`.
fn closest(candidates: [Size], residue: F64, others: fn(Size) -> F64) -> Size? {
  supplier = try candidates.min_by(candidate => others(candidate).abs())
  if others(supplier).abs() <= residue { supplier } else { none }
}

// `shares` has what each of the customer's purchases adds to the figure.
fn plain_cause(
  origins: [Origin],
  shares: [Term],
  branches: Map<Size, Set<Size>>,
  residue_share: F64,
) -> Exposure? {
  if Set.of(origins.map(origin => origin.supplier)).keys() is [only] { return :only_from(only) }
  gateways = Set.of(origins.flat_map(origin => copy origin.gateways)).keys().sorted()
  for supplier in gateways {
    if origins.all(origin => origin.gateways.has(supplier)) { return :only_through(supplier) }
  }

  residue = residue_share * origins.sum(origin => origin.gross)
  from = closest(origins.map(origin => origin.supplier), residue, supplier => {
    origins.sum(other => if other.supplier == supplier { 0.0 } else { other.net })
  })

  if from is some(supplier) { return :only_from(supplier) }
  through = closest(gateways, residue, supplier => {
    origins.sum(other => if other.gateways.has(supplier) { 0.0 } else { other.net })
  })

  if through is some(supplier) { return :only_through(supplier) }
  direct = closest(shares.map(share => share.target), residue, supplier => {
    shares.sum(other => if other.target == supplier { 0.0 } else { other.amount })
  })

  if direct is some(supplier) { return :only_through(supplier) }
  alone = branches.keys().filter(supplier => {
    others =
      origins.sum(other => if branches[supplier].has(other.process) { 0.0 } else { other.net })
    others.abs() <= residue and origins.any(origin => branches[supplier].has(origin.process))
  })

  :only_through(try alone.min_by(supplier => branches[supplier].size))
}

// The rule for --max-share, as README.md gives it, with the allowance for rounding in NOTES.md.
fn plain_majority(shares: [Term], percent: F64) -> Size? {
  parts = Set.of(shares.map(share => share.target)).keys().map(supplier => {
    (supplier, shares.filter(share => share.target == supplier).sum(share => share.amount).abs())
  })

  parts.first_where(part => 100.0 * (part.1 / parts.sum(each => each.1)) > percent + 1e-10)?.0
}

fn plain_mostly(origins: [Origin], shares: [Term], percent: F64) -> Exposure? {
  listed = origins.map(origin => Term { target: origin.supplier, amount: origin.net })
  if plain_majority(listed, percent) is some(supplier) { return :mostly_from(supplier) }
  :mostly_through(try plain_majority(shares, percent))
}

pub fn expect_plain_warnings(source: Model, protection: Protection = Protection {}) {
  positions: List<Size> = List.filled_by(source.processes.size, at => at)
  public = positions.filter(at => not source.processes[at].is_confidential)
  figures = public.map(at => Figure.input(at))
    + List.filled_by(source.substances.size, at => Figure.emission(at))
  warnings = fold(source, protection).warnings

  var expected = List<Warning>()
  for customer in public {
    (gateways, branches) = (plain_gateways(source, customer), plain_branches(source, customer))
    purchases = positions
      .filter(at => not public.has(at) and not lines_for(source, customer, :input(at)).is_empty())
      .map(direct => (direct, plain_demand(source, customer, direct)))
    demand = positions.map(at => purchases.sum(purchase => purchase.1[at]))
    for figure in figures {
      origins = positions.filter_map(process => {
        lines = lines_for(source, process, figure)
        if lines.is_empty() { return none }
        passed = try gateways.get(process)
        net = demand[process] * lines.sum()
        gross = demand[process] * lines.sum(line => line.abs())
        some(Origin {
          process,
          supplier: plain_supplier(source, process),
          net,
          gross,
          gateways: passed,
        })
      })

      // Without a limit, purchases are only weighed for emissions, since an input has no credits.
      is_weighed = figure is :emission(_) or protection.max_share < 100.0
      shares = purchases.filter_map(((direct, needs)) => {
        needed = origins.filter(origin => needs[origin.process] != 0.0)
        if not is_weighed or needed.is_empty() { return none }
        amount = needed.sum(
          origin => needs[origin.process] * lines_for(source, origin.process, figure).sum()
        )
        some(Term { target: plain_supplier(source, direct), amount })
      })

      // Right at the limit of 1e-12, rounding decides which side a share falls on.
      found =
        warnings.first_where(each => each.customer == customer and each.figure == figure)?.cause
      just_below = plain_cause(origins, shares, branches, 0.99e-12)
      sole = if found == just_below {
        just_below
      } else {
        plain_cause(origins, shares, branches, 1.01e-12)
      }

      if (sole else plain_mostly(origins, shares, protection.max_share)) is some(cause) {
        expected.push(Warning { customer, figure, cause })
      }
    }
  }

  expect warnings == expected
}

// Blending

// The model in which every supplier emits the totals of the public products that it consumed.
pub fn plainly_blended(source: Model) -> Model {
  var processes = copy source.processes
  for target, substance in source.substances {
    per_unit = samples.plain_totals(source, substance.name, amount => amount)
    for edit process in processes {
      for input in copy process.inputs {
        product = source.processes[input.target]
        if not process.is_confidential or product.is_confidential { continue }
        used = input.amount * source.units[input.unit].scale / source.units[product.unit].scale
        amount = used * per_unit[input.target] / source.units[substance.unit].scale
        process.emissions.push(Exchange { target, amount, unit: substance.unit })
      }
    }
  }

  for edit process in processes {
    if process.is_confidential {
      process.inputs.retain(input => source.processes[input.target].is_confidential)
    }
  }

  Model.new(source.units, source.substances, processes)
}

// Whether blending adds nothing to a customer's emission once a supplier has stopped emitting.
fn only_returns(source: Model, customer: Size, substance: Size, supplier: Size) -> Bool {
  var processes = copy source.processes
  for at, edit process in processes {
    if process.is_confidential and plain_supplier(source, at) == supplier {
      process.emissions.clear()
    }
  }

  name = source.substances[substance].name
  rest = samples.plain_totals(
    Model.new(source.units, source.substances, processes),
    name,
    amount => amount,
  )
  gross = samples.plain_totals(source, name, amount => amount.abs())
  var others = 0.0, all = 0.0
  for direct in 0..processes.size {
    if not processes[direct].is_confidential { continue }
    for at, made in plain_demand(source, customer, direct) {
      for input in processes[at].inputs {
        product = processes[input.target]
        if product.is_confidential { continue }
        used =
          made * input.amount * source.units[input.unit].scale / source.units[product.unit].scale
        others += used * rest[input.target]
        all += used * gross[input.target]
      }
    }
  }

  others.abs() <= 1e-12 * all
}

// The warnings for emissions from just one supplier that blending mustn't take away.
pub fn plainly_kept(source: Model, unblended: [Warning]) -> List<Warning> {
  unblended.filter(warning => {
    warning.figure is :emission(substance)
      and warning.cause is :only_from(supplier)
      and only_returns(source, warning.customer, substance, supplier)
  })
}
