// Which figures get a warning, and who is named. The cases worked by hand come first, rule by rule.
import random
import ./folding { Figure, Protection, fold }
import ./listing
import ./model { Exchange, Model }
import ./model_file
import ./plain_model { expect_plain_warnings, lines_for, plain_branches, plain_demand, upstream }
import ./samples
import ./totals { TooLarge }

pub const header = "unit kg mass 1\nsubstance CO2 kg\n"

// Folds a small model, and returns the causes of the customer's warnings. Each text has one
// process's lines. The customer is process 0. The confidential processes are a, b, c and so on, and
// are numbered from 1. Any other public ones are x and y.
pub fn causes(
  customer: Str,
  confidential: [Text],
  max_share: Percent = 100.0,
  blend: Bool = false,
  public: [Text] = [],
) -> List<Exposure> {
  var text = header + "process customer kg Customer\n{customer}\n"
  for at, lines in confidential {
    id = "abcdef"[at..at + 1]
    text.add("confidential process {id} kg {id.upper_ascii()}\n{lines}\n")
  }

  for at, lines in public {
    id = "xy"[at..at + 1]
    text.add("process {id} kg {id.upper_ascii()}\n{lines}\n")
  }

  fold(listing.parse(text), Protection { max_share, blend }).warnings
    .filter(warning => warning.customer == 0)
    .map(warning => warning.cause)
}

pub const emits = "emits 1 kg CO2\n"
pub const buys_both = "uses 1 kg a\nuses 1 kg b\n"

pub fn co2(amount: F64) -> Text { "emits {amount} kg CO2\n" }

// One supplier lists all of a figure

test "two suppliers hide each other" {
  expect causes(buys_both, [emits, emits]).is_empty()
  expect causes(buys_both, [emits + "uses 1 kg b", emits]).is_empty()
}

test "a supplier isn't hidden by the customer's share, a repeated line or a share of zero" {
  expect causes("uses 1 kg a\n" + emits, [emits, emits]) == [:only_from(1)]
  expect causes("uses 1 kg a\nuses 2 kg a", [emits + emits, ""]) == [:only_from(1)]
  expect causes("uses 1 kg a\nuses 0 kg b", [emits, emits]) == [:only_from(1)]
  expect causes(buys_both, [emits, "emits 0 kg CO2"]) == [:only_from(1)]
  expect causes(buys_both, [emits, emits + "emits -1 kg CO2"]) == [:only_from(1)]
  expect causes("uses 1 kg a\nuses 1e-200 kg b", [emits, "emits 1e-200 kg CO2"]) == [:only_from(1)]
}

test "a supplier is exposed even if it's reached by two routes" {
  expect causes(buys_both, ["uses 1 kg c", "uses 1 kg c", emits]) == [:only_from(3)]
}

test "two processes of one company don't hide each other" {
  acme = "company Acme\n" + emits
  expect causes(buys_both, [acme, acme]) == [:only_from(1)]
  expect causes(buys_both, [emits + "uses 1 kg c", acme, acme]).is_empty()
  expect causes(buys_both, ["uses 1 kg c", acme, acme]) == [:only_from(2)]
  expect causes(buys_both, [acme, acme + "uses 1 kg c", emits]) == [:only_through(1)]
  expect causes(buys_both + "uses 1 kg c", [acme, acme, "emits 1e-13 kg CO2"]) == [:only_from(1)]
}

test "only exactly the same company counts, and only among confidential processes" {
  acme = "company Acme\n" + emits
  expect causes(buys_both, [acme, "company {each("ACME", "'Acme '", "b")}\n" + emits]).is_empty()
  expect causes(buys_both, ["company B\n" + emits, emits]).is_empty()
  expect causes(buys_both + acme, [acme, ""]) == [:only_from(1)]
}

// All of a figure passes through one supplier

test "a sole direct supplier is exposed even if it has suppliers of its own" {
  expect causes(buys_both, [emits + "uses 1 kg c", "", emits + "uses 0.5 kg a"])
    == [:only_through(1)]
}

test "a supplier that has its own suppliers is exposed, however many resell its product" {
  expect causes(buys_both, ["uses 1 kg b", emits + "uses 1 kg c", emits]) == [:only_through(2)]

  // Here the customer doesn't buy from the maker at all.
  expect causes(buys_both, ["uses 1 kg c", "uses 1 kg c", emits + "uses 1 kg d", emits])
    == [:only_through(3)]
}

test "a company is exposed if each route passes through one of its processes" {
  maker = "company Acme\nuses 1 kg c\n" + emits
  expect causes(buys_both, ["uses 1 kg d", "uses 1 kg e", emits, maker, maker])
    == [:only_through(4)]
  expect causes(buys_both, ["uses 1 kg d", "uses 1 kg e\nuses 1 kg c", emits, maker, maker])
    .is_empty()
}

test "buying something else from a supplier's supplier opens no route around it" {
  // All the CO2 comes by way of b, though a's company also runs c.
  c = "company Acme\nuses 1 kg d\n" + emits
  expect causes(buys_both, ["company Acme", emits + "uses 1 kg c", c, emits]) == [:only_through(2)]
}

test "of two suppliers that a figure all passes through, the one in front is named" {
  reseller = "company Acme\nuses 1 kg a"
  buys = "uses 1 kg d\nuses 1 kg e"
  expect causes(buys, [emits + "uses 1 kg b", emits, "", reseller, reseller]) == [:only_through(4)]
}

// What the others add cancels out, or is lost in the rounding

test "what rounding leaves of lines that cancel isn't a second supplier" {
  own = "emits {each(1.2345, 1.2345e-9, -1.2345)} kg CO2"
  lines = each(
    "emits 0.1 kg CO2\nemits 0.2 kg CO2\nemits -0.3 kg CO2",
    "emits 1000000.1 kg CO2\nemits 0.2 kg CO2\nemits -1000000.3 kg CO2",
  )
  expect causes(buys_both, [own, lines]) == [:only_from(1)]
  expect causes(buys_both, [lines, own]) == [:only_from(2)]
  expect causes(buys_both, [emits + "uses 1 kg c", lines, "emits 5 kg CO2"]) == [:only_through(1)]
  expect causes(buys_both, [lines, ""]) == [:only_from(1)]
}

test "a share that's lost in the rounding hides nobody" {
  expect causes(buys_both, [emits, "emits {each(1e-30, 1e-13)} kg CO2"]) == [:only_from(1)]
  expect causes(buys_both, [emits, "emits 1e-11 kg CO2"]).is_empty()
  expect causes(buys_both, ["uses 1 kg customer", "uses 1e-30 kg customer"]) == [:only_from(1)]
}

test "a supplier whose emissions are all offset upstream hides nobody" {
  offset = "emits 0.3 kg CO2\nuses 3 kg c"
  expect causes(buys_both, ["emits 1.2345 kg CO2", offset, "emits -0.1 kg CO2"]) == [:only_from(1)]
  expect causes(buys_both, ["emits 1.2345 kg CO2", offset, "emits -0.09 kg CO2"]).is_empty()
}

test "a company whose processes cancel out hides nobody" {
  buys_all = buys_both + "uses 1 kg c"
  expect causes(buys_all, ["company Acme\n" + emits, "company Acme\nemits -1 kg CO2", emits])
    == [:only_from(3)]
}

test "an offset supplier hides nobody, even if it has a supplier in common with the other" {
  a = "emits 1.2345 kg CO2\nuses 1 kg c"
  c = "emits 0.1 kg CO2"
  expect causes(buys_both, [a, "uses 3 kg c\nemits -0.3 kg CO2", c]) == [:only_through(1)]
  expect causes(buys_both, [a, "uses 3 kg c\nemits -0.29 kg CO2", c]).is_empty()
  expect causes(buys_both, [a, "uses 1e-30 kg c", c]) == [:only_through(1)]
}

// A credit in front of a supplier cancels the others

test "of the suppliers behind a credit, the one that makes the figure is named" {
  // a's emission and b's credit cancel out, and c and d only resell what e makes.
  behind: List<Text> = ["uses 1 kg d", "uses 1 kg e", emits + "uses 1 kg f", emits]
  expect causes(buys_both, [emits, co2(-1.0) + "uses 1 kg c"] + behind) == [:only_through(5)]
  expect causes(buys_both, [emits, co2(-0.9) + "uses 1 kg c"] + behind).is_empty()
}

test "a supplier behind a credit is named even if its footprint is tiny beside what cancels out" {
  // c resells what e makes, and e's company also runs a and b.
  (a, b) = ("company Acme\n" + co2(1e13), "company Acme\nuses 1 kg c\nuses 1 kg d\n" + co2(1e13))
  e = "company Acme\n" + emits
  expect causes(buys_both + "uses 1 kg d", [a, b, "uses 1 kg e", co2(-1e13), e])
    == [:only_through(3)]
}

test "a company behind a credit is exposed if each route passes through one of its processes" {
  maker = "company Acme\nuses 1 kg c\n" + emits
  reseller = co2(-1.0) + "uses 1 kg d\nuses 1 kg e\n"
  expect causes(buys_both, [emits, reseller, emits, maker, maker]) == [:only_through(4)]
  expect causes(buys_both, [emits, reseller + "uses 1 kg c", emits, maker, maker]).is_empty()
}

// --max-share

test "a supplier's part has to be more than the limit, and the customer's own doesn't count" {
  expect causes(buys_both + co2(1000.0), [co2(99.0), emits], max_share: 98.9) == [:mostly_from(1)]
  expect causes(buys_both, [emits, co2(99.0)], max_share: each(99.0, 100.0)).is_empty()
  expect causes(buys_both, [emits, emits], max_share: 50.0).is_empty()
  expect causes(buys_both, [emits, co2(1.000000001)], max_share: 50.0) == [:mostly_from(2)]
}

test "rounding doesn't put a part that's at the limit over it" {
  expect causes(buys_both, [co2(0.1) + co2(0.2), co2(0.3)], max_share: 50.0).is_empty()
  for percent in 50..100 {
    (a, b) = (F64(percent) / 100.0, F64(100 - percent) / 100.0)
    expect causes(buys_both, [co2(a), co2(b)], max_share: F64(percent)).is_empty()
  }
}

test "a supplier's part is added up with its credits, and then its sign is ignored" {
  expect causes(buys_both, [co2(-9.0), emits], max_share: 89.0) == [:mostly_from(1)]
  expect causes(buys_both, [co2(9.0), co2(-1.0)], max_share: 90.0).is_empty()

  (plant, offset) = ("company Acme\n" + co2(100.0), "company Acme\n" + co2(-99.0))
  expect causes(buys_both + "uses 1 kg c", [plant, offset, co2(9.0)], max_share: 89.0)
    == [:mostly_from(3)]
}

test "an input or an emission may come mostly through a direct supplier" {
  line = each(emits, "uses 0.1 kg customer\n")
  expect causes(buys_both, [line + "uses 1 kg c", line, line], max_share: 66.0)
    == [:mostly_through(1)]
  expect causes(buys_both, [line + "uses 1 kg c", line, line], max_share: 67.0).is_empty()

  // What a source that they share lists is divided by how much each of them needs.
  expect causes(buys_both, [line, line + "uses 0.5 kg c", line], max_share: 59.0)
    == [:mostly_through(2)]
  expect causes(buys_both, [line + "uses 0.5 kg c", line + "uses 0.5 kg c", line], max_share: 50.0)
    .is_empty()
}

test "a figure gets only the first warning that applies" {
  expect causes(buys_both, [emits, ""], max_share: 50.0) == [:only_from(1)]
  expect causes(buys_both, [emits + "uses 1 kg c", "", co2(99.0)], max_share: 50.0)
    == [:only_through(1)]
  expect causes(buys_both, [emits + "uses 1 kg c", emits, co2(99.0)], max_share: 50.0)
    == [:mostly_from(3)]
}

test "a share that's too large to weigh is refused, and not passed over" {
  a = "uses 1e200 kg c"
  expect causes(
    "uses 1e-200 kg a",
    [a, "", "uses 1e200 kg customer"],
    max_share: 50.0,
  ) fails TooLarge { process: "a" }
}

// Random models

test "the warnings are those that a plain search finds" (seed: u64) {
  expect_plain_warnings(each(samples.random_model(seed), samples.model_with_shared_suppliers(seed)))
}

test "with companies that run several processes, the warnings are those of a plain search" (
  seed: u64,
) {
  shared = samples.model_with_shared_suppliers(seed)
  source = each(samples.random_model(seed, 30), shared, samples.with_offset_supplier(shared, seed))
  expect_plain_warnings(samples.with_companies(source, seed))
}

pub fn random_limit(seed: u64) -> Percent { 50.0 + F64(seed % 500) / 10.0 }

test "with a limit on shares, the warnings are those of a plain search" (seed: u64) {
  shared = samples.model_with_shared_suppliers(seed)
  source = each(samples.random_model(seed, 30), shared, samples.with_offset_supplier(shared, seed))
  protection = Protection { max_share: random_limit(seed) }
  expect_plain_warnings(each(source, samples.with_companies(source, seed)), protection)
}

test "companies make no difference to the file, and take no warning away" (seed: u64) {
  source = each(samples.random_model(seed), samples.model_with_shared_suppliers(seed))
  (plain, grouped) = (fold(source), fold(samples.with_companies(source, seed)))
  expect model_file.encode(grouped.reduced) == model_file.encode(plain.reduced)
  for warning in plain.warnings {
    expect grouped.warnings.any(
      other => other.customer == warning.customer and other.figure == warning.figure
    )
  }
}

test "buying from a fully offset supplier too doesn't hide my only other one" (seed: u64) {
  source = samples.model_with_shared_suppliers(seed)
  offset = samples.with_offset_supplier(source, seed)
  expect_plain_warnings(offset)

  if recipes.confidential_inputs(source, recipes.of(source)[0]).size == 1 {
    warned = fold(offset).warnings.map(warning => warning.figure)
    expect fold(source).warnings
      .all(warning => warning.figure is :input(_) or warned.has(warning.figure))
  }
}

fn warned_figures(source: Model, protection: Protection) -> Set<(Size, Figure)> {
  Set.of(fold(source, protection).warnings.map(warning => (warning.customer, warning.figure)))
}

test "a supplier is exposed wherever it is, if all that doesn't pass through it cancels out" (
  seed: u64,
) {
  sample = each(samples.model_with_shared_suppliers(seed), samples.model_with_long_chains(seed))
  source = each(sample, samples.with_companies(sample, seed))
  positions = List.filled_by(source.processes.size, at => at)
  direct = recipes.confidential_inputs(source, recipes.of(source)[0])
    .map(purchase => plain_demand(source, 0, purchase.target))
  demand = positions.map(at => direct.sum(needs => needs[at]))
  emitted = positions.map(at => demand[at] * lines_for(source, at, :emission(0)).sum())

  var rng = random.new(seed)
  branch = rng.choice(plain_branches(source, 0).values()) else return
  outside = upstream(source, 0, none).difference(branch).keys()
  credited = rng.choice(outside) else return
  unit = source.substances[0].unit
  amount = -outside.sum(at => emitted[at]) / demand[credited] / source.units[unit].scale
  var processes = copy source.processes
  processes[credited].emissions.push(Exchange { target: 0, amount, unit })
  offset = Model.new(source.units, source.substances, processes)

  if branch.keys().sum(at => emitted[at]) != 0.0 {
    expect warned_figures(offset, Protection {}).has((0, :emission(0)))

    // If the credit only cancels its own process's lines, rounding decides who is named.
    if outside.any(at => at != credited and emitted[at] != 0.0) { expect_plain_warnings(offset) }
  }
}

test "lines that cancel out take no warning away, wherever they are" (seed: u64) {
  source = samples.random_model(seed, 200)
  protection = each(Protection {}, Protection { blend: true })
  changed = samples.with_cancelling_lines(source, seed, is_confidential: each(true, false))
  expect warned_figures(changed, protection).has_all(warned_figures(source, protection))
}
