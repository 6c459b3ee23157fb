import random
import ./listing

const header = """
  unit kg mass 1
  unit t mass 1000
  unit MJ energy 1
  substance CO2 kg
  substance CH4 kg
  process ore t Ore
  process steel kg Steel

  """

fn steel_recipe(lines: Str) -> Recipe { of(listing.parse(header + lines))[1] }

test "amounts are converted to the unit of what they measure" {
  recipe = steel_recipe("uses 500 kg ore\nemits 0.25 t CO2")
  expect recipe.inputs == [Term { target: 0, amount: 0.5 }]
  expect recipe.emissions == [Term { target: 0, amount: 250.0 }]
}

test "an amount isn't lost between two units that are very far apart" {
  units = "unit speck mass 1e-200\nunit galaxy mass 1e200\nsubstance dust galaxy\n"
  [dust] = steel_recipe(units + "emits 1e300 speck dust").emissions else panic("it was lost")
  expect (dust.amount / 1e-100 - 1.0).abs() <= 1e-15
}

test "a conversion is right whenever its answer is an ordinary number" (seed: u64) {
  var rng = random.new(seed)
  [amount, given, expected] =
    List.filled_by(3, _ => 600.0 * rng.float() - 300.0) else panic("three")
  magnitude = amount + given - expected
  if magnitude.abs() > 300.0 { return }

  units =
    [given, expected].map(power => Unit { name: "u", dimension: "mass", scale: 10.0.pow(power) })
  converted = convert(Exchange { target: 0, amount: 10.0.pow(amount), unit: 0 }, units, 1, "", "")
  expect (converted.amount.log10() - magnitude).abs() <= 1e-12
  expect convert(Exchange { target: 0, amount: 0.0, unit: 0 }, units, 1, "", "").amount == 0.0
}

test "repeats are added up, and what comes to nothing is dropped" {
  expect steel_recipe("emits 1 kg CH4\nemits 2 kg CO2\nemits 1 t CH4").emissions
    == [Term { target: 0, amount: 2.0 }, Term { target: 1, amount: 1001.0 }]
  expect steel_recipe("uses 0 t ore\nemits 1 t CO2\nemits -1000 kg CO2")
    == Recipe { inputs: [], emissions: [] }
}

type Target = Int where 0 <= it <= 3

test "merging gives the sums as listed, but in order and without zeros" (
  pairs: List<(Target, i8)>,
) {
  terms = pairs.map(((target, amount)) => Term { target, amount: F64(amount) })
  sums = summed_as_listed(terms)
  expect sums.map(sum => sum.target) == Set.of(terms.map(term => term.target)).keys()
  expect merged(terms) == sums.filter(sum => sum.amount != 0.0).sorted_by(sum => sum.target)
}

test "a unit of another dimension is refused" {
  expect steel_recipe("uses 1 MJ ore") fails IncompatibleUnits { target: "ore", .. }
  expect steel_recipe("emits 0 MJ CH4") fails IncompatibleUnits { target: "CH4", .. }
}
