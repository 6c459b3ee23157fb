import ./listing

const header = """
  unit kg mass 1
  unit t mass 1000
  unit MJ energy 1
  substance CO2 kg
  substance CH4 kg
  process ore t Ore
  process steel kg Steel

  """

fn steel_recipe(lines: Str) -> Recipe { of(listing.parse(header + lines))[1] }

test "amounts are converted to the unit of what they measure" {
  recipe = steel_recipe("uses 500 kg ore\nemits 0.25 t CO2")
  expect recipe.inputs == [Term { target: 0, amount: 0.5 }]
  expect recipe.emissions == [Term { target: 0, amount: 250.0 }]
}

test "an amount isn't lost between two units that are very far apart" {
  units = "unit speck mass 1e-200\nunit galaxy mass 1e200\nsubstance dust galaxy\n"
  [dust] = steel_recipe(units + "emits 1e300 speck dust").emissions else panic("it was lost")
  expect (dust.amount / 1e-100 - 1.0).abs() <= 1e-15
}

test "repeats are added up, and what comes to nothing is dropped" {
  expect steel_recipe("emits 1 kg CH4\nemits 2 kg CO2\nemits 1 t CH4").emissions
    == [Term { target: 0, amount: 2.0 }, Term { target: 1, amount: 1001.0 }]
  expect steel_recipe("uses 0 t ore\nemits 1 t CO2\nemits -1000 kg CO2")
    == Recipe { inputs: [], emissions: [] }
}

test "a unit of another dimension is refused" {
  expect steel_recipe("uses 1 MJ ore") fails IncompatibleUnits { target: "ore", .. }
  expect steel_recipe("emits 0 MJ CH4") fails IncompatibleUnits { target: "CH4", .. }
}
