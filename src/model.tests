const kg = Unit { name: "kg", dimension: "mass", scale: 1.0 }
const co2 = Substance { name: "CO2", unit: 0 }
const steel = Process { id: "steel", name: "Steel", unit: 0 }

fn with_process(process: Process) -> Model { Model.new([kg], [co2], [process]) }

fn amount_of(amount: F64) -> List<Exchange> { [Exchange { target: 0, amount, unit: 0 }] }

test "a process may consume its own product, and have a credit" {
  model = with_process(Process { ..steel, inputs: amount_of(0.1), emissions: amount_of(-2.0) })
  expect model.labels() == ["kg", "mass", "CO2", "steel", "Steel"]
}

test "a reference outside the tables is refused" {
  stray =
    each(Exchange { target: 1, amount: 1.0, unit: 0 }, Exchange { target: 0, amount: 1.0, unit: 1 })
  expect with_process(Process { ..steel, inputs: [stray] }) fails :bad_reference("steel")
  expect with_process(Process { ..steel, emissions: [stray] }) fails :bad_reference("steel")
  expect with_process(Process { ..steel, unit: 1 }) fails :bad_reference("steel")
  expect Model.new([], [co2], []) fails :bad_reference("CO2")
}

test "amounts are finite, and inputs aren't negative" {
  odd = amount_of(each(F64.nan(), F64.infinity()))
  expect with_process(Process { ..steel, inputs: odd }) fails :bad_amount("steel")
  expect with_process(Process { ..steel, emissions: odd }) fails :bad_amount("steel")
  expect with_process(Process { ..steel, inputs: amount_of(-1.0) }) fails :bad_amount("steel")
}

test "a scale is a positive number" {
  scale = each(0.0, -1.0, F64.nan(), F64.infinity())
  expect Model.new([Unit { ..kg, scale }], [], []) fails :bad_scale("kg")
}

test "nothing is declared twice" {
  expect Model.new([kg, kg], [], []) fails :duplicate("unit", "kg")
  expect Model.new([kg], [co2, co2], []) fails :duplicate("substance", "CO2")
  expect Model.new([kg], [], [steel, steel]) fails :duplicate("process", "steel")
}

test "a name is one short line" {
  name = each("", "a\nb", "a\u{0}b", "x".repeat(1001))
  expect with_process(Process { ..steel, name }) fails :bad_label
  expect is_label("é".repeat(500))
}

test "a title is one short line too, and is among the model's strings" {
  expect Model.new([kg], [], [], title: "2026").labels() == ["2026", "kg", "mass"]
  title = each("", "a\nb", "a\u{0}b", "x".repeat(1001))
  expect Model.new([kg], [], [], title) fails :bad_label
}
