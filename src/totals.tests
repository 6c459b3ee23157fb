import ./listing
import ./samples

fn totals_of(lines: Str) -> List<Footprint> {
  of(listing.parse("unit kg mass 1\nsubstance CO2 kg\n" + lines))
}

test "power that's used to make fuel counts each time around" {
  // power = 3 + fuel / 2 and fuel = 1 + power, so power = 7 and fuel = 8.
  footprints = totals_of("""
    process power kg Power
      uses 0.5 kg fuel
      emits 3 kg CO2
    process fuel kg Fuel
      uses 1 kg power
      emits 1 kg CO2
    process bread kg Bread
      uses 2 kg power
      emits -14 kg CO2
    process air kg Air
    """)
  expect footprints[0] == [Total { target: 0, amount: Amount { net: 7.0, gross: 7.0 } }]
  expect footprints[1] == [Total { target: 0, amount: Amount { net: 8.0, gross: 8.0 } }]
  expect footprints[2] == [Total { target: 0, amount: Amount { net: 0.0, gross: 28.0 } }]
  expect footprints[3].is_empty()
}

test "a runaway loop is refused, even if it emits nothing" {
  expect totals_of(
    "process a kg A\nuses 2 kg b\nprocess b kg B\nuses 0.5 kg a"
  ) fails network.BadLoop { process: "a", reason: :runaway }
}

test "a loop that consumes exactly what it makes is refused, whichever process is listed first" {
  a = "process a kg A\nuses 0.999999 kg a\nuses 0.000001 kg b\nemits 1 kg CO2\n"
  b = "process b kg B\nuses 1 kg a\n"
  expect totals_of(each(a + b, b + a)) fails network.BadLoop { reason: :runaway, .. }
}

test "a ring that's too long to eliminate has totals, if only half goes round again" {
  var text = "process p0 kg P\nuses 0.5 kg p5000\nemits 1 kg CO2\n"
  for at in 1..=5000 { text.add("process p{at} kg P\nuses 1 kg p{at - 1}\n") }
  expect totals_of(text).all(footprint => (footprint[0].amount.net - 2.0).abs() <= 1e-13)
}

test "a total that overflows is refused" {
  expect totals_of(
    "process a kg A\nuses 1e200 kg b\nprocess b kg B\nemits 1e200 kg CO2"
  ) fails TooLarge { process: "a" }
}

fn expect_plain_totals(source: Model) {
  footprints = of(source)
  for at, substance in source.substances {
    nets = samples.plain_totals(source, substance.name, amount => amount)
    grosses = samples.plain_totals(source, substance.name, amount => amount.abs())
    for process, footprint in footprints {
      net = footprint.first_where(total => total.target == at)?.amount.net else 0.0
      converted = net * source.units[substance.unit].scale
      expect (converted - nets[process]).abs() <= 1e-12 * grosses[process]
    }
  }
}

test "totals agree with the plain way" (seed: u64) {
  expect_plain_totals(samples.random_model(seed))
}

test "totals agree with the plain way when loops are large" {
  expect_plain_totals(samples.random_model(each(1, 2, 3, 4), max_processes: 1000))
}
