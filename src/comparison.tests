import ./listing

const source_text = """
  unit kg mass 1
  substance CH4 kg
  substance CO2 kg
  confidential process b kg B
    emits 100 kg CO2
  process a kg A
    uses 1 kg b

  """

// Compares the source, with more lines for A, against a reduced model in which A has these.
fn compared(more_source: Str, emissions: Str, tolerance: Tolerance) -> List<Product> {
  reduced = "unit kg mass 1\nsubstance CO2 kg\nsubstance CH4 kg\nprocess a kg A\n{emissions}"
  compare(listing.parse(source_text + more_source), listing.parse(reduced), tolerance)
}

test "totals are paired by name, and may differ by the tolerance" {
  change = Change { substance: 1, before: 100.0, after: 101.0, gross: 100.0 }
  expect compared("", "emits 101 kg CO2", 0.01) == [Product { position: 1, changes: [change] }]
}

test "a total that grows, shrinks, vanishes or appears is refused" {
  (emissions, substance) = each(
    ("emits 101.1 kg CO2", "CO2"),
    ("emits 98.9 kg CO2", "CO2"),
    ("", "CO2"),
    ("emits 100 kg CO2\nemits 1e-30 kg CH4", "CH4"),
  )
  expect compared("", emissions, 0.01) fails Drift { process: "a", substance: found, .. }
    and found == substance
}

test "where a credit cancels a total, the tolerance applies to the amounts that cancel" {
  expect compared("emits -100 kg CO2", "emits 1 kg CO2", 0.01)[0].changes[0].difference() == 0.005
  expect compared("emits -100 kg CO2", "emits 3 kg CO2", 0.01) fails Drift { .. }
}

test "every public product is compared, on each of its substances" {
  lines = "process c kg C\nemits 1 kg CO2\nemits 2 kg CH4\n"
  products = compared(lines, "emits 100 kg CO2\n" + lines, 0.0)
  expect products.map(product => (product.position, product.changes.size)) == [(1, 1), (2, 2)]
  expect compared(lines, "emits 100 kg CO2\n" + lines.replace("1 kg", "3 kg"), 0.5) fails Drift {
    process: "c",
    substance: "CO2",
    ..,
  }
}
