import ./exposure { buys_both, causes, co2, emits, header, random_limit }
import ./folding { Figure, Protection, Warning, fold }
import ./listing
import ./model { Exchange, Model }
import ./plain_model {
  expect_plain_totals, expect_plain_warnings, plain_supplier, plainly_blended, plainly_kept,
  upstream,
}
import ./samples

// Cases worked by hand

const with_blend = Protection { blend: true }

test "a supplier's use of its customer's own product is blended too" {
  // power = 1 + 0.5 * fuel and fuel = 4 + power, so power = 6.
  folded = fold(
    listing.parse(
      header + """
        process power kg Power
          uses 0.5 kg fuel
          emits 1 kg CO2
        confidential process fuel kg Fuel
          uses 1 kg power
          emits 4 kg CO2
        """
    ),
    with_blend,
  )
  expect listing.render(folded.reduced) == header + "\nprocess power kg Power\n  emits 6 kg CO2\n"

  // Blending can't protect a product that has only one supplier.
  expect folded.warnings == [Warning { customer: 0, figure: :emission(0), cause: :only_from(1) }]
  expect folded.blended_count == 1
}

test "a product whose total cancels out doesn't make the one who consumes it a second supplier" {
  folded = fold(
    listing.parse(
      header + """
        process customer kg Customer
          uses 1 kg a
          uses 1 kg b
        confidential process a kg A
          emits 1.2345 kg CO2
        confidential process b kg B
          uses 1 kg offset
        process offset kg Offset
          uses 3 kg forest
          emits 3000000.3 kg CO2
        process forest kg Forest
          emits -1000000.1 kg CO2
        """
    ),
    with_blend,
  )
  expect folded.warnings.map(warning => warning.cause) == [:only_from(1)]
}

// The lines of a supplier that emits alone, and of one that brings the customer's totals back.
const emitter = "company Acme\nemits 3 kg CO2"
const comes_back = "uses 0.001 kg customer\n"

test "a lone supplier keeps its warning if its emission comes back by another product or plant" {
  (a, b) = (emitter, "uses 1 kg x")
  expect causes(buys_both, [a, b], blend: true, public: ["uses 1 kg y", "uses 2 kg a"])
    == [:only_from(1)]
  expect causes(buys_both, [a, b, "company Acme\n" + emits], blend: true, public: ["uses 1 kg c"])
    == [:only_from(1)]
}

test "a lone supplier keeps its warning if its emission comes back beside shares that cancel out" {
  (b, c, x, y) = each(
    ("uses 1000 kg x", "", co2(0.1) + co2(0.2) + co2(-0.3), ""),
    ("uses 1 kg x", "", "uses 3 kg y\n" + co2(0.3), co2(-0.1)),
    (co2(0.3) + "uses 3 kg c", co2(-0.1), "", ""),
  )
  expect causes(buys_both, [emitter, comes_back + b, c], blend: true, public: [x, y])
    == [:only_from(1)]
}

test "a small second share that blending adds is left to --max-share" {
  (tiny, b) = (co2(1e-9), comes_back + "uses 1 kg x")
  expect causes(buys_both + tiny, [emitter, comes_back], blend: true).is_empty()
  expect causes(buys_both, [emitter, b], blend: true, public: [tiny]).is_empty()
  expect causes(buys_both, [emitter, b, tiny], blend: true, public: ["uses 1 kg c"]).is_empty()
}

// Random models

// Two reduced models may number their substances differently.
fn emissions_by_name(reduced: Model, at: Size) -> List<(Text, F64)> {
  reduced.processes[at].emissions.map(line => (reduced.substances[line.target].name, line.amount))
}

fn input_amounts(reduced: Model, at: Size) -> List<(Size, F64)> {
  reduced.processes[at].inputs.map(line => (line.target, line.amount))
}

fn Figure.target(self) -> Size {
  match self {
    :input(target) | :emission(target) => target
  }
}

test "blending changes the exposed processes as a plain reading does, and no others" (seed: u64) {
  shared = samples.model_with_shared_suppliers(seed)
  sample = each(samples.random_model(seed), samples.random_model(seed, 20), shared)
  source = each(sample, samples.with_companies(sample, seed))
  limit = Protection { max_share: each(100.0, random_limit(seed)) }
  protection = Protection { ..limit, blend: true }
  expect_plain_totals(source, protection)
  expect_plain_warnings(plainly_blended(source), limit)

  (unblended, everywhere) = (fold(source, limit), fold(plainly_blended(source), limit))
  exposed = Set.of(unblended.warnings.map(warning => warning.customer))
  folded = fold(source, protection)
  expect folded.blended_count == exposed.size
  kept = plainly_kept(source, unblended.warnings)
  afresh = everywhere.warnings.filter(warning => {
    exposed.has(warning.customer)
      and not kept.any(
        other => other.customer == warning.customer and other.figure == warning.figure
      )
  })

  // Only emissions are left to warn about, and they're in order.
  expect folded.warnings
    == (kept + afresh).sorted_by(warning => (warning.customer, warning.figure.target()))

  for at, process in folded.reduced.processes {
    is_exposed = exposed.any(customer => source.processes[customer].id == process.id)
    expected = if is_exposed { everywhere.reduced } else { unblended.reduced }
    expect input_amounts(folded.reduced, at) == input_amounts(expected, at)

    // The totals, above, check the amounts of a blended process's emissions.
    (found, wanted) = (emissions_by_name(folded.reduced, at), emissions_by_name(expected, at))
    expect found.map(line => line.0) == wanted.map(line => line.0)
    expect is_exposed or found == wanted
  }
}

test "however it's blended, a substance that only one supplier emits is warned about" (seed: u64) {
  sample = each(samples.random_model(seed, 30), samples.model_with_shared_suppliers(seed))
  grouped = each(sample, samples.with_companies(sample, seed))
  first = grouped.processes.find_where(process => process.is_confidential) else return
  var processes = copy grouped.processes
  for at, edit process in processes {
    process.emissions.retain(line => line.target != 0)
    if process.is_confidential and plain_supplier(grouped, at) == first {
      process.emissions.push(Exchange { target: 0, amount: 3.0, unit: grouped.substances[0].unit })
    }
  }

  source = Model.new(grouped.units, grouped.substances, processes)
  warnings = fold(source, Protection { max_share: each(100.0, 60.0), blend: true }).warnings
  for customer, process in source.processes {
    needs_it = upstream(source, customer, none).any(at => plain_supplier(source, at) == first)
    if needs_it and not process.is_confidential {
      expect warnings.has(Warning { customer, figure: :emission(0), cause: :only_from(first) })
    }
  }
}

test "blending keeps the totals in large loops" (seed: u64) {
  source = each(samples.model_with_loop(seed, 70, 0.985), samples.random_model(seed, 100))
  expect_plain_totals(source, Protection { max_share: 50.0, blend: true })
}
