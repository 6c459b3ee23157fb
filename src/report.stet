// The tables and warnings that the commands print.
import printf
import unicode
import ./comparison { Product }
import ./folding { Warning }
import ./model { Model, Process }
import ./totals { Footprint }

pub fn totals_table(source: Model, process: Process, footprint: Footprint) -> Text {
  rows: List<List<Text>> =
    footprint.map(total => [substance_cell(source, total.target), figure(total.amount.net)])
  product_table(source, process, ["total"], rows)
}

pub fn comparison_table(source: Model, product: Product) -> Text {
  rows: List<List<Text>> = product.changes.map(change => {
    name = substance_cell(source, change.substance)
    [name, figure(change.before), figure(change.after), ratio(change.difference())]
  })

  product_table(source, source.processes[product.position], ["before", "after", "difference"], rows)
}

// `blended_count` is none unless blending was asked for.
pub fn summary(
  source: Model,
  products: [Product],
  warning_count: Size,
  blended_count: Size?,
  tolerance: F64,
) -> Text {
  var largest = 0.0
  for product in products {
    for change in product.changes { largest = max(largest, change.difference()) }
  }

  removed = source.processes.count(process => process.is_confidential)
  blending = if blended_count is some(count) {
    "Blended {count.with_noun("process", "processes")}.\n"
  } else {
    ""
  }

  "Removed {removed.with_noun("process", "processes")} and kept {products.size.with_commas()}, "
    + "with {warning_count.with_noun("warning", "warnings")}.\n"
    + blending
    + "The largest relative difference is {ratio(largest)}, and the tolerance is {tolerance}.\n"
}

pub fn warning_line(source: Model, warning: Warning) -> Text {
  what = match warning.figure {
    :input(process) => "use of {source.processes[process].id}"
    :emission(substance) => "emission of {source.substances[substance].name}"
  }

  (how, position) = match warning.cause {
    :only_from(supplier) => ("from just one", supplier)
    :only_through(supplier) => ("through just one", supplier)
    :mostly_from(supplier) => ("mostly from one", supplier)
    :mostly_through(supplier) => ("mostly through one", supplier)
  }

  supplier = source.processes[position]
  name = supplier.company else "{supplier.name} ({supplier.id})"
  "warning: {source.processes[warning.customer].id}: the folded {what} comes {how} "
    + "confidential supplier, {name}\n"
}

fn product_table(source: Model, process: Process, columns: [Text], rows: [List<Text>]) -> Text {
  title = "{process.name} ({process.id}), per {source.units[process.unit].name}"
  if rows.is_empty() { return "{title}\n  no emissions\n" }

  var cells: List<List<Text>> = [[""] + columns]
  cells.extend(rows)
  "{title}\n" + unicode.format_table(cells, [:left, :right, :right, :right])
}

fn substance_cell(source: Model, at: Size) -> Text {
  substance = source.substances[at]
  "  {substance.name} ({source.units[substance.unit].name})"
}

fn figure(amount: F64) -> Text { printf.format_double(amount, 'g', 12) }

fn ratio(difference: F64) -> Text { printf.format_double(difference, 'g', 2) }
