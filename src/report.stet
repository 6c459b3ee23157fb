// The tables that the commands print.
import printf
import unicode
import ./model { Model, Process }
import ./totals { Footprint }

pub fn totals_table(source: Model, process: Process, footprint: Footprint) -> Text {
  rows: List<List<Text>> =
    footprint.map(total => [substance_cell(source, total.substance), figure(total.net)])
  product_table(source, process, ["total"], rows)
}

fn product_table(source: Model, process: Process, columns: [Text], rows: [List<Text>]) -> Text {
  title = "{process.name} ({process.id}), per {source.units[process.unit].name}"
  if rows.is_empty() { return "{title}\n  no emissions\n" }

  var cells: List<List<Text>> = [[""] + columns]
  cells.extend(rows)
  "{title}\n" + unicode.format_table(cells, [:left, :right, :right, :right])
}

fn substance_cell(source: Model, at: Size) -> Text {
  substance = source.substances[at]
  "  {substance.name} ({source.units[substance.unit].name})"
}

fn figure(amount: F64) -> Text { printf.format_double(amount, 'g', 12) }
