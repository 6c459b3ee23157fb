import cli
import io
import system
import ./listing
import ./model { Model }
import ./model_file
import ./report
import ./totals

// Folds confidential processes out of a supply chain model.
type Command =
  | pack(listing: cli.File, out: cli.File)  // make a model file from a text listing
  | show(model: cli.File)                   // print a model file as a text listing
  | totals(model: cli.File)                 // print what one unit of each product emits

Command is cli.Cli

type OutputIsInput {}

OutputIsInput is Shown {
  fn text(self) -> Text { "the output would overwrite the input" }
}

fn read_model(path: Path) -> Model { model_file.decode(io.read(path)) }

fn pack(input: Path, output: Path) {
  if io.is_same_file(input, output) { fail OutputIsInput {} }
  io.save(output, model_file.encode(listing.parse(io.read_text(input))))
}

fn show(input: Path) {
  text = listing.render(read_model(input))
  io.with_stdout(add => add(text))
}

fn print_totals(input: Path) {
  source = read_model(input)
  footprints = totals.of(source)
  io.with_stdout(add => {
    for at, process in source.processes {
      add(report.totals_table(source, process, footprints[at]))
    }
  })
}

fn run(command: Command) {
  match command {
    :pack(input, output) => pack(input.path(), output.path())
    :show(input) => show(input.path())
    :totals(input) => print_totals(input.path())
  }
}

fn main() -> u8 {
  command = cli.read<Command>("footfold") catch e { return cli.report(e) }
  run(command) catch e {
    exit_code: u8 = if e is io.Error(_) | OutputIsInput(_) { 2 } else { 1 }
    return io.report(exit_code, "footfold: {system.unquoted_line("{e}")}")
  }

  0
}
