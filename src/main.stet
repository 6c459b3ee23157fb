part saving

import cli
import io
import system
import unix { Stderr }
import ./comparison { Tolerance }
import ./exposure { Percent }
import ./folding { Protection, Warning }
import ./leaks
import ./listing
import ./model { Model, Title }
import ./model_file
import ./report
import ./totals

// Folds confidential processes out of a supply chain model.
type Command =
  // write the model without its confidential processes
  | fold(model: cli.File, out: cli.File, FoldOptions)
  | pack(listing: cli.File, out: cli.File)  // make a model file from a text listing
  | show(model: cli.File)                   // print a model file as a text listing
  | totals(model: cli.File)                 // print what one unit of each product emits

data FoldOptions {
  tolerance: Tolerance = 1e-9,  // the largest relative change allowed in any total
  max_share: Percent = 100.0,   // warn if one supplier has more than this share of a figure
  blend: Bool = false,          // turn the folded inputs of each exposed process into emissions
  strict: Bool = false,         // write nothing if any warning remains
  title: Title? = none,         // give the reduced model this title instead of the original's
}

fn FoldOptions.protection(self) -> Protection {
  Protection { max_share: @max_share, blend: @blend }
}

Command is cli.Cli

FoldOptions is cli.Cli {
  tolerance as "--tolerance X", max_share as "--max-share PERCENT", title as "--title TEXT"
}

data Exposed { count: Size }

Exposed is Shown {
  fn text(self) -> Text {
    "{@count.with_noun("figure is", "figures are")} exposed, so --strict refuses the fold"
  }
}

fn read_model(path: Path) -> Model { model_file.decode(io.read(path)) }

// `io.print_error` won't do here, since it ignores a write that fails.
fn print_warnings(source: Model, warnings: [Warning]) {
  claim if succeeds {
    every warning in warnings {
      any Stderr.write(line) returned :done { line == report.warning_line(source, warning).bytes }
    }
  }

  for warning in warnings {
    if Stderr.write(report.warning_line(source, warning)) is :failed(reason) {
      fail io.Error { path: "standard error", reason }
    }
  }
}

fn fold(input: Path, output: Path, options: FoldOptions) {
  // Nothing is saved unless those very bytes have been read back and have passed both checks.
  claim before save_reduced(_, bytes) {
    any read_model(_) returned original {
      any model_file.decode(read_back) returned written {
        read_back == bytes
          and leaks.check(original, written) returned _
          and comparison.compare(original, written, options.tolerance) returned _
      }
    }
  }

  // What those checks come to: the saved bytes hold the input's public products and no others, with
  // their totals, and none of that model's strings names a removed process.
  claim before save_reduced(_, bytes) {
    any read_model(path) returned original {
      any model_file.decode(read_back) returned written {
        path == input
          and read_back == bytes
          and model.keeps_public_processes(original, written)
          and comparison.keeps_every_total(
            original,
            totals.of(original),
            written,
            totals.of(written),
            options.tolerance,
          )
          and leaks.names_no_removed_process(original, written)
      }
    }
  }

  // What's saved is a fold of the input, and standard error has taken each of that fold's warnings.
  claim before save_reduced(_, bytes) {
    any read_model(path) returned original {
      any folding.fold(unfolded, protection, new_title) returned outcome {
        path == input
          and identical(unfolded, original)
          and identical(protection.max_share, options.max_share)
          and protection.blend == options.blend
          and new_title == options.title
          and bytes == model_file.encode(outcome.reduced)
          and every warning in outcome.warnings {
            any Stderr.write(line) returned :done {
              line == report.warning_line(original, warning).bytes
            }
          }
      }
    }
  }

  // A strict fold saves only what has no warning. Otherwise it prints them all, and says how many.
  claim before save_reduced(_, bytes) {
    any folding.fold(_, _, _) returned outcome {
      bytes == model_file.encode(outcome.reduced)
        and (if options.strict { outcome.warnings.is_empty() })
    }
  }

  claim if fails Exposed { count } {
    options.strict
      and count > 0
      and save_reduced never called
      and any read_model(_) returned original {
        any folding.fold(_, _, _) returned outcome {
          count == outcome.warnings.size and every warning in outcome.warnings {
            any Stderr.write(line) returned :done {
              line == report.warning_line(original, warning).bytes
            }
          }
        }
      }
  }

  claim before save_reduced(path, _) { io.is_same_file(input, path) returned false }
  claim before save_reduced(path, _) { is_printed_to(path) returned false }

  // It writes no file but the output, and never reports success without having saved that.
  claim before save_reduced(path, _) { path == output }
  claim if succeeds { save_reduced(output, _) returned _ }
  claim never uses files except [files.read, save_reduced]

  // A failure says that the model was saved if it was, and only then.
  claim if fails and save_reduced(_, _) returned _ { fails LateFailure(:comparison_lost(_)) }
  claim if fails LateFailure(:comparison_lost(_)) { save_reduced(output, _) returned _ }

  check_fold_output(input, output)
  source = read_model(input)
  folded = folding.fold(source, options.protection(), options.title)
  file = model_file.encode(folded.reduced)

  reduced = model_file.decode(file) catch e { panic("the new file can't be read back: {e}") }
  leaks.check(source, reduced)
  products = comparison.compare(source, reduced, options.tolerance)

  // The warnings come first, so that an interrupted run can't leave the file without them.
  print_warnings(source, folded.warnings)
  if options.strict and not folded.warnings.is_empty() {
    fail Exposed { count: folded.warnings.size }
  }

  save_reduced(output, file)
  io.with_stdout(add => {
    for product in products { add(report.comparison_table(source, product)) }
    blended_count: Size? = if options.blend { folded.blended_count } else { none }
    add(report.summary(source, products, folded.warnings.size, blended_count, options.tolerance))
  }) catch io.Error(cause) {
    fail LateFailure.comparison_lost(cause)
  }
}

fn pack(input: Path, output: Path) {
  claim before io.save(path, _, _) { io.is_same_file(input, path) returned false }
  claim before io.update(path) { io.is_same_file(input, path) returned false }
  claim never uses files except [files.read, io.save, io.update]

  check_not_input(input, output)
  save_packed(output, model_file.encode(listing.parse(io.read_text(input))))
}

fn show(input: Path) {
  text = listing.render(read_model(input))
  io.with_stdout(add => add(text))
}

fn print_totals(input: Path) {
  source = read_model(input)
  footprints = totals.of(source)
  io.with_stdout(add => {
    for at, process in source.processes {
      add(report.totals_table(source, process, footprints[at]))
    }
  })
}

fn run(command: Command) {
  match command {
    :fold(input, output, options) => fold(input.path(), output.path(), options)
    :pack(input, output) => pack(input.path(), output.path())
    :show(input) => show(input.path())
    :totals(input) => print_totals(input.path())
  }
}

fn main() -> u8 {
  // So the claims on these two cover all that the command writes.
  claim never uses files except [files.read, fold, pack]

  command = cli.read<Command>("footfold") catch e { return cli.report(e) }
  run(command) catch e {
    exit_code: u8 = if e is io.Error(_) | BadOutput(_) | LateFailure(_) { 2 } else { 1 }
    return io.report(exit_code, "footfold: {system.unquoted_line("{e}")}")
  }

  0
}
