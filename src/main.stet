import cli
import file_changes { Snapshot }
import io
import system
import unix { Stderr }
import ./comparison { Tolerance }
import ./exposure { Percent }
import ./folding { Protection, Warning }
import ./leaks
import ./listing
import ./model { Model, Title }
import ./model_file
import ./report
import ./totals

// Folds confidential processes out of a supply chain model.
type Command =
  // write the model without its confidential processes
  | fold(model: cli.File, out: cli.File, FoldOptions)
  | pack(listing: cli.File, out: cli.File)  // make a model file from a text listing
  | show(model: cli.File)                   // print a model file as a text listing
  | totals(model: cli.File)                 // print what one unit of each product emits

data FoldOptions {
  tolerance: Tolerance = 1e-9,  // the largest relative change allowed in any total
  max_share: Percent = 100.0,   // warn if one supplier has more than this share of a figure
  blend: Bool = false,          // turn the folded inputs of each exposed process into emissions
  strict: Bool = false,         // write nothing if any warning remains
  title: Title? = none,         // give the reduced model this title instead of the original's
}

fn FoldOptions.protection(self) -> Protection {
  Protection { max_share: @max_share, blend: @blend }
}

Command is cli.Cli

FoldOptions is cli.Cli {
  tolerance as "--tolerance X", max_share as "--max-share PERCENT", title as "--title TEXT"
}

table BadOutput | message: Str {
  is_input      | "the output would overwrite the input"
  is_printed    | "the output can't be standard output or standard error"
  is_full       | "the output holds confidential processes, so it won't be replaced: are the arguments swapped?"
  may_be_full   | "the output may hold confidential processes, but is damaged or of a later version: remove it first"
}

BadOutput is Shown {
  fn text(self) -> Text { @message }
}

data Exposed { count: Size }

Exposed is Shown {
  fn text(self) -> Text {
    "{@count.with_noun("figure is", "figures are")} exposed, so --strict refuses the fold"
  }
}

// A user takes an error to mean that the output is as it was, so these say otherwise.
type LateFailure = comparison_lost(io.Error) | save_in_doubt(io.Error)

LateFailure is Shown {
  fn text(self) -> Text {
    match self {
      :comparison_lost(cause) =>
        "the reduced model was saved, but the comparison couldn't be printed: {cause}"
      :save_in_doubt(cause) => "{cause}, and the file may have been replaced"
    }
  }
}

// Whether what's printed goes to this file or pipe too. A device such as /dev/null keeps nothing.
fn is_printed_to(path: Path) -> Bool {
  io.stat(path)?.kind != :char_device
    and (io.is_same_file(path, "/dev/stdout") or io.is_same_file(path, "/dev/stderr"))
}

fn read_model(path: Path) -> Model { model_file.decode(io.read(path)) }

// Fails if the output may be a full model. Otherwise it returns what the output holds, or none for
// a device, a folder or a large file of another kind.
fn check_output(path: Path) -> Snapshot? {
  claim if succeeds and result is some(earlier) and earlier.bytes is some(file) {
    not model_file.has_header(file)
      or every process in model_file.decode(file).processes { not process.is_confidential }
  }

  if io.stat(path) is some(stat) and (stat.kind != :file or is_large_and_no_model(path)) {
    return none
  }

  earlier = file_changes.snapshot(path)
  if earlier.bytes is some(file) and model_file.has_header(file) {
    found = model_file.decode(file) catch _ { fail BadOutput.may_be_full }
    if found.processes.any(process => process.is_confidential) { fail BadOutput.is_full }
  }

  earlier
}

// Reading the whole of such a file could fill memory.
fn is_large_and_no_model(path: Path) -> Bool {
  io.open(path).read_exact(0, 1 << 20) is some(start) and not model_file.has_header(start)
}

// Another command may save a full model there at any time, so this only replaces what it checked.
fn save_reduced(path: Path, bytes: [u8]) {
  claim before Snapshot.replace_if_unchanged(earlier, to, saved, _) {
    to == path
      and saved == bytes
      and last check_output(path) returned checked
      and identical(checked, some(earlier))
  }

  claim before io.save(to, saved, _) {
    to == path and saved == bytes and check_output(path) returned _
  }

  claim succeeds == (Snapshot.replace_if_unchanged returned _ or io.save returned _)
  claim never uses files except [files.read, Snapshot.replace_if_unchanged, io.save]

  while check_output(path) is some(earlier) {
    earlier.replace_if_unchanged(path, bytes) catch cause {
      if cause.reason is :changed { continue }

      // A name such as /dev/fd/3 can only be written directly.
      if cause.reason is :invalid { break }
      fail_to_save(cause)
    }

    return
  }

  io.save(path, bytes) catch cause { fail_to_save(cause) }
}

fn save_packed(path: Path, bytes: [u8]) {
  io.save(path, bytes) catch cause {
    if cause.reason is not :busy { fail_to_save(cause) }

    // A fold is replacing the same file, and an update waits its turn.
    io.update(path, _ => copy bytes) catch later { fail_to_save(later) }
  }
}

// A failing disk may report its error after the new file has taken the old one's place.
fn fail_to_save(cause: io.Error) -> never {
  if cause.reason is :other { fail LateFailure.save_in_doubt(cause) }
  fail cause
}

// `io.print_error` won't do here, since it ignores a write that fails.
fn print_warnings(source: Model, warnings: [Warning]) {
  claim if succeeds {
    every warning in warnings {
      any Stderr.write(line) returned :done { line == report.warning_line(source, warning).bytes }
    }
  }

  for warning in warnings {
    if Stderr.write(report.warning_line(source, warning)) is :failed(reason) {
      fail io.Error { path: "standard error", reason }
    }
  }
}

fn fold(input: Path, output: Path, options: FoldOptions) {
  // Nothing is saved unless those very bytes have been read back and have passed both checks.
  claim before save_reduced(_, bytes) {
    any read_model(_) returned original {
      any model_file.decode(read_back) returned written {
        read_back == bytes
          and leaks.check(original, written) returned _
          and comparison.compare(original, written, options.tolerance) returned _
      }
    }
  }

  // What those checks come to: the saved bytes hold the input's public products and no others, with
  // their totals, and none of that model's strings names a removed process.
  claim before save_reduced(_, bytes) {
    any read_model(path) returned original {
      any model_file.decode(read_back) returned written {
        path == input
          and read_back == bytes
          and model.keeps_public_processes(original, written)
          and comparison.keeps_every_total(
            original,
            totals.of(original),
            written,
            totals.of(written),
            options.tolerance,
          )
          and leaks.names_no_removed_process(original, written)
      }
    }
  }

  // What's saved is a fold of the input, and standard error has taken each of that fold's warnings.
  claim before save_reduced(_, bytes) {
    any read_model(path) returned original {
      any folding.fold(unfolded, protection, new_title) returned outcome {
        path == input
          and identical(unfolded, original)
          and identical(protection.max_share, options.max_share)
          and protection.blend == options.blend
          and new_title == options.title
          and bytes == model_file.encode(outcome.reduced)
          and every warning in outcome.warnings {
            any Stderr.write(line) returned :done {
              line == report.warning_line(original, warning).bytes
            }
          }
      }
    }
  }

  // A strict fold saves only what has no warning. Otherwise it prints them all, and says how many.
  claim before save_reduced(_, bytes) {
    any folding.fold(_, _, _) returned outcome {
      bytes == model_file.encode(outcome.reduced)
        and (if options.strict { outcome.warnings.is_empty() })
    }
  }

  claim if fails Exposed { count } {
    options.strict
      and count > 0
      and save_reduced never called
      and any read_model(_) returned original {
        any folding.fold(_, _, _) returned outcome {
          count == outcome.warnings.size and every warning in outcome.warnings {
            any Stderr.write(line) returned :done {
              line == report.warning_line(original, warning).bytes
            }
          }
        }
      }
  }

  claim before save_reduced(path, _) { io.is_same_file(input, path) returned false }
  claim before save_reduced(path, _) { is_printed_to(path) returned false }

  // It writes no file but the output, and never reports success without having saved that.
  claim before save_reduced(path, _) { path == output }
  claim if succeeds { save_reduced(output, _) returned _ }
  claim never uses files except [files.read, save_reduced]

  // A failure says that the model was saved if it was, and only then.
  claim if fails and save_reduced(_, _) returned _ { fails LateFailure(:comparison_lost(_)) }
  claim if fails LateFailure(:comparison_lost(_)) { save_reduced(output, _) returned _ }

  if io.is_same_file(input, output) { fail BadOutput.is_input }
  if is_printed_to(output) { fail BadOutput.is_printed }
  _ = check_output(output)
  source = read_model(input)
  folded = folding.fold(source, options.protection(), options.title)
  file = model_file.encode(folded.reduced)

  reduced = model_file.decode(file) catch e { panic("the new file can't be read back: {e}") }
  leaks.check(source, reduced)
  products = comparison.compare(source, reduced, options.tolerance)

  // The warnings come first, so that an interrupted run can't leave the file without them.
  print_warnings(source, folded.warnings)
  if options.strict and not folded.warnings.is_empty() {
    fail Exposed { count: folded.warnings.size }
  }

  save_reduced(output, file)
  io.with_stdout(add => {
    for product in products { add(report.comparison_table(source, product)) }
    blended_count: Size? = if options.blend { folded.blended_count } else { none }
    add(report.summary(source, products, folded.warnings.size, blended_count, options.tolerance))
  }) catch io.Error(cause) {
    fail LateFailure.comparison_lost(cause)
  }
}

fn pack(input: Path, output: Path) {
  claim before io.save(path, _, _) { io.is_same_file(input, path) returned false }
  claim before io.update(path) { io.is_same_file(input, path) returned false }
  claim never uses files except [files.read, io.save, io.update]

  if io.is_same_file(input, output) { fail BadOutput.is_input }
  save_packed(output, model_file.encode(listing.parse(io.read_text(input))))
}

fn show(input: Path) {
  text = listing.render(read_model(input))
  io.with_stdout(add => add(text))
}

fn print_totals(input: Path) {
  source = read_model(input)
  footprints = totals.of(source)
  io.with_stdout(add => {
    for at, process in source.processes {
      add(report.totals_table(source, process, footprints[at]))
    }
  })
}

fn run(command: Command) {
  match command {
    :fold(input, output, options) => fold(input.path(), output.path(), options)
    :pack(input, output) => pack(input.path(), output.path())
    :show(input) => show(input.path())
    :totals(input) => print_totals(input.path())
  }
}

fn main() -> u8 {
  // So the claims on these two cover all that the command writes.
  claim never uses files except [files.read, fold, pack]

  command = cli.read<Command>("footfold") catch e { return cli.report(e) }
  run(command) catch e {
    exit_code: u8 = if e is io.Error(_) | BadOutput(_) | LateFailure(_) { 2 } else { 1 }
    return io.report(exit_code, "footfold: {system.unquoted_line("{e}")}")
  }

  0
}
