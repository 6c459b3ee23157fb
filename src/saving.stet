// Says which outputs may be replaced, and saves to them. It's a part of main, since no other module
// may use files.
part of main

import file_changes { Snapshot }

// An output of this size isn't read to its end unless it's a model, since it could fill memory.
const large_file_bytes = 1 << 20

table BadOutput | message: Str {
  is_input      | "the output would overwrite the input"
  is_printed    | "the output can't be standard output or standard error"
  is_full       | "the output holds confidential processes, so it won't be replaced: are the arguments swapped?"
  may_be_full   | "the output may hold confidential processes, but is damaged or of a later version: remove it first"
}

BadOutput is Shown {
  fn text(self) -> Text { @message }
}

// A user takes an error to mean that the output is as it was, so these say otherwise.
type LateFailure = comparison_lost(io.Error) | save_in_doubt(io.Error)

LateFailure is Shown {
  fn text(self) -> Text {
    match self {
      :comparison_lost(cause) =>
        "the reduced model was saved, but the comparison couldn't be printed: {cause}"
      :save_in_doubt(cause) => "{cause}, and the file may have been replaced"
    }
  }
}

fn check_not_input(input: Path, output: Path) {
  if io.is_same_file(input, output) { fail BadOutput.is_input }
}

// Makes every check on a fold's output, before the fold begins.
fn check_fold_output(input: Path, output: Path) {
  check_not_input(input, output)
  if is_printed_to(output) { fail BadOutput.is_printed }

  // `save_reduced` looks again. Looking now tells someone who swapped the arguments at once, and
  // not after a long fold and its warnings, or never if that fold is refused for another reason.
  _ = snapshot_unless_full(output)
}

// Whether what's printed goes to this file or pipe too. A device such as /dev/null keeps nothing.
fn is_printed_to(path: Path) -> Bool {
  io.stat(path)?.kind != :char_device
    and (io.is_same_file(path, "/dev/stdout") or io.is_same_file(path, "/dev/stderr"))
}

// Fails if the output may be a full model. Otherwise it returns what the output holds, or none for
// a device, a folder or a large file of another kind.
fn snapshot_unless_full(path: Path) -> Snapshot? {
  claim if succeeds and result is some(earlier) and earlier.bytes is some(file) {
    not model_file.has_header(file)
      or every process in model_file.decode(file).processes { not process.is_confidential }
  }

  if io.stat(path) is some(stat) and (stat.kind != :file or is_large_and_no_model(path)) {
    return none
  }

  earlier = file_changes.snapshot(path)
  if earlier.bytes is some(file) and model_file.has_header(file) {
    found = model_file.decode(file) catch _ { fail BadOutput.may_be_full }
    if found.processes.any(process => process.is_confidential) { fail BadOutput.is_full }
  }

  earlier
}

fn is_large_and_no_model(path: Path) -> Bool {
  io.open(path).read_exact(0, large_file_bytes) is some(start) and not model_file.has_header(start)
}

// Another command may save a full model there at any time, so this only replaces what it checked.
fn save_reduced(path: Path, bytes: [u8]) {
  claim before Snapshot.replace_if_unchanged(earlier, to, saved, _) {
    to == path
      and saved == bytes
      and last snapshot_unless_full(path) returned checked
      and identical(checked, some(earlier))
  }

  claim before io.save(to, saved, _) {
    to == path and saved == bytes and snapshot_unless_full(path) returned _
  }

  claim succeeds == (Snapshot.replace_if_unchanged returned _ or io.save returned _)
  claim never uses files except [files.read, Snapshot.replace_if_unchanged, io.save]

  while snapshot_unless_full(path) is some(earlier) {
    earlier.replace_if_unchanged(path, bytes) catch cause {
      if cause.reason is :changed { continue }

      // A name such as /dev/fd/3 can only be written directly.
      if cause.reason is :invalid { break }
      fail_to_save(cause)
    }

    return
  }

  io.save(path, bytes) catch cause { fail_to_save(cause) }
}

fn save_packed(path: Path, bytes: [u8]) {
  io.save(path, bytes) catch cause {
    if cause.reason is not :busy { fail_to_save(cause) }

    // A fold is replacing the same file, and an update waits its turn.
    io.update(path, _ => copy bytes) catch later { fail_to_save(later) }
  }
}

// A failing disk may report its error after the new file has taken the old one's place.
fn fail_to_save(cause: io.Error) -> never {
  if cause.reason is :other { fail LateFailure.save_in_doubt(cause) }
  fail cause
}
