// Which outputs are replaced, and what's left of them when something fails.
import file_details
import random
import system { FakeDisk, FakeStdout }
import server/scenarios { CommandResult, read_file_bytes, run_command, write_file }
import ./main { bicycle, refusal, trailer, with_model }
import ./samples

// Which outputs may be replaced

test "fold refuses to overwrite its input, or to take a tolerance that allows anything"
    with scenarios {
  with_model(bicycle, () => {
    expect run_command("fold in ./in") == refusal(2, "the output would overwrite the input")
    expect run_command("fold in out --tolerance {each("1", "-1", "nan")}").exit_code == 2
  })
}

const holds_confidential =
  "the output holds confidential processes, so it won't be replaced: are the arguments swapped?"

test "swapped arguments leave the full model alone" with scenarios {
  with_model(bicycle, () => {
    full = read_file_bytes("in")
    expect run_command("fold in out").exit_code == 0
    expect run_command("fold out in") == refusal(2, holds_confidential)
    expect read_file_bytes("in") == full
  })
}

test "a model is replaced exactly when it has no confidential process" (seed: u64) with scenarios {
  sample = samples.random_model(seed, 3)
  earlier = each(sample, samples.with_companies(sample, seed))
  file = model_file.encode(listing.parse(listing.render(earlier) + each("", "title Annual")))
  with_model(trailer, () => {
    write_file("out", file)
    outcome = run_command("fold in out {each("", "--strict", "--blend --strict")}")
    if earlier.processes.any(process => process.is_confidential) {
      expect outcome == refusal(2, holds_confidential)
      expect read_file_bytes("out") == file
    } else {
      expect outcome.exit_code != 2
      expect (read_file_bytes("out") != file) == (outcome.exit_code == 0)
    }
  })
}

test "a model that's damaged, or of a later version, may be a full one, and is left alone" (
  seed: u64,
) with scenarios {
  var rng = random.new(seed), file = model_file.encode(listing.parse(bicycle))
  at = rng.between(9, file.size - 1)
  match each(0..3) {
    0 => file.truncate(at)
    1 => file[at] ^= 1
    else => file[4] = 4
  }

  with_model(bicycle, () => {
    write_file("out", file)
    outcome = run_command("fold in out")
    expect outcome.exit_code == 2 and outcome.stdout == ""
    expect outcome.stderr.starts_with("footfold: the output may hold confidential processes")
    expect read_file_bytes("out") == file
  })
}

test "an output that can be written but not read may be a full model, and is left alone"
    with scenarios {
  with_model(bicycle, () => {
    write_file("out", "earlier")
    scenarios.main_host().edit_disk(disk => {
      with Fs, Disk, FileInfo, FileControl = edit disk { file_details.chmod("out", 0o200) }
    })

    expect run_command("fold in out") == refusal(2, "\"out\": access is denied")
    expect scenarios.read_file("out") == "earlier"
    expect run_command("pack in.txt out") == CommandResult {}
  })
}

test "fold replaces a file that isn't a model, and pack replaces anything" with scenarios {
  with_model(bicycle, () => {
    write_file("out", each("", "SFP", bicycle))
    expect run_command("fold in out").exit_code == 0
    expect run_command("show out").stdout.contains("City bicycle")
    expect run_command("pack in.txt in") == CommandResult {}
  })
}

// Failures and races

test "a fold whose reader goes away saves the model, and ends quietly with 141" with scenarios {
  with_model(bicycle, () => {
    warnings = run_command("fold in expected").stderr
    process = scenarios.start_command("fold in out")
    process.close_output()
    expect process.wait_for_exit(1m) == 141
    expect process.stderr() == warnings
    expect read_file_bytes("out") == read_file_bytes("expected")
  })
}

test "nothing is saved if any warning is lost"
    with Fs, Disk, FileInfo, FileControl = FakeDisk.new() {
  Fs.files["in"] = model_file.encode(listing.parse(bicycle))
  for _ in 0..each(0, 1) { Stderr.write.answer_next(:done) }
  Stderr.write.answer_next(:failed(:full))
  expect fold("in", "out", FoldOptions {}) fails io.Error {
    path: "standard error",
    reason: :full,
    ..,
  }

  expect not Fs.files.has("out")
}

// Says whether the output is no longer the file that the test began with.
fn is_replaced() -> Bool { io.read("out") != "earlier".bytes }

test "no error of fold hides that the output was replaced, or says that it was saved if it wasn't"
    with Fs, Disk, FileInfo, FileControl = FakeDisk.new(), Stdout, Console = FakeStdout.new() {
  io.save("in", model_file.encode(listing.parse(bicycle)))
  io.save("out", "earlier")
  Fs.failing_changes = [each(0..12)]
  Stderr.write.answer_next(each(:done, :failed(:full)))
  Stdout.lost = each(true, false)

  fold("in", "out", FoldOptions { tolerance: each(1e-9, 0.0) }) catch e {
    if "{e}".contains("the reduced model was saved") {
      Disk.restart(0)
      expect is_replaced()
    } else {
      expect not is_replaced() or "{e}".contains("may have been replaced")
      expect Stdout.flush never called
    }

    return
  }

  expect not Stdout.lost
}

test "no error of pack hides that the output was replaced"
    with Fs, Disk, FileInfo, FileControl = FakeDisk.new() {
  io.save("in.txt", bicycle)
  io.save("out", "earlier")
  Fs.failing_changes = [each(0..12)]
  pack("in.txt", "out") catch e {
    expect not is_replaced() or "{e}".contains("may have been replaced")
  }
}

test "whatever fails, the output is the old file or the new one" with scenarios {
  with_model(bicycle, () => {
    write_file("out", "earlier")
    scenarios.check_all_or_nothing("fold in out")
  })
}

test "two commands on the same files act as if one ran after the other" with scenarios {
  (first, second) = each(
    ("fold in out", "fold in out"),
    ("fold in out", "pack in.txt out"),
    ("pack in.txt out", "fold in out"),
    ("fold in out", "show out"),
  )
  with_model(bicycle, () => {
    if each(true, false) { write_file("out", "earlier") }
    scenarios.check_concurrent(first, second)
  })
}
