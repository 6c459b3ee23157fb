// These tests run the real main on a simulated machine.
import server/scenarios { CommandResult, read_file_bytes, run_command, write_file }

const bicycle: Str = embed "../examples/bicycle.txt"

// Runs a test's commands on a machine where the listing is in.txt, and its model file is `in`.
fn with_model(text: Str, scene: fn()) {
  scenarios.run(main, autostart: false, files: [("in.txt", text)], () => {
    expect run_command("pack in.txt in") == CommandResult {}
    scene()
  })
}

fn refusal(exit_code: u8, message: Str) -> CommandResult {
  CommandResult { exit_code, stderr: "footfold: {message}\n" }
}

test "what show prints packs into the same file" with scenarios {
  with_model(bicycle, () => {
    shown = run_command("show in").stdout
    expect shown.contains("confidential process sup-102 item 'Okafor tires'\n  uses 0.5 kg fuel\n")
    write_file("again.txt", shown)
    expect run_command("pack again.txt again") == CommandResult {}
    expect read_file_bytes("again") == read_file_bytes("in")
  })
}

test "totals prints a table for each product" with scenarios {
  text = """
    unit kg mass 1
    substance CO2 kg
    process a kg Apples
      uses 0.25 kg a
      emits 1 kg CO2
    process b kg Berries
    """
  with_model(text, () => {
    expect run_command("totals in").stdout == """
      Apples (a), per kg
                          total
        CO2 (kg)  1.33333333333
      Berries (b), per kg
        no emissions

      """
  })
}

test "bad input exits with 1, and a bad command or path with 2" with scenarios {
  with_model(bicycle, () => {
    write_file("bad.txt", "substance CO2 kg")
    expect run_command("pack bad.txt out") == refusal(1, "line 1: the unit kg isn't declared")
    expect read_file_bytes("out") is none
    expect run_command("show in.txt") == refusal(1, "this isn't a model file")
    expect run_command("show x") == refusal(2, "\"x\": no such file or folder")
    expect run_command("pack in.txt ./in.txt") == refusal(2, "the output would overwrite the input")
    expect run_command("").exit_code == 2
  })
}

test "a reader that goes away ends the tool with 141" with scenarios {
  with_model(bicycle, () => {
    process = scenarios.start_command("show in")
    process.close_output()
    expect process.wait_for_exit(1m) == 141
  })
}
