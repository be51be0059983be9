// These tests run the real main on a simulated machine.
import server/scenarios { CommandResult, run_command }

// Rows 3 and 4 each read both of rows 1 and 2.
const frame = """
  %%MatrixMarket matrix coordinate real general
  4 4 8
  1 1 2
  2 2 0.5
  3 1 -1
  3 2 1
  3 3 4
  4 1 1
  4 2 -2
  4 4 1
  """

fn with_tool(scene: fn()) {
  files: [(Str, [u8])] = [("frame", frame), ("quake", "2 1 3 0\n-0 0 1 1\n")]
  scenarios.run(main, autostart: false, files: files, scene)
}

fn refused(exit_code: u8, message: Str) -> CommandResult {
  CommandResult { exit_code, stderr: "fewwaits: {message}\n" }
}

test "prints a line of displacements for each line of loads" with scenarios {
  with_tool(() => {
    expect run_command("frame quake") == CommandResult { stdout: "1 2 0.5 3\n-0 0 0.25 1\n" }
    expect run_command("frame -", input: "2 1 3 0").stdout == "1 2 0.5 3\n"
  })
}

test "prints only the reason when it can't solve" with scenarios {
  with_tool(() => {
    expect run_command("gone quake") == refused(2, "matrix: \"gone\": no such file or folder")
    expect run_command("frame gone") == refused(2, "loads: \"gone\": no such file or folder")
    expect run_command("quake frame")
      == refused(2, "matrix: line 1: expected %%MatrixMarket matrix coordinate real general")
    expect run_command("frame -", input: "1 2 3 4\n1 2\n")
      == refused(2, "loads: line 2: expected 4 loads, but found 2")
    expect run_command("frame -", input: "1 2 3 4\n1 1e308 1 1\n")
      == refused(1, "step 2: the displacement of row 2 overflows")
  })
}
