// These tests run the real main on a simulated machine.
import server/scenarios { CommandResult, run_command, write_file }

// Only row 2 goes to a second thread. Row 3's wait for it makes row 4's needless.
const frame = """
  %%MatrixMarket matrix coordinate real general
  4 4 8
  1 1 2
  2 2 0.5
  3 1 -1
  3 2 1
  3 3 4
  4 2 -2
  4 3 2
  4 4 1
  """

fn matrix_file(lines: Str) -> Text {
  "%%MatrixMarket matrix coordinate real general\n{lines.replace(", ", "\n")}\n"
}

// One row, with any other lines before and after the line of sizes.
fn spring(before: Str = "", after: Str = "") -> Text {
  matrix_file("{before}\n1 1 1\n{after}\n1 1 4")
}

// Each test has these files. `weak` overflows easily, `mass` is for `spring`, and the last three
// are a building to shake.
fn with_tool(scene: fn()) {
  scenarios.run(main, autostart: false, () => {
    write_file("frame", frame)
    write_file("quake", "2 1 3 0\n-0 0 1 1\n")
    write_file("small", matrix_file("3 3 4, 1 1 2, 2 2 1, 3 1 1, 3 3 4"))
    write_file("weak", matrix_file("2 2 2, 1 1 1, 2 2 1e-200"))
    write_file("spring", spring())
    write_file("mass", "1 2 1\n")
    write_file(
      "factor",
      matrix_file("4 4 8, 1 1 30, 2 2 25, 3 1 -3.1, 3 2 -1.7, 3 3 28, 4 2 2.3, 4 3 -4.9, 4 4 9"),
    )
    write_file(
      "masses",
      "% mass, damping, share\n1.2 0.3 9.81\n0.7 0.2 0\n\n0.35 1.1 9.81\n0 0 0\n",
    )
    write_file("ground", "% the ground\n0\n0.11\n0.27\n-0.13\n-0.31\n0.05\n0.02\n0.1\n")
    scene()
  })
}

fn refused(exit_code: u8, message: Str) -> CommandResult {
  CommandResult { exit_code, stderr: "fewwaits: {message}\n" }
}

// --- Solving and reporting ---

test "prints a line of displacements for each line of loads" with scenarios {
  with_tool(() => {
    result = run_command("frame quake" + each("", " -t 1", " -t 2 --grain 1", " -t 256 --grain 1"))
    expect result.exit_code == 0 and result.stdout == "1 2 0.5 3\n-0 0 0.25 0.5\n"
    expect run_command("frame -", input: "2 1 3 0").stdout == "1 2 0.5 3\n"
  })
}

test "reads untidy files, and prints very large and very small numbers" with scenarios {
  with_tool(() => {
    write_file(
      "untidy",
      "%%MatrixMarket matrix coordinate integer general\r\n% shuffled\r\n3 3 3\r\n"
        + "3 3 -1\r\n\r\n1\t1\t1\r\n% between\r\n2 2 2",
    )

    write_file("loads", "\u{feff}1e21 2e20 0\r\n% small\r\n\r\n1e-7 2e-6 -5e-324")
    result = run_command("untidy loads")
    expect result.exit_code == 0
    expect result.stdout == "1e+21 100000000000000000000 -0\n1e-7 0.000001 5e-324\n"
  })
}

test "--both solves forward and then backward, and counts the levels of both" with scenarios {
  factor = matrix_file(
    "4 4 9, 1 1 3, 2 1 0.1, 2 2 2, 3 1 -0.7, 3 3 1.5, 4 1 0.3, 4 2 -1.1, 4 3 0.9, 4 4 1.25"
  )

  with_tool(() => {
    write_file("uneven", factor)
    result = run_command(
      "--both uneven -" + each("", " --threads 2 --grain 1"),
      input: "1 2 3 4\n0.5 -1 0.25 7\n-0 0 0 0\n",
    )

    expect result.exit_code == 0 and result.stderr.starts_with("4 rows, 6 levels, 3 steps, ")
    expect result.stdout == """
      -0.07285802469135803 1.5623333333333334 0.26903703703703696 1.9466666666666665
      -0.9181919753086417 1.9179666666666668 -2.2066370370370367 3.949333333333333
      0 0 0 0

      """
  })
}

test "compares the waits on standard error" with scenarios {
  with_tool(() => {
    lines = run_command("frame quake --threads 2 --grain 1").stderr.lines().map(line => copy line)
    expect lines.size == 7 and lines[0].starts_with("4 rows, 3 levels, 2 steps, 2 threads; ")

    // The times that follow depend on how the simulated threads take turns.
    expect lines[2].starts_with("single thread               0 ")
    expect lines[3].starts_with("barrier per level           6 ")
    expect lines[4].starts_with("all signals                 4 ")
    expect lines[5].starts_with("reduced signals             2 ")
  })
}

test "three threads share three levels of three rows, with 12 reduced signals" with scenarios {
  braced = matrix_file(
    "9 9 18, 1 1 2, 2 2 4, 3 3 5, 4 2 1, 4 4 2, 5 3 -1, 5 5 4, 6 1 3, 6 6 8, "
      + "7 3 1, 7 5 2, 7 7 2, 8 1 -2, 8 6 1, 8 8 4, 9 2 2, 9 4 -1, 9 9 1"
  )

  with_tool(() => {
    write_file("braced", braced)
    result = run_command(
      "--threads 3 --grain 1 braced -",
      input: "2 8 15 4 5 11 9 3 6\n1 -2 0 0.5 3 -4 7 1 0.25\n",
    )

    expect result.exit_code == 0 and result.stderr.contains("reduced signals            12 ")
    expect result.stdout == "1 2 3 1 2 1 1 1 3\n0.5 -0.5 0 0.5 0.75 -0.6875 2.75 0.671875 1.75\n"
  })
}

// --- Bad options and files ---

test "refuses options that are out of range" with scenarios {
  with_tool(() => {
    result = run_command("frame quake " + each("-t 0", "-t 257", "--grain 0"))
    expect result.exit_code == 2 and result.stdout == ""
  })
}

test "an option that takes a value can't be given twice, even with the same one" with scenarios {
  with_tool(() => {
    command = "--threads 2 --grain 1 --shake masses --dt 0.1 --watch 2 --until 3 factor ground"
    expect run_command(command).exit_code == 0
    for (again, name) in [
      ("--threads 2", "--threads"),
      ("-t 2", "--threads"),
      ("--grain=9", "--grain"),
      ("--shake masses", "--shake"),
      ("--dt 0.1", "--dt"),
      ("--watch 1", "--watch"),
      ("--until 99", "--until"),
    ] {
      refusal = refused(2, "{name} was given twice (see --help)")
      expect run_command("{again} {command}") == refusal
      expect run_command("{command} {again}") == refusal
    }
  })
}

test "a flag may be given twice, since it has no value to lose" with scenarios {
  with_tool(() => {
    result = run_command("frame quake --both --peaks --both --peaks --watch 4")
    expect result.exit_code == 0 and result.stdout == "4 3 1\n"
  })
}

test "prints only the reason when a file is missing or wrong" with scenarios {
  with_tool(() => {
    expect run_command("gone quake") == refused(2, "matrix: \"gone\": no such file or folder")
    expect run_command("frame gone") == refused(2, "loads: \"gone\": no such file or folder")
    expect run_command("frame .").exit_code == 2
    expect run_command("quake frame")
      == refused(2, "matrix: line 1: expected %%MatrixMarket matrix coordinate real general")
    expect run_command("frame -", input: "1 2 3 4\n1 2\n")
      == refused(2, "loads: line 2: expected 4 loads, but found 2")
    expect run_command("frame -", input: "% nothing\n") == refused(2, "loads: there are no loads")
  })
}

test "an entry that's given twice is refused" with scenarios {
  with_tool(() => {
    write_file("twice", matrix_file("2 2 4, 2 1 1, 1 1 2, 2 2 4, 2 1 1"))
    expect run_command("twice -", input: "2 5\n")
      == refused(2, "matrix: row 2, column 1 is given twice")
  })
}

// --- Watching and peaks ---

test "--watch prints only its rows, in its order" with scenarios {
  with_tool(() => {
    threads = each("", " -t 2 --grain 1")
    expect run_command("frame quake --watch 4,1,3" + threads).stdout == "3 1 0.5\n0.5 -0 0.25\n"
    expect run_command("frame quake --watch 4 --both" + threads).stdout == "3\n0.5\n"
  })
}

test "--watch refuses a row outside the matrix, a repeat and an empty item" with scenarios {
  with_tool(() => {
    expect run_command("frame quake --watch 1," + each("5", "0", "", ",2"))
      == refused(2, "--watch: item 2 isn't a row from 1 to 4")
    expect run_command("frame quake --watch=")
      == refused(2, "--watch: item 1 isn't a row from 1 to 4")
    expect run_command("frame quake --watch 2,1,2") == refused(2, "--watch: row 2 is given twice")
  })
}

test "--peaks prints each row's earliest peak, with its sign" with scenarios {
  with_tool(() => {
    command = "--peaks small -" + each("", " -t 2 --grain 1")
    input = "2 -0 5\n-6 0 5\n6 0 -9\n"
    expect run_command(command + " --watch 3,1,2", input: input).stdout
      == "3 -3 3\n1 -3 2\n2 -0 1\n"

    result = run_command(command, input: input)
    expect result.stdout == "1 -3 2\n2 -0 1\n3 -3 3\n" and result.stderr.contains(" 3 steps, ")
    expect run_command(command, input: "% nothing") == refused(2, "loads: there are no loads")
  })
}

// --- Shaking ---

test "--shake steps one mass through time" with scenarios {
  with_tool(() => {
    result = run_command("--shake mass --dt 1 spring -", input: "16\n0\n0\n0\n")
    expect result.exit_code == 0 and result.stdout == "-1\n-1.5\n0.25\n0.625\n"
    expect result.stderr.starts_with("1 row, 2 levels, 4 steps, 1 thread; ")
  })
}

test "a shaken building's rows can be watched, and their peaks found" with scenarios {
  with_tool(() => {
    command = "--shake masses --dt 0.1 factor ground" + each("", " --threads 3 --grain 1")
    expect run_command(command + " --watch 3,1,4").stdout == """
      0 0 0
      -0.0008458037593537416 -0.0015261997217998866 -0.0011050783333333334
      -0.003428963524068012 -0.007162168300284117 -0.004523719366135454
      -0.002174050199417888 -0.007366904995912902 -0.0030131425969704803
      0.005172776315067735 0.009641083604070047 0.0067060919023299685
      0.005402984839659188 0.01924140220916994 0.007501080875817172
      -0.0022631706241412323 -0.0027879873770788825 -0.0026707258685067367
      -0.005043052068349555 -0.0223094838709731 -0.007169494994172203

      """

    expect run_command(command + " --both --peaks").stdout == """
      1 -0.0223094838709731 8
      2 0.0013768733998676206 8
      3 0.005402984839659188 6
      4 0.007501080875817172 6

      """
  })
}

test "--shake and --dt need each other, and a step that's finite and above 0" with scenarios {
  with_tool(() => {
    options = each("--shake masses", "--dt 0.1", "--both --dt 0.1")
    result = run_command("factor ground " + options)
    expect result.exit_code == 2 and result.stdout == "" and result.stderr.contains("each other")

    for seconds in ["0", "-0", "-1", "inf", "nan", "1e999", "1e-999", "1s", ""] {
      refusal = run_command("factor ground --shake masses --dt={seconds}")
      expect refusal.exit_code == 2 and refusal.stdout == "" and refusal.stderr.contains("--dt")
    }
  })
}

test "bad masses and records are refused by their line" with scenarios {
  with_tool(() => {
    write_file("negative", "1 0 1\n-1 0 1\n1 0 1\n1 0 1\n")
    expect run_command("--shake negative --dt 0.1 factor ground")
      == refused(2, "masses: line 2: a mass or a damping can't be negative")
    expect run_command("--shake gone --dt 0.1 factor ground")
      == refused(2, "masses: \"gone\": no such file or folder")

    command = "--shake masses --dt 0.1 factor -"
    expect run_command(command, input: each("0.1 3\n0.2 4\n", "1 1 1 1", "nan"))
      == refused(2, "loads: line 1: expected one finite number, the ground's acceleration")
    expect run_command(command, input: "% still") == refused(2, "loads: there are no loads")
  })
}

test "there can't be more masses than rows" with scenarios {
  with_tool(() => {
    write_file("two", "1 2 1\n% one more\n1 2 1\n")
    expect run_command("--shake two --dt 1 spring -", input: "16\n")
      == refused(2, "masses: line 3: there are more lines of masses than rows")
  })
}

// --- A step that the matrix states ---

// Shakes the spring, with these lines before and after its matrix's line of sizes.
fn shake_spring(seconds: Str, before: Str, after: Str = "") -> CommandResult {
  write_file("spring", spring(before, after))
  run_command("--shake mass --dt {seconds} spring -", input: "16\n0\n0\n0\n")
}

fn contradicted(seconds: Str, line: Int, stated: Str) -> CommandResult {
  refused(2, "--dt is {seconds}, but line {line} of the matrix says that its step is {stated}")
}

test "--shake refuses a step that the matrix contradicts" with scenarios {
  with_tool(() => {
    expect shake_spring("1.01", "% one mass, %dt 1") == contradicted("1.01", 3, "1")

    result = shake_spring("1", "% dt 2 was too coarse, % dt 1.0e0, % dt unknown")
    expect result.exit_code == 0 and result.stdout == "-1\n-1.5\n0.25\n0.625\n"
  })
}

// Lines that may come before the sizes, and whether each allows a step of 0.5.
table Remark   | text: Str                 | allows_it: Bool = true {
  plain        | "% dt 0.5"
  tight        | "%dt .50"
  spaced       | " \t%\tdt  +5e-1 \r"
  next_float   | "% dt 0.5000000000000001" | false
  negative     | "%dt\t-0.5\r"             | false
  zero         | "  % dt 0"                | false
  huge         | "% dt 1e999"              | false
  blank        | ""
  bare         | "%"
  no_number    | "% dt"
  not_a_number | "% dt nan"
  with_unit    | "% dt 2s"
  word_after   | "% dt 2 s"
  word_before  | "% old dt 2"
  two_signs    | "%% dt 2"
  capitals     | "% DT 2"
  joined       | "% dt2"
}

type Remarks = List<Remark> where it.size <= 4

test "a building is shaken just when every stated step is --dt" (before: Remarks, after: Remark)
    with scenarios {
  with_tool(() => {
    lines = before.map(remark => remark.text).join("\n")
    result = shake_spring("5e-1", lines, after.text)
    if before.find_where(remark => not remark.allows_it) is some(at) {
      number = before[at].text.words().last() else panic("it states one")
      expect result == contradicted("0.5", at + 2, number)
    } else {
      expect result.exit_code == 0 and result.stdout == shake_spring("0.5", "").stdout
    }
  })
}

test "a tiny step is solved, and a comment after the sizes states none" with scenarios {
  with_tool(() => {
    write_file("soft", matrix_file("1 1 1, % dt 3, 1 1 2"))
    write_file("undamped", "1 -0 1\n")
    result = run_command("--shake undamped --dt 1e-200 soft -", input: "0\n1\n")
    expect result.exit_code == 0 and result.stdout == "0\n-0.25\n"
  })
}

test "a stated step means nothing without --shake" with scenarios {
  with_tool(() => {
    write_file("spring", spring(before: "% dt 1, % dt 2"))
    result = run_command("--both spring -", input: "8\n")
    expect result.exit_code == 0 and result.stdout == "0.5\n"
  })
}

// --- Stopping at a limit ---

fn expect_stop(result: CommandResult, step: Int, row: Int, stdout: Str) {
  expect result.exit_code == 0 and result.stdout == stdout
  expect result.stderr.starts_with("Stopped at step {step}: row {row} passed the limit.\n")
  expect result.stderr.contains(", {step.with_noun("step", "steps")}, ")
}

test "--until stops at the first step that passes the limit, even the last" with scenarios {
  with_tool(() => {
    command = "small -" + each("", " --threads 2 --grain 1")
    result = run_command(command + " --until 3", input: "2 1 5\n6 -3 7\n2 -3.5 21\n20 0 0\n")
    expect_stop(result, 3, 2, "1 1 1\n3 -3 1\n1 -3.5 5\n")

    at_the_end = run_command(command + " --until 1 --both", input: "2 1 5\n8 0 4\n")
    expect_stop(at_the_end, 2, 1, "0.375 1 0.25\n2 0 0\n")
  })
}

test "--until counts only the watched rows, and names the first in their order" with scenarios {
  with_tool(() => {
    command = "--until 3 --watch 3,1 small -" + each("", " --threads 2 --grain 1")
    expect_stop(run_command(command, input: "2 50 5\n-10 0 11\n2 1 5\n"), 2, 3, "1 1\n4 -5\n")
  })
}

test "a limit that's never passed changes nothing" with scenarios {
  with_tool(() => {
    result = run_command("--until 3 --peaks small -", input: "2 -0 5\n-6 0 5\n6 0 -9\n")
    expect result.exit_code == 0 and result.stdout == "1 -3 2\n2 -0 1\n3 -3 3\n"
    expect result.stderr.starts_with("3 rows, 2 levels, 3 steps, ")
  })
}

test "a shaken history stops, and its peaks are those of the steps so far" with scenarios {
  with_tool(() => {
    command = "--shake masses --dt 0.1 factor ground" + each("", " --threads 3 --grain 1")
    peaks = run_command(command + " --until 0.005 --watch 3,4 --peaks")
    expect_stop(peaks, 5, 3, "3 0.005172776315067735 5\n4 0.0067060919023299685 5\n")

    steps = run_command(command + " --until 0.007 --watch 1")
    expect_stop(steps, 3, 1, "0\n-0.0015261997217998866\n-0.007162168300284117\n")
  })
}

// Returns a line with a number for each of the eight rows of each floor.
fn by_floor(numbers: Str) -> Text {
  numbers.words().map(number => "{number} ".repeat(8)).join("").trim() + "\n"
}

test "--until cuts short the loads that are kept for printing, with both solves" with scenarios {
  var lines = "24 24 40"
  for row in 1..=24 {
    lines.add(", {row} {row} 2")
    if row > 8 { lines.add(", {row} {row - 8} -1") }
  }

  loads = ["1 1 1", "-2 -2 -2", "8 8 8", "1 1 1"].map(by_floor).join("")
  kept = ["0.546875 0.59375 0.4375", "-1.09375 -1.1875 -0.875", "4.375 4.75 3.5"].map(by_floor)
  with_tool(() => {
    write_file("floors", matrix_file(lines))
    result = run_command("--both --until 4.5 --threads 2 --grain 1 floors -", input: loads)
    expect_stop(result, 3, 9, kept.join(""))
  })
}

test "--until needs a limit that's finite and above 0" with scenarios {
  with_tool(() => {
    for limit in ["0", "-0", "-1", "inf", "nan", "1e999", "1e-999", "1m", ""] {
      refusal = run_command("frame quake --until {limit}")
      expect refusal.exit_code == 2 and refusal.stdout == "" and refusal.stderr.contains("--until")
    }
  })
}

test "a bad line after the stop leaves no peaks" with scenarios {
  with_tool(() => {
    expect run_command("--until 3 --peaks weak -", input: "5 0\n% later\n1 0\n1\n")
      == refused(2, "loads: line 4: expected 2 loads, but found 1")
  })
}

// --- Overflows, and what outranks them ---

test "an overflow is reported by its step and its row" with scenarios {
  with_tool(() => {
    expect run_command("frame -", input: "1 2 3 4\n1 1e308 1 1\n")
      == refused(1, "step 2: the displacement of row 2 overflows")
  })
}

test "an overflow in a row that isn't watched is reported" with scenarios {
  with_tool(() => {
    command = "--both weak - " + each("--watch 1", "--watch 1 --peaks", "--peaks")
    expect run_command(command, input: "1 0\n1 1\n1 1\n")
      == refused(1, "step 2: the displacement of row 2 overflows")
    expect run_command(command, input: "1 0\n1 1\n1\n")
      == refused(2, "loads: line 3: expected 2 loads, but found 1")
  })
}

test "a history that overflows names its first such step, unless a line is bad" with scenarios {
  with_tool(() => {
    command = "--shake masses --dt 0.1 factor -" + each("", " --watch 2", " --peaks -t 2 --grain 1")
    record = "0\n% a jolt\n1e308\n" + "0\n".repeat(200)
    expect run_command(command, input: record)
      == refused(1, "step 2: the displacement of row 1 overflows")
    expect run_command(command, input: record + "x")
      == refused(2, "loads: line 204: expected one finite number, the ground's acceleration")

    // Here r overflows.
    expect run_command("--shake masses --dt 1e-320 factor ground")
      == refused(1, "step 1: the displacement of row 1 overflows")
  })
}

test "an overflow counts up to the step that stops, and a bad line anywhere" with scenarios {
  with_tool(() => {
    command = "--until 1.5 weak -"
    expect_stop(run_command(command, input: "1 0\n2 0\n1 1e200\n"), 2, 1, "1 0\n2 0\n")
    for input in ["1 1e200\n2 0\n", "2 1e200\n"] {
      expect run_command(command + each("", " --watch 1"), input: input)
        == refused(1, "step 1: the displacement of row 2 overflows")
    }

    expect run_command(command, input: "2 0\n1\n")
      == refused(2, "loads: line 2: expected 2 loads, but found 1")
  })
}

test "an overflow in the step that stops is reported, though its row isn't watched" with scenarios {
  with_tool(() => {
    expect run_command("--until 3 --watch 1 weak -", input: "1 0\n5 1e200\n")
      == refused(1, "step 2: the displacement of row 2 overflows")
  })
}

test "an overflow outranks a later stop, and a later bad line outranks it" with scenarios {
  with_tool(() => {
    command = "--until 3 --watch 1 --threads 2 --grain 1 weak -"
    expect run_command(command, input: "1 0\n2 1e200\n5 0\n1 1e200\n")
      == refused(1, "step 2: the displacement of row 2 overflows")

    write_file("mass", "1 2 4\n")
    expect run_command("--shake mass --dt 1 --peaks spring -", input: "4\n1e308\n0\n0\nx\n")
      == refused(2, "loads: line 5: expected one finite number, the ground's acceleration")
  })
}
