import cli
import io
import system
import ./market
import ./matrix { Matrix }
import ./steps { LoadParser }

// Solves sparse lower triangular equations for each line of loads, and prints the displacements.
data Options {
  matrix: cli.File,       // the equations, in Matrix Market's coordinate format
  loads: cli.FileOrDash,  // a line for each time step, with a load for each row, or - for stdin
}

Options is cli.Cli { matrix as "MATRIX", loads as "LOADS" }

type Failure = bad_input(Text) | not_solved(Text) | output_lost(Text)

fn read_loads(file: cli.FileOrDash, rows: Size) -> List<List<F64>> {
  var parser = LoadParser(rows)
  io.reader_or_stdin(file.path()).each_line(line => parser.add_line(line))
  parser.finish()
}

fn solve(matrix: Matrix, take unknowns: List<List<F64>>) -> List<List<F64>> {
  for at, edit step in unknowns {
    matrix.solve(edit step)
    if step.find_where(unknown => not unknown.is_finite()) is some(row) {
      fail Failure.not_solved("step {at + 1}: the displacement of row {row + 1} overflows")
    }
  }

  unknowns
}

fn print_displacements(displacements: [List<F64>]) {
  io.with_stdout(add => {
    for step in displacements { add(steps.format_step(step)) }
  })
}

fn run(options: Options) {
  matrix = market.parse(io.reader(options.matrix.path()).read_all()) catch e {
    fail Failure.bad_input("matrix: {e}")
  }

  loads = read_loads(options.loads, matrix.size()) catch e { fail Failure.bad_input("loads: {e}") }
  displacements = solve(matrix, loads)
  print_displacements(displacements) catch e {
    fail Failure.output_lost("the output is incomplete: {e}")
  }
}

fn main() -> u8 {
  options = cli.read<Options>("fewwaits") catch e { return cli.report(e) }
  run(options) catch failure {
    return match failure {
      :not_solved(message) => report_error(1, message)
      :bad_input(message) => report_error(2, message)
      :output_lost(message) => report_error(3, message)
    }
  }

  0
}

fn report_error(exit_code: u8, message: Str) -> u8 {
  io.report(exit_code, "fewwaits: {system.unquoted_line(message)}")
}
