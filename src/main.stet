import cli
import cores
import io
import system
import ./answers { Unrepeatable }
import ./comparison { compare, describe }
import ./market
import ./masses
import ./matrix { Matrix, Solves }
import ./newmark { Shaking }
import ./output
import ./partition { Grain, ThreadCount }
import ./request { Request }
import ./watch

// Solves sparse lower triangular equations for each line of loads, and prints the displacements.
// Standard error gets the waits and times of direct signals, and of a barrier per level.
data Options {
  matrix: cli.File,       // the equations, in Matrix Market's coordinate format
  loads: cli.FileOrDash,  // a line for each time step, with a load for each row, or - for stdin
  threads: ThreadCount?,  // use up to N threads (default: one for each core)
  grain: Grain = 256,     // use a thread for every N entries of the widest level
  both: Bool,             // take MATRIX as a Cholesky factor, and solve forward and then backward
  shake: cli.File?,       // shake MASSES by a ground acceleration on each line of LOADS
  dt: Positive?,          // the length of a step of --shake
  watch: Text?,           // print only these rows, such as 3,1,40
  peaks: Bool,            // print each row's greatest displacement and its step, and not the steps
  until: Positive?,       // stop at the first step in which a watched row's magnitude passes LIMIT
} where (shake is none) == (dt is none), "--shake and --dt need each other"

type Positive = F64 where it.is_finite() and it > 0.0, "has to be finite and above 0"

Options is cli.Cli {
  matrix as "MATRIX",
  loads as "LOADS",
  threads as "-t --threads",
  shake as "--shake MASSES",
  dt as "--dt SECONDS",
  watch as "--watch ROWS",
  until as "--until LIMIT"
}

type Failure = bad_input(Text) | not_solved(Text) | output_lost(Text)

fn run(options: Options) {
  // No building is shaken with a step that its matrix contradicts.
  claim before compare(matrix: given, request: request) {
    request.shaking is none or any market.parse(text) returned parsed {
      identical(parsed, given)
        and any Shaking.new(seconds, _) returned shaking {
          identical(request.shaking, some(shaking))
            and every step in market.stated_steps(text) { step.seconds == seconds }
        }
    }
  }

  matrix = read_matrix(options)
  request = read_request(options, matrix.size())
  loads = io.reader_or_stdin(options.loads.path()) catch e { fail Failure.bad_input("loads: {e}") }
  solves: Solves = if options.both or options.shake is not none { :both } else { :forward }
  threads = options.threads else cores.count()
  solved = compare(matrix, loads, threads, options.grain, solves, request) catch problem {
    message = describe(problem)
    fail if problem is :bad_loads(_, _) {
      Failure.bad_input(message)
    } else {
      Failure.not_solved(message)
    }
  }

  {
    if options.peaks {
      output.print_peaks(solved.peaks)
    } else {
      output.print(solved.single, solved.answers)
    }
  } catch e {
    fail match e {
      io.Error(reason) => Failure.output_lost("the output is incomplete: {reason}")
      Unrepeatable(again) => Failure.not_solved(
        "a bug: step {again.first_step + 1} or a later one changed when it was solved again"
      )
    }
  }

  if Stderr.write(solved.comparison.report() + "\n") is :failed(_) {
    fail Failure.output_lost("the comparison couldn't be written")
  }
}

fn read_matrix(options: Options) -> Matrix {
  (matrix, stated) = {
    text = io.reader(options.matrix.path()).read_all()
    (market.parse(text), market.stated_steps(text))
  } catch e {
    fail Failure.bad_input("matrix: {e}")
  }

  if options.dt is some(seconds)
      and stated.first_where(step => step.seconds != seconds) is some(other) {
    fail Failure.bad_input(
      "--dt is {seconds}, but line {other.line} of the matrix says that its step is {other.written}"
    )
  }

  matrix
}

fn read_request(options: Options, rows: Size) -> Request {
  var request = Request { wants_peaks: options.peaks, until: options.until }
  if options.watch is some(list) {
    request.watched = watch.parse(list, rows) catch e { fail Failure.bad_input("--watch: {e}") }
  }

  if options.shake is some(file) and options.dt is some(seconds) {
    found = masses.read(io.reader(file.path()), rows) catch e {
      fail Failure.bad_input("masses: {e}")
    }

    request.shaking = Shaking(seconds, found)
  }

  request
}

fn main() -> u8 {
  options = cli.read<Options>("fewwaits", reject_repeats: true) catch e { return cli.report(e) }
  run(options) catch failure {
    return match failure {
      :not_solved(message) => report_error(1, message)
      :bad_input(message) => report_error(2, message)
      :output_lost(message) => report_error(3, message)
    }
  }

  0
}

fn report_error(exit_code: u8, message: Str) -> u8 {
  io.report(exit_code, "fewwaits: {system.unquoted_line(message)}")
}
