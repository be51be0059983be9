// Solves the same equations in each way, checks that they agree, and compares what they cost.
import io
import unicode
import ./answers { Answer }
import ./limit { Stop }
import ./matrix { Matrix, Solves }
import ./methods { Method }
import ./partition { Grain, ThreadCount }
import ./peaks { Peak }
import ./plan { Plan }
import ./progress { Problem }
import ./request { Request }
import ./rounds

// A wait is one thread waiting for one other, and `waits` counts those that the threads made in a
// step.
data Cost { method: Method, waits: Int, time: Duration }

pub type Comparison {
  rows: Size,
  levels: Size,
  steps: Size,
  stop: Stop? = none,
  threads: Size,
  planning_time: Duration,
  costs: List<Cost>,
}

// `single` is the plan for one thread.
pub data Solved { single: Plan, answers: List<Answer>, peaks: List<Peak>, comparison: Comparison }

pub fn describe(problem: Problem) -> Text {
  match problem {
    :bad_loads(_, message) => "loads: {message}"
    :overflow(step, row) => "step {step + 1}: the displacement of row {row + 1} overflows"
    :differs(method) =>
      "a bug: the results of \"{method.title}\" differ from those of plain substitution"
  }
}

// Fails with a Problem. So a method's time counts only if its answers are right.
pub fn compare(
  matrix: Matrix,
  take loads: io.Reader,
  max_threads: ThreadCount,
  grain: Grain,
  solves: Solves,
  request: Request,
) -> Solved {
  start = Clock.monotonic()
  plan = Plan(matrix, max_threads, grain, solves)
  planning_time = Clock.monotonic() - start

  single = plan.for_single_thread(matrix)
  outcome = rounds.solve(matrix, plan, if single is some(own) { own } else { plan }, request, loads)
  steps = outcome.steps
  costs = Method.all.map(method => {
    effort = outcome.efforts[Int(method)]
    Cost { method, waits: effort.waits / steps, time: effort.time }
  })

  comparison = Comparison {
    rows: matrix.size(),
    levels: plan.division.levels,
    steps,
    stop: outcome.stop,
    threads: plan.division.threads,
    planning_time,
    costs,
  }

  Solved {
    single: single else plan,
    answers: take outcome.answers,
    peaks: take outcome.peaks,
    comparison,
  }
}

pub fn Comparison.report(self) -> Text {
  sizes = [
    @rows.with_noun("row", "rows"),
    @levels.with_noun("level", "levels"),
    @steps.with_noun("step", "steps"),
    @threads.with_noun("thread", "threads"),
  ]

  var lines: List<List<Text>> = [["", "waits/step", "us/step", "total ms"]]
  for cost in @costs {
    lines.push([
      cost.method.title,
      "{cost.waits}",
      (cost.time.float_seconds() * 1.0e6 / F64(@steps)).to_fixed(1),
      milliseconds(cost.time),
    ])
  }

  notice = if @stop is some(stop) {
    "Stopped at step {stop.step + 1}: row {stop.row + 1} passed the limit.\n"
  } else {
    ""
  }

  notice
    + "{sizes.join(", ")}; planned in {milliseconds(@planning_time)} ms\n"
    + unicode.format_table(lines, [:left, :right, :right, :right])
    + "All results match bit for bit."
}

fn milliseconds(time: Duration) -> Text { (time.float_seconds() * 1000.0).to_fixed(1) }
