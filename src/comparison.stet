// Solves the same equations in each way, checks that they agree, and compares what they cost.
import unicode
import ./jobs { Jobs }
import ./layout { Layout }
import ./matrix { Matrix }
import ./schedule { Grain, Schedule, ThreadCount }
import ./steps { have_same_bits }
import ./team { Solved }
import ./waits

table Method      | title: Str {
  single_thread   | "single thread"
  barriers        | "barrier per level"
  all_signals     | "all signals"
  reduced_signals | "reduced signals"
}

// A wait is one thread waiting for one other, and `waits` counts them in one step.
data Cost { method: Method, waits: Int, time: Duration }

pub type Comparison {
  pub readonly displacements: List<List<F64>>,
  rows: Size,
  levels: Size,
  threads: Size,
  planning_time: Duration,
  costs: List<Cost>,
}

pub type NotSolved = overflow(step: Int, row: Int) | differs(Method)

pub NotSolved is Shown {
  fn text(self) -> Text {
    match self {
      :overflow(step, row) => "step {step + 1}: the displacement of row {row + 1} overflows"
      :differs(method) => "a bug: the results of \"{method.title}\" differ from a single thread's"
    }
  }
}

pub fn compare(
  matrix: Matrix,
  take loads: List<List<F64>>,
  max_threads: ThreadCount,
  grain: Grain,
) -> Comparison {
  start = Clock.monotonic()
  schedule = Schedule(matrix, max_threads, grain)
  layout = Layout(matrix, schedule)
  jobs = Jobs(matrix, schedule, layout)
  direct = waits.direct(matrix, schedule)
  kept = waits.reduce(schedule, direct)
  planning_time = Clock.monotonic() - start

  var plain = copy loads[0]
  matrix.solve(edit plain)
  for edit step in loads { layout.put_in_slots(copy step, edit step) }
  alone = solve_alone(layout, jobs, loads)
  barriers_time =
    checked_time(:barriers, team.solve_with_barriers(schedule, layout, jobs, loads), alone)
  all_time = checked_time(
    :all_signals,
    team.solve_with_signals(schedule, layout, jobs, direct, loads),
    alone,
  )
  reduced = team.solve_with_signals(schedule, layout, jobs, kept, loads)
  reduced_time = checked_time(:reduced_signals, reduced, alone)

  var displacements = take reduced.displacements
  for edit step in displacements { layout.put_in_rows(copy step, edit step) }

  // The methods share one kernel, which does the same whatever the loads are.
  if not have_same_bits(displacements[..1], [plain]) { fail NotSolved.differs(:reduced_signals) }

  barrier_waits = schedule.levels * schedule.threads * (schedule.threads - 1)
  Comparison {
    displacements,
    rows: matrix.size(),
    levels: schedule.levels,
    threads: schedule.threads,
    planning_time,
    costs: [
      Cost { method: :single_thread, waits: 0, time: alone.time },
      Cost { method: :barriers, waits: barrier_waits, time: barriers_time },
      Cost { method: :all_signals, waits: waits.count(direct), time: all_time },
      Cost { method: :reduced_signals, waits: waits.count(kept), time: reduced_time },
    ],
  }
}

fn solve_alone(layout: Layout, jobs: Jobs, loads: [List<F64>]) -> Solved {
  var displacements = copy loads
  start = Clock.monotonic()
  for step, edit unknowns in displacements { jobs.solve_alone(layout, loads[step], edit unknowns) }
  time = Clock.monotonic() - start

  for step, unknowns in displacements {
    if layout.slot_of_row.find_where(slot => not unknowns[slot].is_finite()) is some(row) {
      fail NotSolved.overflow(step, row)
    }
  }

  Solved { displacements, time }
}

// A method's time counts only if its answer is right.
fn checked_time(method: Method, solved: Solved, alone: Solved) -> Duration {
  if not have_same_bits(solved.displacements, alone.displacements) {
    fail NotSolved.differs(method)
  }

  solved.time
}

pub fn Comparison.report(self) -> Text {
  step_count = @displacements.size
  sizes = [
    @rows.with_noun("row", "rows"),
    @levels.with_noun("level", "levels"),
    step_count.with_noun("step", "steps"),
    @threads.with_noun("thread", "threads"),
  ]

  var lines: List<List<Text>> = [["", "waits/step", "us/step", "total ms"]]
  for cost in @costs {
    lines.push([
      cost.method.title,
      "{cost.waits}",
      (cost.time.float_seconds() * 1.0e6 / F64(step_count)).to_fixed(1),
      milliseconds(cost.time),
    ])
  }

  "{sizes.join(", ")}; planned in {milliseconds(@planning_time)} ms\n"
    + unicode.format_table(lines, [:left, :right, :right, :right])
    + "All results match bit for bit."
}

fn milliseconds(time: Duration) -> Text { (time.float_seconds() * 1000.0).to_fixed(1) }
