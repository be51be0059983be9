// `simulate` runs the threads in many orders, switching between them at shared loads and stores.
import sim
import system { FakeStdin }
import ./answers { Replay, Unrepeatable }
import ./comparison { describe }
import ./decimals { Printer }
import ./floats { have_same_bits }
import ./jobs { Jobs }
import ./masses { Mass }
import ./matrix { Solves }
import ./methods { Method }
import ./newmark { Shaking }
import ./progress { Problem }
import ./samples {
  Dissection, FewThreads, Grid, Sample, SampleSize, SmallGrain, matrix_of, random_loads,
  with_pattern,
}
import ./schedule { Schedule }
import ./waits { Waits }

// Rounds and spins are as short as they can be, so that a simulation has time for many orders.
fn outcome_of(
  matrix: Matrix,
  plan: Plan,
  text: [u8],
  steps_per_batch: Size = 1,
  request: Request = Request {},
) -> Outcome {
  single = plan.for_single_thread(matrix) else plan
  with Stdin = FakeStdin.new(text) {
    solve_in_batches(
      matrix,
      plan,
      single,
      request,
      io.stdin(),
      steps_per_batch,
      least_batches: 1,
      spins: 1,
    )
  }
}

// Returns the numbers that would be printed.
fn displacements_of(outcome: Outcome, matrix: Matrix, plan: Plan) -> List<F64> {
  var displacements = List<F64>(), replay = Replay()
  single = plan.for_single_thread(matrix) else plan
  for answer in outcome.answers {
    answer.each_step(single, edit replay, step => displacements.extend(step))
  }

  displacements
}

// Returns the displacements.
fn solve_text(
  matrix: Matrix,
  plan: Plan,
  text: [u8],
  steps_per_batch: Size = 1,
  request: Request = Request {},
) -> List<F64> {
  displacements_of(outcome_of(matrix, plan, text, steps_per_batch, request), matrix, plan)
}

// Whether every method gives the bits of plain substitution.
fn agrees(matrix: Matrix, plan: Plan, take numbers: List<F64>, steps_per_batch: Size = 1) -> Bool {
  var printer = Printer()
  for step in 0..numbers.size / matrix.size() {
    printer.add_line(numbers.chunk(step, matrix.size()))
    matrix.solve(edit numbers.chunk(step, matrix.size()))
    if plan.solves is :both {
      matrix.solve_backward(edit numbers.chunk(step, matrix.size()))
    }
  }

  have_same_bits(solve_text(matrix, plan, printer.text(), steps_per_batch), numbers)
}

// Three levels of three rows. The last level reads the first too, and those waits are implied.
fn braced() -> Matrix {
  with_pattern([[], [], [], [1], [2], [0], [2, 4], [0, 5], [1, 3]])
}

// One row that stands on three. `fine` and `huge` are lines of loads for it, and `huge` makes the
// last row overflow.
fn tripod() -> Matrix { with_pattern([[], [], [], [0, 1, 2]]) }

const fine = "1 1 1 1\n"
const huge = "1e308 1e308 1e308 1.7e308\n"

// The equations whose rows are `2` and `coupling 4`.
fn coupled(coupling: F64) -> Matrix { matrix_of(2, [(0, 0, 2.0), (1, 0, coupling), (1, 1, 4.0)]) }

fn on_three_threads(matrix: Matrix) -> Plan { Plan(matrix, 3, 1) }

// --- Every method gives the plain bits ---

test "signals and barriers give the single-threaded bits for any matrix" (
  sample: Sample,
  threads: FewThreads,
  grain: SmallGrain,
  is_batched: Bool,
) {
  matrix = sample.matrix()
  plan = Plan(matrix, threads, grain, each(Solves.all))
  expect agrees(matrix, plan, random_loads(3 * matrix.size()), if is_batched { 2 } else { 1 })
}

test "they give the same bits for factors, whose chains have panels" (
  factor: Dissection,
  threads: FewThreads,
  grain: SmallGrain,
) {
  set_time_limit(120s)
  matrix = factor.matrix()
  loads = random_loads(matrix.size()) + List.filled(matrix.size(), -0.0)
  expect agrees(matrix, Plan(matrix, threads, grain, each(Solves.all)), loads)
}

test "they give the same bits for walls, which have bands" (
  wall: Grid,
  threads: FewThreads,
  grain: SmallGrain,
) {
  set_time_limit(120s)
  matrix = wall.matrix()
  expect agrees(
    matrix,
    Plan(matrix, threads, grain, each(Solves.all)),
    random_loads(2 * matrix.size()),
  )
}

test "tasks of several levels give the same bits in any order of the threads" {
  matrix = Dissection { depth: 1, chain: 18, density: 80, seed: 1 }.matrix()
  plan = Plan(matrix, 3, 2)
  expect plan.grouped.tasks.any(task => task.stages.size > 1) and plan.division.threads == 2
  expect simulate(
    only: [],
    () => agrees(matrix, plan, random_loads(2 * matrix.size()), steps_per_batch: 2),
  )
}

test "signals and barriers give the single-threaded bits in any order of the threads" {
  matrix = each(braced(), with_pattern([[], [], [], [0, 1, 2], [3], [3], [3]]))
  plan = Plan(matrix, 3, 1, each(Solves.all))
  expect simulate(
    only: [],
    () => agrees(matrix, plan, random_loads(4 * matrix.size()), steps_per_batch: 3),
  )
}

test "the loads may end anywhere in a batch or a round" {
  expect agrees(
    braced(),
    on_three_threads(braced()),
    random_loads(9 * each(1..=13)),
    steps_per_batch: 2,
  )
}

// --- Shaking ---

// Whether every method gives the history that the formulas do, as README.md has them.
fn shakes_alike(matrix: Matrix, plan: Plan, record: [F64], steps_per_batch: Size) -> Bool {
  size = matrix.size()
  masses = random_loads(3 * size)
    .chunks(3)
    .map(own => Mass { mass: own[0].abs(), damping: own[1].abs(), share: own[2] })

  r = 2.0 / 0.7
  var u = List.filled(size, 0.0), v = copy u, a = copy u, history = List<F64>(), printer = Printer()
  for g in record {
    printer.add_line([g])
    p = List.filled_by(size, row => r * u[row] + v[row])
    q = List.filled_by(size, row => r * (p[row] + v[row]) + a[row])
    for row, own in masses {
      u[row] = own.mass * (q[row] - own.share * g) + own.damping * p[row]
    }

    matrix.solve(edit u)
    matrix.solve_backward(edit u)
    v = List.filled_by(size, row => r * u[row] - p[row])
    a = List.filled_by(size, row => r * (r * u[row]) - q[row])
    history.extend(u)
  }

  request = Request { shaking: Shaking(0.7, masses) }
  have_same_bits(solve_text(matrix, plan, printer.text(), steps_per_batch, request), history)
}

test "a shaken history has the plain bits for any matrix" (
  sample: Sample,
  factor: Dissection,
  threads: FewThreads,
  grain: SmallGrain,
  is_batched: Bool,
) {
  set_time_limit(120s)
  for matrix in [sample.matrix(), factor.matrix()] {
    plan = Plan(matrix, threads, grain, :both)
    expect shakes_alike(matrix, plan, [0.0] + random_loads(4), if is_batched { 2 } else { 1 })
  }
}

test "a shaken history has the plain bits in any order of the threads" {
  plan = Plan(braced(), 3, 1, :both)
  expect simulate(only: [], () => shakes_alike(braced(), plan, random_loads(4), steps_per_batch: 3))
}

test "the ground's record may end anywhere in a batch" {
  wall = Grid { width: 12, height: 12, odd_members: 0, seed: 1 }.matrix()
  expect shakes_alike(wall, Plan(wall, 2, 2, :both), random_loads(each(1..=7)), steps_per_batch: 3)
}

// --- Wrong results are caught ---

test "without the waits, the results differ, and none are given" {
  plan = on_three_threads(braced())
  expect waits.count(plan.direct) == 15 and waits.count(plan.kept) == 12

  careless = Plan { ..plan, kept: Waits.filled(plan.kept.size, []) }
  expect agrees(braced(), careless, random_loads(27)) fails :differs(:reduced_signals)
}

test "barriers and all signals are compared too" {
  (matrix, plan) = (braced(), on_three_threads(braced()))
  loads = random_loads(27)
  careless = Plan { ..plan, direct: Waits.filled(plan.direct.size, []) }
  expect agrees(matrix, careless, loads) fails :differs(:all_signals)

  unsent = Jobs(Schedule.by_level(plan.division), plan.layout, [])
  expect agrees(
    matrix,
    Plan { ..plan, level_jobs: unsent },
    loads,
    steps_per_batch: 3,
  ) fails :differs(:barriers)
}

test "a shaken history that lacks its waits isn't given" {
  plan = Plan(braced(), 3, 1, :both)
  careless = Plan { ..plan, kept: Waits.filled(plan.kept.size, []) }
  expect shakes_alike(braced(), careless, random_loads(3), steps_per_batch: 1) fails :differs(
    :reduced_signals
  )
}

test "kernels that don't solve the given equations are caught" {
  other = with_pattern([[], [], [], [0], [2], [0], [2, 4], [0, 5], [1, 3]])
  expect agrees(braced(), on_three_threads(other), random_loads(9)) fails :differs(:barriers)
  expect agrees(braced(), Plan(other, 1, 1), random_loads(9)) fails :differs(:single_thread)
}

test "a wrong coefficient is caught at any step, though all the others are at rest" {
  text = "0 0\n".repeat(each(0..=5)) + "2 5\n" + "0 0\n".repeat(each(0, 2))
  steps_per_batch = each(1, 3)
  expect solve_text(coupled(1.0), Plan(coupled(1.0), 1, 1), text, steps_per_batch).has(1.0)
  expect solve_text(coupled(1.0), Plan(coupled(2.0), 1, 1), text, steps_per_batch) fails :differs(
    :single_thread
  )
}

test "a wrong coefficient is caught in the step that stops" {
  (plan, request) = (Plan(coupled(2.0), 1, 1), Request { until: 0.5 })
  expect solve_text(coupled(1.0), plan, "0 0\n2 5\n0 0\n", each(1, 3), request) fails :differs(_)
}

// --- What's kept for printing ---

test "steps whose loads were kept are solved again, in their place among the others" {
  matrix = with_pattern(List.filled_by(40, row => if row < 4 { [] } else { [u32(row - 4)] }))
  loads = List.filled(40, 0.5) + random_loads(40) + List.filled(80, -0.0)
  expect agrees(matrix, Plan(matrix, 3, 1, each(Solves.all)), loads)
}

test "steps that come out differently when they're solved again aren't given" {
  reads = List<List<u32>>.filled(40, [])
  matrix = with_pattern(reads)
  other = with_pattern(reads[..39] + [[u32(0)]])
  found = outcome_of(matrix, Plan(matrix, 1, 1), "0 ".repeat(40) + "\n" + "1 ".repeat(40)).answers
  var replay = Replay(), given = 0
  found[0].each_step(Plan(other, 1, 1), edit replay, _ => { given += 1 })
  expect found[1].each_step(Plan(other, 1, 1), edit replay, _ => {
    given += 1
  }) fails Unrepeatable { first_step: 1 }

  expect given == 1
}

test "the earliest peak wins in any order of the threads, and no step is kept" {
  matrix = with_pattern([[], [], []])
  (plan, request) = (on_three_threads(matrix), Request { watched: [2, 0, 1], wants_peaks: true })
  simulate(only: [], () => {
    outcome = outcome_of(matrix, plan, "3 0 0\n-3 0 3\n3 -6 0\n0 6 -3\n", request: request)
    expect outcome.steps == 4 and outcome.answers.is_empty()
    expect outcome.peaks.map(peak => (peak.row, peak.displacement, peak.step))
      == [(2, 1.0, 1), (0, 1.0, 0), (1, -2.0, 2)]
  })
}

// --- Waits and times ---

test "the threads make just the waits that are planned, at every step" (
  sample: Sample,
  threads: FewThreads,
  grain: SmallGrain,
) {
  matrix = sample.matrix()
  plan = Plan(matrix, threads, grain, each(Solves.all))
  text = ("1 ".repeat(matrix.size()) + "\n").repeat(5)
  efforts = outcome_of(matrix, plan, text, steps_per_batch: 2).efforts
  at_barriers = plan.division.levels * plan.division.threads * (plan.division.threads - 1)
  expect efforts.map(effort => effort.waits)
    == [0, 5 * at_barriers, 5 * waits.count(plan.direct), 5 * waits.count(plan.kept)]
}

// A clock on which time passes only when it's read.
locked type Ticker { time: MonotonicTime = MonotonicTime.distant_past() }

Ticker is Clock {
  forward now, monotonic_micros

  fn monotonic(edit self) -> MonotonicTime {
    @time += 1ms
    @time
  }
}

test "a method's time runs from the first thread's start in every batch, in any order of them" {
  (plan, text) = (on_three_threads(braced()), ("1 ".repeat(9) + "\n").repeat(7))
  simulate(only: [], () => {
    // A batch takes 1 ms for each thread's start.
    with Clock = Ticker {} {
      efforts = outcome_of(braced(), plan, text, steps_per_batch: 2).efforts
      expect efforts.map(effort => effort.time) == [4ms, 12ms, 12ms, 12ms]
    }
  })
}

// --- Stopping at a limit ---

// Compares a run that has a limit with the start of one that has none.
fn check_stop(
  matrix: Matrix,
  plan: Plan,
  text: [u8],
  steps_per_batch: Size,
  request: Request,
  full: [F64],
) {
  limit = request.until else panic("each caller gives one")
  (size, rows) = (matrix.size(), request.wanted_rows(matrix.size()))
  var steps = 0, stop: Stop? = none
  while stop is none and steps * size < full.size {
    for row in reverse rows {
      if not (-limit <= full[steps * size + row] <= limit) { stop = Stop { step: steps, row } }
    }

    steps += 1
  }

  outcome = outcome_of(matrix, plan, text, steps_per_batch, request)
  expect outcome.stop == stop and outcome.steps == steps
  expect outcome.efforts[Int(Method.reduced_signals)].waits == steps * waits.count(plan.kept)
  if request.wants_peaks {
    var expected = peaks.before_any_step(rows)
    for step in 0..steps { peaks.add_step(edit expected, step, full.chunk(step, size)) }
    expect outcome.peaks == expected
  } else {
    expected = full[..steps * size].chunks(size).map(step => rows.map(row => step[row]))
    expect have_same_bits(displacements_of(outcome, matrix, plan), expected.join([]))
  }
}

test "a stopped history is the start of the full one, for any matrix and request" (
  sample: Sample,
  threads: FewThreads,
  grain: SmallGrain,
  wants_peaks: Bool,
  is_watched: Bool,
  is_shaken: Bool,
) {
  set_time_limit(120s)
  (matrix, size) = (sample.matrix(), sample.size)
  plan = Plan(matrix, threads, grain, if is_shaken { :both } else { sim.one_of(Solves.all) })
  var request = Request {}, printer = Printer()
  if is_shaken {
    request.shaking = Shaking(0.7, List.filled(size, Mass { mass: 0.1, damping: 0.1, share: 1.0 }))
  }

  width = if is_shaken { 1 } else { size }
  for step in random_loads(8 * width).chunks(width) { printer.add_line(step) }
  full = solve_text(matrix, plan, printer.text(), steps_per_batch: 8, request: request)

  if is_watched {
    request.watched = if size > 1 { [size - 1, 0] } else { [0] }
  }

  request.wants_peaks = wants_peaks

  // The limit is one step's greatest magnitude, so that step ties with it.
  tied = full.chunk(Sim.below(8), size)
  request.until = request.wanted_rows(size).map(row => tied[row].abs()).max()
  check_stop(matrix, plan, printer.text(), 1 + Sim.below(3), request, full)
}

test "the stop may come anywhere in a batch or a round, even where the loads are kept" {
  matrix = with_pattern(List.filled(40, []))
  plan = Plan(matrix, 3, 1)
  text = List.filled_by(13, step => "{3 * (step + 1)} ".repeat(40) + "\n").join("")
  request = Request { until: F64(each(0..=13)) + 0.5, wants_peaks: each(false, true) }
  check_stop(matrix, plan, text, 2, request, solve_text(matrix, plan, text))
}

test "the first stop wins in any order of the threads, and nothing after it counts" {
  matrix = tripod()
  plan = on_three_threads(matrix)
  kept = "3 0 0 0\n0 0 3 0\n0 -6 9 0\n"
  later = huge + "90 0 0 0\n".repeat(3)
  full = solve_text(matrix, plan, kept)
  request = Request { until: 1.0, wants_peaks: each(false, true) }
  simulate(only: [], () => check_stop(matrix, plan, kept + later, 2, request, full))
}

// --- Overflows and bad lines ---

test "the first overflow is named in any order of the threads, though a later one is found first" {
  matrix = tripod()
  text = fine.repeat(3) + huge.repeat(9)
  simulate(only: [], () => {
    expect solve_text(matrix, on_three_threads(matrix), text, steps_per_batch: 2) fails :overflow(
      3,
      3,
    )
  })
}

test "the first bad line is reported in any order of the threads, even after an overflow" {
  matrix = tripod()
  plan = on_three_threads(matrix)
  simulate(only: [], () => {
    expect solve_text(matrix, plan, fine + huge + huge + huge) fails :overflow(1, 3)
    expect solve_text(matrix, plan, huge + fine + fine + "1 x\n1\n" + fine) fails :bad_loads(
      _,
      "line 4: load 2 isn't a finite number",
    )
  })
}

test "the first bad line is reported in any order of the threads, however long after the stop" {
  matrix = with_pattern([[], [], []])
  (plan, request) = (on_three_threads(matrix), Request { until: 1.0 })
  line = each(2, 4, 8)
  text = "9 9 9\n".repeat(line - 1) + "1 x\n9 9 9\n1\n" + "9 9 9\n".repeat(4)
  simulate(only: [], () => {
    _ = solve_text(matrix, plan, text, request: request) catch Problem(problem) {
      expect problem == :bad_loads(line - 1, "line {line}: load 2 isn't a finite number")
      return
    }

    panic("bad loads were answered")
  })
}

// Returns what went wrong, if anything, and how often the clock was read to time the solves.
fn problem_and_readings(
  matrix: Matrix,
  plan: Plan,
  text: Str,
  steps_per_batch: Size,
  request: Request,
) -> (Text?, Int) {
  with Clock = Ticker {} {
    start = Clock.monotonic()
    var message: Text? = none
    _ = solve_text(matrix, plan, text, steps_per_batch, request) catch Problem(problem) {
      message = describe(problem)
    }

    (message, (Clock.monotonic() - start).ms())
  }
}

type Cause = overflow | stop | bad_line

test "however a history ends, the steps after that cost only their reading" (
  size: SampleSize,
  threads: FewThreads,
  cause: Cause,
  has_limit: Bool,
  is_shaken: Bool,
  is_watched: Bool,
  wants_peaks: Bool,
) {
  set_time_limit(120s)
  matrix = matrix_of(size, List.filled_by(size, row => (u32(row), u32(row), 0.5)))
  plan = Plan(matrix, threads, 1, if is_shaken { :both } else { sim.one_of(Solves.all) })
  var request = Request { wants_peaks }
  if has_limit or cause is :stop { request.until = 1.0 }
  if is_watched { request.watched = [Sim.below(size)] }
  if is_shaken {
    request.shaking = Shaking(0.7, List.filled(size, Mass { mass: 1.0, damping: 0.1, share: 1.0 }))
  }

  width = if is_shaken { 1 } else { size }
  (quiet, before, steps_per_batch) = ("0 ".repeat(width) + "\n", Sim.below(20), 1 + Sim.below(3))
  load = match cause {
    :overflow => "1e308 "
    :stop => "9 "
    :bad_line => "x "
  }

  short = quiet.repeat(before) + load.repeat(width) + "\n"
  long = short + quiet.repeat(40)

  (_, most) = problem_and_readings(matrix, plan, quiet.repeat(before + 1), steps_per_batch, request)
  (problem, readings) = problem_and_readings(matrix, plan, long, steps_per_batch, request)
  expect readings <= most and (problem is none) == (cause is :stop)
  expect problem == problem_and_readings(matrix, plan, short, steps_per_batch, request).0

  bad = if cause is :bad_line { before + 1 } else { before + 42 }
  refusal = problem_and_readings(matrix, plan, long + "x", steps_per_batch, request).0
  expect refusal is some(message) and message.starts_with("loads: line {bad}: ")
}
