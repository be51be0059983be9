// `simulate` runs the threads in many orders, switching between them at shared loads and stores.
import ./matrix { Matrix }
import ./samples { FewThreads, Sample, SmallGrain, random_loads, with_pattern }
import ./steps { have_same_bits }

// Returns whether `solve` gives the bits of plain forward substitution for three steps.
fn agrees(
  matrix: Matrix,
  schedule: Schedule,
  solve: fn(Layout, Jobs, [List<F64>]) -> Solved,
) -> Bool {
  layout = Layout(matrix, schedule)
  var unknowns = random_loads(3 * matrix.size()).chunks(matrix.size()).map(step => copy step)
  var loads = copy unknowns
  for step, edit by_slot in loads { layout.put_in_slots(unknowns[step], edit by_slot) }
  var solved = solve(layout, Jobs(matrix, schedule, layout), loads).displacements
  for edit step in solved { layout.put_in_rows(copy step, edit step) }
  for edit step in unknowns { matrix.solve(edit step) }
  have_same_bits(solved, unknowns)
}

fn agrees_with_signals(matrix: Matrix, schedule: Schedule, kept: Waits) -> Bool {
  agrees(
    matrix,
    schedule,
    (layout, jobs, loads) => solve_with_signals(schedule, layout, jobs, kept, loads),
  )
}

fn agrees_with_barriers(matrix: Matrix, schedule: Schedule) -> Bool {
  agrees(
    matrix,
    schedule,
    (layout, jobs, loads) => solve_with_barriers(schedule, layout, jobs, loads),
  )
}

// Three levels of three rows. The last level reads the first too, and those waits are implied.
fn braced() -> Matrix {
  with_pattern([[], [], [], [1], [2], [0], [2, 4], [0, 5], [1, 3]])
}

test "signals and barriers give the single-threaded bits for any matrix" (
  sample: Sample,
  threads: FewThreads,
  grain: SmallGrain,
) {
  matrix = sample.matrix()
  schedule = Schedule(matrix, threads, grain)
  kept = waits.reduce(schedule, waits.direct(matrix, schedule))
  expect agrees_with_signals(matrix, schedule, kept)
  expect agrees_with_barriers(matrix, schedule)
}

test "signals give the single-threaded bits in any order of the threads" {
  matrix = braced()
  schedule = Schedule(matrix, 3, 1)
  direct = waits.direct(matrix, schedule)
  kept = waits.reduce(schedule, direct)
  expect waits.count(direct) == 15 and waits.count(kept) == 12
  expect simulate(only: [], () => agrees_with_signals(matrix, schedule, kept))
}

test "barriers give the single-threaded bits in any order of the threads" {
  matrix = each(braced(), with_pattern([[], [], [], [0, 1, 2], [3], [3], [3]]))
  expect simulate(only: [], () => agrees_with_barriers(matrix, Schedule(matrix, 3, 1)))
}

test "without the waits, the results would differ" {
  matrix = braced()
  schedule = Schedule(matrix, 3, 1)
  expect not agrees_with_signals(matrix, schedule, Waits.filled(schedule.tasks.size, []))
}
