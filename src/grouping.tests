import ./imports
import ./levels { Levels }
import ./partition { Partition }
import ./samples { with_pattern }
import ./schedule { Schedule }

// Two chains of 40 rows, each on its own thread. Each row of the second reads the first.
fn two_chains() -> (Matrix, Division) {
  var reads: List<List<u32>> = [[]]
  for row in 1..40 { reads.push([u32(row - 1)]) }
  reads.push([0])
  for row in 41..80 { reads.push([u32(row - 40), u32(row - 1)]) }
  matrix = with_pattern(reads)
  halves = Partition { thread_of_row: List.filled_by(80, row => u8(row / 40)) }
  (matrix, Division(Levels(matrix), [], halves))
}

fn task_sizes(grain: Grain) -> List<List<Int>> {
  (matrix, division) = two_chains()
  grouping = group(matrix, division, imports.find(division, matrix), grain)
  schedule = Schedule(division, grouping.task_of_stage)
  schedule.tasks_by_thread().map(ids => ids.map(id => schedule.tasks[id].stages.size))
}

test "a thread follows another by several levels at a time" {
  sizes = task_sizes(2)
  expect sizes[0] == sizes[1] and 2 < sizes[0].size < 10
}

test "tasks are larger where signals cost more" {
  expect task_sizes(1)[1] == List.filled(40, 1) + [0]
  expect task_sizes(256) == [[40, 0], [40, 0]]
}
