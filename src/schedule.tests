import ./division { Stage }
import ./samples { with_pattern }

// Two chains of 40 rows, each on its own thread. Each row of the second reads the first.
fn two_chains() -> (Matrix, Division) {
  var reads: List<List<u32>> = [[]], stages = List<Stage>()
  for row in 1..40 { reads.push([u32(row - 1)]) }
  reads.push([0])
  for row in 41..80 { reads.push([u32(row - 40), u32(row - 1)]) }
  for level in 0..=40 {
    if level < 40 { stages.push(Stage { thread: 0, level, rows: [u32(level)] }) }
    if level > 0 {
      stages.push(Stage { thread: 1, level, rows: [u32(39 + level)] })
    }
  }

  (with_pattern(reads), Division { threads: 2, levels: 41, stages })
}

fn task_sizes(grain: Grain) -> List<List<Int>> {
  (matrix, division) = two_chains()
  grouping = group(matrix, division, division.imports(matrix), grain)
  schedule = Schedule(division, grouping.task_of_stage)
  schedule.tasks_by_thread().map(ids => ids.map(id => schedule.tasks[id].stages.size))
}

test "a thread follows another by several levels at a time" {
  sizes = task_sizes(2)
  expect sizes[0] == sizes[1] and 2 < sizes[0].size < 10
}

test "tasks are larger where signals cost more" {
  expect task_sizes(1)[1] == List.filled(40, 1) + [0]
  expect task_sizes(256) == [[40, 0], [40, 0]]
}
