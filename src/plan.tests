import ./matrix { twin }
import ./samples { Dissection, FewThreads, Grid, Sample, SmallGrain, with_pattern }

test "the quickest draft of a wall needs far fewer waits than its levels have" {
  wall = Grid { width: 40, height: 40, odd_members: 0, seed: 1 }.matrix()
  plan = Plan(wall, 4, 8)
  expect plan.division.threads == 4 and waits.count(plan.kept) < plan.division.levels
}

test "both solves have twice the levels, and each row is on its twin's thread" (
  sample: Sample,
  factor: Dissection,
  threads: FewThreads,
  grain: SmallGrain,
) {
  for matrix in [sample.matrix(), factor.matrix()] {
    division = Plan(matrix, threads, grain, :both).division
    expect division.levels == 2 * Levels(matrix).rows.size
    thread_of_row = division.stage_of_row.map(id => division.stages[id].thread)
    for row in 0..matrix.size() {
      expect thread_of_row[row] == thread_of_row[twin(row, matrix.size())]
    }
  }
}

test "no wait separates the solves of rows that don't read another thread's" {
  plan = Plan(with_pattern([[], [], [0], [1]]), 2, 1, :both)
  expect plan.division.threads == 2
  for id, task in plan.grouped.tasks { expect plan.direct[id].size == Int(task.is_closing()) }
}

test "a long chain's backward panels don't keep it all on one thread" {
  matrix = with_pattern(List.filled_by(70, row => List.filled_by(row, earlier => u32(earlier))))
  joined = matrix.joined()
  panels = chains.find(joined, Levels(joined).level_of, :both)
  expect panels.any(panel => panel.first_row >= 70 and panel.rows == chains.most_rows)

  by_panel = List.filled_by(70, row => u8(row / chains.most_rows))
  expect Partition { thread_of_row: by_panel }.joined(panels).thread_of_row[..70] == by_panel
}
