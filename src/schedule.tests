import ./samples { FewThreads, Sample, SmallGrain, with_pattern }

test "each row is in one task, at the first level after all that it reads" (
  sample: Sample,
  threads: FewThreads,
  grain: SmallGrain,
) {
  matrix = sample.matrix()
  schedule = Schedule(matrix, threads, grain)
  var level_of = Map<u32, Int>()
  for task in schedule.tasks {
    expect task.thread < schedule.threads <= threads and task.level <= schedule.levels
    expect task.is_closing() == (task.level == schedule.levels)
    for row in task.rows {
      expect not level_of.has(row)
      after = matrix.reads(row).map(earlier => (level_of.get(earlier) else panic("too early")) + 1)
      expect task.level == (after.max() else 0)
      level_of[row] = task.level
    }
  }

  expect level_of.size == matrix.size()
  expect schedule.tasks.count(task => task.is_closing()) == schedule.threads

  places = schedule.tasks.map(task => (task.level, task.thread))
  expect places.is_sorted() and Set.of(places).size == places.size
}

test "a level is divided by its entries, and not by its rows" {
  matrix = with_pattern([[], [], [], [0, 1, 2], [0], [1]])
  expect divide(matrix, [3, 4, 5], 2, 1) == [[3], [4, 5]]
}

test "a level gets only the threads that it has a grain of work for" {
  matrix = with_pattern([[], [], [], [], [], []])
  expect Schedule(matrix, 256, 1).threads == 6
  expect Schedule(matrix, 4, 1).threads == 4
  expect Schedule(matrix, 4, 3).threads == 2
  expect Schedule(matrix, 4, Int.max_value()).threads == 1
}
