import ./samples { FewThreads, Sample, SmallGrain, with_pattern }

test "each row is in one stage, at the first level after all that it reads" (
  sample: Sample,
  threads: FewThreads,
  grain: SmallGrain,
) {
  matrix = sample.matrix()
  division = Division(matrix, threads, grain)
  var level_of = Map<u32, Int>()
  for stage in division.stages {
    expect stage.thread < division.threads <= threads and stage.level < division.levels
    expect not stage.rows.is_empty()
    for row in stage.rows {
      expect not level_of.has(row)
      after = matrix.reads(row).map(earlier => (level_of.get(earlier) else panic("too early")) + 1)
      expect stage.level == (after.max() else 0)
      level_of[row] = stage.level
    }
  }

  expect level_of.size == matrix.size()

  places = division.stages.map(stage => (stage.level, stage.thread))
  expect places.is_sorted() and Set.of(places).size == places.size
}

test "a level is divided by its entries, and not by its rows" {
  matrix = with_pattern([[], [], [], [0, 1, 2], [0], [1]])
  expect divide(matrix, [3, 4, 5], 2, 1) == [[3], [4, 5]]
}

test "a level gets only the threads that it has a grain of work for" {
  matrix = with_pattern([[], [], [], [], [], []])
  expect Division(matrix, 256, 1).threads == 6
  expect Division(matrix, 4, 1).threads == 4
  expect Division(matrix, 4, 3).threads == 2
  expect Division(matrix, 4, Int.max_value()).threads == 1
}
