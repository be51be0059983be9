import ./plan { Plan }
import ./samples { FewThreads, Sample, SmallGrain }

test "each row is in one stage, at the first level after all that it reads" (
  sample: Sample,
  threads: FewThreads,
  grain: SmallGrain,
) {
  matrix = sample.matrix()
  division = Plan(matrix, threads, grain).division
  var level_of = Map<u32, Int>()
  for stage in division.stages {
    expect stage.thread < division.threads <= threads and stage.level < division.levels
    expect not (stage.rows.is_empty() and stage.panels.is_empty())
    for row in stage.rows {
      expect not level_of.has(row)
      after = matrix.reads(row).map(earlier => (level_of.get(earlier) else panic("too early")) + 1)
      expect stage.level == (after.max() else 0)
      level_of[row] = stage.level
    }
  }

  expect level_of.size == matrix.size()

  places = division.stages.map(stage => (stage.level, stage.thread))
  expect places.is_sorted() and Set.of(places).size == places.size
}
