import ./levels { Levels }
import ./plan { Plan }
import ./samples { Dissection, FewThreads, SmallGrain }

test "a long chain is cut into panels, and leaves each row the columns within its own" {
  matrix = Dissection { depth: 1, chain: 20, density: 100, seed: 1 }.matrix()
  panels = find(matrix, Levels(matrix).level_of)
  expect panels.any(panel => panel.rows == most_rows)

  rest = leftovers(matrix, panels)
  for panel in panels {
    for lane in 0..panel.rows { expect rest.reads(panel.first_row + lane).size == lane }
  }
}

test "a panel is cut where it comes to wait for another thread" {
  columns = List.filled_by(60, row => Column { row: u32(row), readers: 1 })
  level_of = List.filled_by(61, row => if 20 <= row < 40 { 0 } else { row })
  thread_of_row = List.filled_by(61, row => u8(row / 20))
  pieces = Panel { first_row: 60, rows: 1, columns }.cut(level_of, thread_of_row)
  expect pieces.map(((level, piece)) => (level, piece.columns.size)) == [(20, 40), (60, 20)]
}

test "a row's thread subtracts each of its terms once, in order, and after its level" (
  factor: Dissection,
  threads: FewThreads,
  grain: SmallGrain,
) {
  matrix = factor.matrix()
  level_of = Levels(matrix).level_of
  rest = leftovers(matrix, find(matrix, level_of))
  var terms = List.filled(matrix.size(), List<(Size, u32)>())
  for stage in Plan(matrix, threads, grain).division.stages {
    for panel in stage.panels {
      for column in panel.columns {
        expect level_of[column.row] < stage.level
        for lane in 0..panel.rows {
          if column.readers >> lane & 1 == 1 {
            terms[panel.first_row + lane].push((stage.thread, column.row))
          }
        }
      }
    }

    for row in stage.rows {
      expect terms[row] + rest.reads(row).map(earlier => (stage.thread, earlier))
        == matrix.reads(row).map(earlier => (stage.thread, earlier))
    }
  }
}
