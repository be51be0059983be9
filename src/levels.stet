// A row's *level* is the length of the longest chain of rows that it depends on, so the rows of one
// level don't read each other.
import ./matrix { Matrix }

pub data Levels { level_of: List<Int>, rows: List<List<u32>> }

pub fn Levels.new(matrix: Matrix) -> Levels {
  // No row is left out.
  claim every row: u32 {
    if row < matrix.size() {
      any rows in result.rows { rows.has(row) }
    }
  }

  var level_of = List<Int>(), levels = List<List<u32>>()
  for row in 0..matrix.size() {
    var level = 0
    for earlier in matrix.reads(row) { level = max(level, level_of[earlier] + 1) }
    level_of.push(level)
    if level == levels.size { levels.push([]) }
    levels[level].push(u32(row))
  }

  Levels { level_of, rows: levels }
}
