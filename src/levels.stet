// A row's *level* is the length of the longest chain of rows that it depends on, so the rows of one
// level don't read each other.
import ./lists { is_rising }
import ./matrix { Matrix }

pub data Levels { level_of: List<Int>, rows: List<List<u32>> }

pub spec fn are_levels_of(levels: Levels, matrix: Matrix) -> Bool {
  respects(levels.level_of, matrix) and are_listed(levels.level_of, levels.rows)
}

// Whether each row's level is above those of all the rows it reads.
pub spec fn respects(level_of: [Int], matrix: Matrix) -> Bool {
  level_of.size == matrix.size() and every row, level in level_of {
    level >= 0
      and every earlier in matrix.reads(row) { earlier < row and level_of[earlier] < level }
  }
}

// Whether each row is listed once, at its level.
pub spec fn are_listed(level_of: [Int], levels: [List<u32>]) -> Bool {
  (every row, level in level_of {
    0 <= level < levels.size and any listed in levels[level] { listed == row }
  })
    and every level, rows in levels {
      is_rising(rows) and every row in rows { row < level_of.size and level_of[row] == level }
    }
}

pub fn Levels.new(matrix: Matrix) -> Levels {
  claim are_levels_of(result, matrix)

  var level_of = List<Int>(), levels = List<List<u32>>()
  for row in 0..matrix.size() {
    invariant level_of.size == row and are_listed(level_of, levels)
    invariant every done in 0..row {
      every earlier in matrix.reads(done) { earlier < done and level_of[earlier] < level_of[done] }
    }

    var level = 0
    for earlier in matrix.reads(row) { level = max(level, level_of[earlier] + 1) }
    level_of.push(level)
    if level == levels.size { levels.push([]) }
    levels[level].push(u32(row))
  }

  Levels { level_of, rows: levels }
}
