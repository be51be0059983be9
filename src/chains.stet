// In a factor with fill, long rows come in *chains*, where each reads the one before. So they're in
// different levels, but they mostly read the same earlier rows. Those terms come first in each row,
// and can be subtracted for the whole chain at once, in *panels*, before its first row is computed.
import ./levels { respects }
import ./matrix { Matrix, Solves, twin }

pub const most_rows = 16

// With fewer entries than these, a panel costs more than it saves.
const least_entries = 32
const least_entries_per_column = 3

// An earlier row, and a bit for each of the chain's rows that reads it.
pub data Column { row: u32, readers: u16 }

// Some consecutive rows, and in rising order some consecutive ones of the columns that they read.
pub data Panel { first_row: u32, rows: Size, columns: List<Column> }

pub spec fn has_row(panel: Panel, row: Int) -> Bool {
  panel.first_row <= row < panel.first_row + panel.rows
}

pub spec fn has_column(panel: Panel, row: Int) -> Bool {
  any column in panel.columns { column.row == row }
}

// Whether one of the pieces has that column for the panel's rows.
pub spec fn has_piece(pieces: [Panel], panel: Panel, column: Int) -> Bool {
  any piece in pieces {
    piece.first_row == panel.first_row and piece.rows == panel.rows and has_column(piece, column)
  }
}

pub spec fn share_a_row(one: Panel, other: Panel) -> Bool {
  max(one.first_row, other.first_row) < min(one.first_row + one.rows, other.first_row + other.rows)
}

pub spec fn has_rising_columns(panel: Panel) -> Bool {
  every second in 0..panel.columns.size {
    every first in 0..second { panel.columns[first].row < panel.columns[second].row }
  }
}

// Whether the panel could be made before all of its rows.
pub spec fn is_ready_to_cut(panel: Panel, level_of: [Int]) -> Bool {
  0 < panel.rows
    and panel.first_row + panel.rows <= level_of.size
    and has_rising_columns(panel)
    and (every column in panel.columns {
      column.row < panel.first_row and level_of[column.row] < level_of[panel.first_row]
    })
    and every row in panel.first_row..panel.first_row + panel.rows {
      0 <= level_of[panel.first_row] <= level_of[row]
    }
}

// Whether it also has all that its rows read before its first.
pub spec fn is_whole(panel: Panel, matrix: Matrix, level_of: [Int]) -> Bool {
  level_of.size == matrix.size()
    and is_ready_to_cut(panel, level_of)
    and every row in panel.first_row..panel.first_row + panel.rows {
      every earlier in matrix.reads(row) {
        earlier >= panel.first_row or has_column(panel, earlier)
      }
    }
}

pub spec fn are_apart(panels: [Panel]) -> Bool {
  every second in 0..panels.size {
    every first in 0..second {
      panels[first].first_row + panels[first].rows <= panels[second].first_row
    }
  }
}

// Returns a panel for each chain, with all the columns before its first row. They're all in levels
// below that row's. For `both` solves, the matrix is the joined one.
pub fn find(matrix: Matrix, level_of: [Int], solves: Solves = :forward) -> List<Panel> {
  proved require respects(level_of, matrix)

  claim are_apart(result) and every panel in result { is_whole(panel, matrix, level_of) }

  var panels = List<Panel>(), readers = List.filled(matrix.size(), u16(0)), first = 0

  // A panel's rows share a thread, and so do twins. So a backward chain stops at the edges of the
  // forward panels, or a run of overlapping panels would all have to be on one thread.
  var starts_chain = List.filled(matrix.size() + 1, false), half = matrix.size() / 2
  starts_chain[half] = solves is :both
  while first < matrix.size() {
    invariant are_apart(panels) and every panel in panels {
      is_whole(panel, matrix, level_of) and panel.first_row + panel.rows <= first
    }

    var rows = 1
    while rows < most_rows
        and not starts_chain[first + rows]
        and extends_chain(matrix, level_of, first, first + rows) {
      invariant every row in first..first + rows {
        level_of[first] <= level_of[row] and every earlier in matrix.reads(row) {
          earlier >= first or level_of[earlier] < level_of[first]
        }
      }

      rows += 1
    }

    if rows >= least_entries_per_column
        and whole_panel(matrix, first, rows, edit readers) is some(panel) {
      panels.push(panel)
      if solves is :both and first < half {
        starts_chain[twin(first + rows - 1, half)] = true
        starts_chain[twin(first, half) + 1] = true
      }
    }

    first += rows
  }

  panels
}

fn extends_chain(matrix: Matrix, level_of: [Int], first: Int, row: Int) -> Bool {
  row < matrix.size()
    and matrix.reads(row).last() == u32(row - 1)
    and matrix.reads(row).all(earlier => earlier >= first or level_of[earlier] < level_of[first])
}

fn whole_panel(matrix: Matrix, first: Int, rows: Size, edit readers: [u16]) -> Panel? {
  proved require 0 <= first and first + rows <= matrix.size() and rows <= most_rows
  proved require every bits in readers { bits == 0 }

  claim readers.size == old readers.size and every bits in readers { bits == 0 }
  claim if result is some(panel) {
    panel.first_row == first
      and panel.rows == rows
      and has_rising_columns(panel)
      and (every column in panel.columns {
        column.row < first and any row in first..first + rows { matrix.reads(row).has(column.row) }
      })
      and every row in first..first + rows {
        every earlier in matrix.reads(row) { earlier >= first or has_column(panel, earlier) }
      }
  }

  var read = List<u32>(), entries = 0
  for lane in 0..rows {
    invariant lists_readers(read, readers) and readers.size == old readers.size
    invariant every one in read {
      one < first and any row in first..first + rows { matrix.reads(row).has(one) }
    }

    invariant every row in first..first + lane {
      every earlier in matrix.reads(row) { earlier >= first or read.has(earlier) }
    }

    for earlier in matrix.reads(first + lane) {
      if earlier >= first { break }
      if readers[earlier] == 0 { read.push(earlier) }
      readers[earlier] |= u16(1) << lane
      entries += 1
    }
  }

  read.sort_by_int(row => row)
  columns = read.map(row => Column { row, readers: readers[row] })
  for row in read { readers[row] = 0 }
  if entries < max(least_entries, least_entries_per_column * columns.size) { return none }
  Panel { first_row: u32(first), rows, columns }
}

spec fn lists_readers(read: [u32], readers: [u16]) -> Bool {
  read.all_distinct(row => row)
    and (every row in read { row < readers.size and readers[row] != 0 })
    and every row in 0..readers.size {
      readers[row] == 0 or any one in read { one == row }
    }
}

// Whether the pieces share out the panel's columns in order, each at a level above those of its
// columns and of the piece before, and none above that of the panel's first row.
pub spec fn are_pieces(pieces: [(Int, Panel)], panel: Panel, level_of: [Int]) -> Bool {
  (every piece in pieces { is_piece(piece.1, piece.0, panel, level_of) })
    and (every column in panel.columns {
      any piece in pieces { has_column(piece.1, column.row) }
    })
    and every second in 0..pieces.size {
      every first in 0..second {
        pieces[first].0 < pieces[second].0 and comes_before(pieces[first].1, pieces[second].1)
      }
    }
}

pub spec fn is_piece(piece: Panel, level: Int, panel: Panel, level_of: [Int]) -> Bool {
  piece.first_row == panel.first_row
    and piece.rows == panel.rows
    and has_rising_columns(piece)
    and panel.first_row < level_of.size
    and 0 <= level <= level_of[panel.first_row]
    and every column in piece.columns {
      column.row < panel.first_row and level_of[column.row] < level
    }
}

pub spec fn comes_before(first: Panel, second: Panel) -> Bool {
  every one in first.columns {
    every other in second.columns { one.row < other.row }
  }
}

// Cuts a chain's panel wherever it would go on to wait for a different thread, and returns each
// piece with the level at which it can be made. So a thread does most of a later chain's work while
// another is busy with an earlier chain.
pub fn Panel.cut(self, level_of: [Int], thread_of_row: [u8]) -> List<(Int, Panel)> {
  proved require is_ready_to_cut(self, level_of)

  claim are_pieces(result, self, level_of)

  var pieces = List<(Int, Panel)>(), start = 0, level = 0, awaited = -1, has_changed = false
  for at, column in @columns {
    invariant 0 <= start <= at
      and 0 <= level <= level_of[@first_row]
      and every done in 0..at { level_of[@columns[done].row] < level }
    invariant every piece in pieces {
      is_piece(piece.1, piece.0, self, level_of)
        and piece.0 < level
        and start < at
        and every one in piece.1.columns { one.row < @columns[start].row }
    }

    has_changed = has_changed | (thread_of_row[column.row] != awaited)
    if level_of[column.row] < level { continue }
    if has_changed and at - start >= most_rows {
      pieces.push((level, @piece(start, at)))
      start = at
    }

    (level, awaited, has_changed) = (level_of[column.row] + 1, thread_of_row[column.row], false)
  }

  pieces.push((level_of[@first_row], @piece(start, @columns.size)))
  pieces
}

fn Panel.piece(self, start: Int, end: Int) -> Panel {
  Panel { first_row: @first_row, rows: @rows, columns: copy @columns[start..end] }
}

// Whether `rest` has only entries of the matrix, and lacks only those before a row's chain.
pub spec fn are_leftovers(rest: Matrix, matrix: Matrix, panels: [Panel]) -> Bool {
  rest.size() == matrix.size() and every row in 0..matrix.size() {
    (every earlier in rest.reads(row) { matrix.reads(row).has(earlier) })
      and every earlier in matrix.reads(row) {
        rest.reads(row).has(earlier)
          or any panel in panels { has_row(panel, row) and earlier < panel.first_row }
      }
  }
}

// Returns the entries that are left to each row once its panels have been made.
pub fn leftovers(matrix: Matrix, panels: [Panel]) -> Matrix {
  claim are_leftovers(result, matrix, panels)

  var first_columns = List.filled(matrix.size(), u32(0))
  for panel in panels {
    invariant every row, first in first_columns {
      first == 0 or any one in panels { has_row(one, row) and one.first_row == first }
    }

    first_columns[panel.first_row..][..panel.rows].fill(panel.first_row)
  }

  matrix.from_columns(first_columns)
}
