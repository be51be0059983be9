// In a factor with fill, long rows come in *chains*, where each reads the one before. So they're in
// different levels, but they mostly read the same earlier rows. Those terms come first in each row,
// and can be subtracted for the whole chain at once, in *panels*, before its first row is computed.
import ./matrix { Matrix }

pub const most_rows = 16

// With fewer entries than these, a panel costs more than it saves.
const least_entries = 32
const least_entries_per_column = 3

// An earlier row, and a bit for each of the chain's rows that reads it.
pub data Column { row: u32, readers: u16 }

// Some consecutive rows, and in rising order some consecutive ones of the columns that they read.
pub data Panel { first_row: u32, rows: Size, columns: List<Column> }

// Returns a panel for each chain, with all the columns before its first row. They're all in levels
// below that row's.
pub fn find(matrix: Matrix, level_of: [Int]) -> List<Panel> {
  var panels = List<Panel>(), readers = List.filled(matrix.size(), u16(0)), first = 0
  while first < matrix.size() {
    var rows = 1
    while rows < most_rows and extends_chain(matrix, level_of, first, first + rows) { rows += 1 }
    if rows >= least_entries_per_column
        and whole_panel(matrix, first, rows, edit readers) is some(panel) {
      panels.push(panel)
    }

    first += rows
  }

  panels
}

fn extends_chain(matrix: Matrix, level_of: [Int], first: Int, row: Int) -> Bool {
  row < matrix.size()
    and matrix.reads(row).last() == u32(row - 1)
    and matrix.reads(row).all(earlier => earlier >= first or level_of[earlier] < level_of[first])
}

// `readers` is all zeros, before and after.
fn whole_panel(matrix: Matrix, first: Int, rows: Size, edit readers: [u16]) -> Panel? {
  var read = List<u32>(), entries = 0
  for lane in 0..rows {
    for earlier in matrix.reads(first + lane) {
      if earlier >= first { break }
      if readers[earlier] == 0 { read.push(earlier) }
      readers[earlier] |= u16(1) << lane
      entries += 1
    }
  }

  read.sort_by_int(row => row)
  columns = read.map(row => Column { row, readers: readers[row] })
  for row in read { readers[row] = 0 }
  if entries < max(least_entries, least_entries_per_column * columns.size) { return none }
  Panel { first_row: u32(first), rows, columns }
}

// Cuts a chain's panel wherever it would go on to wait for a different thread, and returns each
// piece with the level at which it can be made. So a thread does most of a later chain's work while
// another is busy with an earlier chain.
pub fn Panel.cut(self, level_of: [Int], thread_of_row: [u8]) -> List<(Int, Panel)> {
  var pieces = List<(Int, Panel)>(), start = 0, level = 0, awaited = -1, has_changed = false
  for at, column in @columns {
    has_changed = has_changed | (thread_of_row[column.row] != awaited)
    if level_of[column.row] < level { continue }
    if has_changed and at - start >= most_rows {
      pieces.push((level, @piece(start, at)))
      start = at
    }

    (level, awaited, has_changed) = (level_of[column.row] + 1, thread_of_row[column.row], false)
  }

  pieces.push((level_of[@first_row], @piece(start, @columns.size)))
  pieces
}

fn Panel.piece(self, start: Int, end: Int) -> Panel {
  Panel { first_row: @first_row, rows: @rows, columns: copy @columns[start..end] }
}

// Returns the entries that are left to each row once its panels have been made.
pub fn leftovers(matrix: Matrix, panels: [Panel]) -> Matrix {
  var first_columns = List.filled(matrix.size(), u32(0))
  for panel in panels {
    first_columns[panel.first_row..][..panel.rows].fill(panel.first_row)
  }

  matrix.from_columns(first_columns)
}
