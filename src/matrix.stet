// Sparse lower triangular equations, and the single-threaded solve that the others must match.

// Rows and columns count from 0 in the code, and from 1 in files and messages.
pub data Entry { row: u32, column: u32, value: F64 }

pub type Unsolvable = above_diagonal(Entry) | repeated(Entry) | zero_diagonal(row: Int)

pub Unsolvable is Shown {
  fn text(self) -> Text {
    match self {
      :above_diagonal(entry) => "{entry.position()} is above the diagonal"
      :repeated(entry) => "{entry.position()} is given twice"
      :zero_diagonal(row) => "the diagonal of row {row + 1} is zero or missing"
    }
  }
}

fn Entry.position(self) -> Text { "row {Int(@row) + 1}, column {Int(@column) + 1}" }

// Compressed sparse rows. What lies left of row r's diagonal is at `starts[r]..starts[r + 1]` in
// `columns` and `values`, from left to right.
pub type Matrix {
  pub readonly diagonal: List<F64>,
  starts: List<Int>,
  columns: List<u32>,
  values: List<F64>,
}

// The entries may be in any order. Nothing is allocated for `size`, which a file may overstate.
pub fn Matrix.new(size: Size, take entries: List<Entry>) -> Matrix {
  require entries.all(entry => entry.row < size)

  entries.sort_by_int(entry => entry.column)
  entries.sort_by_int(entry => entry.row)
  for at, entry in entries {
    if entry.column > entry.row { fail Unsolvable.above_diagonal(entry) }
    if at > 0 and entries[at - 1].row == entry.row and entries[at - 1].column == entry.column {
      fail Unsolvable.repeated(entry)
    }
  }

  var matrix = Matrix { diagonal: [], starts: [0], columns: [], values: [] }
  for entry in entries {
    // A row is complete at its diagonal, so the row being built is always number `size()`.
    if entry.row != matrix.size() { break }
    if entry.column < entry.row {
      matrix.columns.push(entry.column)
      matrix.values.push(entry.value)
    } else if entry.value != 0.0 {
      matrix.diagonal.push(entry.value)
      matrix.starts.push(matrix.columns.size)
    }
  }

  if matrix.size() < size { fail Unsolvable.zero_diagonal(matrix.size()) }
  matrix
}

// Does what `new` does, by putting each entry straight into its row. Returns none where that fails.
pub fn Matrix.of_lists(size: Size, lists: [List<Entry>]) -> Matrix? {
  if size > lists.sum(entries => entries.size) { return none }

  // At first, `starts[r + 1]` is where row r's next entry goes, so it ends where the next row
  // starts.
  var starts = List.filled(size + 2, 0), diagonal = List.filled(size, 0.0)
  for entries in lists {
    for entry in entries {
      if entry.column < entry.row {
        starts[Int(entry.row) + 2] += 1
      } else if entry.column == entry.row and diagonal[entry.row] == 0.0 and entry.value != 0.0 {
        diagonal[entry.row] = entry.value
      } else {
        return none
      }
    }
  }

  if diagonal.has(0.0) { return none }
  for row in 2..starts.size { starts[row] += starts[row - 1] }
  count = starts.pop() else panic("it has at least two")
  var columns = List.filled(count, u32(0)), values = List.filled(count, 0.0)
  for entries in lists {
    for entry in entries {
      if entry.column == entry.row { continue }
      edit next = starts[Int(entry.row) + 1]
      columns[next] = entry.column
      values[next] = entry.value
      next += 1
    }
  }

  for row in 0..size {
    (start, end) = (starts[row], starts[row + 1])
    if not sort_row(edit columns[start..end], edit values[start..end]) { return none }
  }

  Matrix { diagonal, starts, columns, values }
}

// Returns false if a column is repeated.
fn sort_row(edit columns: [u32], edit values: [F64]) -> Bool {
  if is_rising(columns) { return true }
  if columns.size <= 16 {
    for next in 1..columns.size {
      var at = next
      while at > 0 and columns[at - 1] > columns[at] {
        columns.swap(at - 1, at)
        values.swap(at - 1, at)
        at -= 1
      }
    }
  } else {
    var pairs = List.filled_by(columns.size, at => (columns[at], values[at]))
    pairs.sort_by_int(pair => pair.0)
    for at, pair in pairs { (columns[at], values[at]) = pair }
  }

  is_rising(columns)
}

fn is_rising(columns: [u32]) -> Bool {
  for at in 1..columns.size {
    if columns[at - 1] >= columns[at] { return false }
  }

  true
}

pub fn Matrix.size(self) -> Size { @diagonal.size }

// Counts the entries left of the diagonal.
pub fn Matrix.read_count(self) -> Size { @columns.size }

// Returns the earlier rows whose unknowns `row` reads.
pub fn Matrix.reads(self, row: Int) -> [u32] { @columns[@starts[row]..@starts[row + 1]] }

// Returns what each of `reads(row)` is multiplied by.
pub fn Matrix.coefficients(self, row: Int) -> [F64] { @values[@starts[row]..@starts[row + 1]] }

// Returns a copy in which each row lacks the entries before its column in `first_columns`.
pub fn Matrix.from_columns(self, first_columns: [u32]) -> Matrix {
  var matrix = Matrix { diagonal: @diagonal, starts: [0], columns: [], values: [] }
  for row, first in first_columns {
    skipped = @reads(row).partition_point(column => column < first)
    matrix.columns.extend(@reads(row)[skipped..])
    matrix.values.extend(@coefficients(row)[skipped..])
    matrix.starts.push(matrix.columns.size)
  }

  matrix
}

// Turns one step's loads into its displacements, by forward substitution.
pub fn Matrix.solve(self, edit unknowns: [F64]) {
  require unknowns.size == @size()

  for row, diagonal in @diagonal {
    var rest = unknowns[row]
    for at in @starts[row]..@starts[row + 1] { rest -= @values[at] * unknowns[@columns[at]] }
    unknowns[row] = rest / diagonal
  }
}
