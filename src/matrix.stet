// Sparse lower triangular equations, and the single-threaded solve that the others must match.

// Rows and columns count from 0 in the code, and from 1 in files and messages.
pub data Entry { row: u32, column: u32, value: F64 }

pub type Unsolvable = above_diagonal(Entry) | repeated(Entry) | zero_diagonal(row: Int)

pub Unsolvable is Shown {
  fn text(self) -> Text {
    match self {
      :above_diagonal(entry) => "{entry.position()} is above the diagonal"
      :repeated(entry) => "{entry.position()} is given twice"
      :zero_diagonal(row) => "the diagonal of row {row + 1} is zero or missing"
    }
  }
}

fn Entry.position(self) -> Text { "row {Int(@row) + 1}, column {Int(@column) + 1}" }

// Compressed sparse rows. What lies left of row r's diagonal is at `starts[r]..starts[r + 1]` in
// `columns` and `values`, from left to right.
pub type Matrix {
  pub readonly diagonal: List<F64>,
  starts: List<Int>,
  columns: List<u32>,
  values: List<F64>,
}

// The entries may be in any order. Nothing is allocated for `size`, which a file may overstate.
pub fn Matrix.new(size: Size, take entries: List<Entry>) -> Matrix {
  require entries.all(entry => entry.row < size)

  entries.sort_by_int(entry => entry.column)
  entries.sort_by_int(entry => entry.row)
  for at, entry in entries {
    if entry.column > entry.row { fail Unsolvable.above_diagonal(entry) }
    if at > 0 and entries[at - 1].row == entry.row and entries[at - 1].column == entry.column {
      fail Unsolvable.repeated(entry)
    }
  }

  var matrix = Matrix { diagonal: [], starts: [0], columns: [], values: [] }
  for entry in entries {
    // A row is complete at its diagonal, so the row being built is always number `size()`.
    if entry.row != matrix.size() { break }
    if entry.column < entry.row {
      matrix.columns.push(entry.column)
      matrix.values.push(entry.value)
    } else if entry.value != 0.0 {
      matrix.diagonal.push(entry.value)
      matrix.starts.push(matrix.columns.size)
    }
  }

  if matrix.size() < size { fail Unsolvable.zero_diagonal(matrix.size()) }
  matrix
}

pub fn Matrix.size(self) -> Size { @diagonal.size }

// Counts the entries left of the diagonal.
pub fn Matrix.read_count(self) -> Size { @columns.size }

// Returns the earlier rows whose unknowns `row` reads.
pub fn Matrix.reads(self, row: Int) -> [u32] { @columns[@starts[row]..@starts[row + 1]] }

// Returns what each of `reads(row)` is multiplied by.
pub fn Matrix.coefficients(self, row: Int) -> [F64] { @values[@starts[row]..@starts[row + 1]] }

// Returns a copy in which each row lacks the entries before its column in `first_columns`.
pub fn Matrix.from_columns(self, first_columns: [u32]) -> Matrix {
  var matrix = Matrix { diagonal: @diagonal, starts: [0], columns: [], values: [] }
  for row, first in first_columns {
    skipped = @reads(row).partition_point(column => column < first)
    matrix.columns.extend(@reads(row)[skipped..])
    matrix.values.extend(@coefficients(row)[skipped..])
    matrix.starts.push(matrix.columns.size)
  }

  matrix
}

// Turns one step's loads into its displacements, by forward substitution.
pub fn Matrix.solve(self, edit unknowns: [F64]) {
  require unknowns.size == @size()

  for row, diagonal in @diagonal {
    var rest = unknowns[row]
    for at in @starts[row]..@starts[row + 1] { rest -= @values[at] * unknowns[@columns[at]] }
    unknowns[row] = rest / diagonal
  }
}
