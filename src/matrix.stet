// Sparse lower triangular equations, and the single-threaded solves that the others must match.
import ./lists { is_rising }

// Rows and columns count from 0 in the code, and from 1 in files and messages.
pub data Entry { row: u32, column: u32, value: F64 }

pub type Unsolvable = above_diagonal(Entry) | repeated(Entry) | zero_diagonal(row: Int)

pub Unsolvable is Shown {
  fn text(self) -> Text {
    match self {
      :above_diagonal(entry) => "{entry.position()} is above the diagonal"
      :repeated(entry) => "{entry.position()} is given twice"
      :zero_diagonal(row) => "the diagonal of row {row + 1} is zero or missing"
    }
  }
}

fn Entry.position(self) -> Text { "row {Int(@row) + 1}, column {Int(@column) + 1}" }

// What a step solves: L y = load, and with `both` then Lᵀ u = y.
pub type Solves = forward | both

// Compressed sparse rows. What lies left of row r's diagonal is at `starts[r]..starts[r + 1]` in
// `columns` and `values`, from left to right.
pub type Matrix {
  pub readonly diagonal: List<F64>,
  starts: List<Int>,
  columns: List<u32>,
  values: List<F64>,
}
  claim @starts.size == @diagonal.size + 1 and @diagonal.size <= 1 << 32
  claim every row in 0..@diagonal.size { is_row(@starts, @columns, row) }

// Whether the row reads only earlier rows, in rising order.
spec fn is_row(starts: [Int], columns: [u32], row: Int) -> Bool {
  0 <= row < starts.size - 1
    and 0 <= starts[row] <= starts[row + 1] <= columns.size
    and every at in starts[row]..starts[row + 1] {
      columns[at] < row and every before in starts[row]..at { columns[before] < columns[at] }
    }
}

// The entries may be in any order. Nothing is allocated for `size`, which a file may overstate.
pub fn Matrix.new(size: Size, take entries: List<Entry>) -> Matrix {
  require entries.all(entry => entry.row < size)

  entries.sort_by_int(entry => entry.column)
  entries.sort_by_int(entry => entry.row)
  for at, entry in entries {
    if entry.column > entry.row { fail Unsolvable.above_diagonal(entry) }
    if at > 0 and entries[at - 1].row == entry.row and entries[at - 1].column == entry.column {
      fail Unsolvable.repeated(entry)
    }
  }

  prove every at in 1..entries.size { comes_before(entries[at - 1], entries[at]) }

  var diagonal = List<F64>(), starts: List<Int> = [0], columns = List<u32>(), values = List<F64>()
  for next, entry in entries {
    invariant starts.size == diagonal.size + 1
      and diagonal.size <= 1 << 32
      and 0 <= starts[diagonal.size] <= columns.size
    invariant every at in starts[diagonal.size]..columns.size {
      columns[at] < diagonal.size
        and next > 0
        and entries[next - 1].row == diagonal.size
        and columns[at] <= entries[next - 1].column
        and every before in starts[diagonal.size]..at { columns[before] < columns[at] }
    }

    // A row is complete at its diagonal, so the row being built is always number `diagonal.size`.
    if entry.row != diagonal.size { break }
    if entry.column < entry.row {
      columns.push(entry.column)
      values.push(entry.value)
    } else if entry.value != 0.0 {
      diagonal.push(entry.value)
      starts.push(columns.size)
    }
  }

  if diagonal.size < size { fail Unsolvable.zero_diagonal(diagonal.size) }
  Matrix { diagonal, starts, columns, values }
}

spec fn comes_before(first: Entry, second: Entry) -> Bool {
  first.row < second.row or (first.row == second.row and first.column < second.column)
}

// Does what `new` does, by putting each entry straight into its row. Returns none where that fails.
pub fn Matrix.of_lists(size: u32, lists: [List<Entry>]) -> Matrix? {
  if size > lists.sum(entries => entries.size) { return none }

  // At first, `starts[r + 1]` is where row r's next entry goes, so it ends where the next row
  // starts.
  var starts = List.filled(size + 2, 0), diagonal = List.filled(size, 0.0)
  for entries in lists {
    for entry in entries {
      if entry.column < entry.row {
        starts[Int(entry.row) + 2] += 1
      } else if entry.column == entry.row and diagonal[entry.row] == 0.0 and entry.value != 0.0 {
        diagonal[entry.row] = entry.value
      } else {
        return none
      }
    }
  }

  if diagonal.has(0.0) { return none }
  for row in 2..starts.size { starts[row] += starts[row - 1] }
  count = starts.pop() else panic("it has at least two")
  var columns = List.filled(count, u32(0)), values = List.filled(count, 0.0)
  for entries in lists {
    for entry in entries {
      if entry.column == entry.row { continue }
      edit next = starts[Int(entry.row) + 1]
      columns[next] = entry.column
      values[next] = entry.value
      next += 1
    }
  }

  for row in 0..size {
    invariant every done in 0..row {
      is_row(starts, columns, done) and starts[done + 1] <= starts[row]
    }

    (start, end) = (starts[row], starts[row + 1])
    if not sort_row(edit columns[start..end], edit values[start..end]) { return none }

    // The counting above isn't proved, so this stands in for it.
    if start < end and columns[end - 1] >= row { return none }
  }

  Matrix { diagonal, starts, columns, values }
}

// Returns false if a column is repeated.
fn sort_row(edit columns: [u32], edit values: [F64]) -> Bool {
  claim if result { is_rising(columns) }

  if rises(columns) { return true }
  if columns.size <= 16 {
    for next in 1..columns.size {
      var at = next
      while at > 0 and columns[at - 1] > columns[at] {
        columns.swap(at - 1, at)
        values.swap(at - 1, at)
        at -= 1
      }
    }
  } else {
    var pairs = List.filled_by(columns.size, at => (columns[at], values[at]))
    pairs.sort_by_int(pair => pair.0)
    for at, pair in pairs { (columns[at], values[at]) = pair }
  }

  rises(columns)
}

fn rises(columns: [u32]) -> Bool {
  claim if result { is_rising(columns) }

  for at in 1..columns.size {
    if columns[at - 1] >= columns[at] { return false }
  }

  true
}

pub fn Matrix.size(self) -> Size { @diagonal.size }

// Counts the entries left of the diagonal.
pub fn Matrix.read_count(self) -> Size { @columns.size }

// Returns the earlier rows whose unknowns `row` reads.
pub fn Matrix.reads(self, row: Int) -> [u32] {
  require 0 <= row < @size()

  claim never panics
  claim is_rising(result) and every earlier in result { earlier < row }

  @columns[@starts[row]..@starts[row + 1]]
}

// Returns what each of `reads(row)` is multiplied by.
pub fn Matrix.coefficients(self, row: Int) -> [F64] { @values[@starts[row]..@starts[row + 1]] }

// Returns a copy in which each row lacks the entries before its column in `first_columns`.
pub fn Matrix.from_columns(self, first_columns: [u32]) -> Matrix {
  require first_columns.size == @size()

  claim result.size() == @size()
  claim every row in 0..@size() {
    every earlier: u32 {
      result.reads(row).has(earlier) == (@reads(row).has(earlier) and earlier >= first_columns[row])
    }
  }

  var starts: List<Int> = [0], columns = List<u32>(), values = List<F64>()
  for row, first in first_columns {
    invariant starts.size == row + 1 and starts[row] == columns.size
    invariant every done in 0..row {
      is_row(starts, columns, done) and every earlier: u32 {
        columns[starts[done]..starts[done + 1]].has(earlier)
          == (@reads(done).has(earlier) and earlier >= first_columns[done])
      }
    }

    skipped = @reads(row).partition_point(column => column < first)
    columns.extend(@reads(row)[skipped..])
    values.extend(@coefficients(row)[skipped..])
    starts.push(columns.size)
  }

  Matrix { diagonal: @diagonal, starts, columns, values }
}

// Turns one step's loads into its displacements, by forward substitution.
pub fn Matrix.solve(self, edit unknowns: [F64]) {
  require unknowns.size == @size()

  for row, diagonal in @diagonal {
    var rest = unknowns[row]
    for at in @starts[row]..@starts[row + 1] { rest -= @values[at] * unknowns[@columns[at]] }
    unknowns[row] = rest / diagonal
  }
}

// Turns y into the u for which Lᵀ u = y, by backward substitution. A row of Lᵀ is a column here, so
// each gets its terms from right to left.
pub fn Matrix.solve_backward(self, edit unknowns: [F64]) {
  require unknowns.size == @size()

  for row, diagonal in reverse @diagonal {
    known = unknowns[row] / diagonal
    unknowns[row] = known
    for at in @starts[row]..@starts[row + 1] { unknowns[@columns[at]] -= @values[at] * known }
  }
}

// The load of every backward row of a joined matrix. Adding it changes no number, not even a -0.
pub const backward_load = -0.0

// Returns both solves as one forward solve with twice the rows, so that one plan covers them. The
// *backward* rows follow the forward ones, last first. Each starts by adding its forward row's
// result to `backward_load`, and its other terms are then in their order.
pub fn Matrix.joined(self) -> Matrix {
  require 2 * @size() <= 1 << 32

  claim is_joined(result, self)

  (twins, coefficients) = @twins_of_readers()
  count = @starts[@size()]
  var starts = copy @starts, columns = copy @columns[..count], values = copy @values[..count]
  for row in reverse 0..@size() {
    invariant starts.size == 2 * @size() - row + 1 and starts[starts.size - 1] == columns.size

    // The proof takes a long search without this.
    invariant every done in 0..starts.size - 1 { is_row(starts, columns, done) }
    invariant every done in 0..@size() { columns[starts[done]..starts[done + 1]] == @reads(done) }
    invariant every done in @size()..starts.size - 1 {
      columns[starts[done]..starts[done + 1]]
        == [u32(2 * @size() - 1 - done)] + twins[2 * @size() - 1 - done]
    }

    columns.push(u32(row))
    columns.extend(twins[row])
    values.push(-1.0)
    values.extend(coefficients[row])
    starts.push(columns.size)
  }

  Matrix { diagonal: @diagonal + @diagonal.reversed(), starts, columns, values }
}

// Whether each forward row reads just what it does in L. Its twin reads it, and the twin of each
// row that has an entry in its column of L, and no others.
pub spec fn is_joined(joined: Matrix, matrix: Matrix) -> Bool {
  last = 2 * matrix.size() - 1
  joined.size() == last + 1 and every row in 0..matrix.size() {
    joined.reads(row) == matrix.reads(row) and every other: u32 {
      joined.reads(last - row).has(other) == (other == row or is_twin_of_reader(other, row, matrix))
    }
  }
}

spec fn is_twin_of_reader(other: Int, row: Int, matrix: Matrix) -> Bool {
  reader = 2 * matrix.size() - 1 - other
  0 <= reader < matrix.size() and any earlier in matrix.reads(reader) { earlier == row }
}

// Returns the twins of the rows that read each row, and what they multiply it by.
fn Matrix.twins_of_readers(self) -> (List<List<u32>>, List<List<F64>>) {
  claim result.0.size == @size() and every column, twins in result.0 {
    is_rising(twins)
      and every other: u32 { twins.has(other) == is_twin_of_reader(other, column, self) }
  }

  var by_column = List.filled(@size(), List<u32>())
  var coefficients = List.filled(@size(), List<F64>())
  for row in reverse 0..@size() {
    invariant by_column.size == @size() and every column, twins in by_column {
      is_rising(twins) and every other: u32 {
        twins.has(other) == (other < 2 * @size() - row and is_twin_of_reader(other, column, self))
      }
    }

    append_to(@reads(row), u32(twin(row, @size())), edit by_column)
    for at, earlier in @reads(row) { coefficients[earlier].push(@coefficients(row)[at]) }
  }

  (by_column, coefficients)
}

fn append_to(places: [u32], number: u32, edit lists: [List<u32>]) {
  proved require is_rising(places)

  claim every place, list in lists {
    list
      == if any own in places { own == place } {
        (old lists)[place] + [number]
      } else {
        (old lists)[place]
      }
  }

  for place in places { lists[place].push(number) }
}

// Returns a forward row's backward row, or a backward row's forward row, in a matrix that was
// joined from one of `size` rows.
pub fn twin(row: Int, size: Size) -> Int { 2 * size - 1 - row }
