// Matrices for the tests of several modules.
import random
import ./matrix { Entry, Matrix }

pub type SampleSize = Int where 1 <= it <= 40
pub type Percent = Int where 0 <= it <= 100
pub type FewThreads = Int where 1 <= it <= 6
pub type SmallGrain = Int where 1 <= it <= 4

// The recipe for a random matrix, which a test can take as a generated parameter.
pub data Sample { size: SampleSize, density: Percent, seed: u16 }

pub fn Sample.matrix(self) -> Matrix {
  var rng = random.new(@seed), entries = List<Entry>()
  for row in 0..@size {
    entries.push(Entry { row: u32(row), column: u32(row), value: 1.0 + rng.float() })
    for column in 0..row {
      // Squaring favors sparse patterns, which have several rows to a level.
      if rng.below(100 * 100) < @density * @density {
        entries.push(Entry { row: u32(row), column: u32(column), value: rng.float() - 0.5 })
      }
    }
  }

  rng.shuffle(edit entries)
  Matrix(@size, entries)
}

// Each entry is a row, a column and a value.
pub fn matrix_of(size: Size, entries: [(u32, u32, F64)]) -> Matrix {
  Matrix(size, entries.map(((row, column, value)) => Entry { row, column, value }))
}

// Returns a matrix in which row r reads the rows in `reads[r]`.
pub fn with_pattern(reads: [List<u32>]) -> Matrix {
  var entries = List<Entry>()
  for row, columns in reads {
    entries.push(Entry { row: u32(row), column: u32(row), value: 3.0 })
    for column in columns { entries.push(Entry { row: u32(row), column, value: -0.7 }) }
  }

  Matrix(reads.size, entries)
}

pub fn random_loads(count: Size) -> List<F64> {
  var rng = random.new(1)
  List.filled_by(count, _ => rng.float() - 0.5)
}

// The recipe for a braced wall. Some of its members may be missing, or have their own stiffness.
pub data Grid { width: SampleSize, height: SampleSize, odd_members: Percent, seed: u16 }

pub fn Grid.matrix(self) -> Matrix {
  var rng = random.new(@seed), entries = List<Entry>()
  for row in 0..@width * @height {
    for (left, down, usual) in [(0, 0, 3.0), (1, 0, -0.7), (0, 1, 0.4), (2, 1, -0.2)] {
      if row % @width < left or row / @width < down { continue }
      column = row - left - down * @width
      is_odd = rng.below(100) < @odd_members
      if is_odd and column < row and rng.below(200) == 0 { continue }
      value = if is_odd { usual + rng.float() } else { usual }
      entries.push(Entry { row: u32(row), column: u32(column), value })
    }
  }

  Matrix(@width * @height, entries)
}

// The recipe for a matrix like a Cholesky factor. Two halves that don't read each other are
// followed by a chain, whose rows read `density` percent of them. So are the halves, if there's
// depth left.
pub data Dissection { depth: Depth, chain: ChainSize, density: Percent, seed: u16 }

pub type Depth = Int where 0 <= it <= 2
pub type ChainSize = Int where 1 <= it <= 20

pub fn Dissection.matrix(self) -> Matrix {
  var rng = random.new(@seed), entries = List<Entry>()
  Matrix(@add_part(0, @depth, edit rng, edit entries), entries)
}

// Returns the row after the part's last.
fn Dissection.add_part(
  self,
  first: Size,
  depth: Int,
  edit rng: random.Rng,
  edit entries: List<Entry>,
) -> Size {
  var start = first
  for _ in 0..if depth > 0 { 2 } else { 0 } {
    start = @add_part(start, depth - 1, edit rng, edit entries)
  }

  end = start + @chain + rng.below(3)
  for row in start..end {
    entries.push(Entry { row: u32(row), column: u32(row), value: 4.0 + rng.float() })
    for column in first..row {
      if column >= start - 1 or rng.below(100) < @density {
        entries.push(Entry { row: u32(row), column: u32(column), value: rng.float() - 0.5 })
      }
    }
  }

  end
}
