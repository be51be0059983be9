import ./samples { Sample, random_loads }

fn matrix_of(size: Size, entries: [(u32, u32, F64)]) -> Matrix {
  Matrix(size, entries.map(((row, column, value)) => Entry { row, column, value }))
}

test "solves equations whose entries come in any order" {
  matrix = matrix_of(3, [(2, 2, 4.0), (2, 1, -1.0), (0, 0, 2.0), (1, 1, 1.0), (2, 0, 3.0)])
  expect matrix.reads(2) == [0, 1] and matrix.coefficients(2) == [3.0, -1.0]

  var unknowns = [2.0, 5.0, 6.0]
  matrix.solve(edit unknowns)
  expect unknowns == [1.0, 5.0, 2.0]
}

test "multiplying the displacements back gives the loads" (sample: Sample) {
  matrix = sample.matrix()
  loads = random_loads(matrix.size())
  var unknowns = copy loads
  matrix.solve(edit unknowns)
  for row, load in loads {
    var total = matrix.diagonal[row] * unknowns[row]
    for at, column in matrix.reads(row) { total += matrix.coefficients(row)[at] * unknowns[column] }
    expect (total - load).abs() < 1.0e-12
  }
}

test "refuses what forward substitution can't solve" {
  expect matrix_of(2, [(0, 0, 1.0), (0, 1, 1.0), (1, 1, 1.0)]) fails :above_diagonal(_)
  expect matrix_of(1, [(0, 0, 1.0), (0, 0, 2.0)]) fails :repeated(_)
  expect matrix_of(2, [(1, 0, 1.0), (0, 0, 1.0), (1, 1, 1.0), (1, 0, 1.0)]) fails :repeated(_)
  expect matrix_of(2, [(0, 0, -0.0), (1, 1, 1.0)]) fails :zero_diagonal(0)
  expect matrix_of(3, [(0, 0, 1.0), (1, 0, 1.0), (2, 2, 1.0)]) fails :zero_diagonal(1)
  expect matrix_of(4_000_000_000, [(0, 0, 1.0)]) fails :zero_diagonal(1)
}
