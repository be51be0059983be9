import ./floats { have_same_bits }
import ./samples { Sample, matrix_of, random_loads }

test "solves equations whose entries come in any order" {
  matrix = matrix_of(3, [(2, 2, 4.0), (2, 1, -1.0), (0, 0, 2.0), (1, 1, 1.0), (2, 0, 3.0)])
  expect matrix.reads(2) == [0, 1] and matrix.coefficients(2) == [3.0, -1.0]

  var unknowns = [2.0, 5.0, 6.0]
  matrix.solve(edit unknowns)
  expect unknowns == [1.0, 5.0, 2.0]
}

test "multiplying the displacements back gives the loads" (sample: Sample) {
  matrix = sample.matrix()
  loads = random_loads(matrix.size())
  var unknowns = copy loads
  matrix.solve(edit unknowns)
  for row, load in loads {
    var total = matrix.diagonal[row] * unknowns[row]
    for at, column in matrix.reads(row) { total += matrix.coefficients(row)[at] * unknowns[column] }
    expect (total - load).abs() < 1.0e-12
  }
}

test "refuses what forward substitution can't solve" {
  expect matrix_of(2, [(0, 0, 1.0), (0, 1, 1.0), (1, 1, 1.0)]) fails :above_diagonal(_)
  expect matrix_of(1, [(0, 0, 1.0), (0, 0, 2.0)]) fails :repeated(_)
  expect matrix_of(2, [(1, 0, 1.0), (0, 0, 1.0), (1, 1, 1.0), (1, 0, 1.0)]) fails :repeated(_)
  expect matrix_of(2, [(0, 0, -0.0), (1, 1, 1.0)]) fails :zero_diagonal(0)
  expect matrix_of(3, [(0, 0, 1.0), (1, 0, 1.0), (2, 2, 1.0)]) fails :zero_diagonal(1)
  expect matrix_of(4_000_000_000, [(0, 0, 1.0)]) fails :zero_diagonal(1)
}

test "multiplying a backward solve's results by the transpose gives what it started from" (
  sample: Sample,
) {
  matrix = sample.matrix()
  halfway = random_loads(matrix.size())
  var unknowns = copy halfway
  matrix.solve_backward(edit unknowns)

  var totals = List.filled_by(matrix.size(), row => matrix.diagonal[row] * unknowns[row])
  for row, unknown in unknowns {
    for at, column in matrix.reads(row) { totals[column] += matrix.coefficients(row)[at] * unknown }
  }

  for row, total in totals { expect (total - halfway[row]).abs() < 1.0e-12 }
}

test "a backward row subtracts its terms from right to left" {
  matrix = matrix_of(3, [(0, 0, 1.0), (1, 0, 1.0), (1, 1, 1.0), (2, 0, 1.0), (2, 2, 1.0)])

  // From left to right, the 1 would be lost in rounding.
  var unknowns = [1.0e20, 1.0, 1.0e20]
  matrix.solve_backward(edit unknowns)
  expect unknowns[0] == -1.0
}

test "a joined matrix gives the bits of both solves" (sample: Sample) {
  matrix = sample.matrix()
  size = matrix.size()
  loads = each(random_loads(size), List.filled(size, 0.0), List.filled(size, -0.0))
  var halfway = copy loads
  matrix.solve(edit halfway)
  var displacements = copy halfway
  matrix.solve_backward(edit displacements)

  var unknowns = loads + List.filled(size, backward_load)
  matrix.joined().solve(edit unknowns)
  expect have_same_bits(unknowns, halfway + displacements.reversed())
}
