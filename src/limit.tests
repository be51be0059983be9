// These are steps of three rows.
fn stop_past_two(rows: [Size], displacements: [F64]) -> Stop? {
  Limit { magnitude: 2.0, rows }.first_stop(displacements, 3)
}

test "a magnitude has to be greater than the limit, if only by a bit" {
  next = F64.from_bits((2.0).bits() + 1) * each(1.0, -1.0)
  expect stop_past_two([0, 1, 2], [2.0, -2.0, 0.0]) is none
  expect stop_past_two([0, 1, 2], [2.0, -2.0, next]) == Stop { step: 0, row: 2 }
}

test "the earliest step is named, and then the first row that counts, however far others go" {
  displacements = [0.0, 0.0, 0.0, 0.0, 3.0, -4.0, 9.0, 9.0, 9.0]
  expect stop_past_two([0, 1, 2], displacements) == Stop { step: 1, row: 1 }
  expect stop_past_two([0, 2, 1], displacements) == Stop { step: 1, row: 2 }
  expect stop_past_two([0], displacements) == Stop { step: 2, row: 0 }
}
