test "the smallest difference counts" {
  expect not have_same_bits([0.0], [-0.0])
  expect not have_same_bits([2.0, 1.0], [2.0, 1.0 + F64.epsilon()])
  expect not have_same_bits([1.0], [1.0, 1.0])
}
