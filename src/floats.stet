// Helpers for lists of floats.

// Unlike `==`, this tells 0 from -0.
pub simd fn have_same_bits(left: [F64], right: [F64]) -> Bool {
  if left.size != right.size { return false }
  var differences: u64 = 0
  for at, number in left { differences |= number.bits() ^ right[at].bits() }
  differences == 0
}

pub fn set_size(edit numbers: List<F64>, size: Size) {
  numbers.truncate(size)
  numbers.grow_to(size, 0.0)
}

pub simd fn are_finite(numbers: [F64]) -> Bool {
  var faults: u64 = 0
  for number in numbers {
    faults |= if number.abs() < F64.infinity() { 0 } else { 1 }
  }

  faults == 0
}
