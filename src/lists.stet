// Terms for claims about lists. None of this runs.

// So no number is there twice.
pub spec fn is_rising(numbers: [Int]) -> Bool {
  every second in 0..numbers.size {
    every first in 0..second { numbers[first] < numbers[second] }
  }
}
