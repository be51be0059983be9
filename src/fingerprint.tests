import ./samples { random_loads }

test "a change to any bit of any number changes the fingerprint" {
  numbers = each(random_loads(2 * lanes + 3), List.filled(2 * lanes + 3, 0.0))
  for at, number in numbers {
    for bit in 0..64 {
      var changed = copy numbers
      changed[at] = F64.from_bits(number.bits() ^ (u64(1) << bit))
      expect fingerprint(changed) != fingerprint(numbers)
    }
  }
}

test "so does swapping two numbers, or changing both their signs" {
  numbers = random_loads(2 * lanes + 3)
  for second in 0..numbers.size {
    for first in 0..second {
      var swapped = copy numbers, negated = copy numbers
      swapped.swap(first, second)
      (negated[first], negated[second]) = (-numbers[first], -numbers[second])
      expect fingerprint(swapped) != fingerprint(numbers)
      expect fingerprint(negated) != fingerprint(numbers)
    }
  }
}
