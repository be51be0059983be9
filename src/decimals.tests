import random

fn prints_plainly(numbers: [F64]) -> Bool {
  var printer = Printer()
  printer.add_line(numbers)
  printer.text() == (numbers.map(plain_decimal).join(" ") + "\n").bytes
}

test "prints each form of number" {
  var printer = Printer()
  printer.add_line([0.0, -0.0, 1.0, -2.5, 300.0, 0.1 + 0.2, -0.0000012345678901234567])
  printer.add_line([1.5e-7, 3.0e-7, 1234567.5, 12345678.5, 1.0e20, -1.0e21, F64.from_bits(1)])
  expect printer.text().utf8_lossy() == """
    0 -0 1 -2.5 300 0.30000000000000004 -0.0000012345678901234567
    1.5e-7 3e-7 1234567.5 12345678.5 100000000000000000000 -1e+21 5e-324

    """

  printer.clear()
  printer.add_line([7.0])
  expect printer.text() == "7\n".bytes
}

test "agrees with the library on any bits" (patterns: List<u64>) {
  numbers = patterns.map(bits => F64.from_bits(bits)) + [F64.max_value()]
  expect prints_plainly(numbers)
}

test "agrees with the library at every exponent" {
  var rng = random.new(1), numbers = List<F64>()
  for exponent in 0..4096 {
    for fraction in [0, 1, (1 << 52) - 1, 1 << 51, rng.below(1 << 52), rng.below(1 << 52)] {
      numbers.push(F64.from_bits(u64(exponent) << 52 | u64(fraction)))
    }
  }

  expect prints_plainly(numbers)
}

test "agrees with the library on short decimals and their neighbors" (seed: u16) {
  var rng = random.new(seed), numbers = List<F64>()
  for power in -30..25 {
    for digits in [1, 5, rng.below(10.pow(1 + rng.below(17)))] {
      number = F64.from_decimal(digits, power)
      numbers.extend([number, -number.nextafter(0.0), number.nextafter(F64.infinity())])
    }
  }

  expect prints_plainly(numbers)
}

// Their decimals end in 5, so the last digit is often a tie.
test "agrees with the library on floats with few bits" (seed: u16) {
  var rng = random.new(seed)
  numbers = List.filled_by(300, _ => F64(rng.below(1 << rng.below(54))).ldexp(rng.below(80) - 60))
  expect prints_plainly(numbers)
}
