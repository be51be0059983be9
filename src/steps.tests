import ./decimals { Printer }

fn parse(text: Str, rows: Size) -> List<List<F64>> {
  var parser = LoadParser(rows)
  for line in text.lines() { parser.add_line(line) }
  parser.finish()
}

test "reads a step from each line that isn't blank or a comment" {
  expect parse("% quake\n1 -2.5\n\n 3e2\t0\n", 2) == [[1.0, -2.5], [300.0, 0.0]]
}

test "refuses loads that don't fit the equations" {
  expect parse("1 2\n\n1\n1 2 3", 2) fails :wrong_count(3, 1, 2)
  expect parse("1 2 3", 2) fails :wrong_count(1, 3, 2)
  expect parse("% nothing\n", 2) fails :no_steps
  expect parse("1 {each("x", "nan", "inf", "1e999")}", 2) fails :not_a_number(1, 2)
}

test "printing loses no bit" (patterns: List<u64>) {
  edges = [0.0, -0.0, F64.from_bits(1), F64.max_value(), 0.1 + 0.2]
  numbers = patterns.map(bits => F64.from_bits(bits)).filter(number => number.is_finite()) + edges
  var printer = Printer()
  printer.add_line(numbers)
  expect have_same_bits(parse(printer.text().utf8_lossy(), numbers.size), [numbers])
}

test "the smallest difference counts" {
  expect not have_same_bits([[0.0]], [[-0.0]])
  expect not have_same_bits([[2.0], [1.0]], [[2.0], [1.0 + F64.epsilon()]])
  expect not have_same_bits([[1.0]], [[1.0, 1.0]])
  expect not have_same_bits([[1.0]], [[1.0], [1.0]])
}
