import system { FakeStdin }

fn parse(text: Str, rows: Size) -> List<Mass> {
  with Stdin = FakeStdin.new(text) { read(io.stdin(), rows) }
}

test "reads a mass from each line that isn't blank or a comment" {
  expect parse("\u{feff}% m c s\n1 2 -3\r\n\n -0\t0 1e2\n% the end", 2) == [
    Mass { mass: 1.0, damping: 2.0, share: -3.0 },
    Mass { mass: 0.0, damping: 0.0, share: 100.0 },
  ]
}

test "names the first line that's wrong" {
  line = each("1 1", "1 1 1 1", "x 1 1", "1 nan 1", "1 1 inf", "1e999 1 1")
  expect parse("1 1 1\n\n{line}\n-1 1 1", 3) fails BadMasses.not_three_numbers(3)
  expect parse("% m c s\n{each("-1 0 1", "1 -1e-300 1")}\nx", 3) fails BadMasses.negative(2)
}

test "there's just one line for each row" {
  expect parse("1 1 1\n\n1 1 1\n", 1) fails BadMasses.too_many(3)
  expect parse("1 1 1\n% 1 1 1\n", 2) fails BadMasses.too_few(1, 2)
}
