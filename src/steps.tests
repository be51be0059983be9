import io
import sim
import system { FakeStdin }
import ./decimals { Printer }
import ./floats { have_same_bits }
import ./lines { LineReader, Lines }

fn lines_of(text: [u8]) -> Lines {
  var lines = Lines()
  with Stdin = FakeStdin.new(text) {
    var reader = LineReader(io.stdin())
    reader.read(9, edit lines) catch _ { panic("a fake input can be read") }
  }

  lines
}

fn read_loads(text: [u8], rows: Size) -> Loads {
  var loads = Loads()
  loads.parse(lines_of(text), rows)
  loads
}

fn parse(text: [u8], rows: Size) -> List<F64> {
  loads = read_loads(text, rows)
  var numbers = List.filled(loads.stretches.sum(stretch => stretch.count), 0.0)
  loads.spread(edit numbers)
  numbers
}

test "a byte-order mark is skipped only at the start" {
  expect parse("\u{feff}1 2\r\n3 4", 2) == [1.0, 2.0, 3.0, 4.0]
  expect parse("\u{feff}% quake\n3 4", 2) == [3.0, 4.0]
  expect parse("1 2\n\u{feff}3 4", 2) fails :not_a_number(2, 1)
}

test "a line may be longer than the reader's buffer" {
  expect parse(("2.5 ".repeat(40_000) + "\n").repeat(2), 40_000) == List.filled(80_000, 2.5)
}

test "reads a step from each line that isn't blank or a comment" {
  expect parse("% quake\n1 -2.5\n\n 3e2\t0\n", 2) == [1.0, -2.5, 300.0, 0.0]
  expect parse("% nothing\n", 2) == []
}

test "refuses loads that don't fit the equations" {
  expect parse("1 2\n\n1\n1 2 3", 2) fails :wrong_count(3, 1, 2)
  expect parse("1 2 3", 2) fails :wrong_count(1, 3, 2)
  expect parse("1 {each("x", "nan", "inf", "1e999")}", 2) fails :not_a_number(1, 2)
  expect parse("1 ".repeat(20), 2) fails :wrong_count(1, 20, 2)
  expect parse("1 ".repeat(20) + "1x", 21) fails :not_a_number(1, 21)
}

test "a load that's repeated is kept once" {
  loads = read_loads("0.125 ".repeat(50) + "7 ".repeat(50), 100)
  expect loads.stretches == [Stretch { load: 0.125, count: 50 }, Stretch { load: 7.0, count: 50 }]
}

test "repeats are read as if each word were read by itself" (stretches: u8) {
  var line = "1 "
  for _ in 0..stretches % 8 {
    word = sim.one_of(["1", "11", "1.5", "-0", "0", "1.0000001", "1.0000002", "1.00000011"])
    line.add((word + sim.one_of([" ", " ", "\t", "  ", " \r"])).repeat(Sim.below(12)))
  }

  text = line + sim.one_of(["", "1", "12"])
  plain = text.words().filter_map(word => word.to_float())
  expect have_same_bits(parse(text, plain.size), plain)
}

test "printing loses no bit" (patterns: List<u64>) {
  edges = [0.0, -0.0, F64.from_bits(1), F64.max_value(), 0.1 + 0.2]
  numbers = patterns.map(bits => F64.from_bits(bits)).filter(number => number.is_finite()) + edges
  var printer = Printer()
  printer.add_line(numbers)
  expect have_same_bits(parse(printer.text().utf8_lossy(), numbers.size), numbers)
}

test "each line of the ground's record has one finite number" {
  var accelerations: List<F64> = [9.0]
  parse_accelerations(lines_of("\u{feff} 1.5\t\r\n% calm\n\n-0"), edit accelerations)
  expect have_same_bits(accelerations, [1.5, -0.0])

  bad = lines_of("1\n\n" + each("1 1", "1\t2", "x", "nan", "inf", "1e999"))
  expect parse_accelerations(bad, edit accelerations) fails :not_one_acceleration(3)
}
