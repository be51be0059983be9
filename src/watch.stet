// The rows that `--watch` names.

pub type BadWatch = not_a_row(position: Int, rows: Int) | repeated(row: Int)

pub BadWatch is Shown {
  fn text(self) -> Text {
    match self {
      :not_a_row(position, rows) => "item {position} isn't a row from 1 to {rows}"
      :repeated(row) => "row {row} is given twice"
    }
  }
}

// Reads a list such as `3,1,40`, and returns its rows counted from 0.
pub fn parse(text: Str, rows: Size) -> List<Size> {
  claim if succeeds {
    result.all_distinct(row => row) and every row in result { row < rows }
  }

  var watched = Set<Size>()
  for item in text.split(',') {
    refusal = BadWatch.not_a_row(watched.size + 1, rows)
    row = item.parse_digits(10) else fail refusal
    if not (1 <= row <= rows) { fail refusal }
    if watched.has(row - 1) { fail BadWatch.repeated(row) }
    watched.add(row - 1)
  }

  watched.keys()
}

expect parse("3,1,40", 40) == [2, 0, 39]
expect parse("3,1,03", 40) fails :repeated(3)

expect parse(
  "3," + each("", ",1", "0", "41", "-1", "+1", " 1", "1.0", "9".repeat(30)),
  40,
) fails :not_a_row(2, 40)

expect parse("", 40) fails :not_a_row(1, 40)
