// Masses as text: a line for each row, with comments and blank lines as among the loads.
import io
import ./lines { LineReader, Lines }

// `share` is the row's share of the ground's motion.
pub data Mass { mass: F64, damping: F64, share: F64 }

pub type BadMasses =
  | not_three_numbers(line: Int)
  | negative(line: Int)
  | too_many(line: Int)
  | too_few(found: Int, rows: Int)

pub BadMasses is Shown {
  fn text(self) -> Text {
    match self {
      :not_three_numbers(line) =>
        "line {line}: expected three finite numbers: a mass, a damping and a share"
      :negative(line) => "line {line}: a mass or a damping can't be negative"
      :too_many(line) => "line {line}: there are more lines of masses than rows"
      :too_few(found, rows) => "expected a line for each of {rows} rows, but found {found}"
    }
  }
}

pub fn read(take input: io.Reader, rows: Size) -> List<Mass> {
  var reader = LineReader(input), lines = Lines(), masses = List<Mass>()
  reader.read(rows + 1, edit lines)
  lines.each_line((line, text) => {
    if masses.size == rows { fail BadMasses.too_many(line) }
    masses.push(parse_line(line, text))
  })

  if masses.size < rows { fail BadMasses.too_few(masses.size, rows) }
  masses
}

fn parse_line(line: Int, text: [u8]) -> Mass {
  numbers = text.words().map(word => word.to_float())
  [some(mass), some(damping), some(share)] = numbers else fail BadMasses.not_three_numbers(line)
  if mass < 0.0 or damping < 0.0 { fail BadMasses.negative(line) }
  Mass { mass, damping, share }
}
