// Loads as text: a line for each time step, with a number for each row.
import io

pub type BadLoads =
  | not_a_number(line: Int, position: Int)
  | wrong_count(line: Int, found: Int, rows: Int)
  | no_steps

pub BadLoads is Shown {
  fn text(self) -> Text {
    match self {
      :not_a_number(line, position) => "line {line}: load {position} isn't a finite number"
      :wrong_count(line, found, rows) => "line {line}: expected {rows} loads, but found {found}"
      :no_steps => "there are no loads"
    }
  }
}

pub data Line { number: Int, text: List<u8> }

pub type StepReader { reader: io.Reader, line_number: Int = 0 }

pub fn StepReader.new(take reader: io.Reader) -> StepReader { StepReader { reader } }

// Returns the lines of the next `count` steps, or fewer if the input ends.
pub fn StepReader.next(edit self, count: Size) -> List<Line> {
  var lines = List<Line>()
  while lines.size < count and @reader.read_line() is some(text) {
    @line_number += 1
    content = text.trim_start()
    if not (content.is_empty() or content.starts_with("%")) {
      lines.push(Line { number: @line_number, text })
    }
  }

  lines
}

// The same load on `count` rows in a row, as on all the joints of a floor.
data Stretch { load: F64, count: Size }

// The loads of some steps, one step after another.
pub type Loads { stretches: List<Stretch> = [] }

pub fn Loads.new() -> Loads { Loads {} }

pub fn Loads.bytes(self) -> Int { 16 * @stretches.size }

pub fn Loads.clear(edit self) { @stretches.clear() }

pub fn Loads.add_line(edit self, line: Line, rows: Size) {
  text = line.text
  var at = text.skip(0, spaces), found = 0
  while at < text.size {
    size = text[at..].find_in_or_end(spaces)
    load = text[at..][..size].to_float() else fail BadLoads.not_a_number(line.number, found + 1)
    repeats = count_repeats(text[at..], size + 1)
    @stretches.push(Stretch { load, count: 1 + repeats })
    found += 1 + repeats
    at = text.skip(at + repeats * (size + 1) + size, spaces)
  }

  if found != rows { fail BadLoads.wrong_count(line.number, found, rows) }
}

const spaces = ascii_set_where(byte => byte.is_space())

// Returns how many times the first `period` bytes are repeated after themselves.
inline fn count_repeats(text: [u8], period: Size) -> Size {
  require period > 0

  if text.size < period + 8 or text.load_le64(0) != text.load_le64(period) { return 0 }
  text[period..].common_prefix(text).size / period
}

// Sets `numbers` to the loads, one for each row of each step.
pub fn Loads.spread(self, edit numbers: [F64]) {
  var at = 0
  for stretch in @stretches {
    numbers[at..][..stretch.count].fill(stretch.load)
    at += stretch.count
  }
}

// Unlike `==`, this tells 0 from -0.
pub simd fn have_same_bits(left: [F64], right: [F64]) -> Bool {
  if left.size != right.size { return false }
  var differences: u64 = 0
  for at, number in left { differences |= number.bits() ^ right[at].bits() }
  differences == 0
}
