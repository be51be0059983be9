// Loads as text. Each time step has a line, with a load for each row, or in the ground's record
// with one acceleration.
import ./lines { Lines }

pub type BadLoads =
  | not_a_number(line: Int, position: Int)
  | wrong_count(line: Int, found: Int, rows: Int)
  | not_one_acceleration(line: Int)
  | no_steps

pub BadLoads is Shown {
  fn text(self) -> Text {
    match self {
      :not_a_number(line, position) => "line {line}: load {position} isn't a finite number"
      :wrong_count(line, found, rows) => "line {line}: expected {rows} loads, but found {found}"
      :not_one_acceleration(line) =>
        "line {line}: expected one finite number, the ground's acceleration"
      :no_steps => "there are no loads"
    }
  }
}

// The same load on `count` rows in a row, as on all the joints of a floor.
data Stretch { load: F64, count: Size }

// The loads of some steps, one step after another.
pub type Loads { stretches: List<Stretch> = [] }

pub fn Loads.new() -> Loads { Loads {} }

pub fn Loads.bytes(self) -> Int { 16 * @stretches.size }

// Drops all but the first `steps` steps. No stretch goes past the end of its step.
pub fn Loads.truncate(edit self, rows: Size, steps: Size) {
  var kept = 0, loads = 0
  while loads < steps * rows {
    loads += @stretches[kept].count
    kept += 1
  }

  @stretches.truncate(kept)
}

pub fn Loads.parse(edit self, batch: Lines, rows: Size) {
  @stretches.clear()
  batch.each_line((line, text) => @add_line(text, line, rows))
}

fn Loads.add_line(edit self, text: [u8], line_number: Int, rows: Size) {
  var at = text.skip(0, spaces), found = 0
  while at < text.size {
    size = text[at..].find_in_or_end(spaces)
    load = text[at..][..size].to_float() else fail BadLoads.not_a_number(line_number, found + 1)
    repeats = count_repeats(text[at..], size + 1)
    @stretches.push(Stretch { load, count: 1 + repeats })
    found += 1 + repeats
    at = text.skip(at + repeats * (size + 1) + size, spaces)
  }

  if found != rows { fail BadLoads.wrong_count(line_number, found, rows) }
}

const spaces = ascii_set_where(byte => byte.is_space())

// Returns how many times the first `period` bytes are repeated after themselves.
inline fn count_repeats(text: [u8], period: Size) -> Size {
  require period > 0

  if text.size < period + 8 or text.load_le64(0) != text.load_le64(period) { return 0 }
  text[period..].common_prefix(text).size / period
}

// Sets `numbers` to the loads, one for each row of each step.
pub simd fn Loads.spread(self, edit numbers: [F64]) {
  var at = 0
  for stretch in @stretches {
    numbers[at..][..stretch.count].fill(stretch.load)
    at += stretch.count
  }
}

// Sets `accelerations` to those of some lines of the ground's record.
pub fn parse_accelerations(batch: Lines, edit accelerations: List<F64>) {
  accelerations.clear()
  batch.each_line((line, text) => {
    accelerations.push(text.trim().to_float() else fail BadLoads.not_one_acceleration(line))
  })
}
