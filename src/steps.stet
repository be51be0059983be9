// Loads and displacements as text: a line for each time step, with a number for each row.

pub type BadLoads =
  | not_a_number(line: Int, position: Int)
  | wrong_count(line: Int, found: Int, rows: Int)
  | no_steps

pub BadLoads is Shown {
  fn text(self) -> Text {
    match self {
      :not_a_number(line, position) => "line {line}: load {position} isn't a finite number"
      :wrong_count(line, found, rows) => "line {line}: expected {rows} loads, but found {found}"
      :no_steps => "there are no loads"
    }
  }
}

// Collects the loads of a file that's given a line at a time.
pub type LoadParser { rows: Size, line_number: Int = 0, steps: List<List<F64>> = [] }

pub fn LoadParser.new(rows: Size) -> LoadParser { LoadParser { rows } }

pub fn LoadParser.add_line(edit self, line: [u8]) {
  @line_number += 1
  content = line.trim()
  if content.is_empty() or content.starts_with("%") { return }
  @steps.push(parse_step(content, @line_number, @rows))
}

pub fn LoadParser.finish(take self) -> List<List<F64>> {
  if @steps.is_empty() { fail BadLoads.no_steps }
  @steps
}

fn parse_step(line: [u8], line_number: Int, rows: Size) -> List<F64> {
  var loads = List<F64>()
  loads.reserve(rows)
  for word in line.words() {
    load = word.to_float() else fail BadLoads.not_a_number(line_number, loads.size + 1)
    loads.push(load)
  }

  if loads.size != rows { fail BadLoads.wrong_count(line_number, loads.size, rows) }
  loads
}

// Unlike `==`, this tells 0 from -0.
pub fn have_same_bits(left: [List<F64>], right: [List<F64>]) -> Bool {
  if left.size != right.size { return false }
  for step, numbers in left {
    others = right[step]
    if numbers.size != others.size { return false }
    for row, number in numbers {
      if number.bits() != others[row].bits() { return false }
    }
  }

  true
}
