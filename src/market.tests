import sim

const banner = "%%MatrixMarket matrix coordinate real general\n"
const valid = banner + "% a comment\n2 2 3\n1 1 2\n\n2 2 4e0\r\n  2\t1 -1.5"

fn refusal(text: Str) -> Text {
  _ = parse(text) catch e { return "{e}" }
  "accepted"
}

test "reads entries among comments, blank lines and any spacing" {
  matrix = parse(valid)
  expect matrix.diagonal == [2.0, 4.0]
  expect matrix.reads(1) == [0] and matrix.coefficients(1) == [-1.5]
  expect parse("%%matrixmarket MATRIX coordinate integer general\n1 1 1\n1 1 7").diagonal == [7.0]
}

test "refuses other kinds of file" {
  text = each("", "1 1 1\n1 1 1\n", valid.replace("general", "symmetric"))
  expect parse(text) fails Malformed { line: 1, problem: :bad_banner }
}

test "names the line that's wrong" {
  expect parse(banner) fails Malformed { line: 2, problem: :bad_sizes }
  expect parse(banner + "2 2 -1") fails Malformed { line: 2, problem: :bad_sizes }
  expect parse(banner + "2 3 1") fails Malformed { line: 2, problem: :not_square }
  expect parse(banner + "0 0 0") fails Malformed { line: 2, problem: :bad_size }
  expect parse(banner + "4294967296 4294967296 1") fails Malformed { line: 2, problem: :bad_size }
  expect parse(banner + "1 1 1\n0 1 1") fails Malformed { line: 3, problem: :outside }
  expect parse(banner + "1 1 1\n1 2 1") fails Malformed { line: 3, problem: :outside }
  expect parse(banner + "1 1 1\n1 1 1\n1 1 1") fails Malformed { line: 4, problem: :too_many }
  expect parse(banner + "2 2 3\n1 1 1\n2 2 1") fails Malformed { line: 5, problem: :too_few }

  entry = each("1 1", "1 1 1 1", "a 1 1", "1 1 nan", "1 1 inf", "1 1 1e999")
  expect parse(banner + "1 1 1\n" + entry) fails Malformed { line: 3, problem: :bad_entry }
}

test "names the row that can't be solved, counting from 1" {
  expect refusal(banner + "2 2 1\n1 2 1") == "row 1, column 2 is above the diagonal"
  expect refusal(banner + "2 2 2\n2 1 1\n2 1 1") == "row 2, column 1 is given twice"
  expect refusal(banner + "2 2 1\n1 1 1") == "the diagonal of row 2 is zero or missing"
}

test "a damaged file is refused or can be solved" (position: u8, new_byte: u8?) {
  var text = copy valid.bytes
  at = Int(position) % text.size
  if new_byte is some(byte) { text[at] = byte } else { text.truncate(at) }
  matrix = parse(text) catch _ { return }
  var unknowns = List.filled(matrix.size(), 1.0)
  matrix.solve(edit unknowns)
  expect unknowns.all(unknown => unknown.is_finite())
}

// Mostly valid, with its entries in any order and spacing, and now and then a mistake.
fn any_file(size: Size) -> Text {
  var lines = List<Text>()
  for row in 1..=size {
    for column in 1..=row {
      if column < row and Sim.below(8) == 0 { continue }
      space = sim.one_of([" ", " ", " ", "\t", " +", " 0"])
      line = "{row}{space}{column} {row}.{column}{sim.one_of(["", "", " ", "\r", "\n", "\n %"])}"
      lines.insert(Sim.below(lines.size + 1), line)
    }
  }

  count = lines.size
  if Sim.below(3) == 0 {
    lines[Sim.below(count)] =
      sim.one_of(["", "1 1 0", "1 1 1", "2 1 1", "1 2 1", "0 1 1", "1 1", "99 1 1"])
  }

  "{banner}% made up\n\n{size} {size} {count}\n{lines.join("\n")}"
}

test "parsing in pieces gives the plain version's matrix, exactly when there is one" (
  size: u8,
  piece_bytes: u8,
) {
  text = any_file(1 + Int(size) % 24)
  quick = parse_in_pieces(text, 1 + Int(piece_bytes))
  plain = parse_plainly(text) catch _ {
    expect quick is none
    return
  }

  expect quick is some(matrix) and matrix.diagonal == plain.diagonal
  for row in 0..plain.size() {
    expect quick?.reads(row) == plain.reads(row)
      and quick?.coefficients(row) == plain.coefficients(row)
  }
}
