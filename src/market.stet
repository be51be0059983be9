// Reads equations in Matrix Market's coordinate format: a banner, a line of sizes, and then a line
// for each entry.
import parallel
import ./matrix { Entry, Matrix }

table Problem | message: Str {
  bad_banner  | "expected %%MatrixMarket matrix coordinate real general"
  bad_sizes   | "expected the numbers of rows, columns and entries"
  not_square  | "the matrix isn't square"
  bad_size    | "the matrix must have from 1 to 4,294,967,295 rows"
  bad_entry   | "expected a row, a column and a finite number"
  outside     | "the entry is outside the matrix"
  too_many    | "there are more entries than the line of sizes says"
  too_few     | "the file ends before its last entry"
}

pub type Malformed { line: Int, problem: Problem }

pub Malformed is Shown {
  fn text(self) -> Text { "line {@line}: {@problem.message}" }
}

data Sizes { rows: u32, entries: Int }

const bytes_per_piece = 1 << 18

// Fails with Malformed, or with matrix.Unsolvable.
pub fn parse(text: [u8]) -> Matrix {
  parse_in_pieces(text, bytes_per_piece) else parse_plainly(text)
}

// Parses the entries on all cores. Returns none if anything is wrong, and leaves it to the plain
// version to say what.
fn parse_in_pieces(text: [u8], piece_bytes: Size) -> Matrix? {
  (banner, some(after_banner)) = text.cut('\n') else return none
  if not is_banner(banner) { return none }

  var rest = after_banner, header = text[..0]
  while is_skipped(header) {
    (line, after) = rest.cut('\n')
    (header, rest) = (line.trim(), try after)
  }

  var pieces = List<[u8]>()
  while not rest.is_empty() {
    least = min(piece_bytes, rest.size) - 1
    size = min(least + rest[least..].find_or_end('\n') + 1, rest.size)
    pieces.push(rest[..size])
    rest = rest[size..]
  }

  sizes = parse_sizes(header) catch _ { return none }
  lists = parallel.map(pieces, piece => parse_entries(piece, sizes.rows)) catch _ { return none }
  if lists.sum(entries => entries.size) != sizes.entries { return none }
  Matrix.of_lists(sizes.rows, lists)
}

fn parse_entries(text: [u8], size: u32) -> List<Entry> {
  var entries = List<Entry>()
  for line in text.split('\n') {
    if usual_entry(line, size) is some(entry) {
      entries.push(entry)
    } else if not is_skipped(line.trim()) {
      entries.push(parse_entry(line, size))
    }
  }

  entries.shrink_to_fit()
  entries
}

// Reads a line whose numbers have one space between them.
inline fn usual_entry(line: [u8], size: u32) -> Entry? {
  (row, after_row) = try usual_index(line, 0, size)
  (column, after_column) = try usual_index(line, after_row, size)
  Entry { row, column, value: try line[after_column..].trim_end().to_float() }
}

// Also returns where the next number starts.
inline fn usual_index(line: [u8], start: Size, size: u32) -> (u32, Size)? {
  var number = 0, at = start
  while at < line.size and line[at].is_digit() and number <= size {
    number = number * 10 + (line[at] - '0')
    at += 1
  }

  if line.get(at) == ' ' and 1 <= number <= size { (u32(number - 1), at + 1) } else { none }
}

fn is_skipped(content: [u8]) -> Bool { content.is_empty() or content.starts_with("%") }

fn parse_plainly(text: [u8]) -> Matrix {
  lines = text.lines()
  if not is_banner(lines.first() else []) { fail Malformed { line: 1, problem: :bad_banner } }

  var declared: Sizes? = none, entries = List<Entry>()
  for at, line in lines {
    content = line.trim()
    if is_skipped(content) { continue }
    {
      if declared is some(sizes) {
        if entries.size == sizes.entries { fail Problem.too_many }
        entries.push(parse_entry(content, sizes.rows))
      } else {
        declared = parse_sizes(content)
      }
    } catch problem {
      fail Malformed { line: at + 1, problem }
    }
  }

  sizes = declared else fail Malformed { line: lines.size + 1, problem: :bad_sizes }
  if entries.size < sizes.entries { fail Malformed { line: lines.size + 1, problem: :too_few } }
  Matrix(sizes.rows, entries)
}

// A comment such as `% dt 0.01`, which gives the step that the matrix was made for.
pub data StatedStep { line: Int, written: Text, seconds: F64 }

// Looks only before the line of sizes.
pub fn stated_steps(text: [u8]) -> List<StatedStep> {
  var stated = List<StatedStep>(), line_number = 0
  for line in text.split('\n') {
    line_number += 1
    if not is_skipped(line.trim()) { break }
    comment = line.trim().strip_prefix("%") else continue
    ["dt", word] = comment.words().list() else continue
    written = word.utf8_lossy()
    seconds = written.parse_float() catch problem {
      if problem is not :too_large { continue }
      F64.infinity()
    }

    stated.push(StatedStep { line: line_number, written, seconds })
  }

  stated
}

// A `symmetric` file lists only a lower triangle too, but it stands for a matrix that isn't one.
fn is_banner(line: [u8]) -> Bool {
  banner = line.utf8_lossy().lower_ascii()
  banner.words().list() is ["%%matrixmarket", "matrix", "coordinate", "real" | "integer", "general"]
}

fn parse_sizes(line: [u8]) -> Sizes {
  numbers = line.words().map(word => word.parse_digits(10))
  [some(rows), some(columns), some(entries)] = numbers else fail Problem.bad_sizes
  if rows != columns { fail Problem.not_square }
  if not (1 <= rows <= u32.max_value()) { fail Problem.bad_size }
  Sizes { rows: u32(rows), entries }
}

fn parse_entry(line: [u8], size: u32) -> Entry {
  [row, column, value] = line.words().list() else fail Problem.bad_entry
  Entry {
    row: parse_index(row, size),
    column: parse_index(column, size),
    value: value.to_float() else fail Problem.bad_entry,
  }
}

fn parse_index(word: [u8], size: u32) -> u32 {
  number = word.to_int() else fail Problem.bad_entry
  if not (1 <= number <= size) { fail Problem.outside }
  u32(number - 1)
}
