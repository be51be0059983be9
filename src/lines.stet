// Reads the lines of a file of numbers, and skips those that are blank or comments.
import io

// A line's number in the file, and its place in a batch's text.
data Line { number: Int, start: Size, end: Size }

// A batch of lines. A thread keeps one, so that its memory stays in that core's cache.
pub type Lines { text: List<u8> = [], lines: List<Line> = [] }

pub fn Lines.new() -> Lines { Lines {} }

pub fn Lines.count(self) -> Size { @lines.size }

pub fn Lines.clear(edit self) {
  @text.clear()
  @lines.clear()
}

// Calls `use` with each line's number in the file, and its text.
pub fn Lines.each_line<E>(self, use: fn(Int, [u8]) fails E) {
  for line in @lines { use(line.number, @text[line.start..line.end]) }
}

pub type LineReader { reader: io.Reader, line_number: Int = 0 }

pub fn LineReader.new(take reader: io.Reader) -> LineReader { LineReader { reader } }

const byte_order_mark: [u8; 3] = [0xef, 0xbb, 0xbf]

// Adds lines until there are `count`, or the input ends.
pub fn LineReader.read(edit self, count: Size, edit batch: Lines) {
  while batch.count() < count and @reader.fill(1) > 0 {
    var start = batch.text.size
    @add_line_to(edit batch.text)
    @line_number += 1
    if @line_number == 1 and batch.text[start..].starts_with(byte_order_mark) {
      start += byte_order_mark.size
    }

    content = batch.text[start..].trim_start()
    if content.is_empty() or content.starts_with("%") {
      batch.text.truncate(start)
    } else {
      batch.lines.push(Line { number: @line_number, start, end: batch.text.size })
    }
  }
}

// The reader's own `read_line` would gather a long line in its buffer, which goes from core to
// core.
fn LineReader.add_line_to(edit self, edit text: List<u8>) {
  while @reader.fill(1) > 0 {
    size = @reader.buffered().find_or_end('\n')
    has_ended = size < @reader.buffered().size
    text.extend(@reader.buffered()[..size])
    @reader.skip(size + Int(has_ended))
    if has_ended { return }
  }
}
