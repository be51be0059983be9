// Prints the displacements. Each core turns a piece of them into text in its own buffer, and the
// cores take turns to write.
import cores
import io
import ./counters { Turns }
import ./decimals { Printer }

// About 700 KB of text, which stays in the core's cache until it's written.
const numbers_per_piece = 1 << 15

pub fn print(displacements: [List<F64>], rows: Size) {
  steps_per_piece = numbers_per_piece.ceil_div(rows)
  pieces = displacements.size.ceil_div(steps_per_piece)
  threads = min(cores.count(), pieces)
  turns = Turns(threads)
  cores.each(threads, thread => {
    var printer = Printer()
    for piece in thread..pieces by threads {
      printer.clear()
      for step in displacements.chunk_up_to(piece, steps_per_piece) { printer.add_line(step) }

      // A write that fails cancels the other threads.
      if not turns.wait_for(piece) { return }
      io.write_stdout(printer.text())
      turns.pass()
    }
  })
}
