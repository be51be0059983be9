// Prints the displacements. Each core turns a piece of them into text in its own buffer, and the
// cores take turns to write.
import cores
import io
import ./answers { Answer, Replay }
import ./counters { Turns, Waiter }
import ./decimals { Printer, plain_decimal }
import ./peaks { Peak }
import ./plan { Plan }

// About 700 KB of text, which stays in the core's cache until it's written.
const numbers_per_piece = 1 << 15

pub fn print(plan: Plan, answers: [Answer]) {
  answers_per_piece = numbers_per_piece.ceil_div(answers[0].steps * answers[0].width)
  pieces = answers.size.ceil_div(answers_per_piece)
  threads = min(cores.count(), pieces)
  turns = Turns(counters.spins_for(threads))
  cores.each(threads, thread => {
    var printer = Printer(), replay = Replay(), waiter = Waiter()
    for piece in thread..pieces by threads {
      printer.clear()
      for answer in answers.chunk_up_to(piece, answers_per_piece) {
        answer.each_step(plan, edit replay, step => printer.add_line(step))
      }

      // A failure cancels the other threads.
      if not turns.rest_until(piece, edit waiter) { return }
      io.write_stdout(printer.text())
      turns.pass()
    }
  })
}

pub fn print_peaks(peaks: [Peak]) {
  for piece in peaks.chunks(numbers_per_piece) {
    lines = piece.map(peak => "{peak.row + 1} {plain_decimal(peak.displacement)} {peak.step + 1}\n")
    io.write_stdout(lines.join(""))
  }
}
