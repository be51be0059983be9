// The threads that get a round ready. Each reads its own batches, solves them plainly, looks in
// them for the stop and for an overflow, keeps what's to be printed, and sets out their sheets.
import ./answers { Answer }
import ./counters { Turns, Waiter }
import ./intake { Intake }
import ./layout { Layout }
import ./limit { Limit }
import ./lines { Lines }
import ./matrix { Matrix }
import ./peaks { Peak }
import ./plain { PlainSolve }
import ./plan { Plan }
import ./progress { Progress }
import ./request { Request }
import ./results { Results }
import ./sheets { Sheets, single_sheet, team_sheet }
import ./slots { Slots }
import ./sources { Source }

// What the readers share. They're the first `count` threads, and each has every `count`th batch.
// `plan` is the team's, and `single` is for one thread.
pub data Readers {
  count: Size,
  batches_per_round: Size,
  matrix: read Matrix,
  plan: read Plan,
  single: read Plan,
  request: read Request,
  limit: Limit?,
  intake: Intake,
  admitting: Turns,
}

// Adds a batch to the history, and returns how many of its steps don't come after the stop. With a
// limit, the batches take turns, so the earliest stop wins whatever the threads' speeds.
fn Readers.admit(self, batch: Size, plain: PlainSolve, edit waiter: Waiter) -> Size {
  // With a limit, a batch is admitted only during its own turn.
  claim before Progress.admit(_, _) {
    @limit is none
      or any Turns.wait_for(turns, turn) returned true { turns == @admitting and turn == batch }
  }

  claim before Turns.pass(_) { Progress.admit returned _ }

  limit = @limit else return Progress.admit(plain.steps(), none)
  stop = plain.first_stop(limit)
  if not @admitting.wait_for(batch, edit waiter) { panic("nothing cancels a solve") }
  kept = Progress.admit(plain.steps(), stop)
  @admitting.pass()
  kept
}

// What one reader has of its own. `batch` is the one that it's at, counted over the whole history.
pub type Reader<S: Source> {
  readers: read Readers,
  batch: Size,
  source: S,
  lines: Lines = Lines(),
  plain: PlainSolve,
  peaks: List<Peak>,
}

pub fn Readers.for_thread<S: Source>(self, thread: Size, take source: S) -> Reader<S> {
  Reader {
    readers: self,
    batch: thread,
    source,
    plain: PlainSolve(@matrix, @plan.solves),
    peaks: @request.first_peaks(@matrix.size()),
  }
}

// Does the reader's share of the next round.
pub fn Reader.prepare_round(edit self, edit slots: Slots, edit waiter: Waiter) {
  for _ in 0..@readers.batches_per_round / @readers.count {
    @solve_plainly(@read(edit waiter))
    kept = @readers.admit(@batch, @plain, edit waiter)
    @plain.truncate(kept)
    if kept > 0 { @keep() }
    @hand_out(edit slots)
    @batch += @readers.count
  }
}

// Hands in the peaks, and reads the reader's share of any loads that are left after a stop or an
// overflow, only to find a bad line.
pub fn Reader.finish(edit self, edit waiter: Waiter) {
  Results.add_peaks(@peaks)
  loop {
    _ = @read(edit waiter)

    // Even after a bad line, another reader may need this one's next turn to be passed. But after
    // a short batch, all are short.
    if @lines.count() < @readers.intake.steps_per_batch { return }
    @batch += @readers.count
  }
}

fn Reader.first_step(self) -> Size { @batch * @readers.intake.steps_per_batch }

// Has the source parse the batch, and returns how many steps it has, or 0 if a line is bad.
fn Reader.read(edit self, edit waiter: Waiter) -> Size {
  @readers.intake.read(@batch, edit @lines, edit waiter)
  @source.parse(@lines) catch e {
    Progress.note(:bad_loads(@batch, "{e}"))
    return 0
  }

  @lines.count()
}

// Leaves no steps in `plain` if the history is known to have ended before them.
fn Reader.solve_plainly(edit self, steps: Size) {
  if steps > 0 and Progress.ending().needs_step(@first_step()) {
    @source.solve(steps, edit @plain)
  } else {
    @plain.truncate(0)
  }
}

// Keeps what's wanted of the plain solve, and notes any overflow in it.
fn Reader.keep(edit self) {
  first_step = @first_step()
  if @readers.request.wants_peaks {
    @plain.add_to_peaks(edit @peaks, first_step)
  } else if @readers.request.watched is some(rows) {
    Results.add_answer(Answer.of_rows(@plain, first_step, rows))
  } else {
    Results.add_answer(@source.answer(@plain, first_step))
  }

  if @plain.first_overflow() is some((step, row)) {
    Progress.note(:overflow(first_step + step, row))
  }
}

// Sets out the batch's sheets for the methods. A team of one has the single thread's slots.
fn Reader.hand_out(self, edit slots: Slots) {
  place = @batch % @readers.batches_per_round
  if @readers.plan.division.threads == 1 {
    @set_sheets([team_sheet(place), single_sheet(place)], @readers.plan.layout, edit slots)
  } else {
    @set_sheets([team_sheet(place)], @readers.plan.layout, edit slots)
    @set_sheets([single_sheet(place)], @readers.single.layout, edit slots)
  }
}

fn Reader.set_sheets(self, sheets: [Int], layout: Layout, edit slots: Slots) {
  steps = @plain.steps()
  slots.resize(layout, steps)
  @source.set_sheets(sheets, layout, steps, edit slots)
  @plain.put_in_slots(layout, edit slots.unknowns)
  for sheet in sheets { Sheets.set_unknowns(sheet, steps, slots.unknowns) }
}
