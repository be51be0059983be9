// Takes the loads through every method on threads that are started once, a *round* at a time, so
// that only a few steps are in flight and those stay in the caches.
//
// First the threads take turns to read a *batch* of steps, and each solves its own by plain
// substitution. Then each method solves the whole round, while nothing else runs, and has to give
// the same bits. No timed solve starts until the one before has ended.
//
// If the building is shaken, each step needs the one before. So one thread reads and solves every
// batch plainly, and each method has its own motion, which goes on from round to round.
//
// With a limit, the plain solve finds the stop, and the steps after it go no further than that.
// It finds an overflow too, after which the loads are only read.
import cores
import io
import ./answers { Answer }
import ./counters { Turns, Waiter }
import ./drives { CopiedLoads, Drive, ShakenLoads }
import ./layout { Layout }
import ./limit { Limit, Stop }
import ./lines { LineReader, Lines }
import ./matrix { Matrix }
import ./methods { Effort, Efforts, Tally }
import ./newmark { Shaking }
import ./peaks { Peak }
import ./plain { PlainSolve }
import ./plan { Plan, is_plan_for }
import ./progress { Ending, Findings, Progress }
import ./sheets { Sheets, blank_sheets, single_sheet, team_sheet }
import ./slots { Slots }
import ./sources { GivenLoads, GroundRecord, Source }
import ./team { Mailboxes, Member, Team }
import ./timing { Timer }

// A small matrix has several steps to a batch, so that turns and clocks cost little beside them.
const slots_per_batch = 1 << 13
const slots_per_round = 1 << 19

// One read at a time keeps only this many threads busy with parsing and checking.
const most_readers = 8

// What's asked for besides the solves. With no `watched` rows, all of them are wanted.
pub data Request {
  shaking: Shaking? = none,
  watched: List<Size>? = none,
  wants_peaks: Bool = false,
  until: F64? = none,
}

fn Request.wanted_rows(self, rows: Size) -> List<Size> {
  @watched else List.filled_by(rows, row => Size(row))
}

// The list is empty unless peaks are wanted.
fn Request.first_peaks(self, rows: Size) -> List<Peak> {
  if not @wants_peaks { return [] }
  peaks.before_any_step(@wanted_rows(rows))
}

// There are either `answers` or `peaks`. The waits and times leave out all but the solves.
pub data Outcome {
  steps: Size,
  stop: Stop?,
  answers: List<Answer>,
  peaks: List<Peak>,
  efforts: [Effort; 4],
}

// `reader` is none while a thread is using it, and once there's no more to read.
type SharedReader { reader: LineReader? }

locked port Input = SharedReader { lend, give_back }

fn SharedReader.lend(edit self) -> LineReader? { @reader.take() }

fn SharedReader.give_back(edit self, take reader: LineReader) { @reader = reader }

// What's kept to be printed.
type Collection { answers: List<Answer> = [], peaks: List<Peak> }

locked port Results = Collection { add_answer, add_peaks, finish }

fn Collection.add_answer(edit self, take answer: Answer) { @answers.push(answer) }

fn Collection.add_peaks(edit self, found: [Peak]) { peaks.merge(edit @peaks, found) }

// Returns the answers in the order of their steps, and the peaks.
fn Collection.finish(edit self) -> (List<Answer>, List<Peak>) {
  @answers.sort_by_int(answer => answer.first_step)
  (replace(edit @answers, []), replace(edit @peaks, []))
}

// What the threads share. Each of the first `readers` has every `readers`th batch.
type Rounds {
  matrix: read Matrix,
  plan: read Plan,
  single: read Plan,
  request: read Request,
  limit: Limit?,
  team: read Team,
  timer: Timer,
  reading: Turns,
  admitting: Turns,
  readers: Size,
  steps_per_batch: Size,
  batches_per_round: Size,
}

// What one of the threads that read has of its own. The peaks go on from batch to batch.
type Reader<S: Source> { source: S, lines: Lines = Lines(), plain: PlainSolve, peaks: List<Peak> }

// `plan` is the team's, and `single` is for one thread. Fails with the first Problem.
pub fn solve(
  matrix: Matrix,
  plan: Plan,
  single: Plan,
  request: Request,
  take input: io.Reader,
) -> Outcome {
  proved require is_plan_for(plan, matrix) and is_plan_for(single, matrix)
  proved require plan.solves == single.solves
  require request.shaking is none or plan.solves is :both

  // One function times every method, so that they're all timed in the same conditions.
  claim never uses Clock.monotonic except [Timer.solve_timed]

  slots = plan.layout.slots()
  steps_per_batch = max(slots_per_batch / slots, 1)
  solve_in_batches(
    matrix,
    plan,
    single,
    input,
    steps_per_batch,
    slots_per_round.ceil_div(slots * steps_per_batch),
    counters.spins_for(plan.division.threads),
    request,
  )
}

fn solve_in_batches(
  matrix: Matrix,
  plan: Plan,
  single: Plan,
  take input: io.Reader,
  steps_per_batch: Size,
  least_batches: Size,
  spins: Size,
  request: Request = Request {},
) -> Outcome {
  threads = plan.division.threads
  readers = if request.shaking is none { min(threads, most_readers) } else { 1 }
  (crew, batches_per_round) = (Team(plan, spins), least_batches.round_up(readers))
  rounds = Rounds {
    matrix,
    plan,
    single,
    request,
    limit: request.until.map(magnitude => {
      Limit { magnitude, rows: request.wanted_rows(matrix.size()) }
    }),
    team: crew,
    timer: Timer { plan, single, team: crew, batches_per_round },
    reading: Turns(spins),
    admitting: Turns(spins),
    readers,
    steps_per_batch,
    batches_per_round,
  }

  with Input = SharedReader { reader: LineReader(input) },
      Progress = Findings(),
      Results = Collection { peaks: request.first_peaks(matrix.size()) },
      Efforts = Tally(),
      Sheets = blank_sheets(rounds.batches_per_round),
      Mailboxes = team.mailboxes_for(plan) {
    cores.each(threads, thread => rounds.run_thread(thread))
    (steps, stop) = Progress.finish()
    (answers, peaks) = Results.finish()
    Outcome { steps, stop, answers, peaks, efforts: Efforts.by_method() }
  }
}

fn Rounds.run_thread(self, thread: Size) {
  if @request.shaking is some(shaking) {
    @take_part(thread, () => GroundRecord(shaking), layout => ShakenLoads(shaking, layout, thread))
  } else {
    @take_part(thread, () => GivenLoads(@matrix.size()), layout => CopiedLoads(layout, thread))
  }
}

fn Rounds.take_part<S: Source, D: Drive>(
  self,
  thread: Size,
  make_source: fn() -> S,
  make_drive: fn(Layout) -> D,
) {
  var member = Member(thread), slots = Slots {}, drives = @timer.drives_for(thread, make_drive)
  var reader = if thread < @readers { some(@new_reader(make_source())) } else { none }
  var round = 0, ending = Ending.not_yet
  while ending is :not_yet {
    if edit reader is some(own) {
      for place in thread..@batches_per_round by @readers {
        @prepare(round * @batches_per_round + place, edit own, edit slots, edit member.idler)
      }
    }

    @team.gather(edit member)
    ending = Progress.ending()
    if ending.needs_methods() {
      @timer.time_round(round, edit member, edit slots, edit drives)
    }

    round += 1
  }

  if edit reader is some(own) {
    Results.add_peaks(own.peaks)
    @read_the_rest(round * @batches_per_round + thread, edit own, edit member.idler)
  }

  @team.leave(edit member)
}

fn Rounds.new_reader<S: Source>(self, take source: S) -> Reader<S> {
  Reader {
    source,
    plain: PlainSolve(@matrix, @plan.solves),
    peaks: @request.first_peaks(@matrix.size()),
  }
}

// Reads a batch, solves it plainly, keeps what's wanted of it, and sets out its sheets.
fn Rounds.prepare<S: Source>(
  self,
  batch: Size,
  edit reader: Reader<S>,
  edit slots: Slots,
  edit waiter: Waiter,
) {
  (steps, first_step) = (@read(batch, edit reader, edit waiter), batch * @steps_per_batch)
  if steps > 0 and Progress.ending().needs_step(first_step) {
    reader.source.solve(steps, edit reader.plain)
  } else {
    reader.plain.truncate(0)
  }

  kept = @admit(batch, reader.plain, edit waiter)
  reader.plain.truncate(kept)
  if kept > 0 { @keep(first_step, edit reader) }
  @hand_out(batch % @batches_per_round, reader, edit slots)
}

// Has the source parse a batch, and returns how many steps it has, or 0 if one is bad.
fn Rounds.read<S: Source>(self, batch: Size, edit reader: Reader<S>, edit waiter: Waiter) -> Size {
  reader.lines.clear()
  if not @reading.wait_for(batch, edit waiter) { panic("nothing cancels a solve") }
  @read_lines(batch, edit reader.lines)
  @reading.pass()

  reader.source.parse(reader.lines) catch e {
    Progress.note(:bad_loads(batch, "{e}"))
    return 0
  }

  reader.lines.count()
}

// Reads a reader's share of any loads that are left after a stop or an overflow, only to find a bad
// line.
fn Rounds.read_the_rest<S: Source>(
  self,
  first_batch: Size,
  edit reader: Reader<S>,
  edit waiter: Waiter,
) {
  var batch = first_batch
  loop {
    _ = @read(batch, edit reader, edit waiter)

    // Even after a bad line, another reader may need this one's next turn to be passed. But after
    // a short batch, all are short.
    if reader.lines.count() < @steps_per_batch { return }
    batch += @readers
  }
}

fn Rounds.read_lines(self, batch: Size, edit lines: Lines) {
  if not Progress.ending().needs_lines() { return }
  var reader = Input.lend() else return
  reader.read(@steps_per_batch, edit lines) catch e {
    Progress.note(:bad_loads(batch, "{e}"))
    return
  }

  if lines.count() == @steps_per_batch {
    Input.give_back(reader)
  } else {
    Progress.note_last_line()
  }
}

// Adds a batch to the history, and returns how many of its steps don't come after the stop. With a
// limit, the batches take turns, so the earliest stop wins whatever the threads' speeds.
fn Rounds.admit(self, batch: Size, plain: PlainSolve, edit waiter: Waiter) -> Size {
  // With a limit, a batch is admitted only during its own turn.
  claim before Progress.admit(_, _) {
    @limit is none
      or any Turns.wait_for(turns, turn) returned true { turns == @admitting and turn == batch }
  }

  claim before Turns.pass(_) { Progress.admit returned _ }

  limit = @limit else return Progress.admit(plain.steps(), none)
  stop = plain.first_stop(limit)
  if not @admitting.wait_for(batch, edit waiter) { panic("nothing cancels a solve") }
  kept = Progress.admit(plain.steps(), stop)
  @admitting.pass()
  kept
}

// Keeps what's wanted of a batch's plain solve, and notes any overflow in it.
fn Rounds.keep<S: Source>(self, first_step: Size, edit reader: Reader<S>) {
  if @request.wants_peaks {
    reader.plain.add_to_peaks(edit reader.peaks, first_step)
  } else if @request.watched is some(rows) {
    Results.add_answer(Answer.of_rows(reader.plain, first_step, rows))
  } else {
    Results.add_answer(reader.source.answer(reader.plain, first_step))
  }

  if reader.plain.first_overflow() is some((step, row)) {
    Progress.note(:overflow(first_step + step, row))
  }
}

// Sets out a batch's sheets for the methods. A team of one has the single thread's slots.
fn Rounds.hand_out<S: Source>(self, place: Size, reader: Reader<S>, edit slots: Slots) {
  if @plan.division.threads == 1 {
    reader.set_sheets([team_sheet(place), single_sheet(place)], @plan.layout, edit slots)
  } else {
    reader.set_sheets([team_sheet(place)], @plan.layout, edit slots)
    reader.set_sheets([single_sheet(place)], @single.layout, edit slots)
  }
}

fn Reader.set_sheets(self, sheets: [Int], layout: Layout, edit slots: Slots) {
  steps = @plain.steps()
  slots.resize(layout, steps)
  @source.set_sheets(sheets, layout, steps, edit slots)
  @plain.put_in_slots(layout, edit slots.unknowns)
  for sheet in sheets { Sheets.set_unknowns(sheet, steps, slots.unknowns) }
}
