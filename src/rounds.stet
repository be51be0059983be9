// Takes the loads through every method on threads that are started once, a *round* at a time, so
// that only a few steps are in flight and those stay in the caches.
//
// First some of the threads take turns to read a *batch* of steps, and each solves its own by plain
// substitution (readers.stet). Then each method solves the whole round, and has to give the same
// bits (timing.stet). The rounds go on until the history has an ending (progress.stet).
import cores
import io
import ./answers { Answer }
import ./counters { Turns }
import ./drives { CopiedLoads, Drive, ShakenLoads }
import ./intake { Intake, LoadsFile, SharedFile }
import ./layout { Layout }
import ./limit { Stop }
import ./matrix { Matrix }
import ./methods { Effort, Efforts, Tally }
import ./peaks { Peak }
import ./plan { Plan, is_plan_for }
import ./progress { Ending, Findings, Progress }
import ./readers { Readers }
import ./request { Request }
import ./results { Collection, Results }
import ./sheets { Sheets, blank_sheets }
import ./slots { Slots }
import ./sources { GivenLoads, GroundRecord, Source }
import ./team { Mailboxes, Member, Team, mailboxes_for }
import ./timing { Timer }

// A small matrix has several steps to a batch, so that turns and clocks cost little beside them.
const slots_per_batch = 1 << 13
const slots_per_round = 1 << 19

// One read at a time keeps only this many threads busy with parsing and checking.
const most_readers = 8

// There are either `answers` or `peaks`. The waits and times leave out all but the solves.
pub data Outcome {
  steps: Size,
  stop: Stop?,
  answers: List<Answer>,
  peaks: List<Peak>,
  efforts: [Effort; 4],
}

// `plan` is the team's, and `single` is for one thread. Fails with the first Problem.
pub fn solve(
  matrix: Matrix,
  plan: Plan,
  single: Plan,
  request: Request,
  take input: io.Reader,
) -> Outcome {
  proved require is_plan_for(plan, matrix) and is_plan_for(single, matrix)
  proved require plan.solves == single.solves
  require request.shaking is none or plan.solves is :both

  // One function times every method, so that they're all timed in the same conditions.
  claim never uses Clock.monotonic except [Timer.solve_timed]

  slots = plan.layout.slots()
  steps_per_batch = max(slots_per_batch / slots, 1)
  solve_in_batches(
    matrix,
    plan,
    single,
    request,
    input,
    steps_per_batch,
    least_batches: slots_per_round.ceil_div(slots * steps_per_batch),
    spins: counters.spins_for(plan.division.threads),
  )
}

// A round has at least `least_batches`, and a thread that waits looks `spins` times before it
// sleeps.
fn solve_in_batches(
  matrix: Matrix,
  plan: Plan,
  single: Plan,
  request: Request,
  take input: io.Reader,
  steps_per_batch: Size,
  least_batches: Size,
  spins: Size,
) -> Outcome {
  // Each step of a shaken building needs the one before, so one reader has them all.
  count = if request.shaking is none { min(plan.division.threads, most_readers) } else { 1 }
  batches_per_round = least_batches.round_up(count)
  timer = Timer { plan, single, team: Team(plan, spins), batches_per_round }
  readers = Readers {
    count,
    batches_per_round,
    matrix,
    plan,
    single,
    request,
    limit: request.limit(matrix.size()),
    intake: Intake(steps_per_batch, spins),
    admitting: Turns(spins),
  }

  with LoadsFile = SharedFile(input),
      Progress = Findings(),
      Results = Collection(request.first_peaks(matrix.size())),
      Efforts = Tally(),
      Sheets = blank_sheets(batches_per_round),
      Mailboxes = mailboxes_for(plan) {
    cores.each(plan.division.threads, thread => run_thread(thread, readers, timer))
    (steps, stop) = Progress.finish()
    (answers, peaks) = Results.finish()
    Outcome { steps, stop, answers, peaks, efforts: Efforts.by_method() }
  }
}

// Chooses where the loads come from, for the plain solve and for the methods. Nothing after this
// asks whether the building is shaken.
fn run_thread(thread: Size, readers: Readers, timer: Timer) {
  if readers.request.shaking is some(shaking) {
    take_part(
      thread,
      readers,
      timer,
      () => GroundRecord(shaking),
      layout => ShakenLoads(shaking, layout, thread),
    )
  } else {
    take_part(
      thread,
      readers,
      timer,
      () => GivenLoads(readers.matrix.size()),
      layout => CopiedLoads(layout, thread),
    )
  }
}

fn take_part<S: Source, D: Drive>(
  thread: Size,
  readers: Readers,
  timer: Timer,
  make_source: fn() -> S,
  make_drive: fn(Layout) -> D,
) {
  var member = Member(thread), slots = Slots {}, drives = timer.drives_for(thread, make_drive)
  var reader = if thread < readers.count {
    some(readers.for_thread(thread, make_source()))
  } else {
    none
  }

  var round = 0, ending = Ending.not_yet
  while ending is :not_yet {
    if edit reader is some(own) { own.prepare_round(edit slots, edit member.idler) }

    // Once all the readers are done, every thread makes the same choices here.
    timer.team.gather(edit member)
    ending = Progress.ending()
    if ending.needs_methods() {
      timer.time_round(round, edit member, edit slots, edit drives)
    }

    round += 1
  }

  if edit reader is some(own) { own.finish(edit member.idler) }
  timer.team.leave(edit member)
}
