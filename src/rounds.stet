// Takes the loads through every method on threads that are started once, a *round* at a time, so
// that only a few steps are in flight and those stay in the caches.
//
// First the threads take turns to read a *batch* of steps, and then to solve it alone, while the
// others parse theirs. Then the whole team solves each of the round's batches in each of its ways,
// and compares the bits. No solve starts until the one before has ended.
import cores
import io
import ./answers { Answer, Workspace }
import ./counters { Turns, Waiter }
import ./matrix { Matrix }
import ./plan { Plan, is_plan_for }
import ./steps { BadLoads, Lines, Loads, StepReader, have_same_bits }
import ./team { Mailboxes, Member, Team, Waiting }

// A small matrix has several steps to a batch, so that turns and clocks cost little beside them.
const slots_per_batch = 1 << 13
const slots_per_round = 1 << 19

// One solve at a time keeps only this many threads busy with reading and parsing.
const most_readers = 8

// Of two problems, the lesser is reported.
pub type Problem =
  | bad_loads(batch: Int, message: Text)
  | overflow(step: Int, row: Int)
  | not_plain
  | differs(Waiting)

fn Problem.rank(self) -> (Int, Int) {
  match self {
    :bad_loads(batch, _) => (0, batch)
    :overflow(step, _) => (1, step)
    :not_plain => (2, 0)
    :differs(waiting) => (3, Int(waiting))
  }
}

// What one way of waiting cost. A team's is the sum of its threads' waits, and its slowest's time.
pub data Effort { waits: Int = 0, time: Duration = 0s }

// The waits and times leave out all but the solves.
pub data Outcome {
  answers: List<Answer> = [],
  time_alone: Duration = 0s,
  efforts: [Effort; 3] = [Effort {}; 3],
}

// `reader` is none while a thread is using it, and once there's no more to read.
type Record { reader: StepReader?, problem: Problem? = none, outcome: Outcome = Outcome {} }

locked port Records = Record {
  lend_reader,
  return_reader,
  note,
  has_bad_loads,
  add_answer,
  add_efforts,
  finish,
}

fn Record.lend_reader(edit self) -> StepReader? {
  if @has_bad_loads() { none } else { @reader.take() }
}

fn Record.return_reader(edit self, take reader: StepReader) { @reader = reader }

fn Record.note(edit self, take problem: Problem) {
  if @problem is some(known) and known.rank() <= problem.rank() { return }
  @problem = problem
}

fn Record.has_bad_loads(self) -> Bool { @problem is some(:bad_loads(_, _)) }

fn Record.add_answer(edit self, take answer: Answer, time: Duration) {
  @outcome.answers.push(answer)
  @outcome.time_alone += time
}

fn Record.add_efforts(edit self, efforts: [Effort; 3]) {
  for at, edit total in @outcome.efforts {
    total = Effort {
      waits: total.waits + efforts[at].waits,
      time: max(total.time, efforts[at].time),
    }
  }
}

fn Record.finish(edit self) -> Outcome fails Problem {
  if @problem is some(problem) { fail problem }
  if @outcome.answers.is_empty() { fail Problem.bad_loads(0, "{BadLoads.no_steps}") }
  @outcome.answers.sort_by_int(answer => answer.first_step)
  replace(edit @outcome, Outcome {})
}

// Each batch of the round, with the single-threaded solve that the team has to match.
port Sheets {
  set_loads(place: Int, steps: Size, loads: [F64])
  set_unknowns(place: Int, unknowns: [F64])
  steps(place: Int) -> Size
  copy_loads(place: Int, first_slot: Size, edit into: [F64])
  matches(place: Int, first_slot: Size, unknowns: [F64]) -> Bool
}

locked type Sheet { step_count: Size = 0, loads: List<F64> = [], unknowns: List<F64> = [] }

Sheet is Sheets {
  fn set_loads(edit self, _place: Int, steps: Size, loads: [F64]) {
    @step_count = steps
    @loads.clear()
    @loads.extend(loads)
  }

  fn set_unknowns(edit self, _place: Int, unknowns: [F64]) {
    @unknowns.clear()
    @unknowns.extend(unknowns)
  }

  fn steps(self, _place: Int) -> Size { @step_count }

  fn copy_loads(self, _place: Int, first_slot: Size, edit into: [F64]) {
    into.copy_from(@loads[first_slot..][..into.size])
  }

  fn matches(self, _place: Int, first_slot: Size, unknowns: [F64]) -> Bool {
    have_same_bits(@unknowns[first_slot..][..unknowns.size], unknowns)
  }
}

// What the threads share. Each of the first `readers` has every `readers`th batch.
type Rounds {
  matrix: read Matrix,
  plan: read Plan,
  team: Team,
  reading: Turns,
  solving: Turns,
  readers: Size,
  steps_per_batch: Size,
  batches_per_round: Size,
}

// Fails with the first Problem.
pub fn solve(matrix: Matrix, plan: Plan, take input: io.Reader) -> Outcome {
  proved require is_plan_for(plan, matrix)

  // One function times every method, so that they're all timed in the same conditions.
  claim never uses Clock.monotonic except [Rounds.solve_together]

  slots = plan.layout.slots()
  steps_per_batch = max(slots_per_batch / slots, 1)
  solve_in_batches(
    matrix,
    plan,
    input,
    steps_per_batch,
    slots_per_round.ceil_div(slots * steps_per_batch),
    counters.spins_for(plan.division.threads),
  )
}

fn solve_in_batches(
  matrix: Matrix,
  plan: Plan,
  take input: io.Reader,
  steps_per_batch: Size,
  least_batches: Size,
  spins: Size,
) -> Outcome {
  threads = plan.division.threads
  readers = min(threads, most_readers)
  rounds = Rounds {
    matrix,
    plan,
    team: Team(plan, spins),
    reading: Turns(spins),
    solving: Turns(spins),
    readers,
    steps_per_batch,
    batches_per_round: least_batches.round_up(readers),
  }

  with Records = Record { reader: StepReader(input) },
      Sheets = List.filled_by(rounds.batches_per_round, _ => Sheet {}),
      Mailboxes = team.mailboxes_for(plan) {
    cores.each(threads, thread => rounds.take_part(thread))
    Records.finish()
  }
}

fn Rounds.take_part(self, thread: Size) {
  var member = Member(thread), space = Workspace(), lines = Lines(), loads = Loads()
  var efforts = [Effort {}; 3], first_batch = 0, has_ended = false
  while not has_ended {
    end_batch = first_batch + @batches_per_round
    if thread < @readers {
      for batch in first_batch + thread..end_batch by @readers {
        steps = @read(batch, edit lines, edit loads, edit member.waiter)
        @solve_alone(batch, steps, loads, edit space, edit member.waiter)
      }
    }

    wait_for(@solving, end_batch, edit member.waiter)
    @team.meet(edit member)
    has_ended = Records.has_bad_loads()
    for place in 0..@batches_per_round {
      if has_ended { break }
      steps = Sheets.steps(place)
      @solve_together(place, steps, edit member, edit space, edit efforts)
      has_ended = steps < @steps_per_batch
    }

    @team.meet(edit member)
    first_batch = end_batch
  }

  Records.add_efforts(efforts)
  @team.leave(edit member)
}

fn wait_for(turns: Turns, turn: Size, edit waiter: Waiter) {
  if not turns.wait_for(turn, edit waiter) { panic("nothing cancels a solve") }
}

// Leaves a batch's loads in `loads`, and returns how many steps it has.
fn Rounds.read(
  self,
  batch: Size,
  edit lines: Lines,
  edit loads: Loads,
  edit waiter: Waiter,
) -> Size {
  lines.clear()
  wait_for(@reading, batch, edit waiter)
  @read_lines(batch, edit lines)
  @reading.pass()

  loads.parse(lines, @matrix.size()) catch e {
    Records.note(:bad_loads(batch, "{e}"))
    return 0
  }

  lines.count()
}

fn Rounds.read_lines(self, batch: Size, edit lines: Lines) {
  var reader = Records.lend_reader() else return
  reader.read(@steps_per_batch, edit lines) catch e {
    Records.note(:bad_loads(batch, "{e}"))
    return
  }

  if lines.count() == @steps_per_batch { Records.return_reader(reader) }
}

fn Rounds.solve_alone(
  self,
  batch: Size,
  steps: Size,
  loads: Loads,
  edit space: Workspace,
  edit waiter: Waiter,
) {
  space.resize(@plan.layout, steps)
  if steps > 0 { space.set_loads(@plan.layout, loads) }
  Sheets.set_loads(batch % @batches_per_round, steps, space.loads)

  wait_for(@solving, batch, edit waiter)
  start = Clock.monotonic()
  @plan.solve_alone(edit space.loads, edit space.unknowns)
  time = Clock.monotonic() - start
  @solving.pass()

  Sheets.set_unknowns(batch % @batches_per_round, space.unknowns)
  if steps == 0 { return }
  first_step = batch * @steps_per_batch
  if space.first_overflow(@plan.layout) is some((step, row)) {
    Records.note(:overflow(first_step + step, row))
  }

  // The methods share their kernels, so they could all be wrong in the same way.
  match space.checked_answer(@matrix, @plan.layout, first_step, loads) {
    some(answer) => Records.add_answer(answer, time)
    none => Records.note(:not_plain)
  }
}

fn Rounds.solve_together(
  self,
  place: Size,
  steps: Size,
  edit member: Member,
  edit space: Workspace,
  edit efforts: [Effort; 3],
) {
  slots = @plan.layout.slots()
  share = @plan.layout.shares[member.thread]
  space.resize(@plan.layout, steps)
  for waiting in Waiting.all {
    for step in 0..steps {
      first = step * slots + share.first_slot
      Sheets.copy_loads(place, first, edit space.loads[first..][..share.slots])
      member.forget(@plan, edit space.unknowns.chunk(step, slots))
    }

    @team.meet(edit member)
    (start, earlier_waits) = (Clock.monotonic(), member.waiter.waits)
    for step in 0..steps {
      @team.solve(
        @plan,
        waiting,
        edit member,
        edit space.loads.chunk(step, slots),
        edit space.unknowns.chunk(step, slots),
      )
    }

    efforts[Int(waiting)].time += Clock.monotonic() - start
    efforts[Int(waiting)].waits += member.waiter.waits - earlier_waits
    for step in 0..steps {
      first = step * slots + share.first_slot
      if not Sheets.matches(place, first, space.unknowns[first..][..share.slots]) {
        Records.note(:differs(waiting))
      }
    }
  }
}
