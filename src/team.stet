// Solves a step on several threads, which wait for each other in one of three ways.
import ./counters { Barrier, Counters, Waiter }
import ./jobs { Job }
import ./layout { Layout }
import ./plan { Plan }
import ./schedule { Schedule, are_tasks_on }
import ./signals { Errand, carry_out, errands_for, exact_target }
import ./waits { Waits }

pub type Waiting = barriers | all_signals | reduced_signals

// A mailbox doesn't know which step its numbers are from. Only the waits keep a reader from coming
// too early, and the closing ones keep a writer from replacing numbers that haven't been read.
pub port Mailboxes {
  post(mailbox: Int, unknowns: [F64], slots: [u32])
  collect(mailbox: Int, offset: Size, slots: [u32], edit unknowns: [F64])
}

pub locked type Mailbox { numbers: List<F64> }

pub Mailbox is Mailboxes {
  fn post(edit self, _mailbox: Int, unknowns: [F64], slots: [u32]) {
    for at, slot in slots { @numbers[at] = unknowns[slot] }
  }

  fn collect(self, _mailbox: Int, offset: Size, slots: [u32], edit unknowns: [F64]) {
    numbers = @numbers[offset..][..slots.size]
    for at, slot in slots { unknowns[slot] = numbers[at] }
  }
}

type Signals { errands: List<Errand>, sent: Counters }

// What the threads share. Each way of waiting has its own mailboxes, so that one that comes too
// early can't find the right numbers left by another.
pub type Team {
  barrier: Barrier,
  leavers: Counters,
  stages_of_thread: List<List<Size>>,
  tasks_of_thread: List<List<Size>>,
  all: Signals,
  reduced: Signals,
}

// One thread's own counts of what it has done. The waits that aren't timed go to `idler`, since
// they're often long, and would leave the timed ones no allowance for spinning.
pub type Member {
  pub readonly thread: Size,
  meetings: Size = 0,
  steps: [Size; 3] = [0; 3],
  pub waiter: Waiter = Waiter(),
  pub idler: Waiter = Waiter(),
}

pub fn Member.new(thread: Size) -> Member { Member { thread } }

pub fn Team.new(plan: Plan, spins: Size) -> Team {
  claim carry_out(result.all.errands, plan.grouped.tasks, plan.direct)
  claim carry_out(result.reduced.errands, plan.grouped.tasks, plan.kept)
  claim every thread, ids in result.tasks_of_thread {
    are_tasks_on(thread, ids, plan.grouped.tasks)
  }

  Team {
    barrier: Barrier(plan.division.threads, spins),
    leavers: Counters(count: 1, spins: spins),
    stages_of_thread: plan.division.stages_by_thread(),
    tasks_of_thread: plan.grouped.tasks_by_thread(),
    all: Signals(plan.grouped, plan.direct, spins),
    reduced: Signals(plan.grouped, plan.kept, spins),
  }
}

pub fn mailboxes_for(plan: Plan) -> List<Mailbox> {
  count = max(plan.level_jobs.mailboxes, plan.grouped_jobs.mailboxes) + 1
  var sizes = List.filled(count * Waiting.all.size, 0)
  for waiting in Waiting.all {
    jobs = if waiting is :barriers { plan.level_jobs } else { plan.grouped_jobs }
    for job in jobs.by_task {
      if job.post is some(post) { sizes[mailbox_id(post.mailbox, waiting)] = post.slots.size }
    }
  }

  sizes.map(size => Mailbox { numbers: List.filled(size, 0.0) })
}

fn Signals.new(schedule: Schedule, waits: Waits, spins: Size) -> Signals {
  claim carry_out(result.errands, schedule.tasks, waits)

  Signals {
    errands: errands_for(schedule, waits),
    sent: Counters(count: schedule.threads, spins: spins),
  }
}

// Returns once every member has called it.
pub fn Team.meet(self, edit member: Member) {
  @barrier.meet(member.thread, edit member.meetings, edit member.waiter)
}

// Like `meet`, for when the others may be a long while.
pub fn Team.gather(self, edit member: Member) {
  @barrier.meet(member.thread, edit member.meetings, edit member.idler)
}

// Each member has to call this before its thread ends, which takes back its signals.
pub fn Team.leave(self, edit member: Member) {
  @leavers.increment_for_good(0)
  @leavers.wait_for(0, @stages_of_thread.size, edit member.idler)
}

// Computes a member's rows of one step, and returns when the whole team has.
pub fn Team.solve(
  self,
  plan: Plan,
  waiting: Waiting,
  edit member: Member,
  edit loads: [F64],
  edit unknowns: [F64],
) {
  // Each way of waiting has its own signals, and its own count of steps.
  claim waiting is :barriers or Team.solve_by_tasks.calls.size == 1
  claim before Team.solve_by_tasks(signals: signals, waiting: same) {
    same == waiting and signals == if waiting is :all_signals { @all } else { @reduced }
  }

  claim every way in 0..3 {
    member.steps[way] == (old member).steps[way] + Int(way == Int(waiting))
  }

  match waiting {
    :barriers => @solve_by_levels(plan, edit member, edit loads, edit unknowns)
    :all_signals => @solve_by_tasks(plan, @all, waiting, edit member, edit loads, edit unknowns)
    :reduced_signals =>
      @solve_by_tasks(plan, @reduced, waiting, edit member, edit loads, edit unknowns)
  }

  member.steps[Int(waiting)] += 1
}

// A thread also attends the barriers of levels in which it has no rows.
fn Team.solve_by_levels(
  self,
  plan: Plan,
  edit member: Member,
  edit loads: [F64],
  edit unknowns: [F64],
) {
  var ids = @stages_of_thread[member.thread][..]
  for level in 0..plan.division.levels {
    if ids.first() is some(id) and plan.division.stages[id].level == level {
      run(plan.layout, plan.level_jobs.by_task[id], :barriers, edit loads, edit unknowns)
      ids = ids[1..]
    }

    @meet(edit member)
  }
}

fn Team.solve_by_tasks(
  self,
  plan: Plan,
  signals: Signals,
  waiting: Waiting,
  edit member: Member,
  edit loads: [F64],
  edit unknowns: [F64],
) {
  // The thread does each of its tasks once, in order.
  claim Signals.do_task.calls.size == @tasks_of_thread[old member.thread].size
  claim before Signals.do_task(task: task) {
    @tasks_of_thread[old member.thread].get(Signals.do_task.calls.size) == task
  }

  for task in @tasks_of_thread[member.thread] {
    signals.do_task(plan, task, waiting, edit member, edit loads, edit unknowns)
  }
}

fn Signals.do_task(
  self,
  plan: Plan,
  task: Size,
  waiting: Waiting,
  edit member: Member,
  edit loads: [F64],
  edit unknowns: [F64],
) {
  // The task runs only after all of its waits.
  claim before run(_, job) {
    job == plan.grouped_jobs.by_task[task] and every wait in @errands[task].waits {
      any Counters.wait_for(counters, counter, value) returned _ {
        counters == @sent
          and counter == wait.thread
          and value == exact_target(wait, old member.steps[Int(waiting)])
      }
    }
  }

  // It runs once, and then signals if it's awaited.
  claim run.calls.size == 1 and Counters.increment.calls.size == Int(@errands[task].signals)
  claim before Counters.increment(counters, counter) {
    counters == @sent and counter == old member.thread and run returned _
  }

  // The thread makes no other wait, and counts each.
  claim Counters.wait_for.calls.size == @errands[task].waits.size
  claim member.waiter.waits == old member.waiter.waits + @errands[task].waits.size

  errand = @errands[task]
  for wait in errand.waits {
    @sent.wait_for(wait.thread, wait.target(member.steps[Int(waiting)]), edit member.waiter)
  }

  run(plan.layout, plan.grouped_jobs.by_task[task], waiting, edit loads, edit unknowns)
  if errand.signals { @sent.increment(member.thread) }
}

fn run(layout: Layout, job: Job, waiting: Waiting, edit loads: [F64], edit unknowns: [F64]) {
  // It collects just its parcels, each from its place, and then makes its passes once.
  claim Layout.compute.calls.size == 1 and Mailboxes.collect.calls.size == job.parcels.size
  claim before Layout.compute(_, thread, passes) {
    thread == job.thread
      and passes == job.passes
      and Mailboxes.collect.calls.size == job.parcels.size
  }

  claim before Mailboxes.collect(mailbox, offset, slots) {
    job.parcels.get(Mailboxes.collect.calls.size) is some(parcel)
      and mailbox == mailbox_id(parcel.mailbox, waiting)
      and offset == parcel.offset
      and slots == parcel.slots
  }

  // After that, it posts all that it has to.
  claim Mailboxes.post.calls.size == Int(job.post is not none)
  claim before Mailboxes.post(mailbox, _, slots) {
    Layout.compute returned _
      and job.post is some(post)
      and mailbox == mailbox_id(post.mailbox, waiting)
      and slots == post.slots
  }

  for parcel in job.parcels {
    Mailboxes.collect(
      mailbox_id(parcel.mailbox, waiting),
      parcel.offset,
      parcel.slots,
      edit unknowns,
    )
  }

  layout.compute(job.thread, job.passes, edit loads, edit unknowns)
  if job.post is some(post) {
    Mailboxes.post(mailbox_id(post.mailbox, waiting), unknowns, post.slots)
  }
}

fn mailbox_id(mailbox: Size, waiting: Waiting) -> Int { mailbox * Waiting.all.size + Int(waiting) }

// Spoils a member's results and its copies of others', so that the next solve can't pass by
// leaving them as they are.
pub simd fn Member.forget(self, plan: Plan, edit unknowns: [F64]) {
  share = plan.layout.shares[@thread]
  unknowns[share.first_slot..][..share.slots].fill(F64.infinity())
  for slot in plan.grouped_jobs.copies[@thread] { unknowns[slot] = F64.infinity() }
}
