// Solves on several threads, which are started once and stay for all the time steps.
import cores
import ./counters { Counters }
import ./jobs { Job, Jobs }
import ./layout { Layout }
import ./schedule { Schedule }
import ./waits { Waits }

// `time` leaves out starting the threads.
pub data Solved { displacements: List<List<F64>>, time: Duration }

// A mailbox doesn't know which step its numbers are from. Only the waits keep a reader from coming
// too early, and the closing ones keep a writer from replacing numbers that haven't been read.
port Mailboxes {
  post(mailbox: Int, unknowns: [F64], slots: [u32])
  collect(mailbox: Int, offset: Size, slots: [u32], edit unknowns: [F64])
}

locked type Mailbox { numbers: List<F64> }

Mailbox is Mailboxes {
  fn post(edit self, _mailbox: Int, unknowns: [F64], slots: [u32]) {
    for at, slot in slots { @numbers[at] = unknowns[slot] }
  }

  fn collect(self, _mailbox: Int, offset: Size, slots: [u32], edit unknowns: [F64]) {
    numbers = @numbers[offset..][..slots.size]
    for at, slot in slots { unknowns[slot] = numbers[at] }
  }
}

fn mailboxes_for(jobs: Jobs) -> List<Mailbox> {
  var sizes = List.filled(jobs.mailboxes + 1, 0)
  for job in jobs.by_task {
    if job.post is some(post) { sizes[post.mailbox] = post.slots.size }
  }

  sizes.map(size => Mailbox { numbers: List.filled(size, 0.0) })
}

// What a thread hands in at the end. `numbers` has its rows' displacements, one step after another.
data Outcome { thread: Size, numbers: List<F64>, time: Duration }

type OutcomeList { outcomes: List<Outcome> = [] }

fn OutcomeList.add(edit self, take outcome: Outcome) { @outcomes.push(outcome) }

fn OutcomeList.take_all(edit self) -> List<Outcome> { replace(edit @outcomes, []) }

locked port Outcomes = OutcomeList { add, take_all }

// A wait ends at a thread's `nth` signal of the current step, of the `per_step` that it sends.
data Wait { thread: Size, nth: Size, per_step: Size }

// A task as its thread runs it. It signals only if another task waits for it.
data Stage { waits: List<Wait>, task: Size, signals: Bool }

pub fn solve_with_signals(
  schedule: Schedule,
  layout: Layout,
  jobs: Jobs,
  waits: Waits,
  loads: [List<F64>],
) -> Solved {
  stages = stages_by_thread(schedule, waits)
  sent = Counters(count: schedule.threads, threads: schedule.threads)
  with Mailboxes = mailboxes_for(jobs) {
    solve_on_threads(layout, loads, (thread, step, numbers, edit unknowns) => {
      for stage in stages[thread] {
        for wait in stage.waits { sent.wait_for(wait.thread, step * wait.per_step + wait.nth) }
        run(layout, jobs.by_task[stage.task], numbers, edit unknowns)
        if stage.signals { sent.increment(thread) }
      }
    })
  }
}

fn stages_by_thread(schedule: Schedule, waits: Waits) -> List<List<Stage>> {
  tasks_of_thread = schedule.tasks_by_thread()
  awaited = Set.of(waits.flatten())
  var wait_for_task = Map<Size, Wait>()
  for thread, ids in tasks_of_thread {
    senders = ids.filter(id => awaited.has(id))
    for at, id in senders {
      wait_for_task[id] = Wait { thread, nth: at + 1, per_step: senders.size }
    }
  }

  tasks_of_thread.map(ids => ids.map(id => Stage {
    waits: waits[id].map(source => wait_for_task.get(source) else panic("every task has a thread")),
    task: id,
    signals: awaited.has(id),
  }))
}

// Runs the same tasks on the same threads, but all of them meet after every level.
pub fn solve_with_barriers(
  schedule: Schedule,
  layout: Layout,
  jobs: Jobs,
  loads: [List<F64>],
) -> Solved {
  tasks_of_thread = schedule.tasks_by_thread()
  arrivals = Counters(count: 1, threads: schedule.threads)
  with Mailboxes = mailboxes_for(jobs) {
    solve_on_threads(layout, loads, (thread, step, numbers, edit unknowns) => {
      var level = 0
      for id in tasks_of_thread[thread] {
        // A thread also attends the barriers of levels in which it has no rows.
        while level < schedule.tasks[id].level {
          level += 1
          arrivals.increment(0)
          arrivals.wait_for(0, (step * schedule.levels + level) * schedule.threads)
        }

        run(layout, jobs.by_task[id], numbers, edit unknowns)
      }
    })
  }
}

fn run(layout: Layout, job: Job, loads: [F64], edit unknowns: [F64]) {
  for parcel in job.parcels {
    Mailboxes.collect(parcel.mailbox, parcel.offset, parcel.slots, edit unknowns)
  }

  layout.shares[job.thread].kernel.compute(job.first_pass, job.end_pass, loads, edit unknowns)
  if job.post is some(post) { Mailboxes.post(post.mailbox, unknowns, post.slots) }
}

// Each thread calls `solve_step(thread, step, loads, unknowns)` for every step in turn. The loads
// and the displacements are in the order of their slots.
fn solve_on_threads(
  layout: Layout,
  loads: [List<F64>],
  solve_step: concurrent fn(Size, Size, [F64], edit [F64]),
) -> Solved {
  threads = layout.shares.size
  ready = Counters(count: 1, threads: threads)
  with Outcomes = OutcomeList {} {
    cores.each(threads, thread => {
      share = layout.shares[thread]
      var numbers = List<F64>(), unknowns = List.filled(layout.slots(), 0.0)
      numbers.reserve(loads.size * share.slots)
      ready.increment(0)
      ready.wait_for(0, threads)

      start = Clock.monotonic()
      for step, by_slot in loads {
        solve_step(thread, step, by_slot, edit unknowns)
        numbers.extend(unknowns[share.first_slot..][..share.slots])
      }

      Outcomes.add(Outcome { thread, numbers, time: Clock.monotonic() - start })
    })

    combine(layout, loads.size, Outcomes.take_all())
  }
}

fn combine(layout: Layout, steps: Size, outcomes: [Outcome]) -> Solved {
  var displacements = List.filled(steps, List.filled(layout.slots(), 0.0)), time = 0s
  for outcome in outcomes {
    time = max(time, outcome.time)
    share = layout.shares[outcome.thread]
    for step, edit whole in displacements {
      whole[share.first_slot..][..share.slots].copy_from(outcome.numbers.chunk(step, share.slots))
    }
  }

  Solved { displacements, time }
}
