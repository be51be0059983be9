// Solves on several threads, which are started once and stay for all the time steps.
import cores
import ./counters { Counters }
import ./layout { Layout }
import ./schedule { Schedule }
import ./waits { Waits }

// `time` leaves out starting the threads, and moving numbers into their slots and back.
pub data Solved { displacements: List<List<F64>>, time: Duration }

// A mailbox doesn't know which step its numbers are from. Only the waits keep a reader from coming
// too early, and the closing ones keep a writer from replacing numbers that haven't been read.
port Mailboxes {
  post(task: Int, unknowns: [F64], slots: [u32])
  collect(task: Int, offset: Size, edit into: [F64])
}

locked type Mailbox { numbers: List<F64> }

Mailbox is Mailboxes {
  fn post(edit self, _task: Int, unknowns: [F64], slots: [u32]) {
    for at, slot in slots { @numbers[at] = unknowns[slot] }
  }

  fn collect(self, _task: Int, offset: Size, edit into: [F64]) {
    into.copy_from(@numbers[offset..][..into.size])
  }
}

fn mailboxes_for(layout: Layout) -> List<Mailbox> {
  layout.jobs.map(job => Mailbox { numbers: List.filled(job.posts.size, 0.0) })
}

// What a thread hands in at the end. `numbers` has its rows' displacements, one step after another.
data Outcome { thread: Size, numbers: List<F64>, time: Duration }

type OutcomeList { outcomes: List<Outcome> = [] }

fn OutcomeList.add(edit self, take outcome: Outcome) { @outcomes.push(outcome) }

fn OutcomeList.take_all(edit self) -> List<Outcome> { replace(edit @outcomes, []) }

locked port Outcomes = OutcomeList { add, take_all }

// A wait ends at a thread's `nth` signal of the current step, of the `per_step` that it sends.
data Wait { thread: Size, nth: Size, per_step: Size }

// A task as its thread runs it. It signals only if another task waits for it.
data Stage { waits: List<Wait>, task: Size, signals: Bool }

pub fn solve_with_signals(
  schedule: Schedule,
  layout: Layout,
  waits: Waits,
  loads: [List<F64>],
) -> Solved {
  stages = stages_by_thread(schedule, waits)
  sent = Counters(count: schedule.threads, threads: schedule.threads)
  with Mailboxes = mailboxes_for(layout) {
    solve_on_threads(layout, loads, (thread, step, edit numbers, edit unknowns) => {
      for stage in stages[thread] {
        for wait in stage.waits { sent.wait_for(wait.thread, step * wait.per_step + wait.nth) }
        run_task(layout, thread, stage.task, edit numbers, edit unknowns)
        if stage.signals { sent.increment(thread) }
      }
    })
  }
}

fn stages_by_thread(schedule: Schedule, waits: Waits) -> List<List<Stage>> {
  tasks_of_thread = schedule.tasks_by_thread()
  awaited = Set.of(waits.flatten())
  var wait_for_task = Map<Size, Wait>()
  for thread, ids in tasks_of_thread {
    senders = ids.filter(id => awaited.has(id))
    for at, id in senders {
      wait_for_task[id] = Wait { thread, nth: at + 1, per_step: senders.size }
    }
  }

  tasks_of_thread.map(ids => ids.map(id => Stage {
    waits: waits[id].map(source => wait_for_task.get(source) else panic("every task has a thread")),
    task: id,
    signals: awaited.has(id),
  }))
}

// Runs the same tasks on the same threads, but all of them meet after every level.
pub fn solve_with_barriers(schedule: Schedule, layout: Layout, loads: [List<F64>]) -> Solved {
  tasks_of_thread = schedule.tasks_by_thread()
  arrivals = Counters(count: 1, threads: schedule.threads)
  with Mailboxes = mailboxes_for(layout) {
    solve_on_threads(layout, loads, (thread, step, edit numbers, edit unknowns) => {
      var level = 0
      for id in tasks_of_thread[thread] {
        // A thread also attends the barriers of levels in which it has no rows.
        while level < schedule.tasks[id].level {
          level += 1
          arrivals.increment(0)
          arrivals.wait_for(0, (step * schedule.levels + level) * schedule.threads)
        }

        run_task(layout, thread, id, edit numbers, edit unknowns)
      }
    })
  }
}

fn run_task(layout: Layout, thread: Size, task: Size, edit numbers: [F64], edit unknowns: [F64]) {
  job = layout.jobs[task]
  for parcel in job.parcels {
    Mailboxes.collect(
      parcel.source,
      parcel.offset,
      edit unknowns[parcel.first_slot..][..parcel.count],
    )
  }

  layout.shares[thread].kernel.compute(job.runs, edit numbers, edit unknowns)
  if not job.posts.is_empty() { Mailboxes.post(task, unknowns, job.posts) }
}

// Each thread calls `solve_step(thread, step, numbers, unknowns)` for every step in turn, to turn
// its rows' loads in `numbers` into displacements.
fn solve_on_threads(
  layout: Layout,
  loads: [List<F64>],
  solve_step: concurrent fn(Size, Size, edit [F64], edit [F64]),
) -> Solved {
  threads = layout.shares.size
  ready = Counters(count: 1, threads: threads)
  with Outcomes = OutcomeList {} {
    cores.each(threads, thread => {
      share = layout.shares[thread]
      var numbers = pick_loads(loads, share.rows), unknowns = List.filled(share.slots, 0.0)
      ready.increment(0)
      ready.wait_for(0, threads)

      start = Clock.monotonic()
      for step in 0..loads.size {
        solve_step(thread, step, edit numbers.chunk(step, share.rows.size), edit unknowns)
      }

      Outcomes.add(Outcome { thread, numbers, time: Clock.monotonic() - start })
    })

    combine(layout, loads.size, Outcomes.take_all())
  }
}

fn pick_loads(loads: [List<F64>], rows: [u32]) -> List<F64> {
  var numbers = List<F64>()
  numbers.reserve(loads.size * rows.size)
  for step in loads {
    for row in rows { numbers.push(step[row]) }
  }

  numbers
}

fn combine(layout: Layout, steps: Size, outcomes: [Outcome]) -> Solved {
  size = layout.shares.sum(share => share.rows.size)
  var displacements = List.filled(steps, List.filled(size, 0.0)), time = 0s
  for outcome in outcomes {
    time = max(time, outcome.time)
    rows = layout.shares[outcome.thread].rows
    for step, edit whole in displacements {
      for slot, number in outcome.numbers.chunk(step, rows.size) { whole[rows[slot]] = number }
    }
  }

  Solved { displacements, time }
}
