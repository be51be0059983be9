// Turns waits for tasks into waits for counters. Each thread has one counter, and adds 1 to it
// after each of its tasks that another waits for.
import ./schedule { Schedule, Task }
import ./waits { Waits }

// A wait ends at a thread's `nth` signal of the current step, of the `per_step` that it sends.
pub data Wait { thread: Size, nth: Size, per_step: Size }

// Returns the count at which the wait ends, after `step` whole steps.
pub fn Wait.target(self, step: Size) -> Size {
  claim result == exact_target(self, step)

  step * @per_step + @nth
}

pub spec fn exact_target(wait: Wait, step: Int) -> Int { step * wait.per_step + wait.nth }

// A task as its thread runs it.
pub data Errand { waits: List<Wait>, signals: Bool }

// How many signals a thread sends for its tasks below `end`.
spec fn signal_count(tasks: [Task], signals: [Bool], thread: Int, end: Int) -> Int {
  range_list(0, end)
    .count(id => id < min(tasks.size, signals.size) and tasks[id].thread == thread and signals[id])
}

// Whether, in every step, the wait ends as soon as that step's task `source` has, and no sooner.
// The awaited thread has done `steps` whole steps, and then its tasks below `end`.
spec fn is_wait_for(wait: Wait, source: Int, tasks: [Task], signals: [Bool]) -> Bool {
  per_step = signal_count(tasks, signals, wait.thread, tasks.size)
  0 <= source < tasks.size and wait.thread == tasks[source].thread and every step: Size {
    every steps: Size {
      every end in 0..=tasks.size {
        counter = steps * per_step + signal_count(tasks, signals, wait.thread, end)
        (counter >= exact_target(wait, step)) == (steps > step or (steps == step and end > source))
      }
    }
  }
}

// Whether each task has an errand with just its waits.
pub spec fn carry_out(errands: [Errand], tasks: [Task], waits: [List<Size>]) -> Bool {
  signals = errands.map(errand => errand.signals)
  errands.size == tasks.size == waits.size and every id, errand in errands {
    errand.waits.size == waits[id].size
      and every at, wait in errand.waits { is_wait_for(wait, waits[id][at], tasks, signals) }
  }
}

pub fn errands_for(schedule: Schedule, waits: Waits) -> List<Errand> {
  require waits.size == schedule.tasks.size

  claim carry_out(result, schedule.tasks, waits)

  is_awaited = find_awaited(waits)
  wait_for_task = number_signals(schedule, is_awaited)
  errands = List.filled_by(waits.size, id => Errand {
    waits: waits[id].map(source => wait_for_task[source]),
    signals: is_awaited[id],
  })

  errands
}

fn find_awaited(waits: Waits) -> List<Bool> {
  claim result.size == waits.size
  claim every sources in waits {
    every source in sources { source < result.size and result[source] }
  }

  var is_awaited = List.filled(waits.size, false)
  for sources in waits {
    for source in sources { is_awaited[source] = true }
  }

  is_awaited
}

// Returns the wait for each task, which means something only if that task signals.
fn number_signals(schedule: Schedule, signals: [Bool]) -> List<Wait> {
  require signals.size == schedule.tasks.size

  claim result.size == signals.size
  claim every id, wait in result {
    if signals[id] { is_wait_for(wait, id, schedule.tasks, signals) }
  }

  tasks = schedule.tasks
  var sent = List.filled(schedule.threads, Size(0)), nths = List<Size>()
  for id, task in tasks {
    invariant every thread, count in sent { count == signal_count(tasks, signals, thread, id) }
    invariant nths.size == id and every done, nth in nths {
      nth == signal_count(tasks, signals, tasks[done].thread, done + 1)
    }

    sent[task.thread] += Int(signals[id])
    nths.push(sent[task.thread])
  }

  found = List.filled_by(tasks.size, id => Wait {
    thread: tasks[id].thread,
    nth: nths[id],
    per_step: sent[tasks[id].thread],
  })

  prove every id, wait in found {
    if signals[id] { is_wait_for(wait, id, tasks, signals) }
  } by {
    counts_only_rise(wait, id, tasks, signals)
  }

  found
}

proof fn counts_only_rise(wait: Wait, source: Int, tasks: [Task], signals: [Bool]) {
  require 0 <= source < tasks.size == signals.size,
    signals[source],
    wait.thread == tasks[source].thread
  require wait.nth == signal_count(tasks, signals, wait.thread, source + 1)
  require wait.per_step == signal_count(tasks, signals, wait.thread, tasks.size)

  claim is_wait_for(wait, source, tasks, signals)

  prove every end in 0..=tasks.size {
    count = signal_count(tasks, signals, wait.thread, end)
    0 <= count <= wait.per_step and (count >= wait.nth) == (end > source)
  }

  prove 1 <= wait.nth <= wait.per_step
}
