// Solves on several threads, which are started once and stay for all the time steps.
import cores
import shared_memory { Words }
import ./counters { Counters, NoSharedMemory }
import ./layout { Layout }
import ./schedule { Schedule }
import ./waits { Waits }

// `time` includes starting the threads, but not moving numbers into their slots and back.
pub data Solved { displacements: List<List<F64>>, time: Duration }

// Each thread has a counter of its progress. In the first step, it's one more than the last task
// that the thread has announced, and each later step adds the number of tasks to that.
data Wait { thread: Size, progress: Size }

// A task as its thread runs it. It has a signal only if another task waits for it.
data Stage { waits: List<Wait>, task: Size, signal: Size? }

pub fn solve_with_signals(
  schedule: Schedule,
  layout: Layout,
  waits: Waits,
  loads: [List<F64>],
) -> Solved {
  stages = stages_by_thread(schedule, waits)
  progress = Counters(count: schedule.threads, threads: schedule.threads)
  solve_on_threads(schedule.threads, layout, loads, (unknowns, thread, step) => {
    earlier_steps = step * schedule.tasks.size
    for stage in stages[thread] {
      for wait in stage.waits {
        progress.wait_for(wait.thread, earlier_steps + wait.progress)
      }

      layout.compute(unknowns, step, stage.task)
      if stage.signal is some(signal) { progress.raise_to(thread, earlier_steps + signal) }
    }
  })
}

fn stages_by_thread(schedule: Schedule, waits: Waits) -> List<List<Stage>> {
  awaited = Set.of(waits.flatten())
  schedule.tasks_by_thread().map(ids => ids.map(id => Stage {
    waits: waits[id].map(source => Wait {
      thread: schedule.tasks[source].thread,
      progress: source + 1,
    }),
    task: id,
    signal: if awaited.has(id) { id + 1 } else { none },
  }))
}

// Runs the same tasks on the same threads, but all of them meet after every level.
pub fn solve_with_barriers(schedule: Schedule, layout: Layout, loads: [List<F64>]) -> Solved {
  tasks_of_thread = schedule.tasks_by_thread()
  arrivals = Counters(count: 1, threads: schedule.threads)
  solve_on_threads(schedule.threads, layout, loads, (unknowns, thread, step) => {
    var level = 0
    for id in tasks_of_thread[thread] {
      // A thread also attends the barriers of levels in which it has no rows.
      while level < schedule.tasks[id].level {
        level += 1
        arrivals.increment(0)
        arrivals.wait_for(0, (step * schedule.levels + level) * schedule.threads)
      }

      layout.compute(unknowns, step, id)
    }
  })
}

// Each thread calls `solve_share(unknowns, thread, step)` for every step in turn.
fn solve_on_threads(
  threads: Size,
  layout: Layout,
  loads: [List<F64>],
  solve_share: concurrent fn(Words, Size, Size),
) -> Solved {
  rows = layout.size()
  unknowns = shared_memory.new_words(loads.size * rows) else fail NoSharedMemory {}
  for step, numbers in loads {
    for row, slot in layout.slot_of_row {
      unknowns.set_soon(step * rows + slot, numbers[row].bits())
    }
  }

  start = Clock.monotonic()
  cores.each(threads, thread => {
    for step in 0..loads.size { solve_share(unknowns, thread, step) }
  })

  time = Clock.monotonic() - start
  displacements = List.filled_by(loads.size, step => {
    layout.slot_of_row.map(slot => F64.from_bits(unknowns.get(step * rows + slot)))
  })

  Solved { displacements, time }
}
