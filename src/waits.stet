// Works out which tasks have to wait for which, and removes the waits that others imply.
import ./matrix { Matrix }
import ./schedule { Schedule, Task }
import ./timeline { Span, ends_before, keeps_thread_order, keeps_waits }

// For each task, the tasks of other threads that must finish before it starts, in rising order.
pub type Waits = List<List<Size>>

// A row is never computed before all the rows it reads.
pub proof fn rows_follow_what_they_read(matrix: Matrix, schedule: Schedule, timeline: [Span]) {
  require keeps_thread_order(timeline, schedule.tasks)
  require keeps_waits(timeline, reduce(schedule, direct(matrix, schedule)))

  claim every id, task in schedule.tasks {
    every row in task.rows {
      every earlier in matrix.reads(row) {
        any owner in 0..id {
          schedule.tasks[owner].rows.has(earlier) and ends_before(timeline, owner, id)
        }
      }
    }
  }
}

// Returns a wait for each pair of tasks on different threads where one reads a row of the other.
// A closing task waits for each other thread's last rows.
pub fn direct(matrix: Matrix, schedule: Schedule) -> Waits {
  claim result.size == schedule.tasks.size
  claim every id, task in schedule.tasks {
    every row in task.rows {
      every earlier in matrix.reads(row) { is_ready(earlier, schedule.tasks, id, result[id]) }
    }
  }

  tasks = schedule.tasks
  var waits = Waits(), last_of_thread = Map<Size, Size>()
  var owners = List<Size?>.filled(matrix.size(), none)
  for id, task in tasks {
    invariant waits.size == id
    invariant every row in 0..owners.size {
      if owners[row] is some(owner) {
        owner < id and any own in tasks[owner].rows { own == row }
      }
    }

    invariant every done in 0..id {
      every row in tasks[done].rows {
        every earlier in matrix.reads(row) { is_ready(earlier, tasks, done, waits[done]) }
      }
    }

    sources = if task.is_closing() {
      last_of_thread.values()
    } else {
      last_of_thread[task.thread] = id
      tasks_read(matrix, owners, task.rows)
    }

    waits.push(sources.filter(source => tasks[source].thread != task.thread).sorted())
    for row in task.rows { owners[row] = id }
  }

  waits
}

// Whether task `id` can rely on `row` once it has waited for `sources`.
spec fn is_ready(row: u32, tasks: [Task], id: Int, sources: [Size]) -> Bool {
  id < tasks.size and any owner in 0..id {
    tasks[owner].rows.has(row) and (tasks[owner].thread == tasks[id].thread or sources.has(owner))
  }
}

// `owners` has the task that computes each row, for the tasks so far.
fn tasks_read(matrix: Matrix, owners: [Size?], rows: [u32]) -> List<Size> {
  claim every row in rows {
    every earlier in matrix.reads(row) {
      owners.get(earlier) is some(some(owner)) and result.has(owner)
    }
  }

  var sources = Set<Size>()
  for row in rows {
    for earlier in matrix.reads(row) {
      sources.add(owners[earlier] else panic("a row is scheduled after the rows that it reads"))
    }
  }

  sources.keys()
}

// A vector clock: all the tasks of thread t that are numbered below `clock[t]` have finished.
type VectorClock = List<Size>

spec fn has_seen(clock: [Size], tasks: [Task], id: Int) -> Bool {
  0 <= id < tasks.size and tasks[id].thread < clock.size and id < clock[tasks[id].thread]
}

spec fn is_true_at(timeline: [Span], tasks: [Task], clock: [Size], moment: Int) -> Bool {
  every id in 0..timeline.size {
    if has_seen(clock, tasks, id) { timeline[id].end <= moment }
  }
}

// The transitive reduction. It takes a step for each wait, and one for each thread at each task and
// at each wait that's kept.
pub fn reduce(schedule: Schedule, waits: Waits) -> Waits {
  require waits.size == schedule.tasks.size

  // A wait is removed only when the remaining waits and each thread's own order imply it.
  claim every timeline: [Span] {
    if keeps_thread_order(timeline, schedule.tasks) and keeps_waits(timeline, result) {
      keeps_waits(timeline, waits)
    }
  }

  // No wait is added, and each is for an earlier task, so they can't form a cycle.
  claim result.size == waits.size
  claim every id in 0..result.size {
    every source in result[id] { source < id and waits[id].has(source) }
  }

  tasks = schedule.tasks
  var clocks = List.filled(schedule.threads, VectorClock.filled(schedule.threads, 0))
  var clock_after = List<VectorClock>(), kept = Waits()
  for id, task in tasks {
    invariant kept.size == id and clock_after.size == id

    // Given only the waits kept so far, no clock has seen a task that hasn't ended.
    invariant every timeline: [Span] {
      if keeps_thread_order(timeline, tasks) and keeps_waits(timeline, kept) {
        keeps_waits(timeline, waits[..id])
          and every done in 0..id {
            is_true_at(timeline, tasks, clock_after[done], timeline[done].end)
          }
          and every next in id..tasks.size {
            if tasks[next].thread < clocks.size {
              is_true_at(timeline, tasks, clocks[tasks[next].thread], timeline[next].start)
            }
          }
      }
    }

    edit clock = clocks[task.thread]
    kept.push(keep_unknown(tasks, waits[id], clock_after, edit clock))
    clock[task.thread] = id + 1
    clock_after.push(clock)
  }

  kept
}

// Returns the `sources` that a thread with this clock still has to wait for, and advances the clock
// past them. Only a later task can imply an earlier one, so going backward finds all of those.
fn keep_unknown(
  tasks: [Task],
  sources: [Size],
  clock_after: [VectorClock],
  edit clock: VectorClock,
) -> List<Size> {
  claim every source in result { sources.has(source) and source < clock_after.size }
  claim every source in sources { result.has(source) or has_seen(clock, tasks, source) }
  claim every id in 0..tasks.size {
    if has_seen(clock, tasks, id) {
      has_seen(old clock, tasks, id)
        or any source in result { has_seen(clock_after[source], tasks, id) }
    }
  }

  var kept = List<Size>()
  for source in reverse sources {
    invariant every other in kept { sources.has(other) and other < clock_after.size }

    if source < clock[tasks[source].thread] { continue }
    kept.push(source)
    merge(edit clock, clock_after[source])
  }

  kept.reversed()
}

fn merge(edit clock: VectorClock, other: VectorClock) {
  claim clock.size == old clock.size <= other.size
  claim every thread in 0..clock.size { clock[thread] == max((old clock)[thread], other[thread]) }

  for thread, edit known in clock { known = max(known, other[thread]) }
}

pub fn count(waits: Waits) -> Int { waits.sum(sources => sources.size) }
