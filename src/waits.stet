// Works out which tasks have to wait for which, and removes the waits that others imply.
import ./division { Division, Stage }
import ./matrix { Matrix }
import ./schedule { Schedule, Task }
import ./timeline { Span, ends_before, keeps_thread_order, keeps_waits }

// For each task, the tasks of other threads that must finish before it starts, in rising order.
pub type Waits = List<List<Size>>

// A row is never computed before all the rows it reads.
pub proof fn rows_follow_what_they_read(
  matrix: Matrix,
  division: Division,
  schedule: Schedule,
  timeline: [Span],
) {
  require keeps_thread_order(timeline, schedule.tasks)
  require keeps_waits(timeline, reduce(schedule, direct(matrix, division, schedule)))

  claim every id, task in schedule.tasks {
    every at, stage in task.stages {
      every earlier in 0..matrix.size() {
        if reads(division.stages[stage], matrix, earlier) {
          computes(division, task.stages[..at], earlier) or any owner in 0..id {
            computes(division, schedule.tasks[owner].stages, earlier)
              and ends_before(timeline, owner, id)
          }
        }
      }
    }
  }
}

spec fn reads(stage: Stage, matrix: Matrix, earlier: Int) -> Bool {
  any row in stage.rows { matrix.reads(row).has(u32(earlier)) } or any panel in stage.panels {
    any column in panel.columns { column.row == earlier }
  }
}

spec fn computes(division: Division, stages: [Size], row: Int) -> Bool {
  any stage in stages { division.stages[stage].rows.has(u32(row)) }
}

// Returns a wait for each pair of tasks on different threads where one reads a row of the other.
// A closing task waits for each other thread's last rows.
pub fn direct(matrix: Matrix, division: Division, schedule: Schedule) -> Waits {
  claim result.size == schedule.tasks.size

  tasks = schedule.tasks
  var waits = Waits(), last_of_thread = Map<Size, Size>()
  var owners = List<Size?>.filled(matrix.size(), none)
  for id, task in tasks {
    var sources = Set<Size>()
    if task.is_closing() {
      sources.extend(last_of_thread.values())
    } else {
      last_of_thread[task.thread] = id
    }

    for stage in task.stages {
      for panel in division.stages[stage].panels {
        add_owners(owners, panel.columns.map(column => column.row), edit sources)
      }

      rows = division.stages[stage].rows
      for row in rows { add_owners(owners, matrix.reads(row), edit sources) }
      for row in rows { owners[row] = id }
    }

    waits.push(sources.keys().filter(source => tasks[source].thread != task.thread).sorted())
  }

  waits
}

// `owners` has the task that computes each row, for the stages so far.
inline fn add_owners(owners: [Size?], rows: [u32], edit sources: Set<Size>) {
  var last = -1
  for row in rows {
    owner = owners[row] else panic("a row is scheduled after the rows that it reads")
    if owner != last { sources.add(owner) }
    last = owner
  }
}

// A vector clock: all the tasks of thread t that are numbered below `clock[t]` have finished.
type VectorClock = List<Size>

spec fn has_seen(clock: [Size], tasks: [Task], id: Int) -> Bool {
  0 <= id < tasks.size and tasks[id].thread < clock.size and id < clock[tasks[id].thread]
}

spec fn is_true_at(timeline: [Span], tasks: [Task], clock: [Size], moment: Int) -> Bool {
  every id in 0..timeline.size {
    if has_seen(clock, tasks, id) { timeline[id].end <= moment }
  }
}

// The transitive reduction. It takes a step for each wait, and one for each thread at each task and
// at each wait that's kept.
pub fn reduce(schedule: Schedule, waits: Waits) -> Waits {
  require waits.size == schedule.tasks.size

  // A wait is removed only when the remaining waits and each thread's own order imply it.
  claim every timeline: [Span] {
    if keeps_thread_order(timeline, schedule.tasks) and keeps_waits(timeline, result) {
      keeps_waits(timeline, waits)
    }
  }

  // No wait is added, and each is for an earlier task, so they can't form a cycle.
  claim result.size == waits.size
  claim every id in 0..result.size {
    every source in result[id] { source < id and waits[id].has(source) }
  }

  tasks = schedule.tasks
  var clocks = List.filled(schedule.threads, VectorClock.filled(schedule.threads, 0))
  var clock_after = List<VectorClock>(), kept = Waits()
  for id, task in tasks {
    invariant kept.size == id and clock_after.size == id

    // Given only the waits kept so far, no clock has seen a task that hasn't ended.
    invariant every timeline: [Span] {
      if keeps_thread_order(timeline, tasks) and keeps_waits(timeline, kept) {
        keeps_waits(timeline, waits[..id])
          and every done in 0..id {
            is_true_at(timeline, tasks, clock_after[done], timeline[done].end)
          }
          and every next in id..tasks.size {
            if tasks[next].thread < clocks.size {
              is_true_at(timeline, tasks, clocks[tasks[next].thread], timeline[next].start)
            }
          }
      }
    }

    edit clock = clocks[task.thread]
    kept.push(keep_unknown(tasks, waits[id], clock_after, edit clock))
    clock[task.thread] = id + 1
    clock_after.push(clock)
  }

  kept
}

// Returns the `sources` that a thread with this clock still has to wait for, and advances the clock
// past them. Only a later task can imply an earlier one, so going backward finds all of those.
fn keep_unknown(
  tasks: [Task],
  sources: [Size],
  clock_after: [VectorClock],
  edit clock: VectorClock,
) -> List<Size> {
  claim every source in result { sources.has(source) and source < clock_after.size }
  claim every source in sources { result.has(source) or has_seen(clock, tasks, source) }
  claim every id in 0..tasks.size {
    if has_seen(clock, tasks, id) {
      has_seen(old clock, tasks, id)
        or any source in result { has_seen(clock_after[source], tasks, id) }
    }
  }

  var kept = List<Size>()
  for source in reverse sources {
    invariant every other in kept { sources.has(other) and other < clock_after.size }

    if source < clock[tasks[source].thread] { continue }
    kept.push(source)
    merge(edit clock, clock_after[source])
  }

  kept.reversed()
}

fn merge(edit clock: VectorClock, other: VectorClock) {
  claim clock.size == old clock.size <= other.size
  claim every thread in 0..clock.size { clock[thread] == max((old clock)[thread], other[thread]) }

  for thread, edit known in clock { known = max(known, other[thread]) }
}

pub fn count(waits: Waits) -> Int { waits.sum(sources => sources.size) }
