// Works out which tasks have to wait for which, and removes the waits that others imply.
import ./matrix { Matrix }
import ./schedule { Schedule }

// For each task, the tasks of other threads that must finish before it starts, in rising order.
pub type Waits = List<List<Size>>

// Returns a wait for each pair of tasks on different threads where one reads a row of the other.
// A closing task waits for each other thread's last rows.
pub fn direct(matrix: Matrix, schedule: Schedule) -> Waits {
  owners = owners_of_rows(schedule, matrix.size())
  var waits = Waits(), last_of_thread = Map<Size, Size>()
  for id, task in schedule.tasks {
    var sources = if schedule.is_closing(task) {
      last_of_thread.values()
    } else {
      last_of_thread[task.thread] = id
      tasks_read(matrix, owners, task.rows)
    }

    sources.retain(source => schedule.tasks[source].thread != task.thread)
    sources.sort()
    waits.push(sources)
  }

  waits
}

fn tasks_read(matrix: Matrix, owners: [Size?], rows: [u32]) -> List<Size> {
  var sources = Set<Size>()
  for row in rows {
    for earlier in matrix.reads(row) {
      sources.add(owners[earlier] else panic("every row is in a task"))
    }
  }

  sources.keys()
}

// Returns the task that computes each row.
fn owners_of_rows(schedule: Schedule, rows: Size) -> List<Size?> {
  var owners = List<Size?>.filled(rows, none)
  for id, task in schedule.tasks {
    for row in task.rows { owners[row] = id }
  }

  owners
}

// A vector clock: all the tasks of thread t that are numbered below `clock[t]` have finished.
type VectorClock = List<Size>

// The transitive reduction. It takes a step for each wait, and one for each thread at each task and
// at each wait that's kept.
pub fn reduce(schedule: Schedule, waits: Waits) -> Waits {
  var clocks = List.filled(schedule.threads, VectorClock.filled(schedule.threads, 0))
  var clock_after = List<VectorClock>(), kept = Waits()
  for id, task in schedule.tasks {
    edit clock = clocks[task.thread]
    kept.push(keep_unknown(schedule, waits[id], clock_after, edit clock))
    clock[task.thread] = id + 1
    clock_after.push(clock)
  }

  kept
}

// Returns the `sources` that a thread with this clock still has to wait for, and advances the clock
// past them. Only a later task can imply an earlier one, so going backward finds all of those.
fn keep_unknown(
  schedule: Schedule,
  sources: [Size],
  clock_after: [VectorClock],
  edit clock: VectorClock,
) -> List<Size> {
  var kept = List<Size>()
  for source in reverse sources {
    if source < clock[schedule.tasks[source].thread] { continue }
    kept.push(source)
    for thread, edit known in clock { known = max(known, clock_after[source][thread]) }
  }

  kept.reversed()
}

pub fn count(waits: Waits) -> Int { waits.sum(sources => sources.size) }
