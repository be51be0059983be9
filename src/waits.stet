// Works out which tasks have to wait for which, and removes the waits that others imply.
import ./division { Division, Stage, reads }
import ./matrix { Matrix }
import ./schedule { Schedule, Task }
import ./lists { is_rising }
import ./timeline {
  Span, ends_before, is_needed, keeps_other_waits, keeps_thread_order, keeps_waits,
}

// For each task, the tasks of other threads that must finish before it starts, in rising order.
pub type Waits = List<List<Size>>

// A row is never computed before all the rows it reads, and nor is a panel made.
pub proof fn rows_follow_what_they_read(
  matrix: Matrix,
  division: Division,
  schedule: Schedule,
  timeline: [Span],
) {
  require keeps_thread_order(timeline, schedule.tasks)
  require keeps_waits(timeline, reduce(schedule, direct(matrix, division, schedule)))

  claim every id, task in schedule.tasks {
    every at in 0..task.stages.size {
      every earlier: u32 {
        if reads(matrix, division.stages[task.stages[at]], earlier) {
          computes(division, task, at, earlier) or any owner in 0..id {
            computes(division, schedule.tasks[owner], schedule.tasks[owner].stages.size, earlier)
              and ends_before(timeline, owner, id)
          }
        }
      }
    }
  }
}

// Whether one of the task's first `count` stages computes the row.
spec fn computes(division: Division, task: Task, count: Int, row: u32) -> Bool {
  any at in 0..count {
    at < task.stages.size
      and task.stages[at] < division.stages.size
      and division.stages[task.stages[at]].rows.has(row)
  }
}

// Whether all that task `id` reads is from its own earlier stages, from its thread's earlier tasks,
// or from `sources`.
spec fn is_ready(
  matrix: Matrix,
  division: Division,
  tasks: [Task],
  id: Int,
  sources: [Size],
) -> Bool {
  0 <= id < tasks.size and every at in 0..tasks[id].stages.size {
    tasks[id].stages[at] < division.stages.size and every earlier: u32 {
      if reads(matrix, division.stages[tasks[id].stages[at]], earlier) {
        computes(division, tasks[id], at, earlier) or any owner in 0..id {
          computes(division, tasks[owner], tasks[owner].stages.size, earlier)
            and (tasks[owner].thread == tasks[id].thread or sources.has(owner))
        }
      }
    }
  }
}

// Whether each row that has an owner was computed by it, before stage `at` of task `id`.
spec fn are_owners(owners: [Size?], division: Division, tasks: [Task], id: Int, at: Int) -> Bool {
  every row: u32 {
    if owners.get(row) is some(some(owner)) {
      owner <= id
        and owner < tasks.size
        and computes(
          division,
          tasks[owner],
          if owner == id { at } else { tasks[owner].stages.size },
          row,
        )
    }
  }
}

// Returns a wait for each pair of tasks on different threads where one reads a row of the other.
// A closing task waits for each other thread's last rows.
pub fn direct(matrix: Matrix, division: Division, schedule: Schedule) -> Waits {
  claim result.size == schedule.tasks.size
  claim every sources in result { is_rising(sources) }
  claim every id in 0..result.size { is_ready(matrix, division, schedule.tasks, id, result[id]) }

  tasks = schedule.tasks
  var waits = Waits(), last_of_thread = Map<Size, Size>()
  var owners = List<Size?>.filled(matrix.size(), none)
  for id, task in tasks {
    invariant waits.size == id and are_owners(owners, division, tasks, id, 0)
    invariant every done in 0..id { is_ready(matrix, division, tasks, done, waits[done]) }

    sources = task_waits(matrix, division, tasks, id, edit owners)
    if task.is_closing() {
      waits.push(on_other_threads(tasks, task.thread, Set.of(last_of_thread.values())))
    } else {
      last_of_thread[task.thread] = id
      waits.push(sources)
    }
  }

  waits
}

fn on_other_threads(tasks: [Task], thread: Size, sources: Set<Size>) -> List<Size> {
  claim every source in sources { tasks[source].thread == thread or result.has(source) }
  claim is_rising(result)

  sources.keys().sorted().filter(source => tasks[source].thread != thread)
}

// `owners` has the task that computes each row, for the stages so far, and gets this task's too.
fn task_waits(
  matrix: Matrix,
  division: Division,
  tasks: [Task],
  id: Size,
  edit owners: [Size?],
) -> List<Size> {
  require id < tasks.size
  proved require are_owners(owners, division, tasks, id, 0)

  claim is_ready(matrix, division, tasks, id, result) and is_rising(result)
  claim are_owners(owners, division, tasks, id + 1, 0)

  var sources = Set<Size>()
  for at, stage in tasks[id].stages {
    invariant are_owners(owners, division, tasks, id, at)
    invariant every done in 0..at {
      tasks[id].stages[done] < division.stages.size and every earlier: u32 {
        if reads(matrix, division.stages[tasks[id].stages[done]], earlier) {
          computes(division, tasks[id], done, earlier) or any owner in 0..id {
            computes(division, tasks[owner], tasks[owner].stages.size, earlier)
              and sources.has(owner)
          }
        }
      }
    }

    add_owners_read(matrix, division.stages[stage], owners, edit sources)
    set_owner(edit owners, division.stages[stage].rows, id)
  }

  on_other_threads(tasks, tasks[id].thread, sources)
}

fn set_owner(edit owners: [Size?], rows: [u32], id: Size) {
  claim owners.size == old owners.size
  claim every row: u32 {
    if row < owners.size {
      owners[row] == (old owners)[row] or (owners[row] == id and rows.has(row))
    }
  }

  for row in rows { owners[row] = id }
}

spec fn has_owner(owners: [Size?], row: u32, sources: Set<Size>) -> Bool {
  owners.get(row) is some(some(owner)) and sources.has(owner)
}

fn add_owners_read(matrix: Matrix, stage: Stage, owners: [Size?], edit sources: Set<Size>) {
  claim every source in old sources { sources.has(source) }
  claim every earlier: u32 {
    if reads(matrix, stage, earlier) { has_owner(owners, earlier, sources) }
  }

  for at, panel in stage.panels {
    invariant every done in stage.panels[..at] {
      every column in done.columns { has_owner(owners, column.row, sources) }
    }

    rows = panel.columns.map(column => column.row)
    add_owners(owners, rows, edit sources)
  }

  for at, row in stage.rows {
    invariant every done in stage.rows[..at] {
      done < matrix.size()
        and every earlier in matrix.reads(done) { has_owner(owners, earlier, sources) }
    }

    add_owners(owners, matrix.reads(row), edit sources)
  }
}

fn add_owners(owners: [Size?], rows: [u32], edit sources: Set<Size>) {
  claim every source in old sources { sources.has(source) }
  claim every row in rows { has_owner(owners, row, sources) }

  // Neighboring rows mostly have the same owner.
  var last: Size? = none
  for row in rows {
    invariant if last is some(owner) { sources.has(owner) }

    owner = owners[row] else panic("a row is scheduled after the rows that it reads")
    if owner != last { sources.add(owner) }
    last = owner
  }
}

// A vector clock: all the tasks of thread t that are numbered below `clock[t]` have finished.
type VectorClock = List<Size>

spec fn has_seen(clock: [Size], tasks: [Task], id: Int) -> Bool {
  0 <= id < tasks.size and tasks[id].thread < clock.size and id < clock[tasks[id].thread]
}

spec fn is_true_at(timeline: [Span], tasks: [Task], clock: [Size], moment: Int) -> Bool {
  every id in 0..timeline.size {
    if has_seen(clock, tasks, id) { timeline[id].end <= moment }
  }
}

// The transitive reduction. It takes a step for each wait, and one for each thread at each task and
// at each wait that's kept.
pub fn reduce(schedule: Schedule, waits: Waits) -> Waits {
  require waits.size == schedule.tasks.size
  proved require every sources in waits { is_rising(sources) }

  // A wait is removed only when the remaining waits and each thread's own order imply it.
  claim every timeline: [Span] {
    if keeps_thread_order(timeline, schedule.tasks) and keeps_waits(timeline, result) {
      keeps_waits(timeline, waits)
    }
  }

  // Every wait that the others imply is removed, and none is there twice.
  claim every id in 0..result.size {
    is_rising(result[id])
      and every source in result[id] { is_needed(schedule.tasks, result, id, source) }
  }

  // No wait is added, and each is for an earlier task, so they can't form a cycle.
  claim result.size == waits.size
  claim every id in 0..result.size {
    every source in result[id] { source < id and waits[id].has(source) }
  }

  tasks = schedule.tasks
  var clocks = List.filled(schedule.threads, VectorClock.filled(schedule.threads, 0))
  var clock_after = List<VectorClock>(), kept = Waits()
  for id, task in tasks {
    invariant kept.size == id and clock_after.size == id

    // Given only the waits kept so far, no clock has seen a task that hasn't ended.
    invariant every timeline: [Span] {
      if keeps_thread_order(timeline, tasks) and keeps_waits(timeline, kept) {
        keeps_waits(timeline, waits[..id])
          and every done in 0..id {
            is_true_at(timeline, tasks, clock_after[done], timeline[done].end)
          }
          and every next in id..tasks.size {
            if tasks[next].thread < clocks.size {
              is_true_at(timeline, tasks, clocks[tasks[next].thread], timeline[next].start)
            }
          }
      }
    }

    // No clock misses a task that has to have ended, so each wait that was kept is news.
    invariant are_complete(tasks, kept, clock_after)
    invariant every clock in clocks {
      clock.size == schedule.threads and every known in clock { known <= id }
    }

    invariant every done in 0..id {
      tasks[done].thread < clocks.size
        and clock_after[done].size == schedule.threads
        and knows_all(clocks[tasks[done].thread], clock_after[done])
    }

    invariant every done in 0..id { is_rising(kept[done]) }

    edit clock = clocks[task.thread]
    kept.push(keep_unknown(tasks, waits[id], clock_after, edit clock))
    clock[task.thread] = id + 1
    clock_after.push(clock)
  }

  prove every id in 0..kept.size {
    every source in kept[id] { is_needed(tasks, kept, id, source) }
  } by {
    news_is_needed(tasks, kept, clock_after, id, source)
  }

  kept
}

spec fn knows_all(clock: [Size], other: [Size]) -> Bool {
  clock.size == other.size and every thread in 0..clock.size { other[thread] <= clock[thread] }
}

// Whether each task's clock has seen that task, no later one, and all that the tasks just before it
// had seen, and whether each of its waits is for a task that no other of those had seen.
spec fn are_complete(tasks: [Task], kept: [List<Size>], clock_after: [VectorClock]) -> Bool {
  kept.size == clock_after.size <= tasks.size and every id in 0..kept.size {
    has_seen(clock_after[id], tasks, id)
      and (every known in clock_after[id] { known <= id + 1 })
      and (every source in kept[id] { source < id })
      and every other in 0..id {
        if tasks[other].thread == tasks[id].thread or kept[id].has(other) {
          knows_all(clock_after[id], clock_after[other]) and every source in kept[id] {
            (source == other and tasks[other].thread != tasks[id].thread)
              or not has_seen(clock_after[other], tasks, source)
          }
        }
      }
  }
}

// The timeline that shows it runs the tasks in order, but puts off those that have seen `source`.
proof fn news_is_needed(
  tasks: [Task],
  kept: [List<Size>],
  clock_after: [VectorClock],
  id: Int,
  source: Int,
) {
  require are_complete(tasks, kept, clock_after), kept.size == tasks.size
  require 0 <= id < kept.size, any other in kept[id] { other == source }

  claim is_needed(tasks, kept, id, source)

  timeline = range_list(0, tasks.size).map(task => {
    delay = if task != id and has_seen(clock_after[task], tasks, source) { tasks.size } else { 0 }
    Span { start: task + delay, end: task + delay + 1 }
  })

  prove keeps_thread_order(timeline, tasks)
  prove keeps_other_waits(timeline, kept, id, source)
  prove not ends_before(timeline, source, id)
}

// Returns the `sources` that a thread with this clock still has to wait for, and advances the clock
// past them. Only a later task can imply an earlier one, so going backward finds all of those.
fn keep_unknown(
  tasks: [Task],
  sources: [Size],
  clock_after: [VectorClock],
  edit clock: VectorClock,
) -> List<Size> {
  proved require is_rising(sources)
  proved require every id in 0..clock_after.size {
    clock_after[id].size == clock.size and every known in clock_after[id] { known <= id + 1 }
  }

  proved require every known in clock { known <= clock_after.size }

  claim is_rising(result)
  claim knows_all(clock, old clock) and every known in clock { known <= clock_after.size }
  claim every source in result { sources.has(source) and source < clock_after.size }
  claim every source in result {
    knows_all(clock, clock_after[source])
      and not has_seen(old clock, tasks, source)
      and every other in result {
        other == source or not has_seen(clock_after[other], tasks, source)
      }
  }

  claim every source in sources { result.has(source) or has_seen(clock, tasks, source) }
  claim every id in 0..tasks.size {
    if has_seen(clock, tasks, id) {
      has_seen(old clock, tasks, id)
        or any source in result { has_seen(clock_after[source], tasks, id) }
    }
  }

  var kept = List<Size>()
  for at, source in reverse sources {
    invariant every other in kept { sources.has(other) and other < clock_after.size }
    invariant every other in kept {
      every next in 0..at { sources[next] < other }
    }

    invariant every second in 0..kept.size {
      every first in 0..second { kept[first] > kept[second] }
    }

    invariant knows_all(clock, old clock) and every known in clock { known <= clock_after.size }
    invariant every one in kept {
      knows_all(clock, clock_after[one])
        and not has_seen(old clock, tasks, one)
        and every other in kept { other == one or not has_seen(clock_after[other], tasks, one) }
    }

    if source < clock[tasks[source].thread] { continue }
    kept.push(source)
    merge(edit clock, clock_after[source])
  }

  kept.reversed()
}

fn merge(edit clock: VectorClock, other: VectorClock) {
  claim clock.size == old clock.size <= other.size
  claim every thread in 0..clock.size { clock[thread] == max((old clock)[thread], other[thread]) }

  for thread, edit known in clock { known = max(known, other[thread]) }
}

pub fn count(waits: Waits) -> Int { waits.sum(sources => sources.size) }
