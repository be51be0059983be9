// Works out which tasks have to wait for which, and removes the waits that others imply.
import ./division { Division, reads }
import ./matrix { Matrix }
import ./schedule { Schedule, Task, closing_task, follows_reads, is_schedule_of }
import ./lists { is_rising }
import ./timeline {
  Span, are_enough, ends_before, is_needed, is_right, keeps_other_waits, keeps_thread_order,
  keeps_waits,
}

// For each task, the tasks of other threads that must finish before it starts, in rising order.
pub type Waits = List<List<Size>>

// Whether the waits of each task are for earlier tasks, in rising order.
pub spec fn look_back(waits: [List<Size>]) -> Bool {
  every id, sources in waits {
    is_rising(sources) and every source in sources { source < id }
  }
}

// Whether task `id` has a wait for each row of another thread that it reads.
pub spec fn cover_reads(
  sources: [Size],
  id: Int,
  matrix: Matrix,
  division: Division,
  schedule: Schedule,
) -> Bool {
  every stage in schedule.tasks[id].stages {
    every row: u32 {
      if reads(matrix, division.stages[stage], row) {
        owner = schedule.task_of_stage[division.stage_of_row[row]]
        schedule.tasks[owner].thread == schedule.tasks[id].thread or sources.has(owner)
      }
    }
  }
}

// Whether task `id` has a wait for the last rows that each other thread has before it.
spec fn cover_all(sources: [Size], id: Int, tasks: [Task]) -> Bool {
  every other in 0..id {
    tasks[other].stages.is_empty()
      or tasks[other].thread == tasks[id].thread
      or any source in sources {
        other <= source < id and tasks[source].thread == tasks[other].thread
      }
  }
}

// Returns a wait for each pair of tasks on different threads where one reads a row of the other.
// A closing task waits for each other thread's last rows.
pub fn direct(matrix: Matrix, division: Division, schedule: Schedule) -> Waits {
  proved require is_schedule_of(schedule, division)
    and follows_reads(schedule.task_of_stage, division, matrix)

  claim result.size == schedule.tasks.size and look_back(result)
  claim every id, sources in result { cover_reads(sources, id, matrix, division, schedule) }
  claim are_enough(result, matrix, division, schedule)
  claim never panics

  tasks = schedule.tasks
  var waits = Waits(), last_of_thread = Map<Size, Size>()
  for id, task in tasks {
    invariant waits.size == id and look_back(waits)
    invariant every done, sources in waits {
      cover_reads(sources, done, matrix, division, schedule)
        and (not tasks[done].is_closing() or cover_all(sources, done, tasks))
    }

    invariant every thread, last in last_of_thread { last < id and tasks[last].thread == thread }
    invariant every done in 0..id {
      tasks[done].is_closing()
        or (last_of_thread.get(tasks[done].thread) is some(last) and last >= done)
    }

    if task.is_closing() {
      waits.push(on_other_threads(tasks, task.thread, Set.of(last_of_thread.values())))
    } else {
      last_of_thread[task.thread] = id
      waits.push(task_waits(matrix, division, schedule, id))
    }
  }

  prove every timeline: [Span] {
    if keeps_thread_order(timeline, tasks) and keeps_waits(timeline, waits) {
      is_right(timeline, matrix, division, schedule)
    }
  } by {
    covering_waits_are_enough(waits, timeline, matrix, division, schedule)
  }

  waits
}

proof fn covering_waits_are_enough(
  waits: [List<Size>],
  timeline: [Span],
  matrix: Matrix,
  division: Division,
  schedule: Schedule,
) {
  require is_schedule_of(schedule, division),
    follows_reads(schedule.task_of_stage, division, matrix)
  require waits.size == schedule.tasks.size,
    keeps_thread_order(timeline, schedule.tasks),
    keeps_waits(timeline, waits)
  require every id, sources in waits {
    cover_reads(sources, id, matrix, division, schedule)
      and (not schedule.tasks[id].stages.is_empty() or cover_all(sources, id, schedule.tasks))
  }

  claim is_right(timeline, matrix, division, schedule)

  prove every id in 0..division.stages.size {
    every thread in 0..schedule.threads {
      ends_before(timeline, schedule.task_of_stage[id], closing_task(schedule, thread))
    }
  } by {
    (task, closing) = (schedule.task_of_stage[id], closing_task(schedule, thread))
    prove task < closing_task(schedule, 0) by {
      prove task == closing_task(schedule, task - closing_task(schedule, 0))
    }
  }
}

fn on_other_threads(tasks: [Task], thread: Size, sources: Set<Size>) -> List<Size> {
  claim every source in sources { tasks[source].thread == thread or result.has(source) }
  claim is_rising(result)
    and every source in result { sources.has(source) and tasks[source].thread != thread }

  sources.keys().sorted().filter(source => tasks[source].thread != thread)
}

fn task_waits(matrix: Matrix, division: Division, schedule: Schedule, id: Size) -> List<Size> {
  require id < schedule.tasks.size
  proved require is_schedule_of(schedule, division)
    and follows_reads(schedule.task_of_stage, division, matrix)

  claim cover_reads(result, id, matrix, division, schedule)
  claim is_rising(result) and every source in result { source < id }

  task = schedule.tasks[id]
  var owners = Set<Size>()
  for at, stage in task.stages {
    invariant every owner in owners { owner <= id }
    invariant every done in task.stages[..at] {
      every row: u32 {
        if reads(matrix, division.stages[done], row) {
          owners.has(schedule.task_of_stage[division.stage_of_row[row]])
        }
      }
    }

    add_owners(
      division.stages[stage].rows_read(matrix),
      division.stage_of_row,
      schedule.task_of_stage,
      edit owners,
    )
  }

  on_other_threads(schedule.tasks, task.thread, owners)
}

fn add_owners(rows: [u32], stage_of_row: [Size], task_of_stage: [Size], edit owners: Set<Size>) {
  claim every owner: Size {
    owners.has(owner)
      == ((old owners).has(owner) or any row in rows { task_of_stage[stage_of_row[row]] == owner })
  }

  // Neighboring rows mostly have the same owner.
  var last: Size? = none
  for at, row in rows {
    invariant if last is some(owner) { owners.has(owner) }
    invariant every owner: Size {
      owners.has(owner)
        == ((old owners).has(owner)
          or any done in rows[..at] { task_of_stage[stage_of_row[done]] == owner })
    }

    owner = task_of_stage[stage_of_row[row]]
    if owner != last { owners.add(owner) }
    last = owner
  }
}

// A vector clock: all the tasks of thread t that are numbered below `clock[t]` have finished.
type VectorClock = List<Size>

spec fn has_seen(clock: [Size], tasks: [Task], id: Int) -> Bool {
  0 <= id < tasks.size and tasks[id].thread < clock.size and id < clock[tasks[id].thread]
}

spec fn is_true_at(timeline: [Span], tasks: [Task], clock: [Size], moment: Int) -> Bool {
  every id in 0..timeline.size {
    if has_seen(clock, tasks, id) { timeline[id].end <= moment }
  }
}

// The transitive reduction. It takes a step for each wait, and one for each thread at each task and
// at each wait that's kept.
pub fn reduce(schedule: Schedule, waits: Waits) -> Waits {
  require waits.size == schedule.tasks.size
  proved require look_back(waits)
    and every task in schedule.tasks { task.thread < schedule.threads }

  claim never panics

  // A wait is removed only when the remaining waits and each thread's own order imply it.
  claim every timeline: [Span] {
    if keeps_thread_order(timeline, schedule.tasks) and keeps_waits(timeline, result) {
      keeps_waits(timeline, waits)
    }
  }

  // Every wait that the others imply is removed, and none is there twice.
  claim every id in 0..result.size {
    is_rising(result[id])
      and every source in result[id] { is_needed(schedule.tasks, result, id, source) }
  }

  // No wait is added, and each is for an earlier task, so they can't form a cycle.
  claim result.size == waits.size
  claim every id in 0..result.size {
    every source in result[id] { source < id and waits[id].has(source) }
  }

  tasks = schedule.tasks
  var clocks = List.filled(schedule.threads, VectorClock.filled(schedule.threads, 0))
  var clock_after = List<VectorClock>(), kept = Waits()
  for id, task in tasks {
    invariant kept.size == id and clock_after.size == id

    // Given only the waits kept so far, no clock has seen a task that hasn't ended.
    invariant every timeline: [Span] {
      if keeps_thread_order(timeline, tasks) and keeps_waits(timeline, kept) {
        keeps_waits(timeline, waits[..id])
          and every done in 0..id {
            is_true_at(timeline, tasks, clock_after[done], timeline[done].end)
          }
          and every next in id..tasks.size {
            if tasks[next].thread < clocks.size {
              is_true_at(timeline, tasks, clocks[tasks[next].thread], timeline[next].start)
            }
          }
      }
    }

    // No clock misses a task that has to have ended, so each wait that was kept is news.
    invariant are_complete(tasks, kept, clock_after)
    invariant every clock in clocks {
      clock.size == schedule.threads and every known in clock { known <= id }
    }

    invariant every done in 0..id {
      tasks[done].thread < clocks.size
        and clock_after[done].size == schedule.threads
        and knows_all(clocks[tasks[done].thread], clock_after[done])
    }

    invariant every done in 0..id { is_rising(kept[done]) }

    edit clock = clocks[task.thread]
    kept.push(keep_unknown(tasks, waits[id], clock_after, edit clock))
    clock[task.thread] = id + 1
    clock_after.push(clock)
  }

  prove every id in 0..kept.size {
    every source in kept[id] { is_needed(tasks, kept, id, source) }
  } by {
    news_is_needed(tasks, kept, clock_after, id, source)
  }

  kept
}

spec fn knows_all(clock: [Size], other: [Size]) -> Bool {
  clock.size == other.size and every thread in 0..clock.size { other[thread] <= clock[thread] }
}

// Whether each task's clock has seen that task, no later one, and all that the tasks just before it
// had seen, and whether each of its waits is for a task that no other of those had seen.
spec fn are_complete(tasks: [Task], kept: [List<Size>], clock_after: [VectorClock]) -> Bool {
  kept.size == clock_after.size <= tasks.size and every id in 0..kept.size {
    has_seen(clock_after[id], tasks, id)
      and (every known in clock_after[id] { known <= id + 1 })
      and (every source in kept[id] { source < id })
      and every other in 0..id {
        if tasks[other].thread == tasks[id].thread or kept[id].has(other) {
          knows_all(clock_after[id], clock_after[other]) and every source in kept[id] {
            (source == other and tasks[other].thread != tasks[id].thread)
              or not has_seen(clock_after[other], tasks, source)
          }
        }
      }
  }
}

// The timeline that shows it runs the tasks in order, but puts off those that have seen `source`.
proof fn news_is_needed(
  tasks: [Task],
  kept: [List<Size>],
  clock_after: [VectorClock],
  id: Int,
  source: Int,
) {
  require are_complete(tasks, kept, clock_after), kept.size == tasks.size
  require 0 <= id < kept.size, any other in kept[id] { other == source }

  claim is_needed(tasks, kept, id, source)

  timeline = range_list(0, tasks.size).map(task => {
    delay = if task != id and has_seen(clock_after[task], tasks, source) { tasks.size } else { 0 }
    Span { start: task + delay, end: task + delay + 1 }
  })

  prove keeps_thread_order(timeline, tasks)
  prove keeps_other_waits(timeline, kept, id, source)
  prove not ends_before(timeline, source, id)
}

// Returns the `sources` that a thread with this clock still has to wait for, and advances the clock
// past them. Only a later task can imply an earlier one, so going backward finds all of those.
fn keep_unknown(
  tasks: [Task],
  sources: [Size],
  clock_after: [VectorClock],
  edit clock: VectorClock,
) -> List<Size> {
  proved require is_rising(sources)
  proved require every id in 0..clock_after.size {
    clock_after[id].size == clock.size and every known in clock_after[id] { known <= id + 1 }
  }

  proved require every known in clock { known <= clock_after.size }

  claim is_rising(result)
  claim knows_all(clock, old clock) and every known in clock { known <= clock_after.size }
  claim every source in result { sources.has(source) and source < clock_after.size }
  claim every source in result {
    knows_all(clock, clock_after[source])
      and not has_seen(old clock, tasks, source)
      and every other in result {
        other == source or not has_seen(clock_after[other], tasks, source)
      }
  }

  claim every source in sources { result.has(source) or has_seen(clock, tasks, source) }
  claim every id in 0..tasks.size {
    if has_seen(clock, tasks, id) {
      has_seen(old clock, tasks, id)
        or any source in result { has_seen(clock_after[source], tasks, id) }
    }
  }

  var kept = List<Size>()
  for at, source in reverse sources {
    invariant every other in kept { sources.has(other) and other < clock_after.size }
    invariant every other in kept {
      every next in 0..at { sources[next] < other }
    }

    invariant every second in 0..kept.size {
      every first in 0..second { kept[first] > kept[second] }
    }

    invariant knows_all(clock, old clock) and every known in clock { known <= clock_after.size }
    invariant every one in kept {
      knows_all(clock, clock_after[one])
        and not has_seen(old clock, tasks, one)
        and every other in kept { other == one or not has_seen(clock_after[other], tasks, one) }
    }

    if source < clock[tasks[source].thread] { continue }
    kept.push(source)
    merge(edit clock, clock_after[source])
  }

  kept.reversed()
}

fn merge(edit clock: VectorClock, other: VectorClock) {
  claim clock.size == old clock.size <= other.size
  claim every thread in 0..clock.size { clock[thread] == max((old clock)[thread], other[thread]) }

  for thread, edit known in clock { known = max(known, other[thread]) }
}

pub fn count(waits: Waits) -> Int { waits.sum(sources => sources.size) }
