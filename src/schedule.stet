// Groups each thread's stages into *tasks*. A thread waits only before a task and signals only
// after one, and passing numbers between cores takes as long as thousands of entries. So where rows
// are read mostly in one direction, threads do several levels at a time, each behind the other.
import ./division { Division }
import ./imports { Import }
import ./matrix { Matrix }
import ./partition { Grain }

// `stages` are consecutive ones of the thread.
pub data Task { thread: Size, stages: List<Size> }

// Tasks are known by their index in `tasks`. Each comes after those that it reads from, and a
// thread runs its own in that order.
//
// At the end, each thread has a *closing* task with no stages. It waits for the whole solve, as a
// simulation's next time step would.
pub data Schedule { threads: Size, tasks: List<Task> }

// A number for each stage's task, and how long a solve is then expected to take, in entries.
pub data Grouping { task_of_stage: List<Size>, time: Int }

pub fn Schedule.new(division: Division, task_of_stage: [Size]) -> Schedule {
  // No stage is left out.
  claim every id in 0..division.stages.size {
    any task in result.tasks { task.stages.has(id) }
  }

  var tasks = List<Task>()
  for id, stage in division.stages {
    tasks.grow_to(task_of_stage[id] + 1, Task { thread: 0, stages: [] })
    edit task = tasks[task_of_stage[id]]
    task.thread = stage.thread
    task.stages.push(id)
  }

  for thread in 0..division.threads { tasks.push(Task { thread, stages: [] }) }
  Schedule { threads: division.threads, tasks }
}

// Returns a task for each stage, so that barriers can come between the levels.
pub fn Schedule.by_level(division: Division) -> Schedule {
  Schedule(division, List.filled_by(division.stages.size, id => Size(id)))
}

pub fn Task.is_closing(self) -> Bool { @stages.is_empty() }

pub fn Schedule.tasks_by_thread(self) -> List<List<Size>> {
  var ids = List.filled(@threads, List<Size>())
  for id, task in @tasks { ids[task.thread].push(id) }
  ids
}

// What the grouping needs to know of a stage. `needs` has the last that it imports from on each of
// the other threads.
data Outline { work: Int, needs: List<Size> = [], is_needed: Bool = false }

// Tries several sizes of task. A grain of 1 says that signals cost nothing, so nothing is grouped.
pub fn group(
  leftovers: Matrix,
  division: Division,
  imports: [List<Import>],
  grain: Grain,
) -> Grouping {
  var outlines = division.stages.map(stage => Outline { work: stage.work(leftovers) })
  if division.threads == 1 {
    return Grouping {
      task_of_stage: List.filled(outlines.size, 0),
      time: outlines.sum(one => one.work),
    }
  }

  for of_thread in imports {
    var latest = List.filled(division.threads, -1)
    for together in of_thread.chunks_by(one => one.reader) {
      var needs = Map<Size, Size>()
      for one in together {
        sender = division.stages[one.source].thread
        if one.source <= latest[sender] { continue }
        latest[sender] = one.source
        needs[sender] = one.source
      }

      outlines[together[0].reader].needs = needs.values()
      for _, source in needs { outlines[source].is_needed = true }
    }
  }

  signal_cost = 12 * (grain - 1)
  groupings =
    [1, 2, 4, 8].map(size => rehearse(division, outlines, signal_cost, size * signal_cost))
  groupings.min_by(grouping => grouping.time) else panic("several were tried")
}

// Has the threads start a task each in turn. A task goes on for as long as what it imports was
// ready when it started, or until it has done `enough` and another thread needs its rows.
fn rehearse(division: Division, outlines: [Outline], signal_cost: Int, enough: Int) -> Grouping {
  never_ready = Int.max_value()
  queues = division.stages_by_thread()
  var taken = List.filled(queues.size, 0), clocks = List.filled(queues.size, 0)
  var ready_at = List.filled(outlines.size, never_ready)
  var task_of_stage = List.filled(outlines.size, Size(0)), tasks = 0, left = outlines.size
  while left > 0 {
    for thread, queue in queues {
      var start = clocks[thread], work = 0, count = 0
      for id in queue[taken[thread]..] {
        ready = outlines[id].needs.map(source => ready_at[source]).max() else 0
        if ready == never_ready or (count > 0 and (ready > start or signal_cost == 0)) { break }
        start = max(start, ready)
        work += outlines[id].work
        count += 1
        if work >= enough and outlines[id].is_needed { break }
      }

      if count == 0 { continue }
      clocks[thread] = start + work + signal_cost
      for id in queue[taken[thread]..][..count] {
        task_of_stage[id] = tasks
        ready_at[id] = clocks[thread] + signal_cost / 2
      }

      taken[thread] += count
      left -= count
      tasks += 1
    }
  }

  Grouping { task_of_stage, time: clocks.max() else 0 }
}
