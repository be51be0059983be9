// Groups each thread's stages into tasks. A thread waits only before a task and signals only
// after one, and passing numbers between cores takes as long as thousands of entries. So where rows
// are read mostly in one direction, threads do several levels at a time, each behind the other.
import ./costs
import ./division { Division, Stage }
import ./imports { Import }
import ./matrix { Matrix }
import ./partition { Grain }
import ./schedule { keeps_threads }

// A number for each stage's task, and how long a solve is then expected to take, in entries.
pub data Grouping { task_of_stage: List<Size>, time: Int }

// What the grouping needs to know of a stage. `needs` has the last that it imports from on each of
// the other threads.
data Outline { work: Int, needs: Map<Size, Size> = Map(), is_needed: Bool = false }

// Tries several sizes of task. A grain of 1 says that signals cost nothing, so nothing is grouped.
pub fn group(
  leftovers: Matrix,
  division: Division,
  imports: [List<Import>],
  grain: Grain,
) -> Grouping {
  claim keeps_threads(result.task_of_stage, division.stages)
  claim division.threads == 1 or follows(result.task_of_stage, imports)

  var outlines = division.stages.map(stage => Outline { work: stage.work(leftovers) })
  if division.threads == 1 {
    return Grouping {
      task_of_stage: List.filled(outlines.size, 0),
      time: outlines.sum(one => one.work),
    }
  }

  for at, of_thread in imports {
    invariant outlines.size == division.stages.size
      and are_on_their_threads(outlines, division.stages)
    invariant every done in imports[..at] {
      every one in done { is_among_needs(one, outlines, division.stages) }
    }

    add_needs(division.stages, of_thread, edit outlines)
  }

  mark_needed(division, edit outlines)
  signal_cost = costs.of_signal(grain)
  groupings =
    [1, 2, 4, 8].map(size => rehearse(division, outlines, signal_cost, size * signal_cost))
  groupings.min_by(grouping => grouping.time) else panic("several were tried")
}

// Whether each import is computed in an earlier task than it's read in.
pub spec fn follows(task_of_stage: [Size], imports: [List<Import>]) -> Bool {
  every of_thread in imports {
    every one in of_thread {
      max(one.source, one.reader) < task_of_stage.size
        and task_of_stage[one.source] < task_of_stage[one.reader]
    }
  }
}

spec fn are_on_their_threads(outlines: [Outline], stages: [Stage]) -> Bool {
  every outline in outlines {
    every sender, source in outline.needs {
      source < stages.size and stages[source].thread == sender
    }
  }
}

spec fn is_among_needs(one: Import, outlines: [Outline], stages: [Stage]) -> Bool {
  one.reader < outlines.size
    and one.source < stages.size
    and outlines[one.reader].needs.get(stages[one.source].thread) is some(last)
    and last >= one.source
}

fn add_needs(stages: [Stage], imports: [Import], edit outlines: [Outline]) {
  proved require are_on_their_threads(outlines, stages)

  claim are_on_their_threads(outlines, stages)
  claim every one: Import {
    if imports.has(one) or is_among_needs(one, old outlines, stages) {
      is_among_needs(one, outlines, stages)
    }
  }

  for one in imports {
    invariant are_on_their_threads(outlines, stages)

    edit last = outlines[one.reader].needs.get_or_insert(stages[one.source].thread, one.source)
    last = max(last, one.source)
  }
}

// Marks the stages that another thread has to wait for.
fn mark_needed(division: Division, edit outlines: [Outline]) {
  claim every id in 0..outlines.size { identical(outlines[id].needs, (old outlines)[id].needs) }

  for ids in division.stages_by_thread() {
    var latest = List.filled(division.threads, -1)
    for reader in ids {
      for source in outlines[reader].needs.values() {
        sender = division.stages[source].thread
        if source <= latest[sender] { continue }
        latest[sender] = source
        outlines[source].is_needed = true
      }
    }
  }
}

// Has the threads start a task each in turn. A task goes on for as long as what it imports was
// ready when it started, or until it has done `enough` and another thread needs its rows.
fn rehearse(division: Division, outlines: [Outline], signal_cost: Int, enough: Int) -> Grouping {
  require outlines.size == division.stages.size

  claim keeps_threads(result.task_of_stage, division.stages)
  claim every id, outline in outlines {
    every _, source in outline.needs {
      source < outlines.size and result.task_of_stage[source] < result.task_of_stage[id]
    }
  }

  queues = division.stages_by_thread()
  sizes = queues.map(queue => Size(queue.size))
  var progress = Progress {
    taken: List.filled(queues.size, 0),
    ready_at: List.filled(outlines.size, none),
    task_of_stage: List.filled(outlines.size, 0),
  }

  var clocks = List.filled(queues.size, 0)
  while progress.taken != sizes {
    invariant are_taken(progress, queues) and is_in_order(progress, outlines, division.stages)

    for thread, queue in queues {
      left = queue[progress.taken[thread]..]
      (count, end) =
        next_task(left, outlines, progress.ready_at, clocks[thread], signal_cost, enough)
      if count == 0 { continue }
      clocks[thread] = end
      progress.add_task(thread, left[..count], end + signal_cost / 2)
    }
  }

  prove every id in 0..outlines.size { progress.ready_at[id] is not none } by {
    thread = division.stages[id].thread
    prove progress.taken[thread] == queues[thread].size and queues[thread].has(Size(id))
  }

  Grouping { task_of_stage: take progress.task_of_stage, time: clocks.max() else 0 }
}

// How far a rehearsal has got. Each thread has `taken` so many of its stages, and other threads can
// read a stage's rows from the time that it's `ready_at`.
data Progress {
  taken: List<Size>,
  ready_at: List<Int?>,
  task_of_stage: List<Size>,
  tasks: Size = 0,
}

fn Progress.add_task(edit self, thread: Size, ids: [Size], ready: Int) {
  claim has_added(old self, self, thread, ids)

  for id in ids {
    @task_of_stage[id] = @tasks
    @ready_at[id] = ready
  }

  @taken[thread] += ids.size
  @tasks += 1
}

spec fn has_added(before: Progress, after: Progress, thread: Size, ids: [Size]) -> Bool {
  has_given_task(before, after, ids)
    and after.tasks == before.tasks + 1
    and after.taken.size == before.taken.size
    and every other, count in before.taken {
      after.taken[other] == if other == thread { count + ids.size } else { count }
    }
}

spec fn has_given_task(before: Progress, after: Progress, ids: [Size]) -> Bool {
  after.ready_at.size == before.ready_at.size
    and after.task_of_stage.size == before.task_of_stage.size
    and every id in 0..min(after.ready_at.size, after.task_of_stage.size) {
      if any own in ids { own == id } {
        after.ready_at[id] is not none and after.task_of_stage[id] == before.tasks
      } else {
        after.ready_at[id] == before.ready_at[id]
          and after.task_of_stage[id] == before.task_of_stage[id]
      }
    }
}

// Returns how many of the stages that are `left` a thread does in its next task, and when that
// ends.
fn next_task(
  left: [Size],
  outlines: [Outline],
  ready_at: [Int?],
  clock: Int,
  signal_cost: Int,
  enough: Int,
) -> (Size, Int) {
  claim result.0 <= left.size and every id in left[..result.0] {
    id < outlines.size and are_grouped(outlines[id].needs, ready_at)
  }

  var start = clock, work = 0, count: Size = 0
  for id in left {
    ready = last_ready(outlines[id].needs, ready_at) else break
    if count > 0 and (ready > start or signal_cost == 0) { break }
    start = max(start, ready)
    work += outlines[id].work
    count += 1
    if work >= enough and outlines[id].is_needed { break }
  }

  (count, start + work + signal_cost)
}

// Returns none if one of them has no task yet.
fn last_ready(needs: Map<Size, Size>, ready_at: [Int?]) -> Int? {
  claim if result is not none { are_grouped(needs, ready_at) }

  var last = 0
  for _, source in needs { last = max(last, try ready_at[source]) }
  last
}

spec fn are_grouped(needs: Map<Size, Size>, ready_at: [Int?]) -> Bool {
  every _, source in needs { source < ready_at.size and ready_at[source] is not none }
}

// Whether just the first `taken` stages of each queue have a task.
spec fn are_taken(progress: Progress, queues: [List<Size>]) -> Bool {
  progress.taken.size == queues.size and every thread, queue in queues {
    progress.taken[thread] <= queue.size and every at, id in queue {
      id < progress.ready_at.size
        and (progress.ready_at[id] is not none) == (at < progress.taken[thread])
    }
  }
}

// Whether each stage that has a task comes after those that it needs, and its thread's earlier
// ones.
spec fn is_in_order(progress: Progress, outlines: [Outline], stages: [Stage]) -> Bool {
  (ready_at, task_of_stage) = (progress.ready_at, progress.task_of_stage)
  task_of_stage.size == ready_at.size == outlines.size == stages.size
    and every id in 0..stages.size {
      if ready_at[id] is not none {
        task_of_stage[id] < progress.tasks
          and are_grouped(outlines[id].needs, ready_at)
          and (every _, source in outlines[id].needs { task_of_stage[source] < task_of_stage[id] })
          and every first in 0..id {
            if stages[first].thread == stages[id].thread {
              ready_at[first] is not none and task_of_stage[first] <= task_of_stage[id]
            } else {
              ready_at[first] is none or task_of_stage[first] != task_of_stage[id]
            }
          }
      }
    }
}
