import ./matrix { Solves }
import ./plan { Plan }
import ./samples { FewThreads, Sample, SmallGrain }

fn on_threads(threads: [Size]) -> Schedule {
  tasks = List.filled_by(threads.size, id => Task { thread: threads[id], stages: [] })
  Schedule { threads: 3, tasks, task_of_stage: [] }
}

// The plain meaning of "imply": a search back from `last`, along waits and each thread's own order.
fn finished_before(schedule: Schedule, waits: Waits, last: Size) -> Set<Size> {
  var found = Set<Size>(), to_visit: List<Size> = [last]
  while to_visit.pop() is some(id) {
    for other, task in schedule.tasks {
      is_own = other < id and task.thread == schedule.tasks[id].thread
      if (is_own or waits[id].has(other)) and not found.has(other) {
        found.add(other)
        to_visit.push(other)
      }
    }
  }

  found
}

test "a wait goes if one for a later task of the same thread stays" {
  expect reduce(on_threads([0, 0, 1]), [[], [], [0, 1]]) == [[], [], [1]]
}

test "a wait goes if the thread has made it already" {
  expect reduce(on_threads([0, 1, 1]), [[], [0], [0]]) == [[], [0], []]
}

test "a wait goes if a third thread passes it on" {
  expect reduce(on_threads([0, 1, 1, 2]), [[], [0], [], [0, 2]]) == [[], [0], [], [2]]
}

test "a wait stays if the third thread makes it too late" {
  waits: Waits = [[], [], [0], [0, 1]]
  expect reduce(on_threads([0, 1, 1, 2]), waits) == waits
}

test "a wait is removed exactly when the remaining ones imply it" (
  sample: Sample,
  threads: FewThreads,
  grain: SmallGrain,
) {
  matrix = sample.matrix()
  plan = Plan(matrix, threads, grain, each(Solves.all))
  (schedule, waits, kept) = (plan.grouped, plan.direct, plan.kept)
  for id, sources in waits {
    expect kept[id].all(source => sources.has(source))
    for source in sources {
      var others = copy kept
      others[id].retain(other => other != source)
      expect finished_before(schedule, others, id).has(source) == not kept[id].has(source)
    }
  }
}

test "the remaining waits put each row after all that it reads, and have no cycle" (
  sample: Sample,
  threads: FewThreads,
  grain: SmallGrain,
) {
  matrix = sample.matrix()
  plan = Plan(matrix, threads, grain)
  (stages, schedule, kept) = (plan.division.stages, plan.grouped, plan.kept)
  expect schedule.tasks.count(task => task.is_closing()) == schedule.threads
  for id, task in schedule.tasks {
    finished = finished_before(schedule, kept, id)
    expect not finished.has(id)

    done = finished.keys().flat_map(other => schedule.tasks[other].stages)
    var computed = done.flat_map(stage => stages[stage].rows)
    for stage in task.stages {
      expect stages[stage].thread == task.thread
      for row in stages[stage].rows {
        expect matrix.reads(row).all(earlier => computed.has(earlier))
      }

      computed.extend(stages[stage].rows)
    }

    if task.is_closing() { expect computed.size == matrix.size() }
  }
}
