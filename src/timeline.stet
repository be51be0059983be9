// The terms in which the claims about waits are stated. None of this runs. A *timeline* says when
// each task of a solve starts and ends, so a claim about every timeline covers any speeds at which
// the threads may go.
import ./division { Division, reads }
import ./matrix { Matrix }
import ./schedule { Schedule, Task, closing_task }

pub spec data Span { start: Int, end: Int }

pub spec fn ends_before(timeline: [Span], first: Int, second: Int) -> Bool {
  0 <= first < timeline.size
    and 0 <= second < timeline.size
    and timeline[first].end <= timeline[second].start
}

// Each thread runs its own tasks in order, one at a time.
pub spec fn keeps_thread_order(timeline: [Span], tasks: [Task]) -> Bool {
  timeline.size == tasks.size
    and every span in timeline { span.start < span.end }
    and every second in 0..tasks.size {
      every first in 0..second {
        if tasks[first].thread == tasks[second].thread { ends_before(timeline, first, second) }
      }
    }
}

// No task starts until those that it waits for have ended.
pub spec fn keeps_waits(timeline: [Span], waits: [List<Size>]) -> Bool {
  every id in 0..waits.size {
    every source in waits[id] { ends_before(timeline, source, id) }
  }
}

// Whether every timeline that keeps each thread's order and these waits is a right one.
pub spec fn are_enough(
  waits: [List<Size>],
  matrix: Matrix,
  division: Division,
  schedule: Schedule,
) -> Bool {
  waits.size == schedule.tasks.size and every timeline: [Span] {
    if keeps_thread_order(timeline, schedule.tasks) and keeps_waits(timeline, waits) {
      is_right(timeline, matrix, division, schedule)
    }
  }
}

// A row is never computed before all the rows it reads, and nor is a panel made. Each thread runs
// its stages in order, and every stage ends before any closing task starts.
pub spec fn is_right(
  timeline: [Span],
  matrix: Matrix,
  division: Division,
  schedule: Schedule,
) -> Bool {
  every id, stage in division.stages {
    (every row: u32 {
      if reads(matrix, stage, row) {
        runs_before(timeline, schedule, division.stage_of_row[row], id)
      }
    })
      and (every other in 0..id {
        division.stages[other].thread != stage.thread or runs_before(timeline, schedule, other, id)
      })
      and every thread in 0..schedule.threads {
        ends_before(timeline, schedule.task_of_stage[id], closing_task(schedule, thread))
      }
  }
}

// A task runs its stages in the order of their numbers.
spec fn runs_before(timeline: [Span], schedule: Schedule, first: Int, second: Int) -> Bool {
  (task, later_task) = (schedule.task_of_stage[first], schedule.task_of_stage[second])
  (task == later_task and first < second) or ends_before(timeline, task, later_task)
}

// Whether `kept` has just those of the waits that the rest of it and each thread's order don't
// imply.
pub spec fn is_reduction(kept: [List<Size>], waits: [List<Size>], tasks: [Task]) -> Bool {
  kept.size == waits.size
    and (every timeline: [Span] {
      if keeps_thread_order(timeline, tasks) and keeps_waits(timeline, kept) {
        keeps_waits(timeline, waits)
      }
    })
    and every id, sources in kept {
      every source in sources { waits[id].has(source) and is_needed(tasks, kept, id, source) }
    }
}

// Whether task `id` could start before `source` has ended, if that one wait were left out.
pub spec fn is_needed(tasks: [Task], waits: [List<Size>], id: Int, source: Int) -> Bool {
  any timeline: [Span] {
    keeps_thread_order(timeline, tasks)
      and keeps_other_waits(timeline, waits, id, source)
      and not ends_before(timeline, source, id)
  }
}

pub spec fn keeps_other_waits(timeline: [Span], waits: [List<Size>], id: Int, source: Int) -> Bool {
  every task in 0..waits.size {
    every other in waits[task] {
      (task == id and other == source) or ends_before(timeline, other, task)
    }
  }
}
