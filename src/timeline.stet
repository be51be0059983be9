// The terms in which the claims about waits are stated. None of this runs. A *timeline* says when
// each task of a solve starts and ends, so a claim about every timeline covers any speeds at which
// the threads may go.
import ./schedule { Task }

pub spec data Span { start: Int, end: Int }

pub spec fn ends_before(timeline: [Span], first: Int, second: Int) -> Bool {
  0 <= first < timeline.size
    and 0 <= second < timeline.size
    and timeline[first].end <= timeline[second].start
}

// Each thread runs its own tasks in order, one at a time.
pub spec fn keeps_thread_order(timeline: [Span], tasks: [Task]) -> Bool {
  timeline.size == tasks.size
    and every span in timeline { span.start < span.end }
    and every second in 0..tasks.size {
      every first in 0..second {
        if tasks[first].thread == tasks[second].thread { ends_before(timeline, first, second) }
      }
    }
}

// No task starts until those that it waits for have ended.
pub spec fn keeps_waits(timeline: [Span], waits: [List<Size>]) -> Bool {
  every id in 0..waits.size {
    every source in waits[id] { ends_before(timeline, source, id) }
  }
}

// Whether task `id` could start before `source` has ended, if that one wait were left out.
pub spec fn is_needed(tasks: [Task], waits: [List<Size>], id: Int, source: Int) -> Bool {
  any timeline: [Span] {
    keeps_thread_order(timeline, tasks)
      and keeps_other_waits(timeline, waits, id, source)
      and not ends_before(timeline, source, id)
  }
}

pub spec fn keeps_other_waits(timeline: [Span], waits: [List<Size>], id: Int, source: Int) -> Bool {
  every task in 0..waits.size {
    every other in waits[task] {
      (task == id and other == source) or ends_before(timeline, other, task)
    }
  }
}
