// Decides which task sends each imported row, and which receives it. Taking a mailbox's lock costs
// as much as a wait, so each *shipment* brings all that the sender has ready for the reader.
import ./division { Division, reads }
import ./imports { Import, are_imports_of, supply }
import ./matrix { Matrix }
import ./schedule { Schedule, Task, closing_task, is_schedule_of }
import ./timeline { Span, ends_before, is_right }

// Task `source` sends these rows when it ends, and task `reader` receives them before it starts.
pub data Shipment { source: Size, reader: Size, rows: List<u32> }

// Task `source` computes this row, and task `reader` is the first on its own thread to read it. An
// Import says the same of stages.
data Need { source: Size, reader: Size, row: u32 }

spec fn task_of_row(row: u32, division: Division, schedule: Schedule) -> Size? {
  schedule.task_of_stage.get(try division.stage_of_row.get(row))
}

// Whether the sender's thread has computed each of the rows by then, and the reader reads one of
// the sender's own, and so comes after it.
spec fn is_timely(
  shipment: Shipment,
  matrix: Matrix,
  division: Division,
  schedule: Schedule,
) -> Bool {
  tasks = schedule.tasks
  max(shipment.source, shipment.reader) < tasks.size
    and tasks[shipment.source].thread != tasks[shipment.reader].thread
    and (any id, stage in division.stages {
      schedule.task_of_stage.get(id) == shipment.reader and any row: u32 {
        reads(matrix, stage, row) and task_of_row(row, division, schedule) == shipment.source
      }
    })
    and every row in shipment.rows {
      task_of_row(row, division, schedule) is some(task)
        and task <= shipment.source
        and tasks[task].thread == tasks[shipment.source].thread
    }
}

// Whether each is timely, and each row that a stage reads is its own thread's or has come by then.
pub spec fn deliver(
  shipments: [Shipment],
  matrix: Matrix,
  division: Division,
  schedule: Schedule,
) -> Bool {
  (every shipment in shipments { is_timely(shipment, matrix, division, schedule) })
    and every id, stage in division.stages {
      every row: u32 {
        if reads(matrix, stage, row)
            and division.stages[division.stage_of_row[row]].thread != stage.thread {
          any shipment in shipments {
            shipment.rows.has(row)
              and shipment.reader <= schedule.task_of_stage[id]
              and schedule.tasks[shipment.reader].thread == stage.thread
          }
        }
      }
    }
}

// No shipment is received before it has been sent.
pub proof fn senders_end_first(
  shipments: [Shipment],
  timeline: [Span],
  matrix: Matrix,
  division: Division,
  schedule: Schedule,
) {
  require is_schedule_of(schedule, division), division.stage_of_row.size == matrix.size()
  require deliver(shipments, matrix, division, schedule),
    is_right(timeline, matrix, division, schedule)

  claim every shipment in shipments { ends_before(timeline, shipment.source, shipment.reader) }
}

// Every shipment is received before any thread ends the step. So when a sender fills its mailbox
// again in the next, it overwrites nothing that's still needed.
pub proof fn readers_end_within_the_step(
  shipments: [Shipment],
  timeline: [Span],
  matrix: Matrix,
  division: Division,
  schedule: Schedule,
) {
  require is_schedule_of(schedule, division), division.stage_of_row.size == matrix.size()
  require deliver(shipments, matrix, division, schedule),
    is_right(timeline, matrix, division, schedule)

  claim every shipment in shipments {
    every thread in 0..schedule.threads {
      ends_before(timeline, shipment.reader, closing_task(schedule, thread))
    }
  }
}

pub fn find(
  matrix: Matrix,
  division: Division,
  schedule: Schedule,
  imports: [List<Import>],
) -> List<Shipment> {
  proved require is_schedule_of(schedule, division) and supply(imports, division, matrix)
  proved require every thread, own in imports { are_imports_of(thread, own, division, matrix) }

  claim deliver(result, matrix, division, schedule)

  var shipments = List<Shipment>()
  for thread, own in imports {
    invariant every shipment in shipments { is_timely(shipment, matrix, division, schedule) }
    invariant every done in 0..thread {
      every one in imports[done] { has_come(one, done, shipments, schedule) }
    }

    shipments.append(for_thread(matrix, division, schedule, thread, own))
  }

  shipments
}

spec fn has_come(one: Import, thread: Int, shipments: [Shipment], schedule: Schedule) -> Bool {
  one.reader < schedule.task_of_stage.size and any shipment in shipments {
    shipment.rows.has(one.row)
      and shipment.reader <= schedule.task_of_stage[one.reader]
      and schedule.tasks.get(shipment.reader)?.thread == thread
  }
}

fn for_thread(
  matrix: Matrix,
  division: Division,
  schedule: Schedule,
  thread: Size,
  imports: [Import],
) -> List<Shipment> {
  proved require is_schedule_of(schedule, division)
    and are_imports_of(thread, imports, division, matrix)

  claim every shipment in result { is_timely(shipment, matrix, division, schedule) }
  claim every one in imports { has_come(one, thread, result, schedule) }

  needs = imports.map(one => Need {
    source: schedule.task_of_stage[one.source],
    reader: schedule.task_of_stage[one.reader],
    row: one.row,
  })

  shipments = bundle_by_sender(needs, schedule.tasks)

  shipments
}

fn bundle_by_sender(needs: [Need], tasks: [Task]) -> List<Shipment> {
  proved require are_by_reader(needs)

  claim every shipment in result { is_bundle_of(shipment, needs, tasks) }
  claim every one in needs { is_shipped(one.row, one.reader, result) }

  var shipments = List<Shipment>()
  by_sender = needs.group_by(one => tasks[one.source].thread)
  for sender, from_sender in by_sender {
    invariant every shipment in shipments { is_bundle_of(shipment, needs, tasks) }
    invariant every one in needs {
      _rest.has(tasks[one.source].thread) or is_shipped(one.row, one.reader, shipments)
    }

    prove from_sender == needs.filter(one => tasks[one.source].thread == sender)
    shipments.append(bundle(from_sender, tasks))
  }

  shipments
}

spec fn are_by_reader(needs: [Need]) -> Bool {
  every second in 0..needs.size {
    every first in 0..second { needs[first].reader <= needs[second].reader }
  }
}

// Whether the shipment is between the tasks of one need, and has only rows that are ready.
spec fn is_bundle_of(shipment: Shipment, needs: [Need], tasks: [Task]) -> Bool {
  shipment.source < tasks.size
    and (any one in needs {
      one.source == shipment.source and one.reader == shipment.reader
    })
    and every row in shipment.rows {
      any one in needs {
        one.row == row
          and one.source <= shipment.source
          and tasks[one.source].thread == tasks[shipment.source].thread
      }
    }
}

spec fn is_shipped(row: u32, last: Int, shipments: [Shipment]) -> Bool {
  any shipment in shipments { shipment.rows.has(row) and shipment.reader <= last }
}

// `needs` are all that one thread reads of another's, in the order of their readers.
fn bundle(needs: [Need], tasks: [Task]) -> List<Shipment> {
  proved require are_by_reader(needs)
  proved require every one in needs {
    one.source < tasks.size and tasks[one.source].thread == tasks[needs[0].source].thread
  }

  claim every shipment in result { is_bundle_of(shipment, needs, tasks) }
  claim every one in needs { is_shipped(one.row, one.reader, result) }

  var by_source = copy needs
  by_source.sort_by_int(one => one.source)
  var shipments = List<Shipment>(), sent = 0, first = 0
  while first < needs.size {
    invariant every shipment in shipments { is_bundle_of(shipment, needs, tasks) }
    invariant every one in by_source[..sent] {
      first > 0 and is_shipped(one.row, needs[first - 1].reader, shipments)
    }

    invariant every one in needs[..first] { is_shipped(one.row, one.reader, shipments) }

    // The reader has to wait for this task anyway.
    reader = needs[first].reader
    together = needs[first..][..needs[first..].partition_point(one => one.reader == reader)]
    source = together.map(one => one.source).max() else panic("it has the first")
    ready = by_source.partition_point(one => one.source <= source)
    if ready > sent {
      shipments.push(Shipment { source, reader, rows: by_source[sent..ready].map(one => one.row) })
      sent = ready
    }

    first += together.size
  }

  shipments
}
