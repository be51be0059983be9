// What each task does when it runs. A thread has its own list of unknowns, so it needs copies of
// the other threads' rows that it reads. Those travel through *mailboxes*.
import ./layout { Layout, Passes }
import ./schedule { Schedule }
import ./shipments { Shipment }

// The numbers from `offset` on in a mailbox, and the slots that they're for.
pub data Parcel { mailbox: Size, offset: Size, slots: List<u32> }

// The slots whose numbers fill a mailbox.
pub data Post { mailbox: Size, slots: List<u32> = [] }

// A task collects its parcels, makes some passes of its thread's kernel, and then posts.
pub data Job { thread: Size, parcels: List<Parcel> = [], passes: Passes, post: Post? = none }

// There's a job for each task. `copies` has the slots that each thread gets from others.
pub type Jobs {
  pub readonly by_task: List<Job> = [],
  pub readonly copies: List<List<u32>>,
  pub readonly mailboxes: Size = 0,
}

pub fn Jobs.new(schedule: Schedule, layout: Layout, shipments: [Shipment]) -> Jobs {
  var jobs = Jobs { copies: List.filled(schedule.threads, []) }
  for task in schedule.tasks {
    var passes = Passes {}
    for at, stage in task.stages {
      if at == 0 { passes.first = layout.passes_of_stage[stage].first }
      passes.end = layout.passes_of_stage[stage].end
    }

    jobs.by_task.push(Job { thread: task.thread, passes })
  }

  for shipment in shipments {
    jobs.add_parcel(
      shipment.source,
      shipment.reader,
      shipment.rows.map(row => layout.slot_of_row[row]),
    )
  }

  jobs
}

fn Jobs.add_parcel(edit self, source: Size, reader: Size, take slots: List<u32>) {
  var post = @by_task[source].post.take() else Post { mailbox: @mailboxes }
  @mailboxes = max(@mailboxes, post.mailbox + 1)
  slots.sort_by_int(slot => slot)
  @by_task[reader].parcels.push(Parcel { mailbox: post.mailbox, offset: post.slots.size, slots })
  @copies[@by_task[reader].thread].extend(slots)
  post.slots.extend(slots)
  @by_task[source].post = post
}

// Solves one step on this thread alone, which needs no copies.
pub fn Jobs.solve_alone(self, layout: Layout, edit loads: [F64], edit unknowns: [F64]) {
  for job in @by_task {
    layout.compute(job.thread, job.passes, edit loads, edit unknowns)
  }
}
