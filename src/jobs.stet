// What each task does when it runs. A thread has its own list of unknowns, so it needs copies of
// the other threads' rows that it reads. Those travel through *mailboxes*.
import ./layout { Layout, Passes }
import ./schedule { Schedule }
import ./shipments { Shipment }

// The numbers from `offset` on in a mailbox, and the slots that they're for.
pub data Parcel { mailbox: Size, offset: Size, slots: List<u32> }

// The slots whose numbers fill a mailbox.
pub data Post { mailbox: Size, slots: List<u32> = [] }

// A task collects its parcels, makes some passes of its thread's kernel, and then posts.
pub data Job { thread: Size, parcels: List<Parcel> = [], passes: Passes, post: Post? = none }

// There's a job for each task. `copies` has the slots that each thread gets from others.
pub type Jobs {
  pub readonly by_task: List<Job> = [],
  pub readonly copies: List<List<u32>>,
  pub readonly mailboxes: Size = 0,
}
  // No two tasks post to the same mailbox.
  claim every id, job in @by_task {
    if job.post is some(post) {
      post.mailbox < @mailboxes
        and every other in 0..id { @by_task[other].post?.mailbox != post.mailbox }
    }
  }

// Whether each shipment has a parcel, and each parcel a shipment.
pub spec fn carry(jobs: [Job], shipments: [Shipment], slot_of_row: [u32]) -> Bool {
  (every shipment in shipments {
    shipment.reader < jobs.size and any parcel in jobs[shipment.reader].parcels {
      is_parcel_for(parcel, shipment, jobs, slot_of_row)
    }
  })
    and every id, job in jobs {
      every parcel in job.parcels {
        any shipment in shipments {
          shipment.reader == id and is_parcel_for(parcel, shipment, jobs, slot_of_row)
        }
      }
    }
}

// Whether the parcel has just the shipment's rows, and finds each where the sender put it.
spec fn is_parcel_for(parcel: Parcel, shipment: Shipment, jobs: [Job], slot_of_row: [u32]) -> Bool {
  are_slots_of(parcel.slots, shipment.rows, slot_of_row)
    and is_posted(parcel, shipment.source, jobs)
}

spec fn are_slots_of(slots: [u32], rows: [u32], slot_of_row: [u32]) -> Bool {
  (every row in rows { row < slot_of_row.size and slots.has(slot_of_row[row]) })
    and every slot in slots {
      any row in rows { slot_of_row.get(row) == slot }
    }
}

spec fn is_posted(parcel: Parcel, source: Size, jobs: [Job]) -> Bool {
  source < jobs.size
    and jobs[source].post is some(post)
    and post.mailbox == parcel.mailbox
    and every at, slot in parcel.slots { post.slots.get(parcel.offset + at) == slot }
}

pub fn Jobs.new(schedule: Schedule, layout: Layout, shipments: [Shipment]) -> Jobs {
  claim carry(result.by_task, shipments, layout.slot_of_row)

  var jobs = Jobs { copies: List.filled(schedule.threads, []) }
  for task in schedule.tasks {
    invariant every job in jobs.by_task { job.parcels.is_empty() and job.post is none }

    var passes = Passes {}
    for at, stage in task.stages {
      if at == 0 { passes.first = layout.passes_of_stage[stage].first }
      passes.end = layout.passes_of_stage[stage].end
    }

    jobs.by_task.push(Job { thread: task.thread, passes })
  }

  for at, shipment in shipments {
    invariant carry(jobs.by_task, shipments[..at], layout.slot_of_row)

    var slots = shipment.rows.map(row => layout.slot_of_row[row])
    slots.sort_by_int(slot => slot)
    prove are_slots_of(slots, shipment.rows, layout.slot_of_row)
    jobs.add_parcel(shipment.source, shipment.reader, slots)
  }

  jobs
}

fn Jobs.add_parcel(edit self, source: Size, reader: Size, slots: [u32]) {
  claim @by_task.size == old @by_task.size and reader < @by_task.size
  claim every id, job in @by_task { id == reader or job.parcels == (old @by_task)[id].parcels }
  claim @by_task[reader].parcels.last() is some(parcel)
    and parcel.slots == slots
    and is_posted(parcel, source, @by_task)
    and @by_task[reader].parcels == (old @by_task)[reader].parcels + [parcel]
  claim every parcel: Parcel {
    every sender: Size {
      if is_posted(parcel, sender, old @by_task) { is_posted(parcel, sender, @by_task) }
    }
  }

  var post = @by_task[source].post.take() else Post { mailbox: @mailboxes }
  @mailboxes = max(@mailboxes, post.mailbox + 1)
  @by_task[reader].parcels.push(Parcel { mailbox: post.mailbox, offset: post.slots.size, slots })
  @copies[@by_task[reader].thread].extend(slots)
  post.slots.extend(slots)
  @by_task[source].post = post
}

// Solves one step on this thread alone, which needs no copies.
pub fn Jobs.solve_alone(self, layout: Layout, edit loads: [F64], edit unknowns: [F64]) {
  for job in @by_task {
    layout.compute(job.thread, job.passes, edit loads, edit unknowns)
  }
}
