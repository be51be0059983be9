// What each task does when it runs. A thread has its own list of unknowns, so it needs copies of
// the other threads' rows that it reads. Those travel through *mailboxes*. Taking a mailbox's lock
// costs as much as a wait, so each parcel brings all that the sender has ready for the reader.
import ./imports { Import }
import ./layout { Layout, Passes }
import ./schedule { Schedule }

// The numbers from `offset` on in a mailbox, and the slots that they're for.
pub data Parcel { mailbox: Size, offset: Size, slots: List<u32> }

// The slots whose numbers fill a mailbox.
pub data Post { mailbox: Size, slots: List<u32> = [] }

// A task collects its parcels, makes some passes of its thread's kernel, and then posts.
pub data Job { thread: Size, parcels: List<Parcel> = [], passes: Passes, post: Post? = none }

// There's a job for each task. `copies` has the slots that each thread gets from others.
pub type Jobs {
  pub readonly by_task: List<Job> = [],
  pub readonly copies: List<List<u32>>,
  pub readonly mailboxes: Size = 0,
}

pub fn Jobs.new(schedule: Schedule, layout: Layout, imports: [List<Import>]) -> Jobs {
  var jobs = Jobs { copies: List.filled(schedule.threads, []) }
  for task in schedule.tasks {
    var passes = Passes {}
    for at, stage in task.stages {
      if at == 0 { passes.first = layout.passes_of_stage[stage].first }
      passes.end = layout.passes_of_stage[stage].end
    }

    jobs.by_task.push(Job { thread: task.thread, passes })
  }

  for of_thread in imports {
    between_tasks = of_thread.map(one => Import {
      source: schedule.task_of_stage[one.source],
      reader: schedule.task_of_stage[one.reader],
      row: one.row,
    })

    for _, from_sender in between_tasks.group_by(one => schedule.tasks[one.source].thread) {
      jobs.add_parcels(from_sender, layout.slot_of_row)
    }
  }

  jobs
}

// `imports` are all that one thread reads of another's, between tasks, in the order of their
// readers.
fn Jobs.add_parcels(edit self, imports: [Import], slot_of_row: [u32]) {
  var by_source = copy imports, sent = 0
  by_source.sort_by_int(one => one.source)
  for together in imports.chunks_by(one => one.reader) {
    // The reader has to wait for this task anyway.
    source = together.map(one => one.source).max() else panic("a chunk isn't empty")
    ready = by_source.partition_point(one => one.source <= source)
    if ready <= sent { continue }
    @add_parcel(source, together[0].reader, by_source[sent..ready].map(one => slot_of_row[one.row]))
    sent = ready
  }
}

fn Jobs.add_parcel(edit self, source: Size, reader: Size, take slots: List<u32>) {
  var post = @by_task[source].post.take() else Post { mailbox: @mailboxes }
  @mailboxes = max(@mailboxes, post.mailbox + 1)
  slots.sort_by_int(slot => slot)
  @by_task[reader].parcels.push(Parcel { mailbox: post.mailbox, offset: post.slots.size, slots })
  @copies[@by_task[reader].thread].extend(slots)
  post.slots.extend(slots)
  @by_task[source].post = post
}

// Solves one step on this thread alone, which needs no copies.
pub fn Jobs.solve_alone(self, layout: Layout, edit loads: [F64], edit unknowns: [F64]) {
  for job in @by_task {
    layout.compute(job.thread, job.passes, edit loads, edit unknowns)
  }
}
