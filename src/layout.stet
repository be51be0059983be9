// The matrix rearranged for the threads. Each thread has its own list of unknowns, with a slot for
// each of its rows in the order that it computes them, and then slots for copies of the other
// threads' rows that it reads. Those travel through a *mailbox* of the task that computes them.
import ./kernel { Kernel, Run }
import ./matrix { Matrix }
import ./schedule { Schedule }

// One thread's part. `slots` counts its rows and its copies.
pub data Share { rows: List<u32>, slots: Size, kernel: Kernel }

// `count` numbers to copy from a place in task `source`'s mailbox to consecutive slots.
pub data Parcel { source: Size, offset: Size, first_slot: Size, count: Size }

// A task collects its parcels, computes its runs, and puts the slots in `posts` in its mailbox.
pub data Job { parcels: List<Parcel> = [], runs: List<Run> = [], posts: List<u32> = [] }

// There's a share for each thread, and a job for each task.
pub type Layout { pub readonly shares: List<Share>, pub readonly jobs: List<Job> }

// Where a row is computed.
data Home { thread: Size = 0, task: Size = 0, slot: u32 = 0 }

// The rows that a thread reads of one task on another thread, and its first task to read any.
data Demand { first_reader: Size, rows: Set<u32> = Set() }

pub fn Layout.new(matrix: Matrix, schedule: Schedule) -> Layout {
  tasks_of_thread = schedule.tasks_by_thread()
  rows_of_task = schedule.tasks.map(task => task.rows.sorted_by(row => matrix.reads(row).size))
  homes = find_homes(matrix.size(), tasks_of_thread, rows_of_task)
  var shares = List<Share>(), jobs = List.filled(schedule.tasks.size, Job {})

  // Each thread in turn sets this for all the rows that it computes or reads.
  var slot_of_row = List.filled(matrix.size(), u32(0))
  for thread, ids in tasks_of_thread {
    rows = ids.flat_map(id => rows_of_task[id])
    for row in rows { slot_of_row[row] = homes[row].slot }

    var slots = rows.size
    for source, demand in find_demands(matrix, homes, thread, rows) {
      parcel = Parcel {
        source,
        offset: jobs[source].posts.size,
        first_slot: slots,
        count: demand.rows.size,
      }

      jobs[demand.first_reader].parcels.push(parcel)
      for row in demand.rows {
        jobs[source].posts.push(homes[row].slot)
        slot_of_row[row] = u32(slots)
        slots += 1
      }
    }

    var kernel = Kernel()
    for id in ids {
      jobs[id].runs = kernel.add(matrix, slot_of_row, rows_of_task[id])
    }

    shares.push(Share { rows, slots, kernel })
  }

  Layout { shares, jobs }
}

fn find_homes(rows: Size, tasks_of_thread: [List<Size>], rows_of_task: [List<u32>]) -> List<Home> {
  var homes = List.filled(rows, Home {})
  for thread, ids in tasks_of_thread {
    var slot: u32 = 0
    for task in ids {
      for row in rows_of_task[task] {
        homes[row] = Home { thread, task, slot }
        slot += 1
      }
    }
  }

  homes
}

// Returns what a thread needs of each other task. `rows` are the thread's own, in its order.
fn find_demands(matrix: Matrix, homes: [Home], thread: Size, rows: [u32]) -> Map<Size, Demand> {
  var demands = Map<Size, Demand>()
  for row in rows {
    for earlier in matrix.reads(row) {
      home = homes[earlier]
      if home.thread == thread { continue }
      demands.get_or_insert(home.task, Demand { first_reader: homes[row].task }).rows.add(earlier)
    }
  }

  demands
}
