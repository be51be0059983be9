// The matrix rearranged for the threads. Each thread's rows get a range of slots, in the order that
// it computes them. All the threads use the same numbers for slots, so one can also do all the
// work.
import ./kernel { Kernel }
import ./matrix { Matrix }
import ./schedule { Schedule }

// One thread's part. `passes_before` counts the kernel's passes before each of the thread's tasks,
// and after the last.
pub data Share { first_slot: Size, slots: Size, kernel: Kernel, passes_before: List<Size> }

pub type Layout {
  pub readonly shares: List<Share>,
  pub readonly slot_of_row: List<u32>,
  row_of_slot: List<u32>,
}

pub fn Layout.new(matrix: Matrix, schedule: Schedule) -> Layout {
  var shares = List<Share>(), slots = 0
  for ids in schedule.tasks_by_thread() {
    shares.push(Share { first_slot: slots, slots: 0, kernel: Kernel(), passes_before: [0] })
    slots += ids.sum(id => schedule.tasks[id].rows.size)
  }

  var slot_of_row = List.filled(matrix.size(), u32(0)), row_of_slot = List.filled(slots, u32(0))
  for task in schedule.tasks {
    edit share = shares[task.thread]
    rows = task.rows.sorted_by(row => matrix.reads(row).size)
    for row in rows {
      slot_of_row[row] = u32(share.first_slot + share.slots)
      row_of_slot[share.first_slot + share.slots] = row
      share.slots += 1
    }

    share.kernel.add(matrix, slot_of_row, rows)
    share.passes_before.push(share.kernel.pass_count())
  }

  Layout { shares, slot_of_row, row_of_slot }
}

pub fn Layout.rows(self) -> Size { @slot_of_row.size }

pub fn Layout.slots(self) -> Size { @row_of_slot.size }

// Both lists may have several steps, one after another.
pub fn Layout.put_in_slots(self, by_row: [F64], edit by_slot: [F64]) {
  for step in 0..by_row.size / @rows() {
    pick(by_row.chunk(step, @rows()), @row_of_slot, edit by_slot.chunk(step, @slots()))
  }
}

pub fn Layout.put_in_rows(self, by_slot: [F64], edit by_row: [F64]) {
  for step in 0..by_row.size / @rows() {
    pick(by_slot.chunk(step, @slots()), @slot_of_row, edit by_row.chunk(step, @rows()))
  }
}

fn pick(numbers: [F64], places: [u32], edit picked: [F64]) {
  require picked.size == places.size

  for at, place in places { picked[at] = numbers[place] }
}
