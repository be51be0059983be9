// The matrix rearranged for the threads. Each row gets a *slot*, and a thread's slots are side by
// side in the order that it computes them. So it streams through its part of the matrix, and two
// threads seldom write to one cache line.
import shared_memory { Words }
import ./matrix { Matrix }
import ./schedule { Schedule }

pub data Slots { start: u32, end: u32 }

// The last four lists are a Matrix's, by slot. A row's entries keep their order, which is why its
// result has the same bits.
pub type Layout {
  pub readonly slot_of_row: List<u32>,
  pub readonly slots_of_task: List<Slots>,
  diagonal: List<F64> = [],
  starts: List<Size> = [0],
  columns: List<u32> = [],
  values: List<F64> = [],
}

pub fn Layout.new(matrix: Matrix, schedule: Schedule) -> Layout {
  var rows = List<u32>()
  var slots_of_task = List.filled(schedule.tasks.size, Slots { start: 0, end: 0 })
  for id in schedule.tasks_by_thread().flatten() {
    start = u32(rows.size)
    rows.extend(schedule.tasks[id].rows)
    slots_of_task[id] = Slots { start, end: u32(rows.size) }
  }

  var slot_of_row = List.filled(rows.size, u32(0))
  for slot, row in rows { slot_of_row[row] = u32(slot) }

  var layout = Layout { slot_of_row, slots_of_task }
  for row in rows {
    layout.diagonal.push(matrix.diagonal[row])
    for earlier in matrix.reads(row) { layout.columns.push(layout.slot_of_row[earlier]) }
    layout.values.extend(matrix.coefficients(row))
    layout.starts.push(layout.columns.size)
  }

  layout
}

pub fn Layout.size(self) -> Size { @diagonal.size }

// Turns the loads in `slots` into displacements. `unknowns` has the bits of every slot of step 0,
// then those of step 1, and so on.
pub fn Layout.compute(self, unknowns: Words, step: Size, slots: Slots) {
  base = step * @size()
  for slot in slots.start..slots.end {
    var rest = F64.from_bits(unknowns.get(base + slot))
    for at in @starts[slot]..@starts[Int(slot) + 1] {
      rest -= @values[at] * F64.from_bits(unknowns.get(base + @columns[at]))
    }

    // This store has no fence. The signal that follows the task is what publishes it.
    unknowns.set_soon(base + slot, (rest / @diagonal[slot]).bits())
  }
}
