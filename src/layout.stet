// The matrix rearranged for the threads. Each thread's rows get a range of slots, in the order that
// it computes them. All the threads use the same numbers for slots.
import ./bands
import ./kernel { Kernel }
import ./matrix { Matrix, Solves, backward_load }
import ./division { Division }

// One thread's part.
pub data Share { first_slot: Size, slots: Size, kernel: Kernel }

// Consecutive passes of a kernel.
pub data Passes { first: Size = 0, end: Size = 0 }

// The slots around each thread's are spare, and nothing uses their numbers. `backward_slots` has
// the slot of each forward row's twin, and is empty if there's only the forward solve.
pub type Layout {
  pub readonly shares: List<Share>,
  pub readonly passes_of_stage: List<Passes>,
  pub readonly slot_of_row: List<u32>,
  pub readonly backward_slots: List<u32>,
  row_of_slot: List<u32>,
}

// `leftovers` has the entries that aren't in panels.
pub fn Layout.new(matrix: Matrix, leftovers: Matrix, division: Division, solves: Solves) -> Layout {
  var shares = List<Share>(), slots = bands.most_rows
  for ids in division.stages_by_thread() {
    rows = ids.sum(id => division.stages[id].rows.size)
    shares.push(Share { first_slot: slots, slots: rows, kernel: Kernel() })
    slots += rows + bands.most_rows
  }

  var rows_of_stage = division.stages.map(stage => stage.rows)
  var slot_of_row = give_slots(matrix.size(), division, shares, rows_of_stage)
  var sketches = rows_of_stage.map(rows => bands.sketch(leftovers, slot_of_row, rows))

  // Blocks need their rows sorted by length, which would break up the bands that read those rows.
  var in_bands = 0
  for id, rows in rows_of_stage {
    if sketches[id] is not none { in_bands += rows.sum(row => leftovers.reads(row).size) }
  }

  if 2 * in_bands < leftovers.read_count() {
    for edit rows in rows_of_stage { rows.sort_by_int(row => leftovers.reads(row).size) }
    slot_of_row = give_slots(matrix.size(), division, shares, rows_of_stage)
    sketches.fill(none)
  }

  var passes_of_stage = List<Passes>()
  for id, stage in division.stages {
    edit kernel = shares[stage.thread].kernel
    first = kernel.pass_count()
    for panel in stage.panels { kernel.add_panel(matrix, slot_of_row, panel) }
    kernel.add(leftovers, slot_of_row, rows_of_stage[id], sketches[id])
    passes_of_stage.push(Passes { first, end: kernel.pass_count() })
  }

  var row_of_slot = List.filled(slots, u32(0))
  for row, slot in slot_of_row { row_of_slot[slot] = u32(row) }
  backward_slots = if solves is :both { slot_of_row[matrix.size() / 2..].reversed() } else { [] }
  Layout { shares, passes_of_stage, slot_of_row, backward_slots, row_of_slot }
}

fn give_slots(
  size: Size,
  division: Division,
  shares: [Share],
  rows_of_stage: [List<u32>],
) -> List<u32> {
  var slot_of_row = List.filled(size, u32(0)), next_slots = shares.map(share => share.first_slot)
  for id, stage in division.stages {
    for row in rows_of_stage[id] {
      slot_of_row[row] = u32(next_slots[stage.thread])
      next_slots[stage.thread] += 1
    }
  }

  slot_of_row
}

// Counts only the forward rows.
pub fn Layout.rows(self) -> Size { @slot_of_row.size - @backward_slots.size }

pub fn Layout.slots(self) -> Size { @row_of_slot.size }

// Lists them in the order of their slots.
pub fn Layout.forward_rows_of(self, thread: Size) -> List<u32> {
  share = @shares[thread]
  @row_of_slot[share.first_slot..][..share.slots].filter(row => row < @rows())
}

pub fn Layout.compute(self, thread: Size, passes: Passes, edit loads: [F64], edit unknowns: [F64]) {
  @shares[thread].kernel.compute(passes.first, passes.end, edit loads, edit unknowns)
}

// Sets the forward rows' slots, and gives any backward rows their load. Here and below, both lists
// may have several steps, one after another.
pub fn Layout.put_in_slots(self, by_row: [F64], edit by_slot: [F64]) {
  for step in 0..by_row.size / @rows() {
    edit slots = by_slot.chunk(step, @slots())
    if @backward_slots.is_empty() {
      pick(by_row.chunk(step, @rows()), @row_of_slot, edit slots)
    } else {
      slots.fill(backward_load)
      scatter(by_row.chunk(step, @rows()), @slot_of_row[..@rows()], edit slots)
    }
  }
}

pub fn Layout.put_in_backward_slots(self, by_row: [F64], edit by_slot: [F64]) {
  for step in 0..by_row.size / @rows() {
    scatter(by_row.chunk(step, @rows()), @backward_slots, edit by_slot.chunk(step, @slots()))
  }
}

// Sets `by_row` to the results of the last solve, which are the displacements.
pub fn Layout.put_in_rows(self, by_slot: [F64], edit by_row: [F64]) {
  places = if @backward_slots.is_empty() { @slot_of_row[..] } else { @backward_slots[..] }
  for step in 0..by_row.size / @rows() {
    pick(by_slot.chunk(step, @slots()), places, edit by_row.chunk(step, @rows()))
  }
}

fn pick(numbers: [F64], places: [u32], edit picked: [F64]) {
  require picked.size == places.size

  for at, place in places { picked[at] = numbers[place] }
}

fn scatter(numbers: [F64], places: [u32], edit scattered: [F64]) {
  require numbers.size == places.size

  for at, place in places { scattered[place] = numbers[at] }
}
