// The matrix rearranged for the threads. Each row gets a *slot*, and a thread's slots are side by
// side in the order that it computes them. So it streams through its part of the matrix, and two
// threads seldom write to one cache line.
//
// A task's rows don't read each other, so those of equal length are computed together, in the lanes
// of a *block*. Each row's entries keep their order, which is why its result has the same bits.
import shared_memory { Words }
import ./matrix { Matrix }
import ./schedule { Schedule }

const block_rows = 4

// Blocks of `lanes` rows each, one after another.
type Blocks<lanes> {
  diagonals: List<[F64; lanes]> = [],
  columns: List<[u32; lanes]> = [],
  values: List<[F64; lanes]> = [],
}

// Neighboring blocks whose rows all have `length` entries left of the diagonal.
data Run { first_slot: u32, first_block: u32, blocks: u32, length: u32, first_entry: Size }

data TaskRuns { wide: List<Run> = [], single: List<Run> = [] }

pub type Layout {
  pub readonly slot_of_row: List<u32>,
  runs_of_task: List<TaskRuns>,
  wide: Blocks<block_rows> = Blocks {},
  single: Blocks<1> = Blocks {},
}

pub fn Layout.new(matrix: Matrix, schedule: Schedule) -> Layout {
  order = schedule.tasks_by_thread().flatten()
  rows_of_task = schedule.tasks.map(task => task.rows.sorted_by(row => matrix.reads(row).size))
  var slot_of_row = List.filled(matrix.size(), u32(0))
  for slot, row in order.flat_map(id => rows_of_task[id]) { slot_of_row[row] = u32(slot) }

  var layout = Layout { slot_of_row, runs_of_task: List.filled(order.size, TaskRuns {}) }
  for id in order {
    for rows in rows_of_task[id].chunks_by(row => matrix.reads(row).size) {
      layout.add_rows(matrix, id, rows)
    }
  }

  layout
}

// Adds rows of equal length to a task. Those that don't fill a block are computed singly.
fn Layout.add_rows(edit self, matrix: Matrix, task: Size, rows: [u32]) {
  edit runs = @runs_of_task[task]
  whole = rows.size - rows.size % block_rows
  if whole > 0 {
    runs.wide.push(@wide.add_run(matrix, @slot_of_row, rows[..whole]))
  }

  if whole < rows.size {
    runs.single.push(@single.add_run(matrix, @slot_of_row, rows[whole..]))
  }
}

fn Blocks.add_run(edit self, matrix: Matrix, slot_of_row: [u32], rows: [u32]) -> Run {
  run = Run {
    first_slot: slot_of_row[rows[0]],
    first_block: u32(@diagonals.size),
    blocks: u32(rows.size / lanes),
    length: u32(matrix.reads(rows[0]).size),
    first_entry: @columns.size,
  }

  for block in rows.chunks(lanes) {
    var diagonals = [0.0; lanes], columns = [u32(0); lanes], values = [0.0; lanes]
    for lane, row in block { diagonals[lane] = matrix.diagonal[row] }
    @diagonals.push(diagonals)
    for at in 0..run.length {
      for lane, row in block {
        columns[lane] = slot_of_row[matrix.reads(row)[at]]
        values[lane] = matrix.coefficients(row)[at]
      }

      @columns.push(columns)
      @values.push(values)
    }
  }

  run
}

pub fn Layout.size(self) -> Size { @slot_of_row.size }

// Turns the loads in a task's slots into displacements. `unknowns` has the bits of every slot of
// step 0, then those of step 1, and so on.
pub simd fn Layout.compute(self, unknowns: Words, step: Size, task: Size) {
  base: Size = step * @size()
  runs = @runs_of_task[task]
  for run in runs.wide { compute_wide(@wide, unknowns, base, run) }
  for run in runs.single { compute_single(@single, unknowns, base, run) }
}

// The shared loads and stores are written out, because the compiler doesn't unroll a loop of them.
inline fn compute_wide(blocks: Blocks<block_rows>, unknowns: Words, base: Size, run: Run) {
  var slot: Size = base + run.first_slot, entry = run.first_entry
  for diagonals in blocks.diagonals[run.first_block..][..run.blocks] {
    values = blocks.values[entry..][..run.length]
    var rest = gather(unknowns, slot, [0, 1, 2, 3])
    for at, columns in blocks.columns[entry..][..run.length] {
      known = gather(unknowns, base, columns)
      for lane in 0..block_rows { rest[lane] -= values[at][lane] * known[lane] }
    }

    for lane in 0..block_rows { rest[lane] /= diagonals[lane] }
    store(unknowns, slot, rest[0])
    store(unknowns, slot + 1, rest[1])
    store(unknowns, slot + 2, rest[2])
    store(unknowns, slot + 3, rest[3])
    slot += block_rows
    entry += run.length
  }
}

inline fn compute_single(blocks: Blocks<1>, unknowns: Words, base: Size, run: Run) {
  var slot: Size = base + run.first_slot, entry = run.first_entry
  for diagonal in blocks.diagonals[run.first_block..][..run.blocks] {
    var rest = load(unknowns, slot)
    for at in entry..entry + run.length {
      rest -= blocks.values[at][0] * load(unknowns, base + blocks.columns[at][0])
    }

    store(unknowns, slot, rest / diagonal[0])
    slot += 1
    entry += run.length
  }
}

inline fn gather(unknowns: Words, base: Size, slots: [u32; block_rows]) -> [F64; block_rows] {
  [
    load(unknowns, base + slots[0]),
    load(unknowns, base + slots[1]),
    load(unknowns, base + slots[2]),
    load(unknowns, base + slots[3]),
  ]
}

inline fn load(unknowns: Words, at: Int) -> F64 { F64.from_bits(unknowns.get(at)) }

// This has no fence. The signal that follows the task is what publishes the value.
inline fn store(unknowns: Words, at: Int, value: F64) { unknowns.set_soon(at, value.bits()) }
