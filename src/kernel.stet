// One thread's part of the matrix, and its inner loops. It knows each row by its *slot*, which is
// its place in the lists of loads and unknowns.
//
// A stage's rows don't read each other, so they're computed together: in bands if they can be, and
// otherwise in *blocks* of rows of equal length, which may read any slots. Each row's entries keep
// their order, which is why its result has the same bits.
import ./bands { Bands }
import ./chains { Panel }
import ./matrix { Matrix }
import ./panels { Panels }

const block_rows = 4

// Blocks of `lanes` rows each, one after another.
type Blocks<lanes> {
  diagonals: List<[F64; lanes]> = [],
  columns: List<[u32; lanes]> = [],
  values: List<[F64; lanes]> = [],
}

// Neighboring blocks whose rows all have `length` entries left of the diagonal.
data Run { first_slot: u32, first_block: u32, blocks: u32, length: u32, first_entry: Size }

type Pass = panel(Size) | banded(bands.Run) | wide(Run) | single(Run)

// `passes` are in the order that they're made.
pub type Kernel {
  passes: List<Pass> = [],
  panels: Panels = Panels(),
  banded: Bands = Bands(),
  wide: Blocks<block_rows> = Blocks {},
  single: Blocks<1> = Blocks {},
}

pub fn Kernel.new() -> Kernel { Kernel {} }

pub fn Kernel.pass_count(self) -> Size { @passes.size }

pub fn Kernel.add_panel(edit self, matrix: Matrix, slot_of_row: [u32], panel: Panel) {
  @passes.push(:panel(@panels.add(matrix, slot_of_row, panel)))
}

// Adds a stage's rows, whose slots have to be consecutive, in bands if there are `sketches` of
// them.
pub fn Kernel.add(
  edit self,
  matrix: Matrix,
  slot_of_row: [u32],
  rows: [u32],
  sketches: List<bands.Sketch>?,
) {
  if sketches is some(found) {
    @passes.push(:banded(@banded.add(matrix, slot_of_row, rows, found)))
    return
  }

  for alike in rows.chunks_by(row => matrix.reads(row).size) {
    whole = alike.size - alike.size % block_rows
    if whole > 0 {
      @passes.push(:wide(@wide.add_run(matrix, slot_of_row, alike[..whole])))
    }

    if whole < alike.size {
      @passes.push(:single(@single.add_run(matrix, slot_of_row, alike[whole..])))
    }
  }
}

fn Blocks.add_run(edit self, matrix: Matrix, slot_of_row: [u32], rows: [u32]) -> Run {
  run = Run {
    first_slot: slot_of_row[rows[0]],
    first_block: u32(@diagonals.size),
    blocks: u32(rows.size / lanes),
    length: u32(matrix.reads(rows[0]).size),
    first_entry: @columns.size,
  }

  for block in rows.chunks(lanes) {
    var diagonals = [0.0; lanes], columns = [u32(0); lanes], values = [0.0; lanes]
    for lane, row in block { diagonals[lane] = matrix.diagonal[row] }
    @diagonals.push(diagonals)
    for at in 0..run.length {
      for lane, row in block {
        columns[lane] = slot_of_row[matrix.reads(row)[at]]
        values[lane] = matrix.coefficients(row)[at]
      }

      @columns.push(columns)
      @values.push(values)
    }
  }

  run
}

// Makes the passes in `first..end`, which compute their rows' unknowns. Panels subtract from loads.
// As a `simd fn`, this would take in the panels' loop, which would then lose its AVX-512 version.
pub fn Kernel.compute(self, first: Size, end: Size, edit loads: [F64], edit unknowns: [F64]) {
  for pass in @passes[first..end] {
    match pass {
      :panel(number) => @panels.compute(number, edit loads, unknowns)
      :banded(run) => @banded.compute(run, loads, edit unknowns)
      :wide(run) => @wide.compute(run, loads, edit unknowns)
      :single(run) => @single.compute(run, loads, edit unknowns)
    }
  }
}

inline fn Blocks.compute(self, run: Run, loads: [F64], edit unknowns: [F64]) {
  var slot: Size = run.first_slot, entry = run.first_entry
  for diagonals in @diagonals[run.first_block..][..run.blocks] {
    own = loads[slot..][..lanes]
    values = @values[entry..][..run.length]
    var rest = [0.0; lanes]
    for lane in 0..lanes { rest[lane] = own[lane] }
    for at, columns in @columns[entry..][..run.length] {
      for lane in 0..lanes { rest[lane] -= values[at][lane] * unknowns[columns[lane]] }
    }

    for lane in 0..lanes { rest[lane] /= diagonals[lane] }
    edit solved = unknowns[slot..][..lanes]
    for lane in 0..lanes { solved[lane] = rest[lane] }
    slot += lanes
    entry += run.length
  }
}
