// Where the plain solve gets its loads: straight from the file, or from the ground's record and a
// history of its own. The timed solves have drives.stet for that, and share none of this.
import ./answers { Answer }
import ./floats { set_size }
import ./layout { Layout }
import ./lines { Lines }
import ./newmark { History, Shaking }
import ./plain { PlainSolve }
import ./sheets { Sheets }
import ./slots { Slots }
import ./steps { BadLoads, Loads, parse_accelerations }

// A *source* has one batch at a time, and these are called in this order.
pub trait Source {
  parse(edit self, lines: Lines) fails BadLoads
  solve(edit self, steps: Size, edit plain: PlainSolve)

  // Keeps every row of the steps that `plain` still has, which a stop may have made fewer.
  answer(edit self, plain: PlainSolve, first_step: Size) -> Answer

  // Gives each sheet what the methods need to solve the first `steps` steps. `slots` has room for
  // them in that layout.
  set_sheets(self, sheets: [Int], layout: Layout, steps: Size, edit slots: Slots)
}

// `by_row` has the same loads, spread out.
pub type GivenLoads { rows: Size, loads: Loads = Loads(), by_row: List<F64> = [] }

pub fn GivenLoads.new(rows: Size) -> GivenLoads { GivenLoads { rows } }

pub GivenLoads is Source {
  fn parse(edit self, lines: Lines) { @loads.parse(lines, @rows) }

  fn solve(edit self, steps: Size, edit plain: PlainSolve) {
    set_size(edit @by_row, steps * @rows)
    @loads.spread(edit @by_row)
    plain.solve(@by_row)
  }

  fn answer(edit self, plain: PlainSolve, first_step: Size) -> Answer {
    if plain.displacements.size < @by_row.size { @loads.truncate(@rows, plain.steps()) }
    Answer.of_loads(plain, first_step, @loads)
  }

  fn set_sheets(self, sheets: [Int], layout: Layout, steps: Size, edit slots: Slots) {
    layout.put_in_slots(@by_row[..steps * @rows], edit slots.loads)
    for sheet in sheets { Sheets.set_loads(sheet, slots.loads) }
  }
}

// Each step needs the one before, so one source has to solve every batch, in order.
pub type GroundRecord { shaking: read Shaking, history: History, accelerations: List<F64> = [] }

pub fn GroundRecord.new(shaking: Shaking) -> GroundRecord {
  GroundRecord { shaking, history: History.at_rest(shaking) }
}

pub GroundRecord is Source {
  fn parse(edit self, lines: Lines) { parse_accelerations(lines, edit @accelerations) }

  fn solve(edit self, steps: Size, edit plain: PlainSolve) {
    plain.shake(@shaking, edit @history, @accelerations[..steps])
  }

  fn answer(edit self, plain: PlainSolve, first_step: Size) -> Answer {
    Answer.of_displacements(plain, first_step)
  }

  fn set_sheets(self, sheets: [Int], _layout: Layout, steps: Size, edit _slots: Slots) {
    for sheet in sheets { Sheets.set_accelerations(sheet, @accelerations[..steps]) }
  }
}
