// Where a timed solve gets its loads: from the sheet, or from the method's own motion.
import ./layout { Layout }
import ./motion { Motion }
import ./newmark { Shaking }
import ./sheets { Sheets }

// A *drive* sets the loads in one thread's slots, for one method.
pub trait Drive {
  // Whether `after_step` does anything. If not, a thread's lap ends with its last solve.
  const works_after_step: Bool

  // Takes what it needs of a sheet, before the clock starts. `loads` has room for all of its steps.
  fetch(edit self, sheet: Int, edit loads: [F64])

  // These are timed, and come on either side of each step's solve. The lists have just that step.
  before_step(self, step: Size, edit loads: [F64])
  after_step(edit self, unknowns: [F64])
}

// The loads are known beforehand, so nothing but the solves is timed. Of the `step_slots` of each
// step, the thread has `own_slots`.
pub type CopiedLoads { step_slots: Size, first_slot: Size, own_slots: Size }

pub fn CopiedLoads.new(layout: Layout, thread: Size) -> CopiedLoads {
  share = layout.shares[thread]
  CopiedLoads { step_slots: layout.slots(), first_slot: share.first_slot, own_slots: share.slots }
}

pub CopiedLoads is Drive {
  works_after_step = false

  fn fetch(edit self, sheet: Int, edit loads: [F64]) {
    for first in @first_slot..loads.size by @step_slots {
      Sheets.copy_loads(sheet, first, edit loads[first..][..@own_slots])
    }
  }

  fn before_step(self, _step: Size, edit _loads: [F64]) {}

  fn after_step(edit self, _unknowns: [F64]) {}
}

// Each step's loads come from the step before, and the motion goes on from batch to batch.
pub type ShakenLoads { motion: Motion, accelerations: List<F64> = [] }

pub fn ShakenLoads.new(shaking: Shaking, layout: Layout, thread: Size) -> ShakenLoads {
  ShakenLoads { motion: Motion.at_rest(shaking, layout, thread) }
}

pub ShakenLoads is Drive {
  works_after_step = true

  fn fetch(edit self, sheet: Int, edit _loads: [F64]) {
    Sheets.copy_accelerations(sheet, edit @accelerations)
  }

  fn before_step(self, step: Size, edit loads: [F64]) {
    @motion.set_loads(@accelerations[step], edit loads)
  }

  fn after_step(edit self, unknowns: [F64]) { @motion.advance(unknowns) }
}
