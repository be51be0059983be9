// Nothing is printed until every step has been checked, so something of each has to be kept. This
// keeps it, and gives the displacements back for printing.
import ./fingerprint { fingerprint }
import ./floats { set_size }
import ./plain { PlainSolve }
import ./plan { Plan }
import ./slots { Slots }
import ./steps { Loads }

// Where the loads take far less memory than the displacements, they're kept in their place. Solving
// them again with the kernels is quicker than filling that much memory, and the fingerprint of
// the displacements that were checked shows that it gave the same ones.
type Kept = displacements(List<F64>) | loads(Loads, fingerprint: u64)

// The loads are kept only if the displacements would take at least this many times their memory.
const least_saving = 4
const bytes_per_float = 8

// Solving the steps from `first_step` on gave other displacements the second time.
pub data Unrepeatable { first_step: Size }

// Some consecutive steps, each with the displacements of `width` rows. Only a plain solve can
// give one.
pub type Answer {
  pub readonly first_step: Size,
  pub readonly steps: Size,
  pub readonly width: Size,
  kept: Kept,
}

// Keeps every row.
pub fn Answer.of_displacements(plain: PlainSolve, first_step: Size) -> Answer {
  kept: Kept = :displacements(plain.displacements)
  Answer { first_step, steps: plain.steps(), width: plain.rows(), kept }
}

// Keeps every row, by way of the `loads` that were solved if that saves enough.
pub fn Answer.of_loads(plain: PlainSolve, first_step: Size, loads: Loads) -> Answer {
  if least_saving * loads.bytes() > bytes_per_float * plain.displacements.size {
    return Answer.of_displacements(plain, first_step)
  }

  kept: Kept = :loads(loads, fingerprint(plain.displacements))
  Answer { first_step, steps: plain.steps(), width: plain.rows(), kept }
}

// Keeps just these rows.
pub fn Answer.of_rows(plain: PlainSolve, first_step: Size, rows: [Size]) -> Answer {
  var numbers = List<F64>()
  numbers.reserve(plain.steps() * rows.size)
  for step in plain.displacements.chunks(plain.rows()) {
    for row in rows { numbers.push(step[row]) }
  }

  Answer { first_step, steps: plain.steps(), width: rows.size, kept: :displacements(numbers) }
}

// A thread's lists for solving kept loads again. Both have one step's rows after another's.
pub type Replay { loads: List<F64> = [], displacements: List<F64> = [], slots: Slots = Slots {} }

pub fn Replay.new() -> Replay { Replay {} }

fn Replay.solve(edit self, plan: Plan, steps: Size, loads: Loads) {
  @slots.resize(plan.layout, steps)
  set_size(edit @loads, steps * plan.layout.rows())
  set_size(edit @displacements, steps * plan.layout.rows())
  loads.spread(edit @loads)
  plan.layout.put_in_slots(@loads, edit @slots.loads)
  plan.solve_alone(edit @slots.loads, edit @slots.unknowns)
  plan.layout.put_in_rows(@slots.unknowns, edit @displacements)
}

// Calls `use` with the displacements of each step, or fails with Unrepeatable before the first.
pub fn Answer.each_step(self, plan: Plan, edit replay: Replay, use: fn([F64])) {
  match @kept {
    :displacements(numbers) => for step in numbers.chunks(@width) { use(step) }
    :loads(loads, checked) => {
      replay.solve(plan, @steps, loads)
      if fingerprint(replay.displacements) != checked {
        fail Unrepeatable { first_step: @first_step }
      }

      for step in replay.displacements.chunks(@width) { use(step) }
    }
  }
}
