// Nothing is printed until every step has been checked, so something of each has to be kept.
import ./fingerprint { fingerprint }
import ./layout { Layout }
import ./matrix { Matrix }
import ./plan { Plan }
import ./steps { Loads }

// Where the loads take far less memory than the displacements, they're kept in their place. Solving
// them again with the same code is quicker than filling that much memory, and the fingerprint of
// the displacements that were checked shows that it gave the same ones.
type Kept = displacements(List<F64>) | loads(Loads, fingerprint: u64)

// Solving the steps from `first_step` on gave other displacements the second time.
pub data Unrepeatable { first_step: Size }

// Some consecutive steps.
pub type Answer { pub readonly first_step: Size, pub readonly steps: Size, kept: Kept }

// A thread's lists for the steps that it's working on, one step after another. `loads` and
// `unknowns` are in the order of their slots.
pub type Workspace {
  steps: Size = 0,
  by_row: List<F64> = [],
  pub loads: List<F64> = [],
  pub unknowns: List<F64> = [],
}

pub fn Workspace.new() -> Workspace { Workspace {} }

pub fn Workspace.resize(edit self, layout: Layout, steps: Size) {
  @steps = steps
  set_size(edit @loads, steps * layout.slots())
  set_size(edit @unknowns, steps * layout.slots())
}

fn set_size(edit numbers: List<F64>, size: Size) {
  numbers.truncate(size)
  numbers.grow_to(size, 0.0)
}

pub fn Workspace.set_loads(edit self, layout: Layout, loads: Loads) {
  set_size(edit @by_row, @steps * layout.rows())
  loads.spread(edit @by_row)
  layout.put_in_slots(@by_row, edit @loads)
}

// Returns the step and the row.
pub fn Workspace.first_overflow(self, layout: Layout) -> (Size, Size)? {
  if are_finite(@unknowns) { return none }
  var displacements = copy @by_row
  layout.put_in_rows(@unknowns, edit displacements)
  at = try displacements.find_where(number => not number.is_finite())
  (at / layout.rows(), at % layout.rows())
}

simd fn are_finite(numbers: [F64]) -> Bool {
  var faults: u64 = 0
  for number in numbers {
    faults |= if number.abs() < F64.infinity() { 0 } else { 1 }
  }

  faults == 0
}

// Solves the steps again by plain forward substitution, and returns none unless the unknowns have
// its bits. There's no other way to get an Answer.
pub fn Workspace.checked_answer(
  edit self,
  matrix: Matrix,
  layout: Layout,
  first_step: Size,
  loads: Loads,
) -> Answer? {
  for step in 0..@steps {
    edit plain = @by_row.chunk(step, matrix.size())
    matrix.solve(edit plain)
    if not layout.holds(@unknowns.chunk(step, layout.slots()), plain) { return none }
  }

  kept: Kept = if loads.bytes() <= 2 * @by_row.size {
    :loads(loads, fingerprint(@by_row))
  } else {
    :displacements(@by_row)
  }

  Answer { first_step, steps: @steps, kept }
}

// Calls `use` with the displacements of each step, or fails with Unrepeatable before the first.
pub fn Answer.each_step(self, plan: Plan, edit space: Workspace, use: fn([F64])) {
  match @kept {
    :displacements(numbers) => for step in numbers.chunks(plan.layout.rows()) { use(step) }
    :loads(loads, checked) => {
      space.resize(plan.layout, @steps)
      space.set_loads(plan.layout, loads)
      plan.solve_alone(edit space.loads, edit space.unknowns)
      plan.layout.put_in_rows(space.unknowns, edit space.by_row)
      if fingerprint(space.by_row) != checked { fail Unrepeatable { first_step: @first_step } }
      for step in space.by_row.chunks(plan.layout.rows()) { use(step) }
    }
  }
}
