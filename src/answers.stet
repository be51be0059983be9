// Nothing is printed until every step has been checked, so something of each has to be kept.
import ./fingerprint { fingerprint }
import ./floats { are_finite, set_size }
import ./layout { Layout }
import ./limit { Limit, Stop }
import ./matrix { Matrix, Solves }
import ./newmark { History, Shaking }
import ./peaks { Peak }
import ./plan { Plan }
import ./steps { Loads }

// Where the loads take far less memory than the displacements, they're kept in their place. Solving
// them again with the kernels is quicker than filling that much memory, and the fingerprint of
// the displacements that were checked shows that it gave the same ones.
type Kept = displacements(List<F64>) | loads(Loads, fingerprint: u64)

// Solving the steps from `first_step` on gave other displacements the second time.
pub data Unrepeatable { first_step: Size }

// Some consecutive steps, each with the displacements of `width` rows.
pub type Answer {
  pub readonly first_step: Size,
  pub readonly steps: Size,
  pub readonly width: Size,
  kept: Kept,
}

// A thread's lists for the steps that it's working on, one step after another. `loads` and
// `unknowns` are in the order of their slots. `halfway` has the forward solve's results, if a
// backward one followed it. If the building is shaken, the `ground` has an acceleration for each
// step, which is given in place of the loads.
pub type Workspace {
  loads_by_row: List<F64> = [],
  halfway: List<F64> = [],
  displacements: List<F64> = [],
  pub ground: List<F64> = [],
  pub loads: List<F64> = [],
  pub unknowns: List<F64> = [],
}

pub fn Workspace.new() -> Workspace { Workspace {} }

pub fn Workspace.resize(edit self, layout: Layout, steps: Size) {
  set_size(edit @loads, steps * layout.slots())
  set_size(edit @unknowns, steps * layout.slots())
}

fn Workspace.set_loads(edit self, rows: Size, steps: Size, loads: Loads) {
  set_size(edit @loads_by_row, steps * rows)
  set_size(edit @displacements, steps * rows)
  loads.spread(edit @loads_by_row)
}

fn Workspace.is_shaken(self) -> Bool { not @ground.is_empty() }

// Returns what a method needs to solve the steps for itself.
pub fn Workspace.given(self) -> [F64] {
  if @is_shaken() { @ground } else { @loads }
}

// Sets `loads` and `unknowns` to those of the plain solve's first `steps` steps.
pub fn Workspace.put_in_slots(edit self, layout: Layout, steps: Size) {
  @resize(layout, steps)
  size = steps * layout.rows()
  if not @is_shaken() { layout.put_in_slots(@loads_by_row[..size], edit @loads) }
  if @halfway.is_empty() {
    layout.put_in_slots(@displacements[..size], edit @unknowns)
  } else {
    layout.put_in_slots(@halfway[..size], edit @unknowns)
    layout.put_in_backward_slots(@displacements[..size], edit @unknowns)
  }
}

// Looks in the plain solve's first `steps` steps.
pub fn Workspace.first_stop(self, matrix: Matrix, limit: Limit, steps: Size) -> Stop? {
  limit.first_stop(@displacements[..steps * matrix.size()], matrix.size())
}

// Drops the plain solve's displacements after its first `steps` steps.
pub fn Workspace.truncate(edit self, matrix: Matrix, steps: Size) {
  @displacements.truncate(steps * matrix.size())
}

// Returns the step and the row.
pub fn Workspace.first_overflow(self, matrix: Matrix) -> (Size, Size)? {
  if are_finite(@displacements) { return none }
  at = try @displacements.find_where(number => not number.is_finite())
  (at / matrix.size(), at % matrix.size())
}

// Solves the steps by plain substitution.
pub fn Workspace.solve_plainly(
  edit self,
  matrix: Matrix,
  solves: Solves,
  steps: Size,
  loads: Loads,
) {
  @set_loads(matrix.size(), steps, loads)
  @displacements.copy_from(@loads_by_row)
  @halfway.clear()
  for step in 0..steps { @substitute(matrix, solves, step) }
}

// Takes the history on through these steps of the ground's record, by plain substitution.
pub fn Workspace.shake_plainly(
  edit self,
  matrix: Matrix,
  shaking: Shaking,
  edit history: History,
  steps: Size,
  record: Loads,
) {
  set_size(edit @ground, steps)
  record.spread(edit @ground)
  set_size(edit @displacements, steps * matrix.size())
  @halfway.clear()
  for step in 0..steps {
    history.set_loads(shaking, @ground[step], edit @displacements.chunk(step, matrix.size()))
    @substitute(matrix, :both, step)
    history.advance(shaking, @displacements.chunk(step, matrix.size()))
  }
}

// Keeps every row of the plain solve, which was of these loads. This and `answer_for` are the only
// ways to get an Answer.
pub fn Workspace.answer(self, first_step: Size, steps: Size, loads: Loads) -> Answer {
  kept: Kept = if not @is_shaken() and loads.bytes() <= 2 * @displacements.size {
    :loads(loads, fingerprint(@displacements))
  } else {
    :displacements(@displacements)
  }

  Answer { first_step, steps, width: @displacements.size / steps, kept }
}

// Keeps just these rows of the plain solve.
pub fn Workspace.answer_for(self, rows: [Size], first_step: Size, steps: Size) -> Answer {
  var numbers = List<F64>()
  numbers.reserve(steps * rows.size)
  for step in @displacements.chunks(@displacements.size / steps) {
    for row in rows { numbers.push(step[row]) }
  }

  Answer { first_step, steps, width: rows.size, kept: :displacements(numbers) }
}

pub fn Workspace.add_to_peaks(self, edit found: [Peak], first_step: Size, steps: Size) {
  for at in 0..steps {
    peaks.add_step(
      edit found,
      first_step + at,
      @displacements.chunk(at, @displacements.size / steps),
    )
  }
}

// Turns a step's loads, which are in `displacements`, into its displacements.
fn Workspace.substitute(edit self, matrix: Matrix, solves: Solves, step: Size) {
  edit numbers = @displacements.chunk(step, matrix.size())
  matrix.solve(edit numbers)
  if solves is :both {
    @halfway.extend(numbers)
    matrix.solve_backward(edit numbers)
  }
}

// Calls `use` with the displacements of each step, or fails with Unrepeatable before the first.
pub fn Answer.each_step(self, plan: Plan, edit space: Workspace, use: fn([F64])) {
  match @kept {
    :displacements(numbers) => for step in numbers.chunks(@width) { use(step) }
    :loads(loads, checked) => {
      space.resize(plan.layout, @steps)
      space.set_loads(plan.layout.rows(), @steps, loads)
      plan.layout.put_in_slots(space.loads_by_row, edit space.loads)
      plan.solve_alone(edit space.loads, edit space.unknowns)
      plan.layout.put_in_rows(space.unknowns, edit space.displacements)
      if fingerprint(space.displacements) != checked {
        fail Unrepeatable { first_step: @first_step }
      }

      for step in space.displacements.chunks(plan.layout.rows()) { use(step) }
    }
  }
}
