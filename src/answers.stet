// Nothing is printed until every step has been checked, so something of each has to be kept.
import ./fingerprint { fingerprint }
import ./floats { are_finite, set_size }
import ./layout { Layout }
import ./limit { Limit, Stop }
import ./matrix { Matrix, Solves }
import ./newmark { History, Shaking }
import ./peaks { Peak }
import ./plan { Plan }
import ./sheets { Sheets }
import ./slots { Slots }
import ./steps { Loads }

// Where the loads take far less memory than the displacements, they're kept in their place. Solving
// them again with the kernels is quicker than filling that much memory, and the fingerprint of
// the displacements that were checked shows that it gave the same ones.
type Kept = displacements(List<F64>) | loads(Loads, fingerprint: u64)

// Solving the steps from `first_step` on gave other displacements the second time.
pub data Unrepeatable { first_step: Size }

// Some consecutive steps, each with the displacements of `width` rows.
pub type Answer {
  pub readonly first_step: Size,
  pub readonly steps: Size,
  pub readonly width: Size,
  kept: Kept,
}

// A thread's lists for the steps that it's solving plainly, one step after another. `halfway` has
// the forward solve's results, if a backward one followed it. If the building is shaken, the
// `ground` has an acceleration for each step, which is given in place of the loads.
pub type Workspace {
  loads_by_row: List<F64> = [],
  halfway: List<F64> = [],
  displacements: List<F64> = [],
  ground: List<F64> = [],
}

pub fn Workspace.new() -> Workspace { Workspace {} }

fn Workspace.set_loads(edit self, rows: Size, steps: Size, loads: Loads) {
  set_size(edit @loads_by_row, steps * rows)
  set_size(edit @displacements, steps * rows)
  loads.spread(edit @loads_by_row)
}

fn Workspace.is_shaken(self) -> Bool { not @ground.is_empty() }

// `slots` has the plain solve's first `steps` steps.
pub fn Workspace.set_sheet(self, sheet: Int, steps: Size, slots: Slots) {
  if @is_shaken() {
    Sheets.set_accelerations(sheet, @ground)
  } else {
    Sheets.set_loads(sheet, slots.loads)
  }

  Sheets.set_unknowns(sheet, steps, slots.unknowns)
}

// Sets `slots` to the plain solve's first `steps` steps.
pub fn Workspace.put_in_slots(self, layout: Layout, steps: Size, edit slots: Slots) {
  slots.resize(layout, steps)
  size = steps * layout.rows()
  if not @is_shaken() { layout.put_in_slots(@loads_by_row[..size], edit slots.loads) }
  if @halfway.is_empty() {
    layout.put_in_slots(@displacements[..size], edit slots.unknowns)
  } else {
    layout.put_in_slots(@halfway[..size], edit slots.unknowns)
    layout.put_in_backward_slots(@displacements[..size], edit slots.unknowns)
  }
}

// Looks in the plain solve's first `steps` steps.
pub fn Workspace.first_stop(self, matrix: Matrix, limit: Limit, steps: Size) -> Stop? {
  limit.first_stop(@displacements[..steps * matrix.size()], matrix.size())
}

// Drops the plain solve's displacements after its first `steps` steps.
pub fn Workspace.truncate(edit self, matrix: Matrix, steps: Size) {
  @displacements.truncate(steps * matrix.size())
}

// Returns the step and the row.
pub fn Workspace.first_overflow(self, matrix: Matrix) -> (Size, Size)? {
  if are_finite(@displacements) { return none }
  at = try @displacements.find_where(number => not number.is_finite())
  (at / matrix.size(), at % matrix.size())
}

// Solves the steps by plain substitution.
pub fn Workspace.solve_plainly(
  edit self,
  matrix: Matrix,
  solves: Solves,
  steps: Size,
  loads: Loads,
) {
  @set_loads(matrix.size(), steps, loads)
  @displacements.copy_from(@loads_by_row)
  @halfway.clear()
  for step in 0..steps { @substitute(matrix, solves, step) }
}

// Takes the history on through these steps of the ground's record, by plain substitution.
pub fn Workspace.shake_plainly(
  edit self,
  matrix: Matrix,
  shaking: Shaking,
  edit history: History,
  steps: Size,
  record: Loads,
) {
  set_size(edit @ground, steps)
  record.spread(edit @ground)
  set_size(edit @displacements, steps * matrix.size())
  @halfway.clear()
  for step in 0..steps {
    history.set_loads(shaking, @ground[step], edit @displacements.chunk(step, matrix.size()))
    @substitute(matrix, :both, step)
    history.advance(shaking, @displacements.chunk(step, matrix.size()))
  }
}

// Keeps every row of the plain solve, which was of these loads. This and `answer_for` are the only
// ways to get an Answer.
pub fn Workspace.answer(self, first_step: Size, steps: Size, loads: Loads) -> Answer {
  kept: Kept = if not @is_shaken() and loads.bytes() <= 2 * @displacements.size {
    :loads(loads, fingerprint(@displacements))
  } else {
    :displacements(@displacements)
  }

  Answer { first_step, steps, width: @displacements.size / steps, kept }
}

// Keeps just these rows of the plain solve.
pub fn Workspace.answer_for(self, rows: [Size], first_step: Size, steps: Size) -> Answer {
  var numbers = List<F64>()
  numbers.reserve(steps * rows.size)
  for step in @displacements.chunks(@displacements.size / steps) {
    for row in rows { numbers.push(step[row]) }
  }

  Answer { first_step, steps, width: rows.size, kept: :displacements(numbers) }
}

pub fn Workspace.add_to_peaks(self, edit found: [Peak], first_step: Size, steps: Size) {
  for at in 0..steps {
    peaks.add_step(
      edit found,
      first_step + at,
      @displacements.chunk(at, @displacements.size / steps),
    )
  }
}

// Turns a step's loads, which are in `displacements`, into its displacements.
fn Workspace.substitute(edit self, matrix: Matrix, solves: Solves, step: Size) {
  edit numbers = @displacements.chunk(step, matrix.size())
  matrix.solve(edit numbers)
  if solves is :both {
    @halfway.extend(numbers)
    matrix.solve_backward(edit numbers)
  }
}

// A thread's lists for solving kept loads again. Both have one step's rows after another's.
pub type Replay { loads: List<F64> = [], displacements: List<F64> = [], slots: Slots = Slots {} }

pub fn Replay.new() -> Replay { Replay {} }

fn Replay.solve(edit self, plan: Plan, steps: Size, loads: Loads) {
  @slots.resize(plan.layout, steps)
  set_size(edit @loads, steps * plan.layout.rows())
  set_size(edit @displacements, steps * plan.layout.rows())
  loads.spread(edit @loads)
  plan.layout.put_in_slots(@loads, edit @slots.loads)
  plan.solve_alone(edit @slots.loads, edit @slots.unknowns)
  plan.layout.put_in_rows(@slots.unknowns, edit @displacements)
}

// Calls `use` with the displacements of each step, or fails with Unrepeatable before the first.
pub fn Answer.each_step(self, plan: Plan, edit replay: Replay, use: fn([F64])) {
  match @kept {
    :displacements(numbers) => for step in numbers.chunks(@width) { use(step) }
    :loads(loads, checked) => {
      replay.solve(plan, @steps, loads)
      if fingerprint(replay.displacements) != checked {
        fail Unrepeatable { first_step: @first_step }
      }

      for step in replay.displacements.chunks(@width) { use(step) }
    }
  }
}
