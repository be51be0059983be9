// Solves a batch by plain substitution. The methods share their kernels, so they could all be wrong
// in the same way. This uses none of them, and what it finds is what they have to match.
import ./floats { are_finite, set_size }
import ./layout { Layout }
import ./limit { Limit, Stop }
import ./matrix { Matrix, Solves }
import ./newmark { History, Shaking }
import ./peaks { Peak }

// The results of the last batch, one step after another. `halfway` has those of the forward solve,
// or is none if no backward solve follows it.
pub type PlainSolve {
  matrix: read Matrix,
  halfway: List<F64>?,
  pub readonly displacements: List<F64> = [],
}

pub fn PlainSolve.new(matrix: Matrix, solves: Solves) -> PlainSolve {
  PlainSolve { matrix, halfway: if solves is :both { some(List<F64>()) } else { none } }
}

pub fn PlainSolve.rows(self) -> Size { @matrix.size() }

pub fn PlainSolve.steps(self) -> Size { @displacements.size / @rows() }

// `loads` has one step's rows after another's.
pub fn PlainSolve.solve(edit self, loads: [F64]) {
  @start_batch(loads.size / @rows())
  @displacements.copy_from(loads)
  for step in 0..@steps() { @substitute(step) }
}

// Takes the history on by a step for each of the ground's accelerations.
pub fn PlainSolve.shake(edit self, shaking: Shaking, edit history: History, accelerations: [F64]) {
  rows = @rows()
  @start_batch(accelerations.size)
  for step, acceleration in accelerations {
    history.set_loads(shaking, acceleration, edit @displacements.chunk(step, rows))
    @substitute(step)
    history.advance(shaking, @displacements.chunk(step, rows))
  }
}

fn PlainSolve.start_batch(edit self, steps: Size) {
  set_size(edit @displacements, steps * @matrix.size())
  if edit @halfway is some(halfway) { halfway.clear() }
}

// Turns a step's loads, which are in `displacements`, into its displacements.
fn PlainSolve.substitute(edit self, step: Size) {
  edit numbers = @displacements.chunk(step, @matrix.size())
  @matrix.solve(edit numbers)
  if edit @halfway is some(halfway) {
    halfway.extend(numbers)
    @matrix.solve_backward(edit numbers)
  }
}

// Drops all but the first `steps` steps.
pub fn PlainSolve.truncate(edit self, steps: Size) {
  size = steps * @rows()
  @displacements.truncate(size)
  if edit @halfway is some(halfway) { halfway.truncate(size) }
}

// Here and below, steps are counted from the batch's start.
pub fn PlainSolve.first_stop(self, limit: Limit) -> Stop? {
  limit.first_stop(@displacements, @rows())
}

// Returns the step and the row.
pub fn PlainSolve.first_overflow(self) -> (Size, Size)? {
  if are_finite(@displacements) { return none }
  at = try @displacements.find_where(number => not number.is_finite())
  (at / @rows(), at % @rows())
}

// `first_step` is the batch's first, in the whole history.
pub fn PlainSolve.add_to_peaks(self, edit found: [Peak], first_step: Size) {
  for at in 0..@steps() {
    peaks.add_step(edit found, first_step + at, @displacements.chunk(at, @rows()))
  }
}

// Sets `unknowns` to what a method with this layout has to find.
pub fn PlainSolve.put_in_slots(self, layout: Layout, edit unknowns: [F64]) {
  if @halfway is some(halfway) {
    layout.put_in_slots(halfway, edit unknowns)
    layout.put_in_backward_slots(@displacements, edit unknowns)
  } else {
    layout.put_in_slots(@displacements, edit unknowns)
  }
}
