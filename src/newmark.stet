// Steps through time by Newmark's average acceleration, in the plain way that every method has to
// match. The letters are those of README.md, and each expression has to keep its order.
import ./masses { Mass }

// `rate` is r, which is 2 over the length of a step.
pub data Shaking { rate: F64, masses: List<Mass> }

pub fn Shaking.new(seconds: F64, take masses: List<Mass>) -> Shaking {
  Shaking { rate: 2.0 / seconds, masses }
}

// A row's displacement, velocity and acceleration.
data State { u: F64 = 0.0, v: F64 = 0.0, a: F64 = 0.0 }

inline fn State.p_and_q(self, r: F64) -> (F64, F64) {
  p = r * @u + @v
  (p, r * (p + @v) + @a)
}

// Every row's state after the steps so far.
pub type History { states: List<State> }

pub fn History.at_rest(shaking: Shaking) -> History {
  History { states: List.filled(shaking.masses.size, State {}) }
}

// `ground` is the ground's acceleration at the next step.
pub fn History.set_loads(self, shaking: Shaking, ground: F64, edit loads: [F64]) {
  for row, state in @states {
    (p, q) = state.p_and_q(shaking.rate)
    own = shaking.masses[row]
    loads[row] = own.mass * (q - own.share * ground) + own.damping * p
  }
}

// Ends the step whose loads gave these displacements.
pub fn History.advance(edit self, shaking: Shaking, displacements: [F64]) {
  r = shaking.rate
  for row, edit state in @states {
    (p, q) = state.p_and_q(r)
    u = displacements[row]
    state = State { u, v: r * u - p, a: r * (r * u) - q }
  }
}
