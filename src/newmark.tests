import ./samples { random_loads }

// Shakes one mass on a spring, and returns its state after each step.
fn swing(mass: Mass, stiffness: F64, seconds: F64, record: [F64]) -> List<State> {
  shaking = Shaking(seconds, [mass])
  r = shaking.rate
  var history = History.at_rest(shaking), states = List<State>(), loads = [0.0]
  for ground in record {
    history.set_loads(shaking, ground, edit loads)
    history.advance(shaking, [loads[0] / (stiffness + r * mass.damping + r * r * mass.mass)])
    states.push(history.states[0])
  }

  states
}

test "a mass swings as it does when worked by hand" {
  states = swing(Mass { mass: 1.0, damping: 2.0, share: 1.0 }, 8.0, 1.0, [16.0, 0.0, 0.0, 0.0])
  expect states.map(state => state.u) == [-1.0, -1.5, 0.25, 0.625]
}

test "the forces on a mass balance at every step" {
  (mass, record) = (Mass { mass: 1.5, damping: 0.3, share: 9.81 }, random_loads(100))
  for step, state in swing(mass, 40.0, each(0.01, 0.3, 5.0), record) {
    inertia = mass.mass * (state.a + mass.share * record[step])
    expect (inertia + mass.damping * state.v + 40.0 * state.u).abs() < 1.0e-9
  }
}

test "with no damping, a free mass neither gains energy nor loses it" {
  record = [1.0] + List.filled(1000, 0.0)
  states = swing(Mass { mass: 2.0, damping: 0.0, share: 1.0 }, 50.0, each(0.01, 0.3, 5.0), record)
  energies = states[1..].map(state => 2.0 * state.v * state.v + 50.0 * state.u * state.u)
  expect energies.all(energy => (energy / energies[0] - 1.0).abs() < 1.0e-9)
}
