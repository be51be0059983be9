import sim

test "steps that are shared out give the first of the greatest, with its sign" (extra_steps: u8) {
  history = List.filled_by(1 + extra_steps % 8, _ => sim.one_of([0.0, -0.0, 1.0, -1.0, 2.5, -2.5]))
  var parts = List.filled(3, before_any_step([1])), found = before_any_step([1])
  for step, number in history { add_step(edit parts[Sim.below(3)], step, [9.0, number]) }
  for part in parts { merge(edit found, part) }

  first = history.find_where(number => history.all(other => other.abs() <= number.abs()))
  expect found[0].row == 1 and found[0].step == first
  expect found[0].displacement.bits() == history[found[0].step].bits()
}
