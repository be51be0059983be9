import ./samples { Grid }

test "the quickest draft of a wall needs far fewer waits than its levels have" {
  wall = Grid { width: 40, height: 40, odd_members: 0, seed: 1 }.matrix()
  plan = Plan(wall, 4, 8)
  expect plan.division.threads == 4 and waits.count(plan.kept) < plan.division.levels
}
