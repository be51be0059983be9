type Tick = Int where 0 <= it <= 12
type Readings = List<(Tick, Tick, Tick)> where 1 <= it.size <= 5

test "a batch's time has each moment of anyone's solving once, and no other" (readings: Readings) {
  // A thread may start late, but none is solved until all have started.
  zero = Clock.monotonic()
  var laps = readings.map(((start, solving, advancing)) => Lap {
    start: zero + 1ms * start,
    solved: zero + 1ms * (12 + solving),
    end: zero + 1ms * (12 + solving + advancing),
    waits: 0,
  })

  var expected = 0s
  for tick in 0..36 {
    now = zero + 1ms * tick
    is_solving = laps.any(lap => lap.start <= now) and laps.all(lap => now < lap.solved)
    if is_solving or laps.any(lap => lap.solved <= now < lap.end) { expected += 1ms }
  }

  expect time_taken(edit laps) == expected
}
