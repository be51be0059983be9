// Turns the threads' clock readings into a method's time. No one thread's readings will do, since
// the others may do much of the solving while it waits for a core.

// One thread's part in a batch. It was `solved` once the last step's closing waits had ended, and
// from then until its `end` it only advanced its own motion.
pub data Lap { start: MonotonicTime, solved: MonotonicTime, end: MonotonicTime, waits: Int }

// Takes a lap from each thread. Every row has been computed by the time that the first is solved.
// After that only motions count, since a thread that's late in waking may be waiting for the core
// while another checks its results.
pub fn time_taken(edit laps: [Lap]) -> Duration {
  require not laps.is_empty()

  laps.sort_by(lap => lap.solved)
  var counted = laps[0].solved, time = 0s
  for lap in laps { time = max(time, counted - lap.start) }
  for lap in laps {
    if lap.end > counted {
      time += lap.end - max(lap.solved, counted)
      counted = lap.end
    }
  }

  time
}
