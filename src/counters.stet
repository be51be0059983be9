// Counters that threads signal each other through, with no lock. They only rise, so nothing is
// reset between solves, and a thread that looks late can't miss a signal.
import cores
import net { ProcessCounters }
import serving
import tasks

// About 100 microseconds. A longer wait usually means that the other thread has lost its core.
const spins_on_own_core = 60_000

// With more threads than cores, spinning may hold up the very thread that's awaited.
const spins_on_shared_core = 500

pub type Counters { ids: serving.Counters, spins_before_sleep: Size }

// Returns `count` counters, all at 0, for that many `threads` to share.
pub fn Counters.new(count: Size, threads: Size) -> Counters {
  spins = if threads <= cores.count() { spins_on_own_core } else { spins_on_shared_core }
  Counters { ids: serving.Counters.new(count), spins_before_sleep: spins }
}

pub fn Counters.increment(self, counter: Size) {
  id = @ids.id(counter)
  if not ProcessCounters.take(id, 1, Int.max_value()) {
    panic("a run uses far fewer counters than a process has")
  }

  // Otherwise the counter would fall again when this thread ends.
  ProcessCounters.keep(id, 1)
}

pub fn Counters.wait_for(self, counter: Size, value: Size) {
  id = @ids.id(counter)
  var spins = 0
  while ProcessCounters.count(id) < value {
    if spins < @spins_before_sleep {
      spins += 1
    } else if tasks.sleep(1us) is :canceled {
      panic("nothing cancels a solve")
    }
  }
}

pub fn Counters.get(self, counter: Size) -> Int { ProcessCounters.count(@ids.id(counter)) }

// Has threads do numbered jobs one at a time, in order, where each may take a long while.
pub type Turns { ended: Counters, passed: tasks.Notify }

pub fn Turns.new(threads: Size) -> Turns {
  Turns { ended: Counters(count: 1, threads: threads), passed: tasks.Notify.new() }
}

// Returns false if the task is canceled first. Only the thread that's next in line spins, so that
// its turn isn't lost on waking up.
pub fn Turns.wait_for(self, turn: Size) -> Bool {
  if not @passed.wait_until(forever, () => @ended.get(0) >= turn - 1) { return false }
  for _ in 0..@ended.spins_before_sleep * 10 {
    if @ended.get(0) >= turn { return true }
  }

  @passed.wait_until(forever, () => @ended.get(0) >= turn)
}

pub fn Turns.pass(self) {
  @ended.increment(0)
  @passed.wake_all()
}
