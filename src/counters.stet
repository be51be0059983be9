// Counters that threads signal each other through, with no lock. They only rise, so nothing is
// reset between solves, and a thread that looks late can't miss a signal.
import cores
import net { ProcessCounters }
import serving
import tasks

// About half a millisecond. It has to be less than the system's time slice, or a spin would outlast
// the awaited thread's absence from its core, and seem to have paid.
const spins_on_own_core = 300_000

// With more threads than cores, spinning may hold up the very thread that's awaited.
const spins_on_shared_core = 500

// Other programs may be using the cores too, and then most spins are in vain. So a thread has an
// allowance for those, to which each wait adds less than a sleep costs.
const spins_per_wait = 200
const most_saved_spins = 16 * spins_on_own_core

// One thread's record of its waits.
pub type Waiter { pub readonly waits: Int = 0, allowance: Size = most_saved_spins }

pub fn Waiter.new() -> Waiter { Waiter {} }

pub type Counters { ids: serving.Counters, spins_before_sleep: Size }

// Returns how often each of that many threads may look at a counter before it sleeps.
pub fn spins_for(threads: Size) -> Size {
  if threads <= cores.count() { spins_on_own_core } else { spins_on_shared_core }
}

// Returns `count` counters, all at 0.
pub fn Counters.new(count: Size, spins: Size) -> Counters {
  Counters { ids: serving.Counters.new(count), spins_before_sleep: spins }
}

// The counter falls again when this thread ends, so it mustn't end while another may yet look.
pub fn Counters.increment(self, counter: Size) {
  claim ProcessCounters.take.calls.size == 1
  claim before ProcessCounters.take(id, amount) { id == @ids.id(counter) and amount == 1 }

  if not ProcessCounters.take(@ids.id(counter), 1, Int.max_value()) {
    panic("a run uses far fewer counters than a process has")
  }
}

// Is slower, but outlasts this thread.
pub fn Counters.increment_for_good(self, counter: Size) {
  @increment(counter)
  ProcessCounters.keep(@ids.id(counter), 1)
}

inline fn Counters.get(self, counter: Size) -> Int { ProcessCounters.count(@ids.id(counter)) }

// Whether a look at the counter has found at least that value.
spec fn has_seen(counters: Counters, counter: Size, value: Size) -> Bool {
  any ProcessCounters.count(id) returned seen { id == counters.ids.id(counter) and seen >= value }
}

pub fn Counters.wait_for(self, counter: Size, value: Size, edit waiter: Waiter) {
  claim has_seen(self, counter, value)
  claim waiter.waits == old waiter.waits + 1

  waiter.waits += 1
  if not (@spin_until(counter, value, edit waiter) or @sleep_until(counter, value)) {
    panic("nothing cancels a solve")
  }
}

// Returns false if it's time to sleep.
inline fn Counters.spin_until(self, counter: Size, value: Size, edit waiter: Waiter) -> Bool {
  // Every spin that's in vain comes out of the allowance.
  claim result
    or ProcessCounters.count.calls.size + waiter.allowance <= old waiter.allowance + spins_per_wait

  waiter.allowance = min(waiter.allowance + spins_per_wait, most_saved_spins)
  (id, spins) = (@ids.id(counter), min(waiter.allowance, @spins_before_sleep))
  for _ in 0..spins {
    if ProcessCounters.count(id) >= value { return true }
  }

  waiter.allowance -= spins
  false
}

// Leaves the core to others until the counter rises far enough. Returns false if the task is
// canceled first.
fn Counters.sleep_until(self, counter: Size, value: Size) -> Bool {
  id = @ids.id(counter)
  tasks.Notify.from_int(ProcessCounters.watch(id, for_fall: false)).wait_until(forever, () => {
    // A watch lasts for only one rise.
    _ = ProcessCounters.watch(id, for_fall: false)
    ProcessCounters.count(id) >= value
  })
}

// Has threads do numbered jobs one at a time, in order. A job may take a long while, as when it
// waits for input.
pub type Turns { ended: Counters }

pub fn Turns.new(spins: Size) -> Turns { Turns { ended: Counters(count: 1, spins: spins) } }

// Returns false if the task is canceled first.
pub fn Turns.wait_for(self, turn: Size, edit waiter: Waiter) -> Bool {
  @ended.spin_until(0, turn, edit waiter) or @ended.sleep_until(0, turn)
}

// Like `wait_for`, but sleeps until it's next in line, which leaves cores for a program that reads
// the output.
pub fn Turns.rest_until(self, turn: Size, edit waiter: Waiter) -> Bool {
  @ended.sleep_until(0, max(turn - 1, 0)) and @wait_for(turn, edit waiter)
}

pub fn Turns.pass(self) { @ended.increment_for_good(0) }

// Each thread has two counters, and uses them in turn. One for all the threads would take twice as
// long, since those that are waiting keep taking its cache line from those that arrive.
pub type Barrier { arrivals: Counters, threads: Size }

pub fn Barrier.new(threads: Size, spins: Size) -> Barrier {
  Barrier { arrivals: Counters(count: 2 * threads, spins: spins), threads }
}

// `meetings` is the thread's own count of those that it has been to.
pub fn Barrier.meet(self, thread: Size, edit meetings: Size, edit waiter: Waiter) {
  (first, expected) = (meetings % 2 * @threads, meetings / 2 + 1)
  meetings += 1
  @arrivals.increment(first + thread)

  // A first look at them all has their cache lines fetched together.
  for other in 0..@threads { _ = @arrivals.get(first + other) }
  for other in 0..@threads {
    if other != thread { @arrivals.wait_for(first + other, expected, edit waiter) }
  }
}
