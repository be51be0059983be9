// Counters that threads signal each other through. They only rise, so nothing is reset between
// solves, and a thread that looks late can't miss a signal.
import cores
import shared_memory { Words }
import tasks

// Counters are 128 bytes apart, since processors fetch cache lines in pairs.
const stride = 16

// About 100 microseconds. A longer wait usually means that the other thread has lost its core.
const spins_on_own_core = 5000

// With more threads than cores, spinning may hold up the very thread that's awaited.
const spins_on_shared_core = 50

pub data NoSharedMemory {}

pub NoSharedMemory is Shown {
  fn text(self) -> Text { "there isn't enough memory for the threads to share" }
}

pub type Counters { words: Words, spins_before_sleep: Size }

// Returns `count` counters, all at 0, for that many `threads` to share.
pub fn Counters.new(count: Size, threads: Size) -> Counters {
  Counters {
    words: shared_memory.new_words(count * stride) else fail NoSharedMemory {},
    spins_before_sleep: if threads <= cores.count() {
      spins_on_own_core
    } else {
      spins_on_shared_core
    },
  }
}

// A thread that sees the new value also sees all that this one stored before it.
pub fn Counters.raise_to(self, counter: Size, value: Size) {
  @words.set(counter * stride, u64(value))
}

// This publishes earlier stores too.
pub fn Counters.increment(self, counter: Size) { _ = @words.add(counter * stride, 1) }

pub fn Counters.wait_for(self, counter: Size, value: Size) {
  var spins = 0
  while @words.get(counter * stride) < u64(value) {
    if spins < @spins_before_sleep {
      shared_memory.pause()
      spins += 1
    } else if tasks.sleep(1us) is :canceled {
      panic("nothing cancels a solve")
    }
  }
}
