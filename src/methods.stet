// The four ways of solving that are compared, and what each has cost.
import ./laps { Lap, time_taken }
import ./team { Waiting }

pub table Method  | title: Str          | waiting: Waiting? {
  single_thread   | "single thread"     | none
  barriers        | "barrier per level" | :barriers
  all_signals     | "all signals"       | :all_signals
  reduced_signals | "reduced signals"   | :reduced_signals
}

pub fn Method.runs_on(self, thread: Size) -> Bool { @waiting is not none or thread == 0 }

// A method starts with the caches as the one before left them. So in any four rounds, each goes
// first once, and follows each of the others once.
pub fn order_in(round: Size) -> List<Method> {
  [0, 1, 3, 2].map(offset => Method.all[(round + offset) % 4])
}

// What one method cost, on all of its threads.
pub data Effort { waits: Int = 0, time: Duration = 0s }

// `laps` has a list from each thread that has ended the round by the method that's being timed.
pub type Tally { laps: List<List<Lap>> = [], efforts: [Effort; 4] = [Effort {}; 4] }

pub fn Tally.new() -> Tally { Tally {} }

pub locked port Efforts = Tally { add_laps, by_method }

// Takes one thread's laps of a round, which are added up once all `threads` have given theirs.
fn Tally.add_laps(edit self, method: Method, threads: Size, take own: List<Lap>) {
  @laps.push(own)
  if @laps.size < threads { return }

  edit effort = @efforts[Int(method)]
  for place in 0..@laps[0].size {
    var of_batch = @laps.map(of_thread => of_thread[place])
    effort.waits += of_batch.sum(lap => lap.waits)
    effort.time += time_taken(edit of_batch)
  }

  @laps.clear()
}

fn Tally.by_method(self) -> [Effort; 4] { @efforts }
