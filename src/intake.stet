// Has the threads take turns to read the lines of the loads, a batch each.
import io
import ./counters { Turns, Waiter }
import ./lines { LineReader, Lines }
import ./progress { Progress }

// `reader` is none while a thread is using it, and once there's no more to read.
pub type SharedFile { reader: LineReader? }

pub fn SharedFile.new(take input: io.Reader) -> SharedFile {
  SharedFile { reader: LineReader(input) }
}

pub locked port LoadsFile = SharedFile { lend, give_back }

fn SharedFile.lend(edit self) -> LineReader? { @reader.take() }

fn SharedFile.give_back(edit self, take reader: LineReader) { @reader = reader }

pub type Intake { turns: Turns, pub readonly steps_per_batch: Size }

pub fn Intake.new(steps_per_batch: Size, spins: Size) -> Intake {
  Intake { turns: Turns(spins), steps_per_batch }
}

// Sets `lines` to a batch's, once every earlier batch has been read. After a short batch, all are
// empty.
pub fn Intake.read(self, batch: Size, edit lines: Lines, edit waiter: Waiter) {
  lines.clear()
  if not @turns.wait_for(batch, edit waiter) { panic("nothing cancels a solve") }
  if Progress.ending().needs_lines() { @read_next(batch, edit lines) }
  @turns.pass()
}

fn Intake.read_next(self, batch: Size, edit lines: Lines) {
  var reader = LoadsFile.lend() else return
  reader.read(@steps_per_batch, edit lines) catch e {
    Progress.note(:bad_loads(batch, "{e}"))
    return
  }

  if lines.count() == @steps_per_batch {
    LoadsFile.give_back(reader)
  } else {
    Progress.note_last_line()
  }
}
