// How far the history has got, and what ends it. Every thread notes here what it finds, and asks
// for the `ending` to learn what's left to do.
import ./limit { Stop }
import ./methods { Method }
import ./steps { BadLoads }

// Of two problems, the lesser is reported.
pub type Problem =
  | bad_loads(batch: Int, message: Text)
  | overflow(step: Int, row: Int)
  | differs(Method)

fn Problem.rank(self) -> (Int, Int) {
  match self {
    :bad_loads(batch, _) => (0, batch)
    :overflow(step, _) => (1, step)
    :differs(method) => (2, Int(method))
  }
}

// Where several are known, the one that's listed last counts. No round follows the one in which an
// ending is found, but the rest of the loads may still be read, to look for a bad line.
pub type Ending = not_yet | out_of_loads | stopped | overflowed(step: Int) | bad_loads

// Whether reading more lines could change the outcome.
pub fn Ending.needs_lines(self) -> Bool {
  match self {
    :not_yet | :stopped | :overflowed(_) => true
    :out_of_loads | :bad_loads => false
  }
}

// Whether solving a step that isn't admitted yet could change the outcome. Without a limit the
// batches come in any order, so there may still be an overflow before the one that's known.
pub fn Ending.needs_step(self, step: Size) -> Bool {
  match self {
    :not_yet | :out_of_loads => true
    :overflowed(known) => step < known
    :stopped | :bad_loads => false
  }
}

// Whether the methods have to solve the round. They needn't if the run is going to be refused.
pub fn Ending.needs_methods(self) -> Bool {
  match self {
    :not_yet | :out_of_loads | :stopped => true
    :overflowed(_) | :bad_loads => false
  }
}

// `steps` counts those that have been admitted to the history.
pub type Findings {
  steps: Size = 0,
  stop: Stop? = none,
  problem: Problem? = none,
  is_out_of_loads: Bool = false,
}

pub fn Findings.new() -> Findings { Findings {} }

pub locked port Progress = Findings { ending, note, note_last_line, admit, finish }

// A method that differs ends nothing, since a later overflow outranks it, and since it may be noted
// before every thread has asked about the round.
fn Findings.ending(self) -> Ending {
  match @problem {
    some(:bad_loads(_, _)) => :bad_loads
    some(:overflow(step, _)) => :overflowed(step)
    else => if @stop is not none {
      :stopped
    } else if @is_out_of_loads {
      :out_of_loads
    } else {
      :not_yet
    }
  }
}

fn Findings.note(edit self, take problem: Problem) {
  if @problem is some(known) and known.rank() <= problem.rank() { return }
  @problem = problem
}

fn Findings.note_last_line(edit self) { @is_out_of_loads = true }

// Adds a batch to the history, and returns how many of its steps are kept. `stop` is the first
// among them, counted from the batch's start, so with a limit the batches have to come in order.
fn Findings.admit(edit self, steps: Size, stop: Stop?) -> Size {
  // Nothing is added after a stop, and no other replaces it.
  claim @steps == old @steps + result
  claim if old @stop is not none { result == 0 and @stop == old @stop }

  // Until then no step is dropped, and the one that's named is the last that's counted.
  claim if old @stop is none {
    if stop is some(found) {
      result == found.step + 1
        and @stop is some(named)
        and named.row == found.row
        and named.step + 1 == @steps
    } else {
      result == steps and @stop is none
    }
  }

  if @stop is not none { return 0 }
  var kept = steps
  if stop is some(last) {
    @stop = Stop { step: @steps + last.step, row: last.row }
    kept = last.step + 1
  }

  @steps += kept
  kept
}

// Returns how many steps the history has, and its stop.
fn Findings.finish(self) -> (Size, Stop?) fails Problem {
  if @problem is some(problem) { fail problem }
  if @steps == 0 { fail Problem.bad_loads(0, "{BadLoads.no_steps}") }
  (@steps, @stop)
}
