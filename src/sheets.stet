// Hands each batch of a round from the thread that read it to the threads that are timed.
import ./floats { have_same_bits }

// A *sheet* has what the methods need to solve a batch, which is either its loads or the ground's
// accelerations. Its `unknowns` are those of the plain solve, which the methods have to match.
pub port Sheets {
  set_loads(sheet: Int, loads: [F64])
  set_accelerations(sheet: Int, accelerations: [F64])
  set_unknowns(sheet: Int, steps: Size, unknowns: [F64])
  steps(sheet: Int) -> Size
  copy_loads(sheet: Int, first_slot: Size, edit into: [F64])
  copy_accelerations(sheet: Int, edit into: List<F64>)
  matches(sheet: Int, first_slot: Size, unknowns: [F64]) -> Bool
}

pub locked type Sheet {
  step_count: Size = 0,
  loads: List<F64> = [],
  accelerations: List<F64> = [],
  unknowns: List<F64> = [],
}

pub Sheet is Sheets {
  fn set_loads(edit self, _sheet: Int, loads: [F64]) { refill(edit @loads, loads) }

  fn set_accelerations(edit self, _sheet: Int, accelerations: [F64]) {
    refill(edit @accelerations, accelerations)
  }

  fn set_unknowns(edit self, _sheet: Int, steps: Size, unknowns: [F64]) {
    @step_count = steps
    refill(edit @unknowns, unknowns)
  }

  fn steps(self, _sheet: Int) -> Size { @step_count }

  fn copy_loads(self, _sheet: Int, first_slot: Size, edit into: [F64]) {
    into.copy_from(@loads[first_slot..][..into.size])
  }

  fn copy_accelerations(self, _sheet: Int, edit into: List<F64>) {
    refill(edit into, @accelerations)
  }

  fn matches(self, _sheet: Int, first_slot: Size, unknowns: [F64]) -> Bool {
    have_same_bits(@unknowns[first_slot..][..unknowns.size], unknowns)
  }
}

fn refill(edit list: List<F64>, numbers: [F64]) {
  list.clear()
  list.extend(numbers)
}

// Each place in a round has two sheets, since the single thread's slots aren't the team's.
pub fn blank_sheets(places: Size) -> List<Sheet> { List.filled_by(2 * places, _ => Sheet {}) }

pub fn team_sheet(place: Size) -> Int { 2 * place }

pub fn single_sheet(place: Size) -> Int { 2 * place + 1 }
