// Finds where `--until` stops a history.

// `rows` are those that count, in the order that settles which of them is named.
pub data Limit { magnitude: F64, rows: List<Size> }

// The last step of a history, and the row that passed the limit in it.
pub data Stop { step: Size, row: Size }

spec fn is_past(limit: Limit, displacement: F64) -> Bool {
  displacement > limit.magnitude or displacement < -limit.magnitude
}

// Whether no row that counts passes the limit in this step.
spec fn is_within(limit: Limit, step: [F64]) -> Bool {
  every row in limit.rows { row < step.size and not is_past(limit, step[row]) }
}

// Whether the row counts and passes the limit in this step, and none before it does.
spec fn is_first_past(limit: Limit, step: [F64], row: Size) -> Bool {
  any at, counted in limit.rows {
    counted == row
      and row < step.size
      and is_past(limit, step[row])
      and every earlier in limit.rows[..at] {
        earlier < step.size and not is_past(limit, step[earlier])
      }
  }
}

// `displacements` has one step after another, each with all of its `width` rows.
pub fn Limit.first_stop(self, displacements: [F64], width: Size) -> Stop? {
  // No step passes the limit unnoticed.
  claim every step in 0..(result?.step else displacements.size / width) {
    is_within(self, displacements.chunk(step, width))
  }

  claim if result is some(stop) {
    stop.step < displacements.size / width
      and is_first_past(self, displacements.chunk(stop.step, width), stop.row)
  }

  for step in 0..displacements.size / width {
    if @first_row_past(displacements.chunk(step, width)) is some(row) { return Stop { step, row } }
  }

  none
}

fn Limit.first_row_past(self, displacements: [F64]) -> Size? {
  claim if result is some(row) {
    is_first_past(self, displacements, row)
  } else {
    is_within(self, displacements)
  }

  @rows[try @rows.find_where(row => displacements[row].abs() > @magnitude)]
}
