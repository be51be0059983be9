// Finds where `--until` stops a history.

// `rows` are those that count, in the order that settles which of them is named.
pub data Limit { magnitude: F64, rows: List<Size> }

// The last step of a history, and the row that passed the limit in it.
pub data Stop { step: Size, row: Size }

// `displacements` has one step after another, each with all of its `width` rows.
pub fn Limit.first_stop(self, displacements: [F64], width: Size) -> Stop? {
  for step in 0..displacements.size / width {
    if @first_row_past(displacements.chunk(step, width)) is some(row) { return Stop { step, row } }
  }

  none
}

fn Limit.first_row_past(self, displacements: [F64]) -> Size? {
  @rows[try @rows.find_where(row => displacements[row].abs() > @magnitude)]
}
