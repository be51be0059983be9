// What's asked for besides the solves.
import ./limit { Limit }
import ./newmark { Shaking }
import ./peaks { Peak }

// With no `watched` rows, all of them are wanted.
pub data Request {
  shaking: Shaking? = none,
  watched: List<Size>? = none,
  wants_peaks: Bool = false,
  until: F64? = none,
}

pub fn Request.wanted_rows(self, rows: Size) -> List<Size> {
  @watched else List.filled_by(rows, row => Size(row))
}

// The list is empty unless peaks are wanted.
pub fn Request.first_peaks(self, rows: Size) -> List<Peak> {
  if not @wants_peaks { return [] }
  peaks.before_any_step(@wanted_rows(rows))
}

pub fn Request.limit(self, rows: Size) -> Limit? {
  Limit { magnitude: try @until, rows: @wanted_rows(rows) }
}
