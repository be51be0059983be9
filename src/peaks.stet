// Each row's displacement of greatest magnitude. Threads see different steps, so the rule for a tie
// is on the steps' numbers, and the order in which they're seen doesn't matter.

pub data Peak { row: Size, displacement: F64, step: Int }

// Returns a peak for each row that any step beats, even one at rest.
pub fn before_any_step(rows: [Size]) -> List<Peak> {
  rows.map(row => Peak { row, displacement: 0.0, step: Int.max_value() })
}

inline fn Peak.beats(self, other: Peak) -> Bool {
  (size, other_size) = (@displacement.abs(), other.displacement.abs())
  size > other_size or (size == other_size and @step < other.step)
}

// Whether `kept` is one of the two, untouched, and neither is greater, or as great and earlier.
spec fn is_peak_of(kept: Peak, one: Peak, other: Peak) -> Bool {
  (identical(kept, one) or identical(kept, other)) and every peak in [one, other] {
    not (peak.displacement.abs() > kept.displacement.abs())
      and (peak.displacement.abs() != kept.displacement.abs() or kept.step <= peak.step)
  }
}

// `displacements` has all of the step's rows.
pub fn add_step(edit peaks: [Peak], step: Size, displacements: [F64]) {
  claim every at, peak in old peaks {
    is_peak_of(peaks[at], peak, Peak { row: peak.row, displacement: displacements[peak.row], step })
  }

  for edit peak in peaks {
    found = Peak { row: peak.row, displacement: displacements[peak.row], step }
    if found.beats(peak) { peak = found }
  }
}

// Takes in the peaks of the same rows over other steps.
pub fn merge(edit peaks: [Peak], others: [Peak]) {
  require peaks.size == others.size

  claim every at, peak in old peaks { is_peak_of(peaks[at], peak, others[at]) }

  for at, edit peak in peaks {
    if others[at].beats(peak) { peak = others[at] }
  }
}
