// One thread's part of a shaken history, as one method has worked it out. A row and its twin share
// a thread, so a row's next load needs nothing from any other.
import ./layout { Layout }
import ./masses { Mass }
import ./matrix { backward_load }
import ./newmark { Shaking }

// A row's `p` and `q` are those of the coming step, and are all that it needs of the steps before.
// The lists are in the order of the forward slots.
pub type Motion {
  rate: F64,
  first_slot: Size,
  slots: Size,
  forward_slots: List<u32>,
  backward_slots: List<u32>,
  masses: List<Mass>,
  p: List<F64>,
  q: List<F64>,
}

pub fn Motion.at_rest(shaking: Shaking, layout: Layout, thread: Size) -> Motion {
  (rows, share) = (layout.forward_rows_of(thread), layout.shares[thread])
  (p, q) = next_p_and_q(shaking.rate, 0.0, 0.0, 0.0)
  Motion {
    rate: shaking.rate,
    first_slot: share.first_slot,
    slots: share.slots,
    forward_slots: rows.map(row => layout.slot_of_row[row]),
    backward_slots: rows.map(row => layout.backward_slots[row]),
    masses: rows.map(row => shaking.masses[row]),
    p: List.filled(rows.size, p),
    q: List.filled(rows.size, q),
  }
}

inline fn next_p_and_q(r: F64, u: F64, v: F64, a: F64) -> (F64, F64) {
  p = r * u + v
  (p, r * (p + v) + a)
}

// Sets the loads in all of the thread's slots.
pub fn Motion.set_loads(self, ground: F64, edit loads: [F64]) {
  loads[@first_slot..][..@slots].fill(backward_load)
  for at, own in @masses {
    loads[@forward_slots[at]] = own.mass * (@q[at] - own.share * ground) + own.damping * @p[at]
  }
}

// Ends the step that gave these unknowns.
pub fn Motion.advance(edit self, unknowns: [F64]) {
  r = @rate
  for at, slot in @backward_slots {
    u = unknowns[slot]
    (@p[at], @q[at]) = next_p_and_q(r, u, r * u - @p[at], r * (r * u) - @q[at])
  }
}
