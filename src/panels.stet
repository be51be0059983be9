// The inner loop of a panel. It multiplies one unknown by a coefficient for each of the chain's
// rows, and subtracts the products from the loads of those rows that read it.
import masks
import ./chains { Panel, most_rows }
import ./matrix { Matrix }
import ./masked { subtract_masked, vector_lanes }

const halves = most_rows / vector_lanes

// A factor seldom fits in one core's cache, so coefficients are fetched this many ahead.
const look_ahead = 512

// A term's coefficients are stored only from its first reader's to its last's, so its lanes overlap
// those of its neighbors. They start `advance` after those of the term before.
data Term { slot: u32, advance: i8, masks: [u8; halves] }

data Head { slots: [u32; most_rows], rows: Size, first_term: Size, terms: Size, first_value: Int }

// `values` has spare lanes at both ends.
pub type Panels {
  heads: List<Head> = [],
  terms: List<Term> = [],
  values: List<F64> = List.filled(2 * most_rows, 0.0),
}

pub fn Panels.new() -> Panels { Panels {} }

// Returns the panel's number.
pub fn Panels.add(edit self, matrix: Matrix, slot_of_row: [u32], panel: Panel) -> Size {
  var end = @values.size - most_rows, start = end, slots = [u32(0); most_rows]
  slots[..panel.rows].copy_from(slot_of_row[panel.first_row..][..panel.rows])
  @heads.push(Head {
    slots,
    rows: panel.rows,
    first_term: @terms.size,
    terms: panel.columns.size,
    first_value: start,
  })

  var unread = List.filled_by(panel.rows, lane => {
    row = panel.first_row + lane
    matrix.coefficients(row)[
      matrix.reads(row).partition_point(earlier => earlier < panel.columns[0].row)..
    ]
  })

  @values.grow_by(panel.columns.size * panel.rows, 0.0)
  for column in panel.columns {
    readers = column.readers
    advance = end - readers.trailing_zeros() - start
    start += advance
    end = start + readers.bit_width()
    @terms.push(Term {
      slot: slot_of_row[column.row],
      advance: i8(advance),
      masks: readers.le_bytes(),
    })

    var left = u64(readers)
    while left != 0 {
      lane = masks.first_set_bit(left)
      @values[start + lane] = unread[lane][0]
      unread[lane] = unread[lane][1..]
      left = masks.clear_first_set_bit(left)
    }
  }

  @values.truncate(end + most_rows)
  @heads.size - 1
}

pub simd fn Panels.compute(self, number: Size, edit loads: [F64], unknowns: [F64]) {
  head = @heads[number]
  var gathered = [0.0; most_rows], rest = [[0.0; vector_lanes]; halves], start = head.first_value
  for lane in 0..most_rows { gathered[lane] = loads[head.slots[lane]] }
  for vector in 0..halves {
    for lane in 0..vector_lanes { rest[vector][lane] = gathered[vector * vector_lanes + lane] }
  }

  for term in @terms[head.first_term..][..head.terms] {
    start += term.advance
    values = @values[start..start + most_rows]
    @values.prefetch(start + look_ahead)
    @values.prefetch(start + look_ahead + vector_lanes)
    known = unknowns[term.slot]
    for vector in 0..halves {
      subtract_masked(
        edit rest[vector],
        term.masks[vector],
        lane => values[vector * vector_lanes + lane] * known,
      )
    }
  }

  var left = [0.0; most_rows]
  for vector in 0..halves {
    for lane in 0..vector_lanes { left[vector * vector_lanes + lane] = rest[vector][lane] }
  }

  for lane, slot in head.slots[..head.rows] { loads[slot] = left[lane] }
}
