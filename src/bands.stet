// In a regular structure, rows that are neighbors read rows that are neighbors. A *band* is up to
// 32 rows in consecutive slots, for which each *term* is one load of consecutive unknowns. A row
// that lacks a term, as at a wall, is masked out of it, so each row subtracts just its own entries,
// in their order.
import ./costs
import ./masked { subtract_masked, vector_lanes }
import ./matrix { Matrix }

// A band reads and writes whole vectors. So the slots need this much room at each end, and those
// after a band's last row must belong to rows that its thread computes later, or to none.
pub const most_rows = 32

// A band has a diagonal, and then a coefficient for each term. Each is one number if the band is
// uniform, as along members of one kind, and otherwise a number for each lane.
data Band { slot: u32, terms: u32, vectors: u8, is_uniform: Bool }

data Term { first_slot: u32, masks: [u32; most_rows / vector_lanes] }

pub type Bands { bands: List<Band> = [], terms: List<Term> = [], values: List<F64> = [] }

// Some consecutive bands.
pub data Run { first_band: Size, bands: Size, first_term: Size, first_value: Size }

// A band before it's added. `model` is the lane of a row that has all of its terms.
pub data Sketch { rows: Size, model: Size, is_uniform: Bool }

pub fn Bands.new() -> Bands { Bands {} }

// Cuts rows that have consecutive slots into bands. Returns none if those would be too narrow to be
// quicker than computing the rows some other way.
pub fn sketch(matrix: Matrix, slot_of_row: [u32], rows: [u32]) -> List<Sketch>? {
  // The bands may cost as much as the rows would without them.
  var budget = rows.sum(row => costs.of_row(matrix, row)), sketches = List<Sketch>(), at = 0
  while at < rows.size {
    band = widest_band(matrix, slot_of_row, rows[at..].first_items(most_rows))
    budget -= costs.of_band(band.rows, matrix.reads(rows[at + band.model]).size)
    if budget < 0 { return none }
    sketches.push(band)
    at += band.rows
  }

  sketches
}

fn widest_band(matrix: Matrix, slot_of_row: [u32], rows: [u32]) -> Sketch {
  var band = Sketch { rows: 1, model: 0, is_uniform: true }
  for lane in 1..rows.size {
    is_longer = matrix.reads(rows[lane]).size > matrix.reads(rows[band.model]).size
    (part, whole) = if is_longer { (band.model, lane) } else { (lane, band.model) }
    match compare_rows(matrix, slot_of_row, rows[part], rows[whole], part - whole) {
      :unlike => break
      :same_values => {}

      // A row of the next line often fits by chance, and isn't worth a number for each lane.
      :same_places if band.is_uniform and lane >= 3 => break
      :same_places => band.is_uniform = false
    }

    band.rows += 1
    band.model = whole
  }

  band
}

type Likeness = unlike | same_places | same_values

// Looks for each slot that row `part` reads among those of row `whole` plus `shift`, in order.
inline fn compare_rows(
  matrix: Matrix,
  slot_of_row: [u32],
  part: u32,
  whole: u32,
  shift: Int,
) -> Likeness {
  (columns, values) = (matrix.reads(part), matrix.coefficients(part))
  whole_values = matrix.coefficients(whole)
  var found = 0, is_same = matrix.diagonal[part] == matrix.diagonal[whole]
  for at, column in matrix.reads(whole) {
    if found < columns.size and Int(slot_of_row[column]) + shift == slot_of_row[columns[found]] {
      is_same = is_same & (values[found].bits() == whole_values[at].bits())
      found += 1
    }
  }

  if found < columns.size { :unlike } else if is_same { :same_values } else { :same_places }
}

pub fn Bands.add(
  edit self,
  matrix: Matrix,
  slot_of_row: [u32],
  rows: [u32],
  sketches: [Sketch],
) -> Run {
  run = Run {
    first_band: @bands.size,
    bands: sketches.size,
    first_term: @terms.size,
    first_value: @values.size,
  }

  var at = 0
  for band in sketches {
    @add_band(matrix, slot_of_row, rows[at..][..band.rows], band)
    at += band.rows
  }

  run
}

fn Bands.add_band(edit self, matrix: Matrix, slot_of_row: [u32], rows: [u32], band: Sketch) {
  model = rows[band.model]
  for column in matrix.reads(model) {
    @terms.push(Term { first_slot: slot_of_row[column] - u32(band.model), masks: [0; 4] })
  }

  edit terms = @terms.last_items(matrix.reads(model).size)
  lanes = rows.size.round_up(vector_lanes)
  first = @values.size
  if band.is_uniform {
    @values.push(matrix.diagonal[model])
    @values.extend(matrix.coefficients(model))
  } else {
    for row in rows { @values.push(matrix.diagonal[row]) }
    @values.grow_to(first + lanes * (1 + terms.size), 1.0)
  }

  for lane, row in rows {
    values = matrix.coefficients(row)
    var term = 0
    for at, column in matrix.reads(row) {
      while Int(terms[term].first_slot) + lane != slot_of_row[column] { term += 1 }
      terms[term].masks[lane / vector_lanes] |= u32(1) << (lane % vector_lanes)
      term += 1
      if not band.is_uniform { @values[first + lanes * term + lane] = values[at] }
    }
  }

  @bands.push(Band {
    slot: slot_of_row[rows[0]],
    terms: u32(terms.size),
    vectors: u8(lanes / vector_lanes),
    is_uniform: band.is_uniform,
  })
}

pub simd fn Bands.compute(self, run: Run, loads: [F64], edit unknowns: [F64]) {
  var terms = @terms[run.first_term..], values = @values[run.first_value..]
  for band in @bands[run.first_band..][..run.bands] {
    own = terms[..band.terms]
    used = match band.vectors {
      1 => band.compute<1>(own, values, loads, edit unknowns)
      2 => band.compute<2>(own, values, loads, edit unknowns)
      3 => band.compute<3>(own, values, loads, edit unknowns)
      else => band.compute<4>(own, values, loads, edit unknowns)
    }

    (terms, values) = (terms[own.size..], values[used..])
  }
}

// Returns how many of the `values` were the band's.
inline fn Band.compute<vectors>(
  self,
  terms: [Term],
  values: [F64],
  loads: [F64],
  edit unknowns: [F64],
) -> Size {
  lanes = vectors * vector_lanes
  own = loads[@slot..Int(@slot) + lanes]
  var rest = [[0.0; vector_lanes]; vectors]
  update(edit rest, (lane, _) => own[lane])

  used = if @is_uniform {
    coefficients = values[1..1 + terms.size]
    for at, term in terms { term.subtract(edit rest, unknowns, _ => coefficients[at]) }
    update(edit rest, (_, number) => number / values[0])
    1 + terms.size
  } else {
    for at, term in terms {
      coefficients = values[lanes * (1 + at)..][..lanes]
      term.subtract(edit rest, unknowns, lane => coefficients[lane])
    }

    diagonals = values[..lanes]
    update(edit rest, (lane, number) => number / diagonals[lane])
    lanes * (1 + terms.size)
  }

  edit solved = unknowns[@slot..Int(@slot) + lanes]
  for vector in 0..vectors {
    for lane in 0..vector_lanes { solved[vector * vector_lanes + lane] = rest[vector][lane] }
  }

  used
}

inline fn update<vectors>(edit rest: [[F64; vector_lanes]; vectors], f: fn(Int, F64) -> F64) {
  for vector in 0..vectors {
    for lane in 0..vector_lanes {
      rest[vector][lane] = f(vector * vector_lanes + lane, rest[vector][lane])
    }
  }
}

inline fn Term.subtract<vectors>(
  self,
  edit rest: [[F64; vector_lanes]; vectors],
  unknowns: [F64],
  coefficient: fn(Int) -> F64,
) {
  known = unknowns[@first_slot..Int(@first_slot) + vectors * vector_lanes]
  for vector in 0..vectors {
    first = vector * vector_lanes
    subtract_masked(
      edit rest[vector],
      @masks[vector],
      lane => coefficient(first + lane) * known[first + lane],
    )
  }
}
