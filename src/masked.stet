// The step that bands and panels share.

pub const vector_lanes = 8

// Subtracts a product in each lane whose bit is set. A zero coefficient in the others wouldn't do,
// since subtracting a negative zero changes a negative zero.
pub inline fn subtract_masked(edit rest: [F64; vector_lanes], mask: u64, product: fn(Int) -> F64) {
  var products = [0.0; vector_lanes]
  for lane in 0..vector_lanes { products[lane] = product(lane) }
  for lane in 0..vector_lanes {
    rest[lane] = if mask & (u64(1) << lane) != 0 { rest[lane] - products[lane] } else { rest[lane] }
  }
}
