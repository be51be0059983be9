import ./floats { have_same_bits }
import ./levels { Levels }
import ./samples { Grid, random_loads }

// Solves with bands alone, however narrow, and returns them and the displacements.
fn solve_in_bands(matrix: Matrix, loads: [F64]) -> (Bands, List<F64>) {
  levels = Levels(matrix).rows
  var slot_of_row = List.filled(matrix.size(), u32(0))
  var by_slot = List.filled(matrix.size() + 2 * most_rows, 0.0)
  for at, row in levels.flatten() {
    slot_of_row[row] = u32(most_rows + at)
    by_slot[most_rows + at] = loads[row]
  }

  var all = Bands(), unknowns = List.filled(by_slot.size, F64.nan())
  for rows in levels {
    var sketches = List<Sketch>(), at = 0
    while at < rows.size {
      band = widest_band(matrix, slot_of_row, rows[at..].first_items(most_rows))
      sketches.push(band)
      at += band.rows
    }

    run = all.add(matrix, slot_of_row, rows, sketches)
    all.compute(run, by_slot, edit unknowns)
  }

  (all, slot_of_row.map(slot => unknowns[slot]))
}

fn agrees(matrix: Matrix, loads: [F64]) -> Bool {
  var plain = copy loads
  matrix.solve(edit plain)
  have_same_bits(solve_in_bands(matrix, loads).1, plain)
}

test "bands give the plain bits" (grid: Grid) {
  matrix = grid.matrix()
  expect agrees(matrix, random_loads(matrix.size()))

  // Subtracting a zero in place of a missing term would change these.
  expect agrees(matrix, List.filled(matrix.size(), -0.0))
}

test "a regular structure has bands of every width, which are uniform if its members are" {
  odd_members = each(0, 100)
  matrix = Grid { width: 36, height: 36, odd_members, seed: 1 }.matrix()
  loads = random_loads(matrix.size())
  found =
    solve_in_bands(matrix, loads).0.bands.filter(band => band.is_uniform == (odd_members == 0))
  expect Set.of(found.map(band => band.vectors)).size == 4
  expect agrees(matrix, loads)
}
