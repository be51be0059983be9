// The planner's guesses at how long things take. The unit is the time to subtract one *entry*,
// which is roughly a cycle. They only choose among plans that all give the same answers, so a poor
// guess can cost time, but never a bit.
import ./chains { Panel }
import ./masked { vector_lanes }
import ./matrix { Matrix }
import ./partition { Grain }

// Besides its entries, a row fetches its load, divides by its diagonal and stores its result.
const per_row = 3

// A panel gathers its rows' loads at the start, and puts them back at the end. In between, each of
// its columns is subtracted from all the rows at once, by vectors.
const per_panel = 32
const per_panel_column = 4

// A band loads, divides and stores its rows by vectors. Each of its terms has to be looked up, and
// then takes about one entry's time for each vector.
const per_band = 10
const per_band_term = 2

// A signal takes numbers from one core to another. The grain says how much work is worth that, so
// the cost goes with it: about 3,000 entries by default, and nothing for a grain of 1.
const signal_per_grain = 12

// For a row that's in no band.
pub fn of_row(matrix: Matrix, row: Int) -> Int { per_row + matrix.reads(row).size }

pub fn of_panel(panel: Panel) -> Int { per_panel + per_panel_column * panel.columns.size }

pub fn of_band(rows: Size, terms: Size) -> Int {
  per_band + (per_band_term + rows.ceil_div(vector_lanes)) * terms
}

pub fn of_signal(grain: Grain) -> Int { signal_per_grain * (grain - 1) }
