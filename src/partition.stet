// Ways to choose each row's thread. Any choice gives the right answers, so each only has to be good
// for some matrices.
import ./chains { Panel, are_apart }
import ./costs
import ./levels { Levels }
import ./matrix { Matrix, twin }

pub type ThreadCount = Int where 1 <= it <= 256  // The runtime can't start more.

// The fewest entries of a level that are worth a thread.
pub type Grain = Int where 1 <= it

// A stage's rows are computed in the order of their `keys`, or of their numbers if there are none.
pub data Partition { thread_of_row: List<u8>, keys: List<u32> = [] }

// Sorts rows by thread and then by key.
pub fn Partition.place(self, row: u32) -> Int {
  Int(@thread_of_row[row]) << 32 | if @keys.is_empty() { 0 } else { Int(@keys[row]) }
}

pub fn Partition.threads(self) -> Size { Int(@thread_of_row.max() else 0) + 1 }

// Moves each chain's rows to one thread, numbers the threads that still have rows, and counts them.
pub fn Partition.settle(edit self, panels: [Panel]) -> Size {
  proved require are_apart(panels)

  claim every panel in panels { is_on_one_thread(panel, @thread_of_row) }
  claim @thread_of_row.size == old @thread_of_row.size
  claim if suits_twins(old @thread_of_row, panels) { suits_twins(@thread_of_row, panels) }

  for at, panel in panels {
    // No row moves away from its twin, since none moves at all.
    invariant if suits_twins(old @thread_of_row, panels) { @thread_of_row == old @thread_of_row }
    invariant every done in panels[..at] { is_on_one_thread(done, @thread_of_row) }

    thread = copy @thread_of_row[panel.first_row + panel.rows / 2]
    @thread_of_row[panel.first_row..][..panel.rows].fill(thread)
  }

  var is_used = [false; 256], numbers = [u8(0); 256], count = 0
  for thread in @thread_of_row { is_used[thread] = true }
  for thread in 0..256 {
    if is_used[thread] { (numbers[thread], count) = (u8(count), count + 1) }
  }

  for edit thread in @thread_of_row { thread = numbers[thread] }
  count
}

spec fn is_on_one_thread(panel: Panel, thread_of_row: [u8]) -> Bool {
  every row in panel.first_row..panel.first_row + panel.rows {
    row < thread_of_row.size and thread_of_row[row] == thread_of_row[panel.first_row]
  }
}

// Whether each row has its twin's thread, and each panel's rows have one thread already.
pub spec fn suits_twins(thread_of_row: [u8], panels: [Panel]) -> Bool {
  (every row, thread in thread_of_row { thread == thread_of_row[thread_of_row.size - 1 - row] })
    and every panel in panels { is_on_one_thread(panel, thread_of_row) }
}

// Returns the same partition for the joined matrix, whose panels these are. Twins share a thread,
// which so has all that it needs for a row's next load.
pub fn Partition.joined(self, panels: [Panel]) -> Partition {
  proved require every panel in panels { panel.first_row + panel.rows <= 2 * @thread_of_row.size }

  claim result.thread_of_row.size == 2 * @thread_of_row.size
  claim suits_twins(result.thread_of_row, panels)

  size = @thread_of_row.size
  var joins_last = List.filled(size + 1, false)
  for at, panel in panels {
    invariant joins_last.size == size + 1 and every done in panels[..at] {
      every row in done.first_row + 1..done.first_row + done.rows {
        joins_last[min(row, 2 * size - row)]
      }
    }

    for row in panel.first_row + 1..panel.first_row + panel.rows {
      joins_last[min(row, twin(row - 1, size))] = true
    }
  }

  // This leaves `settle` no row to move away from its twin.
  var threads = copy @thread_of_row
  for row in 1..size {
    invariant threads.size == size and every done in 1..row {
      if joins_last[done] { threads[done] == threads[done - 1] }
    }

    if joins_last[row] { threads[row] = threads[row - 1] }
  }

  // Twins are computed in the same order, so that a band can read its twins in one term.
  var in_order = List.filled_by(size, row => u32(row)), ranks = List.filled(size, u32(0))
  in_order.sort_by_int(row => @place(row))
  for rank, row in in_order { ranks[row] = u32(rank) }
  thread_of_row = threads + threads.reversed()
  prove every panel in panels { is_on_one_thread(panel, thread_of_row) } by {
    neighbors_share_a_thread(thread_of_row, panel.first_row, panel.first_row + panel.rows)
  }

  Partition { thread_of_row, keys: ranks + ranks.reversed() }
}

proof fn neighbors_share_a_thread(thread_of_row: [u8], first: Int, end: Int) {
  require 0 <= first <= end <= thread_of_row.size
  require every row in first + 1..end { thread_of_row[row] == thread_of_row[row - 1] }

  claim every row in first..end { thread_of_row[row] == thread_of_row[first] }

  if end > first { neighbors_share_a_thread(thread_of_row, first, end - 1) }
}

// Gives each level a thread for every grain of its entries, and cuts it into runs with about the
// same number. That's balanced, but threads read each other's rows both ways, at every level.
pub fn by_levels(
  matrix: Matrix,
  levels: Levels,
  max_threads: ThreadCount,
  grain: Grain,
) -> Partition {
  var thread_of_row = List.filled(matrix.size(), u8(0))
  for rows in levels.rows {
    total = rows.sum(row => entry_count(matrix, row))
    count = (total / grain).clamp(1, min(max_threads, rows.size))
    var before = 0, last_share = -1, thread = -1
    for row in rows {
      entries = entry_count(matrix, row)
      share = (before + entries / 2) * count / total

      // One long row can cover several shares.
      thread += Int(share != last_share)
      thread_of_row[row] = u8(thread)
      (before, last_share) = (before + entries, share)
    }
  }

  Partition { thread_of_row }
}

fn entry_count(matrix: Matrix, row: Int) -> Int { matrix.reads(row).size + 1 }

// Cuts a structure that's numbered floor by floor into upright strips, each of which reads only
// those before it. A row's key is the row of the middle floor that it lines up with.
pub fn in_strips(matrix: Matrix, threads: Size) -> Partition {
  size = matrix.size()
  middle = size / 2

  // No row's key is below that of a row that it reads.
  var keys = List.filled(size, u32(size - 1))
  for row in reverse 0..size {
    key = if row >= middle { u32(row) } else { keys[row] }
    for earlier in matrix.reads(row) { keys[earlier] = min(keys[earlier], key) }
  }

  for row in middle..size {
    var key: u32 = 0
    for earlier in matrix.reads(row) { key = max(key, keys[earlier]) }
    keys[row] = key
  }

  var work_of_key = List.filled(size, 0)
  for row, key in keys { work_of_key[key] += costs.of_row(matrix, row) }
  total = work_of_key.sum()
  var thread_of_key = List<u8>(), before = 0
  for amount in work_of_key {
    thread_of_key.push(u8((before + amount / 2) * threads / (total + 1)))
    before += amount
  }

  Partition { thread_of_row: keys.map(key => thread_of_key[key]), keys }
}

// A part of the range of threads, measured in threads.
data Portion { start: F64, end: F64 }

// A portion doesn't get a thread that it has less of than this.
const sliver = 0.25

fn Portion.threads(self) -> (Int, Int) {
  first = (@start + sliver).to_int_clamped()
  end = (@end - sliver).ceil().to_int_clamped()
  middle = ((@start + @end) / 2.0).to_int_clamped()
  if end - first > 1 { (first, end) } else { (middle, middle + 1) }
}

// Suits a Cholesky factor. A row's parent is the first row that reads it, and there subtrees don't
// read each other. Each subtree gets a portion of its parent's threads by its work, and the rows
// above several threads' subtrees are shared among those threads.
pub fn by_subtrees(matrix: Matrix, threads: Size) -> Partition {
  size = matrix.size()
  var parents = List.filled(size, size), work_below = List.filled(size + 1, 0)
  for row in reverse 0..size {
    for earlier in matrix.reads(row) { parents[earlier] = row }
  }

  for row, parent in parents {
    work_below[parent] += work_below[row] + costs.of_row(matrix, row)
  }

  // A parent's portion and work shrink as its children take theirs. The roots' parent is `size`.
  var portions = List.filled(size + 1, Portion { start: 0.0, end: F64(threads) })
  var ranges = List.filled(size, (0, 0))
  for row, parent in reverse parents {
    left = portions[parent]
    own = work_below[row] + costs.of_row(matrix, row)
    start = left.end - (left.end - left.start) * F64(own) / F64(work_below[parent])
    portions[parent].end = start
    work_below[parent] -= own

    portion = Portion { start, end: left.end }
    (first, end) = portion.threads()
    ranges[row] = (first, end)
    portions[row] = if end - first > 1 {
      portion
    } else {
      Portion { start: F64(first), end: F64(end) }
    }
  }

  var thread_of_row = List<u8>()
  for alike in ranges.chunks_by(range => range) {
    (first, end) = alike[0]
    for at in 0..alike.size {
      thread_of_row.push(u8(first + at * (end - first) / alike.size))
    }
  }

  Partition { thread_of_row }
}
