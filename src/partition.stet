// Ways to choose each row's thread other than by cutting up every level, which has threads reading
// each other's rows in both directions at every level. Any choice gives the right answers, so these
// only have to be good for some matrices.
import ./matrix { Matrix }

// A stage's rows are computed in the order of their `keys`, or of their numbers if there are none.
pub data Partition { thread_of_row: List<u8>, keys: List<u32> = [] }

// Sorts rows by thread and then by key.
pub fn Partition.place(self, row: u32) -> Int {
  Int(@thread_of_row[row]) << 32 | if @keys.is_empty() { 0 } else { Int(@keys[row]) }
}

fn work(matrix: Matrix, row: Int) -> Int { 3 + matrix.reads(row).size }

// Cuts a structure that's numbered floor by floor into upright strips, each of which reads only
// those before it. A row's key is the row of the middle floor that it lines up with.
pub fn in_strips(matrix: Matrix, threads: Size) -> Partition {
  size = matrix.size()
  middle = size / 2

  // No row's key is below that of a row that it reads.
  var keys = List.filled(size, u32(size - 1))
  for row in reverse 0..size {
    key = if row >= middle { u32(row) } else { keys[row] }
    for earlier in matrix.reads(row) { keys[earlier] = min(keys[earlier], key) }
  }

  for row in middle..size {
    var key: u32 = 0
    for earlier in matrix.reads(row) { key = max(key, keys[earlier]) }
    keys[row] = key
  }

  var work_of_key = List.filled(size, 0)
  for row, key in keys { work_of_key[key] += work(matrix, row) }
  total = work_of_key.sum()
  var thread_of_key = List<u8>(), before = 0
  for amount in work_of_key {
    thread_of_key.push(u8((before + amount / 2) * threads / (total + 1)))
    before += amount
  }

  Partition { thread_of_row: keys.map(key => thread_of_key[key]), keys }
}

// A part of the range of threads, measured in threads.
data Portion { start: F64, end: F64 }

// A portion doesn't get a thread that it has less of than this.
const sliver = 0.25

fn Portion.threads(self) -> (Int, Int) {
  first = (@start + sliver).to_int_clamped()
  end = (@end - sliver).ceil().to_int_clamped()
  middle = ((@start + @end) / 2.0).to_int_clamped()
  if end - first > 1 { (first, end) } else { (middle, middle + 1) }
}

// Suits a Cholesky factor. A row's parent is the first row that reads it, and there subtrees don't
// read each other. Each subtree gets a portion of its parent's threads by its work, and the rows
// above several threads' subtrees are shared among those threads.
pub fn by_subtrees(matrix: Matrix, threads: Size) -> Partition {
  size = matrix.size()
  var parents = List.filled(size, size), work_below = List.filled(size + 1, 0)
  for row in reverse 0..size {
    for earlier in matrix.reads(row) { parents[earlier] = row }
  }

  for row, parent in parents { work_below[parent] += work_below[row] + work(matrix, row) }

  // A parent's portion and work shrink as its children take theirs. The roots' parent is `size`.
  var portions = List.filled(size + 1, Portion { start: 0.0, end: F64(threads) })
  var ranges = List.filled(size, (0, 0))
  for row, parent in reverse parents {
    left = portions[parent]
    own = work_below[row] + work(matrix, row)
    start = left.end - (left.end - left.start) * F64(own) / F64(work_below[parent])
    portions[parent].end = start
    work_below[parent] -= own

    portion = Portion { start, end: left.end }
    (first, end) = portion.threads()
    ranges[row] = (first, end)
    portions[row] = if end - first > 1 {
      portion
    } else {
      Portion { start: F64(first), end: F64(end) }
    }
  }

  var thread_of_row = List<u8>()
  for alike in ranges.chunks_by(range => range) {
    (first, end) = alike[0]
    for at in 0..alike.size {
      thread_of_row.push(u8(first + at * (end - first) / alike.size))
    }
  }

  Partition { thread_of_row }
}
