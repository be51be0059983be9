// Assigns rows to threads. A row's *level* is the length of the longest chain of rows that it
// depends on, so the rows of one level don't read each other. Each level is cut into *tasks*, at
// most one for each thread.
import ./matrix { Matrix }

pub type ThreadCount = Int where 1 <= it <= 256  // The runtime can't start more.

// The fewest entries that are worth a thread, since a signal costs as much as a hundred or so.
pub type Grain = Int where 1 <= it

pub data Task { thread: Size, level: Size, rows: List<u32> }

// Tasks are known by their index in `tasks`, which is in order of level. A thread runs its own in
// that order. `threads` counts only those that have any.
//
// After the last level, each thread has a *closing* task with no rows. It waits for the whole
// solve, as a simulation's next time step would.
pub data Schedule { threads: Size, levels: Size, tasks: List<Task> }

pub fn Schedule.new(matrix: Matrix, max_threads: ThreadCount, grain: Grain) -> Schedule {
  // No row is left out.
  claim every row: u32 {
    if row < matrix.size() {
      any task in result.tasks { task.rows.has(row) }
    }
  }

  levels = rows_by_level(matrix)
  var tasks = List<Task>(), threads = 0
  for level, rows in levels {
    invariant every done in 0..level {
      every row in levels[done] {
        any task in tasks { task.rows.has(row) }
      }
    }

    shares = divide(matrix, rows, max_threads, grain)
    threads = max(threads, shares.size)
    tasks.append(List.filled_by(shares.size, thread => Task {
      thread,
      level,
      rows: shares[thread],
    }))
  }

  for thread in 0..threads { tasks.push(Task { thread, level: levels.size, rows: [] }) }
  Schedule { threads, levels: levels.size, tasks }
}

pub fn Task.is_closing(self) -> Bool { @rows.is_empty() }

pub fn Schedule.tasks_by_thread(self) -> List<List<Size>> {
  var ids = List.filled(@threads, List<Size>())
  for id, task in @tasks { ids[task.thread].push(id) }
  ids
}

fn rows_by_level(matrix: Matrix) -> List<List<u32>> {
  claim every row: u32 {
    if row < matrix.size() {
      any rows in result { rows.has(row) }
    }
  }

  var level_of = List<Int>(), levels = List<List<u32>>()
  for row in 0..matrix.size() {
    var level = 0
    for earlier in matrix.reads(row) { level = max(level, level_of[earlier] + 1) }
    level_of.push(level)
    if level == levels.size { levels.push([]) }
    levels[level].push(u32(row))
  }

  levels
}

// Cuts a level into runs with about the same number of entries. Rows that are numbered alike tend
// to be neighbors in the structure, so a thread mostly reads what it computed itself.
fn divide(matrix: Matrix, rows: [u32], max_threads: ThreadCount, grain: Grain) -> List<List<u32>> {
  claim every row in rows {
    any share in result { share.has(row) }
  }

  total = rows.sum(row => entry_count(matrix, row))
  count = (total / grain).clamp(1, min(max_threads, rows.size))
  var shares = List.filled(count, List<u32>()), before = 0
  for at, row in rows {
    invariant every done in rows[..at] {
      any share in shares { share.has(done) }
    }

    entries = entry_count(matrix, row)
    shares[(before + entries / 2) * count / total].push(row)
    before += entries
  }

  // One long row can cover several shares.
  shares.retain(share => not share.is_empty())
  shares
}

fn entry_count(matrix: Matrix, row: Int) -> Int { matrix.reads(row).size + 1 }
