// Assigns rows to threads. A row's *level* is the length of the longest chain of rows that it
// depends on, so the rows of one level don't read each other. Each level is cut into *stages*, at
// most one for each thread.
import ./matrix { Matrix }
import ./partition { Partition }

pub type ThreadCount = Int where 1 <= it <= 256  // The runtime can't start more.

// The fewest entries that are worth a thread, since a signal costs as much as a hundred or so.
pub type Grain = Int where 1 <= it

pub data Stage { thread: Size, level: Size, rows: List<u32> }

// Stages are known by their index in `stages`, which is in order of level. A thread runs its own in
// that order. `threads` counts only those that have any.
pub data Division { threads: Size, levels: Size, stages: List<Stage> }

// Gives each level as many threads as it has a grain of work for.
pub fn Division.new(matrix: Matrix, max_threads: ThreadCount, grain: Grain) -> Division {
  // No row is left out.
  claim every row: u32 {
    if row < matrix.size() {
      any stage in result.stages { stage.rows.has(row) }
    }
  }

  levels = rows_by_level(matrix)
  var stages = List<Stage>(), threads = 0
  for level, rows in levels {
    invariant every done in 0..level {
      every row in levels[done] {
        any stage in stages { stage.rows.has(row) }
      }
    }

    shares = divide(matrix, rows, max_threads, grain)
    threads = max(threads, shares.size)
    stages.append(List.filled_by(shares.size, thread => Stage {
      thread,
      level,
      rows: shares[thread],
    }))
  }

  Division { threads, levels: levels.size, stages }
}

// Returns none if the partition leaves one of the threads with no rows.
pub fn Division.of(matrix: Matrix, threads: Size, partition: Partition) -> Division? {
  // No row is left out.
  claim if result is some(division) {
    every row: u32 {
      if row < matrix.size() {
        any stage in division.stages { stage.rows.has(row) }
      }
    }
  }

  if not are_all_used(threads, partition.thread_of_row) { return none }
  levels = rows_by_level(matrix)
  var stages = List<Stage>()
  for level, rows in levels {
    invariant every done in 0..level {
      every row in levels[done] {
        any stage in stages { stage.rows.has(row) }
      }
    }

    stages.append(cut_level(level, rows, partition))
  }

  Division { threads, levels: levels.size, stages }
}

fn are_all_used(threads: Size, thread_of_row: [u8]) -> Bool {
  var is_used = List.filled(threads, false)
  for thread in thread_of_row { is_used[thread] = true }
  not is_used.has(false)
}

fn cut_level(level: Size, rows: [u32], partition: Partition) -> List<Stage> {
  claim every row in rows {
    any stage in result { stage.rows.has(row) }
  }

  var in_order = copy rows, stages = List<Stage>()
  in_order.sort_by_int(row => partition.place(row))
  for row in in_order {
    thread = partition.thread_of_row[row]
    if stages.is_empty() or stages[stages.size - 1].thread != thread {
      stages.push(Stage { thread, level, rows: [] })
    }

    stages[stages.size - 1].rows.push(row)
  }

  stages
}

pub fn Division.stages_by_thread(self) -> List<List<Size>> {
  var ids = List.filled(@threads, List<Size>())
  for id, stage in @stages { ids[stage.thread].push(id) }
  ids
}

// A row that one thread computes in stage `source`, and another first reads in stage `reader`.
pub data Import { source: Size, reader: Size, row: u32 }

// Returns each thread's imports, in the order of their readers.
pub fn Division.imports(self, matrix: Matrix) -> List<List<Import>> {
  var stage_of_row = List.filled(matrix.size(), Size(0))
  for id, stage in @stages {
    for row in stage.rows { stage_of_row[row] = id }
  }

  var all = List<List<Import>>(), last_holder = List.filled(matrix.size(), i16(-1))
  for thread, ids in @stages_by_thread() {
    var imports = List<Import>()
    holder = i16(thread)
    for reader in ids {
      for row in @stages[reader].rows {
        last_holder[row] = holder
        for earlier in matrix.reads(row) {
          if last_holder[earlier] == holder { continue }
          last_holder[earlier] = holder
          imports.push(Import { source: stage_of_row[earlier], reader, row: earlier })
        }
      }
    }

    all.push(imports)
  }

  all
}

// Roughly how long the stage takes, in entries.
pub fn Stage.work(self, matrix: Matrix) -> Int { @rows.sum(row => 3 + matrix.reads(row).size) }

fn rows_by_level(matrix: Matrix) -> List<List<u32>> {
  claim every row: u32 {
    if row < matrix.size() {
      any rows in result { rows.has(row) }
    }
  }

  var level_of = List<Int>(), levels = List<List<u32>>()
  for row in 0..matrix.size() {
    var level = 0
    for earlier in matrix.reads(row) { level = max(level, level_of[earlier] + 1) }
    level_of.push(level)
    if level == levels.size { levels.push([]) }
    levels[level].push(u32(row))
  }

  levels
}

// Cuts a level into runs with about the same number of entries. Rows that are numbered alike tend
// to be neighbors in the structure, so a thread mostly reads what it computed itself.
fn divide(matrix: Matrix, rows: [u32], max_threads: ThreadCount, grain: Grain) -> List<List<u32>> {
  claim every row in rows {
    any share in result { share.has(row) }
  }

  total = rows.sum(row => entry_count(matrix, row))
  count = (total / grain).clamp(1, min(max_threads, rows.size))
  var shares = List.filled(count, List<u32>()), before = 0
  for at, row in rows {
    invariant every done in rows[..at] {
      any share in shares { share.has(done) }
    }

    entries = entry_count(matrix, row)
    shares[(before + entries / 2) * count / total].push(row)
    before += entries
  }

  // One long row can cover several shares.
  shares.retain(share => not share.is_empty())
  shares
}

fn entry_count(matrix: Matrix, row: Int) -> Int { matrix.reads(row).size + 1 }
