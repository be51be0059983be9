// Divides the work of a solve into *stages*, each of which is one thread's part of one level.
import ./chains { Panel, is_ready_to_cut }
import ./levels { Levels }
import ./matrix { Matrix }
import ./partition { Partition }

// A stage makes its panels, and then computes its rows. It reads only rows of lower levels.
pub data Stage { thread: Size, level: Size, panels: List<Panel> = [], rows: List<u32> = [] }

// Stages are known by their index in `stages`, which is in order of level. A thread runs its own in
// that order, and each thread has some.
pub data Division { threads: Size, levels: Size, stages: List<Stage> }

// `panels` has one for each whole chain.
pub fn Division.new(levels: Levels, panels: [Panel], take partition: Partition) -> Division {
  proved require every panel in panels { is_ready_to_cut(panel, levels.level_of) }

  // No row is left out.
  claim every rows in levels.rows {
    every row in rows {
      any stage in result.stages { stage.rows.has(row) }
    }
  }

  threads = partition.settle(panels)
  pieces = pieces_by_level(levels, panels, partition)
  var stages = List<Stage>()
  for level, rows in levels.rows {
    stages.append(cut_level(level, rows, pieces[level], partition))
  }

  Division { threads, levels: levels.rows.size, stages }
}

fn pieces_by_level(levels: Levels, panels: [Panel], partition: Partition) -> List<List<Panel>> {
  proved require every panel in panels { is_ready_to_cut(panel, levels.level_of) }

  var pieces = List.filled(levels.rows.size, List<Panel>())
  for panel in panels {
    for (level, piece) in take panel.cut(levels.level_of, partition.thread_of_row) {
      pieces[level].push(piece)
    }
  }

  pieces
}

fn cut_level(level: Size, rows: [u32], panels: [Panel], partition: Partition) -> List<Stage> {
  claim every row in rows {
    any stage in result { stage.rows.has(row) }
  }

  var stages = List<Stage>()
  for panel in panels {
    at = stage_for(edit stages, partition.thread_of_row[panel.first_row], level)
    stages[at].panels.push(panel)
  }

  var in_order = copy rows
  in_order.sort_by_int(row => partition.place(row))
  for row in in_order {
    at = stage_for(edit stages, partition.thread_of_row[row], level)
    stages[at].rows.push(row)
  }

  stages.sort_by_int(stage => stage.thread)
  stages
}

inline fn stage_for(edit stages: List<Stage>, thread: Size, level: Size) -> Size {
  if stages.find_last_where(stage => stage.thread == thread) is some(at) { return at }
  stages.push(Stage { thread, level })
  stages.size - 1
}

pub fn Division.stages_by_thread(self) -> List<List<Size>> {
  var ids = List.filled(@threads, List<Size>())
  for id, stage in @stages { ids[stage.thread].push(id) }
  ids
}

// A row that one thread computes in stage `source`, and another first reads in stage `reader`.
pub data Import { source: Size, reader: Size, row: u32 }

// Returns each thread's imports, in the order of their readers.
pub fn Division.imports(self, leftovers: Matrix) -> List<List<Import>> {
  var stage_of_row = List.filled(leftovers.size(), Size(0))
  for id, stage in @stages {
    for row in stage.rows { stage_of_row[row] = id }
  }

  var all = List<List<Import>>(), last_holder = List.filled(leftovers.size(), i16(-1))
  for thread, ids in @stages_by_thread() {
    var imports = List<Import>()
    holder = i16(thread)
    for reader in ids {
      @stages[reader].each_read(leftovers, row => {
        if last_holder[row] == holder { return }
        last_holder[row] = holder
        imports.push(Import { source: stage_of_row[row], reader, row })
      })

      for row in @stages[reader].rows { last_holder[row] = holder }
    }

    all.push(imports)
  }

  all
}

inline fn Stage.each_read(self, leftovers: Matrix, visit: fn(u32)) {
  for panel in @panels {
    for column in panel.columns { visit(column.row) }
  }

  for row in @rows {
    for earlier in leftovers.reads(row) { visit(earlier) }
  }
}

// Roughly how long the stage takes, in entries.
pub fn Stage.work(self, leftovers: Matrix) -> Int {
  @panels.sum(panel => 32 + 4 * panel.columns.size)
    + @rows.sum(row => 3 + leftovers.reads(row).size)
}
