// Divides the work of a solve into *stages*, each of which is one thread's part of one level.
import ./chains {
  Panel, are_apart, comes_before, has_column, has_piece, has_rising_columns, is_piece,
  is_ready_to_cut, share_a_row,
}
import ./costs
import ./levels { Levels, are_listed }
import ./lists { is_rising }
import ./matrix { Matrix }
import ./partition { Partition, suits_twins }

// A stage makes its panels, and then computes its rows. It reads only rows of lower levels.
pub data Stage { thread: Size, level: Size, panels: List<Panel> = [], rows: List<u32> = [] }

// Stages are known by their index in `stages`, which is in order of level. A thread runs its own in
// that order, and each thread has some.
pub type Division {
  pub readonly threads: Size,
  pub readonly levels: Size,
  pub readonly stages: List<Stage>,
  pub readonly stage_of_row: List<Size>,
}
  claim are_in_order(@stages)
    and every stage in @stages { stage.thread < @threads and stage.level < @levels }

  // Every row is in exactly one stage, and is there once.
  claim locates(@stage_of_row, @stages)
    and every stage in @stages { stage.rows.all_distinct(row => row) }

  // A row's panels are made on its thread, before it, and in the order of their columns.
  claim every id, stage in @stages {
    are_apart(stage.panels)
      and every panel in stage.panels { is_in_place(panel, id, @stages, @stage_of_row) }
  }

  claim every second in 0..@stages.size {
    every first in 0..second {
      all_come_before(@stages[first].panels, @stages[second].panels)
    }
  }

// So a thread has at most one stage in a level.
spec fn are_in_order(stages: [Stage]) -> Bool {
  every second in 0..stages.size {
    every first in 0..second {
      stages[first].level < stages[second].level
        or (stages[first].level == stages[second].level
          and stages[first].thread < stages[second].thread)
    }
  }
}

spec fn locates(stage_of_row: [Size], stages: [Stage]) -> Bool {
  (every row, id in stage_of_row {
    id < stages.size and any listed in stages[id].rows { listed == row }
  })
    and every id, stage in stages {
      every row in stage.rows { row < stage_of_row.size and stage_of_row[row] == id }
    }
}

// Whether a panel in stage `id` comes after the levels that it reads, and before its rows.
spec fn is_in_place(panel: Panel, id: Int, stages: [Stage], stage_of_row: [Size]) -> Bool {
  0 <= id < stages.size
    and has_rising_columns(panel)
    and (every column in panel.columns {
      column.row < stage_of_row.size
        and stage_of_row[column.row] < stages.size
        and stages[stage_of_row[column.row]].level < stages[id].level
    })
    and every row in panel.first_row..panel.first_row + panel.rows {
      row < stage_of_row.size
        and id <= stage_of_row[row] < stages.size
        and stages[stage_of_row[row]].thread == stages[id].thread
    }
}

spec fn all_come_before(earlier: [Panel], later: [Panel]) -> Bool {
  every first in earlier {
    every second in later {
      if share_a_row(first, second) { comes_before(first, second) }
    }
  }
}

// Whether the division has the matrix's rows, and each reads only rows of lower levels.
pub spec fn reads_lower_levels(division: Division, matrix: Matrix) -> Bool {
  division.stage_of_row.size == matrix.size() and every row, id in division.stage_of_row {
    every earlier in matrix.reads(row) {
      division.stages[division.stage_of_row[earlier]].level < division.stages[id].level
    }
  }
}

// Whether each row of a joined matrix is on the same thread as its twin.
pub spec fn keeps_twins(division: Division) -> Bool {
  every row, id in division.stage_of_row {
    twin_stage = division.stage_of_row[division.stage_of_row.size - 1 - row]
    division.stages[id].thread == division.stages[twin_stage].thread
  }
}

// `panels` has one for each whole chain.
pub fn Division.new(levels: Levels, panels: [Panel], take partition: Partition) -> Division {
  proved require are_listed(levels.level_of, levels.rows)
  proved require are_apart(panels)
    and every panel in panels { is_ready_to_cut(panel, levels.level_of) }

  // No column of a panel is left out.
  claim every panel in panels {
    every column in panel.columns {
      any stage in result.stages { has_piece(stage.panels, panel, column.row) }
    }
  }

  claim result.stage_of_row.size == levels.level_of.size
  claim every row, id in result.stage_of_row { result.stages[id].level == levels.level_of[row] }

  claim if old partition.thread_of_row.size == levels.level_of.size
      and suits_twins(old partition.thread_of_row, panels) {
    keeps_twins(result)
  }

  threads = partition.settle(panels)
  pieces = pieces_by_level(levels, panels, partition)
  var stages = List<Stage>()
  for level, rows in levels.rows {
    invariant are_in_order(stages) and every stage in stages {
      stage.thread < threads
        and stage.level < level
        and takes_from(stage, levels.rows[stage.level], partition.thread_of_row)
    }

    invariant every row, lower in levels.level_of {
      lower >= level or any stage in stages {
        any listed in stage.rows { listed == row }
      }
    }

    invariant every stage in stages {
      stage.level < pieces.size
        and takes_panels_from(stage, pieces[stage.level], partition.thread_of_row)
    }

    invariant every lower in 0..level {
      every piece in pieces[lower] {
        any stage in stages { stage.panels.has(piece) }
      }
    }

    stages.append(cut_level(level, rows, pieces[level], partition, threads))
  }

  stage_of_row = locate_rows(stages, levels.level_of.size)
  prove every row, id in stage_of_row {
    id < stages.size
      and row < partition.thread_of_row.size
      and stages[id].thread == partition.thread_of_row[row]
      and stages[id].level == levels.level_of[row]
  }

  Division { threads, levels: levels.rows.size, stages, stage_of_row }
}

fn locate_rows(stages: [Stage], count: Size) -> List<Size> {
  claim result.size == count
  claim every stage in stages {
    every row in stage.rows {
      row < count and result[row] < stages.size and stages[result[row]].rows.has(row)
    }
  }

  var stage_of_row = List.filled(count, Size(0))
  for id, stage in stages {
    for row in stage.rows { stage_of_row[row] = id }
  }

  stage_of_row
}

fn pieces_by_level(levels: Levels, panels: [Panel], partition: Partition) -> List<List<Panel>> {
  proved require are_apart(panels)
    and every panel in panels { is_ready_to_cut(panel, levels.level_of) }

  claim result.size == levels.rows.size and are_cut_from(result, panels, levels.level_of)

  var pieces = List.filled(levels.rows.size, List<Panel>())
  for at, panel in panels {
    invariant pieces.size == levels.rows.size
      and are_cut_from(pieces, panels[..at], levels.level_of)

    add_pieces(panel.cut(levels.level_of, partition.thread_of_row), edit pieces)
  }

  pieces
}

spec fn are_cut_from(by_level: [List<Panel>], panels: [Panel], level_of: [Int]) -> Bool {
  (every level, pieces in by_level {
    are_apart(pieces)
      and (every lower in 0..level { all_come_before(by_level[lower], pieces) })
      and every piece in pieces {
        any panel in panels { is_piece(piece, level, panel, level_of) }
      }
  })
    and every panel in panels {
      every column in panel.columns {
        any pieces in by_level { has_piece(pieces, panel, column.row) }
      }
    }
}

fn add_pieces(take pieces: List<(Int, Panel)>, edit by_level: [List<Panel>]) {
  proved require every second in 0..pieces.size {
    every first in 0..second { pieces[first].0 < pieces[second].0 }
  }

  claim by_level.size == old by_level.size
  claim every piece in old pieces {
    0 <= piece.0 < by_level.size and by_level[piece.0] == (old by_level)[piece.0] + [piece.1]
  }

  claim every level in 0..by_level.size {
    by_level[level] == (old by_level)[level] or any piece in old pieces { piece.0 == level }
  }

  for (level, piece) in take pieces { by_level[level].push(piece) }
}

// Whether the stage has only some of these rows, each once, and they're its thread's.
spec fn takes_from(stage: Stage, rows: [u32], thread_of_row: [u8]) -> Bool {
  stage.rows.all_distinct(row => row) and every row in stage.rows {
    rows.has(row) and row < thread_of_row.size and thread_of_row[row] == stage.thread
  }
}

spec fn takes_panels_from(stage: Stage, panels: [Panel], thread_of_row: [u8]) -> Bool {
  are_apart(stage.panels) and every panel in stage.panels {
    panels.has(panel)
      and panel.first_row < thread_of_row.size
      and thread_of_row[panel.first_row] == stage.thread
  }
}

fn cut_level(
  level: Size,
  rows: [u32],
  panels: [Panel],
  partition: Partition,
  threads: Size,
) -> List<Stage> {
  proved require rows.all_distinct(row => row) and are_apart(panels)

  claim are_in_order(result) and every stage in result {
    stage.level == level
      and stage.thread < threads
      and takes_from(stage, rows, partition.thread_of_row)
  }

  claim every row in rows {
    any stage in result { stage.rows.has(row) }
  }

  claim every stage in result { takes_panels_from(stage, panels, partition.thread_of_row) }
  claim every panel in panels {
    any stage in result { stage.panels.has(panel) }
  }

  var in_order = copy rows
  in_order.sort_by_int(row => partition.place(row))
  var stages = List.filled_by(threads, thread => Stage { thread, level })
  for at, row in in_order {
    invariant stages.size == threads and every thread, stage in stages {
      stage.thread == thread
        and stage.level == level
        and stage.panels.is_empty()
        and takes_from(stage, in_order[..at], partition.thread_of_row)
    }

    invariant every done in in_order[..at] {
      done < partition.thread_of_row.size
        and partition.thread_of_row[done] < threads
        and stages[partition.thread_of_row[done]].rows.has(done)
    }

    stages[partition.thread_of_row[row]].rows.push(row)
  }

  spec with_rows = stages
  for at, panel in panels {
    invariant stages.size == threads and every thread, stage in stages {
      stage.thread == thread
        and stage.level == level
        and stage.rows == with_rows[thread].rows
        and takes_panels_from(stage, panels[..at], partition.thread_of_row)
    }

    invariant every done in panels[..at] {
      done.first_row < partition.thread_of_row.size
        and partition.thread_of_row[done.first_row] < threads
        and stages[partition.thread_of_row[done.first_row]].panels.has(done)
    }

    stages[partition.thread_of_row[panel.first_row]].panels.push(panel)
  }

  stages.retain(stage => not (stage.rows.is_empty() and stage.panels.is_empty()))
  stages
}

pub fn Division.stages_by_thread(self) -> List<List<Size>> {
  claim result.size == @threads
    and every thread, ids in result { are_stages_of(thread, ids, @stages) }

  var ids = List.filled(@threads, List<Size>())
  for id, stage in @stages {
    invariant ids.size == @threads
      and every thread, own in ids { are_stages_of(thread, own, @stages[..id]) }

    ids[stage.thread].push(id)
  }

  ids
}

// Whether `ids` are just the thread's stages, in order.
pub spec fn are_stages_of(thread: Int, ids: [Size], stages: [Stage]) -> Bool {
  is_rising(ids)
    and (every id in ids { id < stages.size and stages[id].thread == thread })
    and every id, stage in stages {
      stage.thread != thread or any own in ids { own == id }
    }
}

// Whether one of the stage's rows or panels reads row `earlier`.
pub spec fn reads(matrix: Matrix, stage: Stage, earlier: u32) -> Bool {
  (any row in stage.rows { row < matrix.size() and matrix.reads(row).has(earlier) })
    or any panel in stage.panels { has_column(panel, earlier) }
}

// Lists a row each time that it's read.
pub fn Stage.rows_read(self, matrix: Matrix) -> List<u32> {
  claim every earlier: u32 { result.has(earlier) == reads(matrix, self, earlier) }

  var found = List<u32>()
  for at, panel in @panels {
    invariant every earlier: u32 {
      found.has(earlier) == any done in @panels[..at] { has_column(done, earlier) }
    }

    found.extend(panel.columns.map(column => column.row))
  }

  spec by_panels = found
  for at, row in @rows {
    invariant every earlier: u32 {
      found.has(earlier)
        == (by_panels.has(earlier)
          or any done in @rows[..at] { done < matrix.size() and matrix.reads(done).has(earlier) })
    }

    found.extend(matrix.reads(row))
  }

  found
}

// Roughly how long the stage takes, in entries.
pub fn Stage.work(self, leftovers: Matrix) -> Int {
  @panels.sum(panel => costs.of_panel(panel)) + @rows.sum(row => costs.of_row(leftovers, row))
}
