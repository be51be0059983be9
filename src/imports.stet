// Works out which of the other threads' rows each thread needs a copy of, and by when.
import ./division { Division, are_stages_of, reads }
import ./matrix { Matrix }

// A row that one thread computes in stage `source`, and another first reads in stage `reader`.
pub data Import { source: Size, reader: Size, row: u32 }

// Whether each row that a stage reads is its own thread's, or has been imported by then.
pub spec fn supply(imports: [List<Import>], division: Division, matrix: Matrix) -> Bool {
  imports.size == division.threads and every id, stage in division.stages {
    every row: u32 {
      if reads(matrix, stage, row) {
        is_held(row, id, stage.thread, imports[stage.thread], division)
      }
    }
  }
}

pub spec fn is_held(row: u32, id: Int, thread: Int, imports: [Import], division: Division) -> Bool {
  row < division.stage_of_row.size
    and (division.stages[division.stage_of_row[row]].thread == thread
      or any one in imports { one.row == row and one.reader <= id })
}

// Whether these are other threads' rows that the thread really reads, in the order of their
// readers.
pub spec fn are_imports_of(
  thread: Int,
  imports: [Import],
  division: Division,
  leftovers: Matrix,
) -> Bool {
  every at, one in imports {
    one.row < division.stage_of_row.size
      and one.source == division.stage_of_row[one.row]
      and one.reader < division.stages.size
      and division.stages[one.reader].thread == thread
      and division.stages[one.source].thread != thread
      and reads(leftovers, division.stages[one.reader], one.row)
      and every before in 0..at { imports[before].reader <= one.reader }
  }
}

// Returns each thread's imports.
pub fn find(division: Division, leftovers: Matrix) -> List<List<Import>> {
  claim supply(result, division, leftovers)
  claim every thread, imports in result { are_imports_of(thread, imports, division, leftovers) }

  var all = List<List<Import>>(), last_holder = List.filled(division.stage_of_row.size, i16(-1))
  for thread, ids in division.stages_by_thread() {
    invariant all.size == thread
      and last_holder.size == division.stage_of_row.size
      and every holder in last_holder { holder < thread }

    all.push(of_thread(division, leftovers, i16(thread), ids, edit last_holder))
  }

  all
}

// `last_holder` has the last thread so far to have each row.
fn of_thread(
  division: Division,
  leftovers: Matrix,
  thread: i16,
  ids: [Size],
  edit last_holder: [i16],
) -> List<Import> {
  proved require are_stages_of(thread, ids, division.stages)
  proved require last_holder.size == division.stage_of_row.size
    and every holder in last_holder { holder < thread }

  claim every holder in last_holder { holder <= thread }
  claim are_imports_of(thread, result, division, leftovers)
  claim every id in ids {
    every row: u32 {
      if reads(leftovers, division.stages[id], row) { is_held(row, id, thread, result, division) }
    }
  }

  var imports = List<Import>()
  for at, reader in ids {
    // The stages so far have all that they read.
    invariant every id in ids[..at] {
      every row: u32 {
        if reads(leftovers, division.stages[id], row) {
          is_held(row, id, thread, imports, division)
        }
      }
    }

    spec earlier = imports
    rows = division.stages[reader].rows_read(leftovers)
    for next, row in rows {
      invariant earlier.is_prefix_of(imports)
        and are_imports_of(thread, imports, division, leftovers)
        and every one in imports { one.reader <= reader }
      invariant are_holders(last_holder, thread, imports, division)
      invariant every done in rows[..next] {
        done < last_holder.size and last_holder[done] == thread
      }

      if last_holder[row] == thread { continue }
      last_holder[row] = thread
      source = division.stage_of_row[row]
      if division.stages[source].thread != thread { imports.push(Import { source, reader, row }) }
    }
  }

  imports
}

spec fn are_holders(
  last_holder: [i16],
  thread: Int,
  imports: [Import],
  division: Division,
) -> Bool {
  last_holder.size == division.stage_of_row.size and every row, holder in last_holder {
    holder < thread
      or (holder == thread
        and (division.stages[division.stage_of_row[row]].thread == thread
          or any one in imports { one.row == row }))
  }
}
