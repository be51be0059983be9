import ./samples { FewThreads, Grid, Sample, with_pattern }

test "a strip reads only itself and those before it" (sample: Sample, threads: FewThreads) {
  matrix = sample.matrix()
  thread_of_row = in_strips(matrix, threads).thread_of_row
  for row, thread in thread_of_row {
    expect thread < threads and matrix.reads(row).all(earlier => thread_of_row[earlier] <= thread)
  }
}

test "a wall is cut into upright strips" {
  wall = Grid { width: 4, height: 6, odd_members: 0, seed: 1 }.matrix()
  expect in_strips(wall, 2).thread_of_row == [u8(0), 0, 1, 1].repeat(6)
}

test "every subtree is on one of the threads" (sample: Sample, threads: FewThreads) {
  expect by_subtrees(sample.matrix(), threads).thread_of_row.all(thread => thread < threads)
}

test "two subtrees get a thread each, and share the rows above them" {
  matrix = with_pattern([[], [0], [0, 1], [], [3], [3, 4], [2, 5], [2, 5, 6]])
  expect by_subtrees(matrix, 2).thread_of_row == [0, 0, 0, 1, 1, 1, 0, 1]
}

test "a level is divided by its entries, and not by its rows" {
  matrix = with_pattern([[], [], [], [0, 1, 2], [0], [1]])
  expect by_levels(matrix, Levels(matrix), 2, 1).thread_of_row[3..] == [0, 1, 1]
}

test "a level gets only the threads that it has a grain of work for" {
  matrix = with_pattern([[], [], [], [], [], []])
  levels = Levels(matrix)
  expect by_levels(matrix, levels, 256, 1).threads() == 6
  expect by_levels(matrix, levels, 4, 1).threads() == 4
  expect by_levels(matrix, levels, 4, 3).threads() == 2
  expect by_levels(matrix, levels, 4, Int.max_value()).threads() == 1
}

test "a chain stays on one thread, and threads without rows aren't counted" {
  var rows = Partition { thread_of_row: [255, 0, 7, 3] }
  expect rows.settle([Panel { first_row: 1, rows: 3, columns: [] }]) == 2
  expect rows.thread_of_row == [1, 0, 0, 0]
}
