test "times are shown for a step and in total" {
  comparison = Comparison {
    steps: 2,
    rows: 1,
    levels: 1,
    threads: 1,
    planning_time: 1500us,
    costs: [Cost { method: :all_signals, waits: 7, time: 4321us }],
  }

  expect comparison.report() == """
    1 row, 1 level, 2 steps, 1 thread; planned in 1.5 ms
                 waits/step  us/step  total ms
    all signals           7   2160.5       4.3
    All results match bit for bit.
    """
}

test "a stop comes before the report, and has no commas" {
  comparison = Comparison {
    steps: 1204,
    stop: Stop { step: 1203, row: 2525 },
    rows: 2880,
    levels: 1,
    threads: 1,
    planning_time: 0s,
    costs: [],
  }

  lines = comparison.report().lines().map(line => copy line)
  expect lines[0] == "Stopped at step 1204: row 2526 passed the limit."
  expect lines[1].starts_with("2,880 rows, 1 level, 1,204 steps, ")
}
