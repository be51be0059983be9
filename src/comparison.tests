test "times are shown for a step and in total" {
  comparison = Comparison {
    steps: 2,
    rows: 1,
    levels: 1,
    threads: 1,
    planning_time: 1500us,
    costs: [Cost { method: :all_signals, waits: 7, time: 4321us }],
  }

  expect comparison.report() == """
    1 row, 1 level, 2 steps, 1 thread; planned in 1.5 ms
                 waits/step  us/step  total ms
    all signals           7   2160.5       4.3
    All results match bit for bit.
    """
}
