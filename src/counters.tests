test "a sleeper wakes when the counter gets there, in any order of the threads" {
  simulate(only: [], () => {
    counters = Counters(count: 1, spins: 1)
    cores.each(3, thread => {
      var waiter = Waiter()
      if thread == 0 {
        for _ in 0..3 { counters.increment_for_good(0) }
      } else {
        counters.wait_for(0, thread + 1, edit waiter)
        expect counters.get(0) >= thread + 1
      }
    })
  })
}

test "a thread whose spins are in vain soon spins only briefly, and longer once they pay" {
  counters = Counters(count: 1, spins: 1000)
  var waiter = Waiter { allowance: 2000 }
  for _ in 0..3 { expect not counters.spin_until(0, 1, edit waiter) }
  expect waiter.allowance == 0

  counters.increment(0)
  for _ in 0..5 { expect counters.spin_until(0, 1, edit waiter) }
  expect waiter.allowance == 1000
}
