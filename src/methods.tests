test "in any four rounds, each method goes first once and follows each other once" (first: u16) {
  orders = List.filled_by(4, round => order_in(first + round))
  for method in Method.all {
    expect orders.all(order => order.count(one => one == method) == 1)
    expect orders.count(order => order[0] == method) == 1
    before = orders.filter_map(order => order.get((try order.find(method)) - 1))
    expect before.size == 3 and Set.of(before).size == 3
  }
}
