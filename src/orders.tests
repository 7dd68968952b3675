// Trader 0 places an order for ten shares at the first limit, trader 1 at the second, and so on.
fn queue_of(side: Side, limits: [Price]) -> Queue {
  var queue = Queue(side)
  for trader, limit in limits { queue.place(trader, limit, 10) }
  queue
}

fn Queue.traders(self) -> List<Int> { @orders.map(order => order.trader) }

test "the highest bid is first, and ties go by arrival" {
  expect queue_of(:buy, [99, 101, 100, 101]).traders() == [1, 3, 2, 0]
}

test "the lowest ask is first, and ties go by arrival" {
  expect queue_of(:sell, [101, 99, 100, 99]).traders() == [1, 3, 2, 0]
}

test "a replaced order loses its place" {
  var queue = queue_of(:buy, [100, 100])
  queue.place(0, 100, 10)
  expect queue.traders() == [1, 0]
}

test "a partly filled order keeps its place" {
  var queue = queue_of(:buy, [100, 100])
  queue.fill_first(4)
  expect queue.traders() == [0, 1] and queue.orders[0].shares == 6
  queue.fill_first(6)
  expect queue.traders() == [1]
}

test "canceling removes only that trader's order" {
  var queue = queue_of(:sell, [100, 100, 100])
  queue.cancel(1)
  queue.cancel(7)
  expect queue.traders() == [0, 2]
}

test "depth counts the orders near the price, and those past it" {
  expect queue_of(:buy, [97, 98, 100, 110]).depth(100, 2) == 30
  expect queue_of(:sell, [103, 102, 90]).depth(100, 2) == 20
}
