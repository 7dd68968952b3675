fn two_traders() -> Book {
  Book([Account { cash: 1000, shares: 0 }, Account { cash: 0, shares: 8 }])
}

test "a trade moves shares one way and cash the other" {
  var book = two_traders()
  book.place(Order { trader: 0, side: :buy, limit: 100, shares: 10 })
  book.place(Order { trader: 1, side: :sell, limit: 90, shares: 8 })
  expect book.crosses_at(90) and book.crosses_at(100)
  expect not book.crosses_at(89) and not book.crosses_at(101)

  expect book.cross(95).shares == 8
  expect book.accounts == [Account { cash: 240, shares: 8 }, Account { cash: 760, shares: 0 }]
  expect book.bids.orders[0].shares == 2 and book.asks.orders.is_empty()
}

test "an order needs an account with the cash or the shares" {
  book = two_traders()
  expect not book.can_back(Order { trader: 0, side: :buy, limit: 101, shares: 10 })
  expect not book.can_back(Order { trader: 1, side: :sell, limit: 1, shares: 9 })
  expect not book.can_back(Order { trader: 2, side: :sell, limit: 1, shares: 1 })
  expect not book.can_back(Order { trader: 0, side: :buy, limit: Int.max_value(), shares: 2 })
}

test "trading with oneself changes nothing" {
  var book = Book([Account { cash: 500, shares: 5 }])
  book.place(Order { trader: 0, side: :buy, limit: 100, shares: 5 })
  book.place(Order { trader: 0, side: :sell, limit: 100, shares: 5 })
  _ = book.cross(100)
  expect book.accounts == [Account { cash: 500, shares: 5 }]
}

test "canceling clears both sides" {
  var book = Book([Account { cash: 500, shares: 5 }])
  book.place(Order { trader: 0, side: :buy, limit: 99, shares: 5 })
  book.place(Order { trader: 0, side: :sell, limit: 101, shares: 5 })
  book.cancel(0)
  expect book.bids.orders.is_empty() and book.asks.orders.is_empty()
}
