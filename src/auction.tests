import ./book { Account }
import ./orders { Order, Quantity, Side }

// Each order is a side, a limit and a number of shares, and has a trader of its own.
fn book_of(entries: [(Side, Price, Quantity)]) -> Book {
  var book = Book(List.filled(entries.size, Account { cash: 1_000_000, shares: 1000 }))
  for trader, (side, limit, shares) in entries { book.place(Order { trader, side, limit, shares }) }
  book
}

// The auction's price, and the shares that it traded.
fn outcome(entries: [(Side, Price, Quantity)], last_price: Price) -> (Int, Int)? {
  var book = book_of(entries)
  trades = run(edit book, last_price)
  ((try trades.first()).price, trades.sum(trade => trade.shares))
}

test "the price that matches the most shares wins, however far it is from the last" {
  expect outcome([(:buy, 95, 10), (:buy, 90, 30), (:sell, 90, 25), (:sell, 85, 10)], 100)
    == (90, 35)
}

test "nothing trades unless a bid reaches an ask" {
  expect outcome([], 100) is none
  expect outcome([(:sell, 1, 10)], 100) is none
  expect outcome([(:buy, 99, 10), (:sell, 100, 10)], 100) is none
}

test "a tie goes to the price that's nearest the last" {
  expect outcome([(:buy, 95, 10), (:sell, 90, 10)], 100) == (95, 10)
  expect outcome([(:buy, 95, 10), (:sell, 90, 10)], 92) == (92, 10)
  expect outcome([(:buy, 95, 10), (:sell, 90, 10)], 1) == (90, 10)
}

test "a tie never leaves an order waiting at a better price than the auction's" {
  expect outcome([(:buy, 95, 10), (:sell, 90, 500)], 100) == (90, 10)
  expect outcome([(:buy, 95, 500), (:sell, 90, 10)], 80) == (95, 10)
}

test "the auction reaches the lowest and the highest price" {
  limit = each(1, Int.max_value())
  var book = Book([Account { cash: limit, shares: 0 }, Account { cash: 0, shares: 1 }])
  book.place(Order { trader: 0, side: :buy, limit, shares: 1 })
  book.place(Order { trader: 1, side: :sell, limit, shares: 1 })
  expect run(edit book, 100)[0].price == limit
}
