import ./units

// Four rich traders, a price of 100, a band from 95 to 105, and pauses of three ticks.
fn small_market(window_ticks: units.Ticks? = none) -> Exchange {
  accounts = List.filled(4, Account { cash: 100_000, shares: 1000 })
  Exchange(accounts, Rule { band_percent: 5, pause_ticks: 3, window_ticks }, 100)
}

// These return the price and the shares of each trade.
fn Exchange.buy(edit self, trader: TraderId, shares: Int, limit: Int) -> List<(Int, Int)> {
  fills(@submit(Order { trader, side: :buy, limit, shares }))
}

fn Exchange.sell(edit self, trader: TraderId, shares: Int, limit: Int) -> List<(Int, Int)> {
  fills(@submit(Order { trader, side: :sell, limit, shares }))
}

fn fills(trades: [Trade]) -> List<(Int, Int)> { trades.map(trade => (trade.price, trade.shares)) }

test "an order trades at the waiting orders' prices, best first" {
  var market = small_market()
  expect market.sell(0, 10, limit: 103) == [] and market.sell(1, 10, limit: 101) == []
  expect market.buy(2, 15, limit: 200) == [(101, 10), (103, 5)]
  expect market.last_price == 103 and not market.is_paused()
}

test "a sale through the band pauses the market, which reopens with an auction" {
  var market = small_market()
  expect market.buy(0, 10, limit: 95) == [] and market.buy(1, 10, limit: 94) == []
  expect market.sell(2, 40, limit: 80) == [(95, 10)]
  expect market.is_paused()

  // This would trade inside the band, if the market were open.
  expect market.buy(3, 20, limit: 99) == []
  expect market.next_tick() == [] and market.next_tick() == [] and market.is_paused()

  expect fills(market.next_tick()) == [(94, 20), (94, 10)]
  expect not market.is_paused() and market.band?.reference == 94
}

test "if the orders are withdrawn, the market reopens at its last price" {
  var market = small_market()
  expect market.buy(0, 10, limit: 96) == [] and market.buy(1, 10, limit: 50) == []
  expect market.sell(2, 20, limit: 50) == [(96, 10)]
  market.cancel(2)
  for _ in 0..3 { expect market.next_tick() == [] }
  expect not market.is_paused() and market.band?.reference == 96
}

test "a slow slide pauses a fixed band, and not a moving one" {
  is_moving = each(false, true)
  var market = small_market(if is_moving { 1 } else { none })
  for limit in [96, 92] {
    _ = market.buy(0, 1, limit)
    _ = market.sell(1, 1, limit)
    _ = market.next_tick()
  }

  expect market.is_paused() != is_moving
}
