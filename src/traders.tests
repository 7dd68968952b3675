const calm_prices: List<Price> = [1000, 1000, 1000]

fn turn_at(last_price: Price, position: Int = 0, luck: F64 = 0.0, cash: Int = 1_000_000) -> Turn {
  account = Account { cash, shares: 500 + position }
  Turn { trader: 0, account, position, last_price, past_prices: calm_prices, luck }
}

fn Decision.text(self) -> Text {
  [@bid, @ask]
    .filter_map(order => order.map(it => "{it.side} {it.shares} at {it.limit}"))
    .join(", ")
}

const maker = MarketMaker {
  order_shares: 10,
  max_position: 100,
  spread_percent: 2,
  skew_percent: 10,
  lookback_ticks: 2,
  widening: 1,
}

test "a market maker quotes both sides, and wider after a move" {
  expect maker.decide(turn_at(1000)).text() == "buy 10 at 990, sell 10 at 1010"
  expect maker.decide(turn_at(1000, luck: 1.0)).text() == "buy 10 at 985, sell 10 at 1015"
  expect maker.decide(turn_at(900)).text() == "buy 10 at 846, sell 10 at 954"
}

test "a market maker leans against its position, and stops at its limit" {
  expect maker.decide(turn_at(1000, position: 96)).text() == "buy 4 at 895, sell 10 at 913"
  expect maker.decide(turn_at(1000, position: 100)).text() == "sell 10 at 909"
  expect maker.decide(turn_at(1000, position: -100)).text() == "buy 10 at 1089"
}

test "a trader's own quotes never meet" {
  tight = MarketMaker { ..maker, spread_percent: 0 }
  expect tight.decide(turn_at(1000)).text() == "buy 10 at 1000, sell 10 at 1001"
}

test "an order shrinks to what the account can back" {
  expect maker.decide(turn_at(1000, cash: 2000)).text() == "buy 2 at 990, sell 10 at 1010"
  expect maker.decide(turn_at(1000, cash: 989)).text() == "sell 10 at 1010"
}

test "a trend follower chases a move past its threshold" {
  follower = TrendFollower {
    order_shares: 10,
    lookback_ticks: 50,
    threshold_percent: 2,
    reach_percent: 1,
  }

  expect follower.decide(turn_at(990)).text() == ""
  expect follower.decide(turn_at(900)).text() == "sell 10 at 891"
  expect follower.decide(turn_at(1100)).text() == "buy 10 at 1111"
}

test "luck sets a trend follower's threshold from half to one and a half times its figure" {
  follower = TrendFollower {
    order_shares: 10,
    lookback_ticks: 2,
    threshold_percent: 2,
    reach_percent: 0,
  }

  (luck, threshold) = each((-1.0, 10), (0.0, 20), (1.0, 30))
  expect follower.decide(turn_at(1000 - threshold + 1, luck: luck)).text() == ""
  expect follower.decide(turn_at(1000 - threshold - 1, luck: luck)).ask is not none
  expect follower.decide(turn_at(1000 + threshold - 1, luck: luck)).text() == ""
  expect follower.decide(turn_at(1000 + threshold + 1, luck: luck)).bid is not none
}

test "a price that hasn't moved is no trend, even to a follower with no threshold" {
  eager = TrendFollower {
    order_shares: 1,
    lookback_ticks: 2,
    threshold_percent: 0,
    reach_percent: 0,
  }

  expect eager.decide(turn_at(1000)).text() == ""
}

test "a trend is measured from the start of the lookback, or else from the opening" {
  past_prices: List<Price> = [500, 2000, 800]
  turn = Turn { ..turn_at(1000), past_prices }
  expect [1, 2, 3, 4].map(ticks => turn.trend(ticks)) == [0.25, -0.5, 1.0, 1.0]
}

test "a value buyer goes by its estimate, and not by the last price" {
  buyer = ValueBuyer { order_shares: 10, margin_percent: 10, error_percent: 5 }
  expect buyer.decide(turn_at(700), 2000.0).text() == "buy 10 at 1800, sell 10 at 2200"
  expect buyer.decide(turn_at(700, luck: -1.0), 2000.0).text() == "buy 10 at 1710, sell 10 at 2090"
}

const seller = Seller { shares: 500, start_tick: 5, shares_per_tick: 40, reach_percent: 3 }

test "the seller waits for its tick, and sells a slice at a time until it has none" {
  expect seller.decide(turn_at(1000), 4).text() == ""
  expect seller.decide(turn_at(1000), each(5, 9)).text() == "sell 40 at 970"
  expect seller.decide(turn_at(1000, position: -490), 30).text() == "sell 10 at 970"
  expect seller.decide(turn_at(1000, position: -500), 30).text() == ""
}

test "a seller that catches up offers all that's overdue" {
  hurried = Seller { ..seller, catches_up: true }
  expect hurried.decide(turn_at(1000, position: -30), 9).text() == "sell 170 at 970"
  expect hurried.decide(turn_at(1000, position: -30), 99).text() == "sell 470 at 970"
}

test "selling goes on at the lowest price" {
  expect Seller { ..seller, reach_percent: 99 }.decide(turn_at(2), 5).text() == "sell 40 at 1"
}
