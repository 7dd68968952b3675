import ./fixtures

test "with no rule, the sale goes through at once" {
  samples = play(fixtures.tiny(), none, 1)
  expect samples.map(sample => sample.price) == [100, 90, 90, 90, 90]
  expect samples.all(sample => sample.state == :open)
}

test "a pause holds the sale until the auction" {
  samples = play(fixtures.tiny(), Rule { band_percent: 5, pause_ticks: 2 }, 1)
  expect samples.map(sample => sample.state) == [:open, :pausing, :paused, :open, :open]
  expect samples.map(sample => sample.low) == [100, 100, 100, 90, 90]
  expect samples.map(sample => sample.unsold) == [10, 10, 10, 0, 0]
  expect samples.map(sample => sample.bid_depth) == [10, 10, 10, 0, 0]
  expect samples.map(sample => sample.ask_depth) == [0, 10, 10, 10, 10]
}

test "a rule changes nothing before its first pause, and never the fair value" {
  example = Scenario { ..fixtures.example(), ticks: 300 }
  run = each(1..=3)
  free = play(example, none, run)
  ruled = play(example, Rule { band_percent: 2, pause_ticks: 10 }, run)
  first_pause = ruled.find_where(sample => sample.state == :pausing) else panic("it never paused")
  expect ruled[..first_pause] == free[..first_pause] and ruled != free
  expect ruled.map(sample => sample.fair_value) == free.map(sample => sample.fair_value)
}

// The seller and the buyer meet at 96 in tick 0, and at 92 in tick 1.
const two_steps_down = `
  {
    "ticks": 2, "opening_price": 100,
    "fair_value": {"volatility_percent": 0, "news": [{"tick": 1, "change_percent": -4}]},
    "value_buyers": [{
      "count": 1, "cash": 9000, "shares": 0, "active_percent": 100,
      "order_shares": 10, "margin_percent": 4, "error_percent": 0
    }],
    "seller": {"shares": 20, "start_tick": 0, "shares_per_tick": 10, "reach_percent": 4},
    "rules": []
  }
  `

test "after the first tick, a moving band is centered on the price at which it ended" {
  rule = Rule { band_percent: 4.5, pause_ticks: 2, window_ticks: each(1, 2, 30) }
  samples = play(scenario.parse(two_steps_down), rule, 1)
  expect samples.map(sample => (sample.price, sample.state)) == [(96, :open), (92, :open)]
}

test "the quiet day is the day of the sale until that begins, and has nothing to sell" {
  busy = fixtures.busy()
  rule = busy.rule_named(each("none", "instant", "moving"))
  sale = play(busy, rule, 1).map(sample => Sample { ..sample, unsold: 0 })
  quiet = play(busy.quiet_day(), rule, 1)
  expect quiet[..busy.seller.start_tick] == sale[..busy.seller.start_tick] and quiet != sale
  expect quiet.all(sample => sample.unsold == 0)
}

test "the chances in a pause change nothing with no pause, or with pauses of one tick" (run: u8) {
  busy = fixtures.busy()
  rule = busy.rule_named(each("none", "instant"))
  expect play(fixtures.announced(), rule, run) == play(busy, rule, run)
}

test "under a longer pause, they change nothing until its second tick" {
  busy = fixtures.busy()
  rule = busy.rule_named("long")
  run = each(1..=3)
  plain = play(busy, rule, run)
  announced = play(fixtures.announced(), rule, run)
  second = plain.find_where(sample => sample.state == :paused) else panic("it never paused")
  expect announced[..second] == plain[..second] and announced != plain
}
