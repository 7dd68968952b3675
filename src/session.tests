import ./fixtures

test "with no rule, the sale goes through at once" {
  samples = play(scenario.parse(fixtures.tiny), none, 1)
  expect samples.map(sample => sample.price) == [100, 90, 90, 90, 90]
  expect samples.all(sample => sample.state == :open)
}

test "a pause holds the sale until the auction" {
  samples = play(scenario.parse(fixtures.tiny), Rule { band_percent: 5, pause_ticks: 2 }, 1)
  expect samples.map(sample => sample.state) == [:open, :pausing, :paused, :open, :open]
  expect samples.map(sample => sample.low) == [100, 100, 100, 90, 90]
  expect samples.map(sample => sample.unsold) == [10, 10, 10, 0, 0]
  expect samples.map(sample => sample.bid_depth) == [10, 10, 10, 0, 0]
  expect samples.map(sample => sample.ask_depth) == [0, 10, 10, 10, 10]
}

test "a rule changes nothing before its first pause, and never the fair value" {
  example = Scenario { ..scenario.parse(scenario.example), ticks: 300 }
  run = each(1..=3)
  free = play(example, none, run)
  ruled = play(example, Rule { band_percent: 2, pause_ticks: 10 }, run)
  first_pause = ruled.find_where(sample => sample.state == :pausing) else panic("it never paused")
  expect ruled[..first_pause] == free[..first_pause] and ruled != free
  expect ruled.map(sample => sample.fair_value) == free.map(sample => sample.fair_value)
}
