import ./scenario { News }

fn fair_values(scenario: Scenario, run: Int) -> List<F64> {
  var world = World(scenario, run), values = List<F64>()
  for tick in 0..4 {
    _ = world.advance(tick)
    values.push(world.fair_value)
  }

  values
}

fn example() -> Scenario { scenario.parse(scenario.example) }

fn with_only_news(news: [News]) -> Scenario {
  Scenario { ..example(), fair_value: FairValue { volatility_percent: 0, news } }
}

test "the fair value's path depends on the seed and the run, and not on the traders" {
  path = fair_values(example(), 1)
  expect fair_values(Scenario { ..example(), value_buyers: [] }, 1) == path
  expect fair_values(example(), 2) != path
  expect fair_values(Scenario { ..example(), seed: 2 }, 1) != path
}

test "news moves the fair value at its tick, in whatever order it's listed" {
  news = [News { tick: 3, change_percent: 25 }, News { tick: 1, change_percent: -50 }]
  expect fair_values(with_only_news(news), 1) == [10_000.0, 5000.0, 5000.0, 6250.0]
}

test "a fair value outside the range of prices is a failure" {
  news = News { tick: 2, change_percent: each(-99.99, 90_000_000_000) }
  expect fair_values(with_only_news([news, news]), 1) fails FairValueOutOfRange { tick: 2 }
}

test "the seller has every turn, and others their share" {
  var world = World(example(), 1), turns = List.filled(173, 0)
  for tick in 0..1000 {
    for draw in world.advance(tick) { turns[draw.trader] += 1 }
  }

  expect turns[seller_id] == 1000
  expect turns[1..13].all(count => 430 < count < 570)
}
