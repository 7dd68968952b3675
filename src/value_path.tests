import ./averages { mean }
import ./fixtures { example }
import ./scenario { Scenario }
import ./world { World }

fn fair_values(scenario: Scenario, run: Int) -> List<F64> {
  var world = World(scenario, run), values = List<F64>()
  for tick in 0..4 {
    _ = world.advance(tick)
    values.push(world.path.fair_value)
  }

  values
}

fn with_only_news(news: [News]) -> Scenario {
  Scenario { ..example(), fair_value: FairValue { volatility_percent: 0, news } }
}

test "the fair value's path depends on the seed and the run, and not on the traders" {
  path = fair_values(example(), 1)
  expect fair_values(Scenario { ..example(), value_buyers: [] }, 1) == path
  expect fair_values(example(), 2) != path
  expect fair_values(Scenario { ..example(), seed: 2 }, 1) != path
}

test "news moves the fair value at its tick, in whatever order it's listed" {
  news = [News { tick: 3, change_percent: 25 }, News { tick: 1, change_percent: -50 }]
  expect fair_values(with_only_news(news), 1) == [10_000.0, 5000.0, 5000.0, 6250.0]
}

test "all the news of one tick counts" {
  news = [News { tick: 1, change_percent: -50 }, News { tick: 1, change_percent: 25 }]
  expect fair_values(with_only_news(news), 1) == [10_000.0, 6250.0, 6250.0, 6250.0]
}

test "a fair value outside the range of prices is a failure" {
  news = News { tick: 2, change_percent: each(-99.99, 90_000_000_000) }
  expect fair_values(with_only_news([news, news]), 1) fails FairValueOutOfRange { tick: 2 }
}

test "the fair value's steps have no drift, and the volatility as their standard deviation" {
  path = FairValue { volatility_percent: 0.5 }
  alone = Scenario { ..example(), fair_value: path, trend_followers: [], value_buyers: [] }
  var world = World(alone, 1), steps = List<F64>()
  for tick in 0..10_000 {
    earlier = world.path.fair_value
    _ = world.advance(tick)
    steps.push((world.path.fair_value / earlier).ln())
  }

  expect mean(steps, step => step).abs() < 0.00015
  expect 0.00485 < mean(steps, step => step * step).sqrt() < 0.00515
}
