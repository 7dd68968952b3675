// Scenarios that many tests share. A test varies one by setting its fields.
import format
import ./band { BandPercent, Rule }
import ./scenario { FairValue, NamedRule, News, Scenario }
import ./units { Ticks }

pub fn example() -> Scenario { scenario.parse(scenario.example) }
pub fn tiny() -> Scenario { scenario.parse(tiny_json) }
pub fn busy() -> Scenario { scenario.parse(busy_json) }
pub fn crash() -> Scenario { scenario.parse(crash_json) }

// The busy market, where a pause sends most market makers away and brings the value buyers running.
pub fn announced() -> Scenario {
  var chosen = busy()
  chosen.market_makers[0].group.value.paused_active_percent = 15
  chosen.value_buyers[0].group.value.paused_active_percent = 80
  chosen
}

// The example, with this fair value and just these of its rules.
pub fn example_with(fair_value: FairValue, rule_names: [Str]) -> Scenario {
  whole = example()
  Scenario { ..whole, fair_value, rules: whole.rules.filter(named => rule_names.has(named.name)) }
}

pub fn after_news(news: [News], rule_names: [Str]) -> Scenario {
  example_with(FairValue { volatility_percent: 0.03, news }, rule_names)
}

pub fn named_rule(
  name: Str,
  band_percent: BandPercent,
  pause_ticks: Ticks,
  window_ticks: Ticks? = none,
) -> NamedRule {
  NamedRule { name, rule: format.Flat(Rule { band_percent, pause_ticks, window_ticks }) }
}

// A scenario that's small enough to work out by hand. The fair value stays at 100, and each tick
// one buyer bids 90 for ten shares. From tick 1, the seller offers its ten shares at 80.
pub const tiny_json = `
  {
    "runs": 2, "ticks": 5, "opening_price": 100, "fair_value": {"volatility_percent": 0},
    "value_buyers": [{
      "count": 1, "cash": 900, "shares": 0, "active_percent": 100,
      "order_shares": 10, "margin_percent": 10, "error_percent": 0
    }],
    "seller": {"shares": 10, "start_tick": 1, "shares_per_tick": 10, "reach_percent": 20},
    "rules": [
      {"name": "tight", "band_percent": 5, "pause_ticks": 2},
      {"name": "wide", "band_percent": 10, "pause_ticks": 2}
    ],
    "depth_within_percent": 25
  }
  `

// Every kind of trader, in a market that's small enough for a slow model and pauses often.
const busy_json = `
  {
    "runs": 3, "ticks": 40, "opening_price": 100,
    "fair_value": {"volatility_percent": 0.5, "news": [{"tick": 20, "change_percent": -8}]},
    "market_makers": [{
      "count": 3, "cash": 5000, "shares": 30, "active_percent": 60, "order_shares": 8,
      "max_position": 25, "spread_percent": 4, "skew_percent": 2, "lookback_ticks": 3,
      "widening": 0.5
    }],
    "trend_followers": [{
      "count": 4, "cash": 1500, "shares": 15, "active_percent": 40, "order_shares": 5,
      "lookback_ticks": 6, "threshold_percent": 3, "reach_percent": 2
    }],
    "value_buyers": [{
      "count": 5, "cash": 4000, "shares": 10, "active_percent": 30, "order_shares": 9,
      "margin_percent": 3, "error_percent": 6
    }],
    "seller": {
      "shares": 150, "start_tick": 8, "shares_per_tick": 12, "reach_percent": 5, "catches_up": true
    },
    "rules": [
      {"name": "instant", "band_percent": 1, "pause_ticks": 1},
      {"name": "long", "band_percent": 3, "pause_ticks": 7},
      {"name": "moving", "band_percent": 2.5, "pause_ticks": 3, "window_ticks": 4}
    ],
    "depth_within_percent": 4.5, "repeat_within_ticks": 3
  }
  `

// A short flash crash, which many rules calm, at different costs.
const crash_json = `
  {
    "seed": 1, "runs": 21, "ticks": 90, "opening_price": 10000,
    "fair_value": {"volatility_percent": 0.1},
    "market_makers": [{
      "count": 3, "cash": 20000000, "shares": 1000, "active_percent": 60, "order_shares": 40,
      "max_position": 150, "spread_percent": 0.2, "skew_percent": 0.1, "lookback_ticks": 5,
      "widening": 0.3
    }],
    "trend_followers": [{
      "count": 6, "cash": 5000000, "shares": 100, "active_percent": 20, "order_shares": 20,
      "lookback_ticks": 6, "threshold_percent": 1.5, "reach_percent": 0.2
    }],
    "value_buyers": [{
      "count": 20, "cash": 20000000, "shares": 200, "active_percent": 8, "order_shares": 70,
      "margin_percent": 1.5, "error_percent": 2
    }],
    "seller": {
      "shares": 2000, "start_tick": 12, "shares_per_tick": 200, "reach_percent": 2,
      "catches_up": true
    },
    "rules": [{"name": "today", "band_percent": 2, "pause_ticks": 10}]
  }
  `
