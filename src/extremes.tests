// Both reports, on scenarios whose numbers are at the ends of their ranges.
import random
import ./helpers { ranking_on, report_on }
import ./scenario { Scenario }

const largest = "9223372036854775807"

// Each word in capitals is replaced by one of its choices.
const template = `
  {
    "runs": 2, "ticks": 30, "opening_price": PRICE, "fair_value": {"volatility_percent": 1},
    "market_makers": [{
      "count": COUNT, "cash": AMOUNT, "shares": AMOUNT, "active_percent": 60,
      "order_shares": POSITIVE, "max_position": POSITIVE, "spread_percent": OFFSET,
      "skew_percent": OFFSET, "lookback_ticks": POSITIVE, "widening": AMOUNT
    }],
    "trend_followers": [{
      "count": COUNT, "cash": AMOUNT, "shares": AMOUNT, "active_percent": 60,
      "order_shares": POSITIVE, "lookback_ticks": POSITIVE, "threshold_percent": OFFSET,
      "reach_percent": OFFSET
    }],
    "value_buyers": [{
      "count": COUNT, "cash": AMOUNT, "shares": AMOUNT, "active_percent": 60,
      "order_shares": POSITIVE, "margin_percent": OFFSET, "error_percent": OFFSET
    }],
    "seller": {
      "shares": AMOUNT, "start_tick": COUNT, "shares_per_tick": POSITIVE, "reach_percent": OFFSET,
      "catches_up": FLAG
    },
    "rules": [
      {"name": "a", "band_percent": PRICE, "pause_ticks": POSITIVE, "window_ticks": POSITIVE},
      {"name": "b", "band_percent": 0.01, "pause_ticks": POSITIVE}
    ],
    "depth_within_percent": OFFSET, "repeat_within_ticks": AMOUNT
  }
  `

const choices: List<(Text, Text)> = [
  ("PRICE", "1 2 100 10000 72057594037927936"),
  ("COUNT", "0 1 5 20"),
  ("AMOUNT", "0 1 1000 10000000 72057594037927936"),
  ("POSITIVE", "1 3 100 {largest}"),
  ("OFFSET", "0 0.01 2 50 99.99"),
  ("FLAG", "true false"),
]

fn extreme_scenario(seed: u32) -> Scenario {
  var text: Text = template, rng = random.new(seed)
  for (word, values) in choices {
    var filled = ""
    for at, piece in text.split_text(word).list() {
      if at > 0 {
        filled.add(rng.choice(values.words().list()) else panic("each word has a choice"))
      }

      filled.add(piece)
    }

    text = filled
  }

  scenario.parse(text)
}

test "numbers at the ends of their ranges give a report, with no panic or NaN" (seed: u32) {
  text = report_on(extreme_scenario(seed))
  expect not text.contains("NaN") and not text.lower_ascii().contains("inf")
}

test "a scenario with no rules still shows the market under none" {
  text = report_on(Scenario { ..extreme_scenario(0), rules: [] })
  expect text.contains("\nnone ") and text.ends_with("The scenario has no rules to compare.\n")
}

test "numbers at the ends of their ranges give a ranking, with no panic or NaN" (seed: u32) {
  text = ranking_on(extreme_scenario(seed))
  expect not text.contains("NaN") and not text.lower_ascii().contains("inf")
}

test "a ranking of no rules shows the market under none, and has no pick" {
  text = ranking_on(Scenario { ..extreme_scenario(0), rules: [] })
  expect text.contains("\nnone ")
  expect text.ends_with("-\n\nNo rule calms the market within the limits.\n")
}
