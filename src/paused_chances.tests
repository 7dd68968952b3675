// What `paused_active_percent` does to whole commands, in markets that can be worked out by hand.
import server/scenarios { run_command }
import ./fixtures { named_rule }
import ./helpers { replace_once, with_field }
import ./main { expect_output, failure, with_tool }
import ./scenario { Scenario }

// One buyer always bids 90. Two more would bid 99, but they only look at the market in a pause.
const latecomers = `
  {
    "runs": 3, "ticks": 8, "opening_price": 100, "fair_value": {"volatility_percent": 0},
    "value_buyers": [
      {
        "count": 1, "cash": 900, "shares": 0, "active_percent": 100,
        "order_shares": 10, "margin_percent": 10, "error_percent": 0
      },
      {
        "count": 2, "cash": 5000, "shares": 0, "active_percent": 0, "paused_active_percent": 100,
        "order_shares": 8, "margin_percent": 1, "error_percent": 0
      }
    ],
    "seller": {"shares": 10, "start_tick": 2, "shares_per_tick": 10, "reach_percent": 15},
    "rules": [
      {"name": "three", "band_percent": 5, "pause_ticks": 3},
      {"name": "one", "band_percent": 5, "pause_ticks": 1}
    ]
  }
  `

const latecomers_timeline = """
  tick,fair_value,price,low,state,bid_depth,ask_depth,unsold
  0,100.00,100,100,open,0,0,10
  1,100.00,100,100,open,0,0,10
  2,100.00,100,100,pausing,0,10,10
  3,100.00,100,100,paused,16,10,10
  4,100.00,100,100,paused,16,10,10
  5,100.00,99,99,open,6,0,0
  6,100.00,99,99,open,6,0,0
  7,100.00,99,99,open,6,0,0

  """

test "buyers come running from a pause's second tick" with scenarios {
  expect_output(scenario.parse(latecomers), "replay - --rule three", latecomers_timeline)
}

const latecomers_report = """
  Averages of 3 runs of 8 ticks, from seed 1.
  The sale of 10 shares begins at tick 2.
  The opening price is only 100, so rounding may distort the figures.

  rule   price error    fall  fall ticks  bid depth  thinnest  ask depth
  none        10.00%  10.00%           0          0         0          0
  three        0.50%   1.00%           3          8         0          5
  one          8.33%  10.00%           1          0         0          2

  rule   band / pause  pauses  repeats  ticks paused  unsold
  none   -               0.00     0.00             0   0.00%
  three  5% / 3          1.00     0.00             3   0.00%
  one    5% / 1          1.00     0.00             1   0.00%

  Price from open to close, ▁ 90 to █ 100. Paused: = mostly, - at times.
  fair value  ████████
  none        ██▁▁▁▁▁▁
  three       ████████
                ===
  one         ███▁▁▁▁▁
                =

  Against the same runs with no rule:
  three  calms: the price falls less, and is no further from the fair value
  one    postpones: the fall still comes, only later

  """

test "a pause of one tick brings nobody" with scenarios {
  expect_output(scenario.parse(latecomers), "compare -", latecomers_report)
}

const latecomers_ranking = """
  Averages of 3 runs of 8 ticks, from seed 1.
  The sale of 10 shares begins at tick 2.
  The opening price is only 100, so rounding may distort the figures.

  rule  band / pause    fall  bad fall  price error  ticks paused  needless  verdict       standing
  none  -             10.00%    10.00%       10.00%          0.00      0.00  -             -
  grid  5% / 2         1.00%     1.00%        0.67%          2.00      0.00  calms         pick
  grid  5% / 3         1.00%     1.00%        0.50%          3.00      0.00  calms         beaten
  grid  5% / 1        10.00%    10.00%        8.33%          1.00      0.00  postpones     -
  grid  20% / 1       10.00%    10.00%       10.00%          0.00      0.00  never pauses  -
  grid  20% / 2       10.00%    10.00%       10.00%          0.00      0.00  never pauses  -
  grid  20% / 3       10.00%    10.00%       10.00%          0.00      0.00  never pauses  -

  Pick: grid (5% / 2).
  On runs 4 to 6 it holds: calms, fall 1.00%, ticks paused 2.00, needless 0.00.

  """

test "rank picks the shortest pause that brings the buyers" with scenarios {
  no_rules = Scenario { ..scenario.parse(latecomers), rules: [] }
  expect_output(no_rules, "rank - --bands 5,20 --pauses 1,2,3", latecomers_ranking)
}

// The only buyer stays away in the pause, and so misses the news.
const absent_buyer = `
  {
    "runs": 3, "ticks": 8, "opening_price": 100,
    "fair_value": {"volatility_percent": 0, "news": [{"tick": 3, "change_percent": -20}]},
    "value_buyers": [{
      "count": 1, "cash": 90000, "shares": 0, "active_percent": 100, "paused_active_percent": 0,
      "order_shares": 30, "margin_percent": 10, "error_percent": 0
    }],
    "seller": {"shares": 10, "start_tick": 2, "shares_per_tick": 10, "reach_percent": 15},
    "rules": [{"name": "three", "band_percent": 5, "pause_ticks": 3}],
    "depth_within_percent": 25
  }
  `

const absent_buyer_timeline = """
  tick,fair_value,price,low,state,bid_depth,ask_depth,unsold
  0,100.00,100,100,open,30,0,10
  1,100.00,100,100,open,30,0,10
  2,100.00,100,100,pausing,30,10,10
  3,80.00,100,100,paused,30,10,10
  4,80.00,100,100,paused,30,10,10
  5,80.00,90,90,open,30,10,0
  6,80.00,90,90,open,30,10,0
  7,80.00,90,90,open,30,10,0

  """

test "a trader with no turn in a pause leaves its order for the auction" with scenarios {
  expect_output(scenario.parse(absent_buyer), "replay - --rule three", absent_buyer_timeline)
}

const pause_only_maker = `
  {
    "runs": 3, "ticks": 9, "opening_price": 100, "fair_value": {"volatility_percent": 0},
    "market_makers": [{
      "count": 1, "cash": 5000, "shares": 20, "active_percent": 0, "paused_active_percent": 100,
      "order_shares": 12, "max_position": 50, "spread_percent": 0, "skew_percent": 0,
      "lookback_ticks": 1, "widening": 0
    }],
    "trend_followers": [{
      "count": 1, "cash": 0, "shares": 0, "active_percent": 100, "paused_active_percent": 0,
      "order_shares": 5, "lookback_ticks": 2, "threshold_percent": 0, "reach_percent": 1
    }],
    "value_buyers": [{
      "count": 1, "cash": 900, "shares": 0, "active_percent": 100,
      "order_shares": 10, "margin_percent": 10, "error_percent": 0
    }],
    "seller": {"shares": 10, "start_tick": 2, "shares_per_tick": 10, "reach_percent": 15},
    "rules": [{"name": "three", "band_percent": 5, "pause_ticks": 3}],
    "depth_within_percent": 25
  }
  `

const pause_only_maker_timeline = """
  tick,fair_value,price,low,state,bid_depth,ask_depth,unsold
  0,100.00,100,100,open,10,0,10
  1,100.00,100,100,open,10,0,10
  2,100.00,100,100,pausing,10,10,10
  3,100.00,100,100,paused,22,22,10
  4,100.00,100,100,paused,22,22,10
  5,100.00,100,100,open,12,12,0
  6,100.00,100,100,open,12,12,0
  7,100.00,100,100,open,12,12,0
  8,100.00,100,100,open,12,12,0

  """

test "a market maker's quotes from a pause stay after the reopening" with scenarios {
  expect_output(
    scenario.parse(pause_only_maker),
    "replay - --rule three",
    pause_only_maker_timeline,
  )
}

const never_paused_report = """
  Averages of 5 runs of 60 ticks, from seed 5.
  The sale of 2,000 shares begins at tick 12.

  rule  price error   fall  fall ticks  bid depth  thinnest  ask depth
  none        1.17%  9.04%           9        431         0        673
  far         1.17%  9.04%           9        431         0        673

  rule  band / pause  pauses  repeats  ticks paused  unsold
  none  -               0.00     0.00             0   0.00%
  far   50% / 10        0.00     0.00             0   0.00%

  Price from open to close, ▁ 9,281 to █ 10,049. Paused: = mostly, - at times.
  fair value  ████████████████████████████████████████████████████████████
  none        ████████████▇▆▆▇▇▆▅▅▃▂▁▂▄▆██████████████████████████████████
  far         ████████████▇▆▆▇▇▆▅▅▃▂▁▂▄▆██████████████████████████████████

  Against the same runs with no rule:
  far  never pauses: no price left its band

  """

test "with no pause, the report is the same whatever the chances in one" with scenarios {
  rules = [named_rule("far", 50, 10)]
  plain = Scenario { ..fixtures.crash(), seed: 5, runs: 5, ticks: 60, rules }
  var announced = copy plain
  announced.market_makers[0].group.value.paused_active_percent = 10
  announced.value_buyers[0].group.value.paused_active_percent = 37.25
  expect_output(each(plain, announced), "compare -", never_paused_report)
}

test "a bad chance in a pause, or one on the seller, makes a bad scenario" with scenarios {
  too_high = with_field(latecomers, "value_buyers[1].paused_active_percent", "100.5")
  on_seller = replace_once(latecomers, `"start_tick"`, `"paused_active_percent": 50, "start_tick"`)
  with_tool(() => {
    expect run_command("compare -", input: too_high)
      == failure(1, `bad scenario: "value_buyers[1].paused_active_percent": must be 0 to 100`)
    expect run_command("compare -", input: on_seller)
      == failure(1, `bad scenario: "seller": line 13: the name at column 28 isn't allowed here`)
  })
}
