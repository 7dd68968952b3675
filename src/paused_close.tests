// When a close that finds the market paused counts against a rule, in whole reports.
import ./fixtures { after_news, example_with }
import ./helpers { report_on }
import ./scenario { FairValue, News, Scenario }
import ./traders { Seller }

const drift_report = """
  Averages of 21 runs of 600 ticks, from seed 1.
  The sale of 20,000 shares begins at tick 150.

  rule         price error    fall  fall ticks  bid depth  thinnest  ask depth
  none               5.02%  35.48%          66      2,338         5      2,853
  tight, long        2.93%   8.20%         130      3,498       283      4,683

  rule         band / pause  pauses  repeats  ticks paused  unsold
  none         -               0.00     0.00             0   0.00%
  tight, long  2% / 40         7.14     3.62           279   0.00%

  Price from open to close, ▁ 6,991 to █ 10,341. Paused: = mostly, - at times.
  fair value   ████▇▇▇█████▇▇▇▇▇▇▇█████████████████████████████████████████
  none         █████▇▇▇▇▇███▇▇▇▇▆▅▃▁▁▁▂▄▆▇█████████████████████████████████
  tight, long  █████████▇█▇▇▇▇▇▇▇▇▇▇▆▆▆▆▆▆▆▆▇▇▇████████████████████████████
                 --------------===================-------------------------

  Against the same runs with no rule:
  tight, long  calms: the price falls less, and is no further from the fair value

  """

test "a close that's paused by drift, long after the fall, doesn't postpone it" {
  drifting = example_with(FairValue { volatility_percent: 0.5 }, ["tight, long"])
  expect report_on(Scenario { ..drifting, runs: 21 }) == drift_report
}

const late_news_report = """
  Averages of 41 runs of 600 ticks, from seed 1.
  The sale of 20,000 shares begins at tick 150.

  rule          price error    fall  fall ticks  bid depth  thinnest  ask depth
  none                3.26%  24.50%          57      3,886         5      4,157
  tight, brief        2.57%  14.99%          54      3,932        12      4,182
  tight, long         2.09%   4.93%          61      4,545        66      4,863

  rule          band / pause  pauses  repeats  ticks paused  unsold
  none          -               0.00     0.00             0   0.00%
  tight, brief  2% / 3          9.59     7.68            29   0.00%
  tight, long   2% / 40         3.22     1.88           118   0.00%

  Price from open to close, ▁ 7,775 to █ 10,025. Paused: = mostly, - at times.
  fair value    █████████████████████████████████████████████████████████▃▃▃
  none          ██████████████████▇▄▁▁▂▆████████████████████████████████████
  tight, brief  ██████████████████▇▅▄▄▅▆████████████████████████████████████
                                ---=-----
  tight, long   █████████████████████▇▇▇▇▇██████████████████████████████████
                                -========-====-                            -

  Against the same runs with no rule:
  tight, brief  calms: the price falls less, and is no further from the fair value
  tight, long   postpones: the close more often finds the market paused, or the sale unfinished

  """

test "a paused close postpones the fall if the fair value is below the low" {
  late = after_news([News { tick: 570, change_percent: -15 }], ["tight, brief", "tight, long"])
  expect report_on(Scenario { ..late, runs: 41 }) == late_news_report
}

const cut_short_report = """
  Averages of 11 runs of 200 ticks, from seed 1.
  The sale of 200 shares begins at tick 150.

  rule         price error    fall  fall ticks  bid depth  thinnest  ask depth
  none              13.18%  14.02%          43      2,895        98      1,628
  tight, long       15.87%   1.91%          23      3,140     1,836      2,699

  rule         band / pause  pauses  repeats  ticks paused  unsold
  none         -               0.00     0.00             0   0.00%
  tight, long  2% / 40         1.00     0.00            24   0.00%

  Price from open to close, ▁ 8,499 to █ 10,004. Paused: = mostly, - at times.
  fair value   █████████████████████████████████████████████▁▁▁▁▁▁▁▁▁▁▁▁▁▁▁
  none         ████████████████████████████████████████████████████▇▇▇▇▅▄▃▂
  tight, long  █████████████████████████████████████████████████████▇▇▇▇▇▇▇
                                                                  --=======

  Against the same runs with no rule:
  tight, long  postpones: the close more often finds the market paused, or the sale unfinished

  """

test "a paused close postpones a fall that it cuts short, though the sale is done" {
  falling = after_news([News { tick: 150, change_percent: -15 }], ["tight, long"])
  seller = Seller { ..falling.seller, shares: 200, shares_per_tick: 100 }
  expect report_on(Scenario { ..falling, runs: 11, ticks: 200, seller }) == cut_short_report
}

// The market is open for 21 ticks after its low, and then good news pauses it until the close.
const late_rise = `
  {
    "runs": 3, "seed": 8, "ticks": 30, "opening_price": 1000,
    "fair_value": {"volatility_percent": 0, "news": [{"tick": 28, "change_percent": 20}]},
    "market_makers": [{
      "count": 1, "cash": 1000000, "shares": 100, "active_percent": 100, "order_shares": 5,
      "max_position": 100, "spread_percent": 1, "skew_percent": 5, "lookback_ticks": 1,
      "widening": 0
    }],
    "value_buyers": [{
      "count": 1, "cash": 1000000, "shares": 100, "active_percent": 100, "order_shares": 10,
      "margin_percent": 2, "error_percent": 0
    }],
    "seller": {
      "shares": 30, "start_tick": 2, "shares_per_tick": 30, "reach_percent": 30, "catches_up": true
    },
    "rules": [{"name": "r", "band_percent": 3, "pause_ticks": 4}]
  }
  `

const late_rise_figures = """
  Averages of 3 runs of 30 ticks, from seed 8.
  The sale of 30 shares begins at tick 2.

  rule  price error    fall  fall ticks  bid depth  thinnest  ask depth
  none        4.19%  30.20%           0         13         0          5
  r           3.16%   2.93%           4         14         5          7

  rule  band / pause  pauses  repeats  ticks paused  unsold
  none  -               0.00     0.00             0   0.00%
  r     3% / 4          2.00     0.00             6   0.00%

  Price from open to close, ▁ 699 to █ 1,200. Paused: = mostly, - at times.
  fair value  ▅▅▅▅▅▅▅▅▅▅▅▅▅▅▅▅▅▅▅▅▅▅▅▅▅▅▅▅██
  none        ▅▅▂▁▄▅▅▅▅▅▅▅▅▅▅▅▅▅▅▅▅▅▅▅▅▅▅▅▇█
  r           ▅▅▅▅▅▅▅▅▅▅▅▅▅▅▅▅▅▅▅▅▅▅▅▅▅▅▅▅▅▅
                ====-                     ==

  Against the same runs with no rule:

  """

test "a fall is over only after more open ticks than repeat_within_ticks" {
  (repeat_within_ticks, finding) = each(
    (20, "calms: the price falls less, and is no further from the fair value"),
    (21, "postpones: the close more often finds the market paused, or the sale unfinished"),
  )
  expect report_on(Scenario { ..scenario.parse(late_rise), repeat_within_ticks })
    == late_rise_figures + "r  {finding}\n"
}
