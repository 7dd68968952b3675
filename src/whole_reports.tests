// Whole reports, on scenarios where the fall isn't simply the sale's.
import ./fixtures { after_news, example_with, named_rule }
import ./helpers { ranking_on, report_on }
import ./scenario { FairValue, News, Scenario }
import ./traders { Seller }

const drift_report = """
  Averages of 21 runs of 600 ticks, from seed 1.
  The sale of 20,000 shares begins at tick 150.

  rule         price error    fall  fall ticks  bid depth  thinnest  ask depth
  none               5.02%  35.48%          66      2,338         5      2,853
  tight, long        2.93%   8.20%         130      3,498       283      4,683

  rule         band / pause  pauses  repeats  ticks paused  unsold
  none         -               0.00     0.00             0   0.00%
  tight, long  2% / 40         7.14     3.62           279   0.00%

  Price from open to close, ▁ 6,991 to █ 10,341. Paused: = mostly, - at times.
  fair value   ████▇▇▇█████▇▇▇▇▇▇▇█████████████████████████████████████████
  none         █████▇▇▇▇▇███▇▇▇▇▆▅▃▁▁▁▂▄▆▇█████████████████████████████████
  tight, long  █████████▇█▇▇▇▇▇▇▇▇▇▇▆▆▆▆▆▆▆▆▇▇▇████████████████████████████
                 --------------===================-------------------------

  Against the same runs with no rule:
  tight, long  calms: the price falls less, and is no further from the fair value

  """

test "a close that's paused by drift, long after the fall, doesn't postpone it" {
  drifting = example_with(FairValue { volatility_percent: 0.5 }, ["tight, long"])
  expect report_on(Scenario { ..drifting, runs: 21 }) == drift_report
}

const late_news_report = """
  Averages of 41 runs of 600 ticks, from seed 1.
  The sale of 20,000 shares begins at tick 150.

  rule          price error    fall  fall ticks  bid depth  thinnest  ask depth
  none                3.26%  24.50%          57      3,886         5      4,157
  tight, brief        2.57%  14.99%          54      3,932        12      4,182
  tight, long         2.09%   4.93%          61      4,545        66      4,863

  rule          band / pause  pauses  repeats  ticks paused  unsold
  none          -               0.00     0.00             0   0.00%
  tight, brief  2% / 3          9.59     7.68            29   0.00%
  tight, long   2% / 40         3.22     1.88           118   0.00%

  Price from open to close, ▁ 7,775 to █ 10,025. Paused: = mostly, - at times.
  fair value    █████████████████████████████████████████████████████████▃▃▃
  none          ██████████████████▇▄▁▁▂▆████████████████████████████████████
  tight, brief  ██████████████████▇▅▄▄▅▆████████████████████████████████████
                                ---=-----
  tight, long   █████████████████████▇▇▇▇▇██████████████████████████████████
                                -========-====-                            -

  Against the same runs with no rule:
  tight, brief  calms: the price falls less, and is no further from the fair value
  tight, long   postpones: the close more often finds the market paused, or the sale unfinished

  """

test "a paused close postpones the fall if the fair value is below the low" {
  late = after_news([News { tick: 570, change_percent: -15 }], ["tight, brief", "tight, long"])
  expect report_on(Scenario { ..late, runs: 41 }) == late_news_report
}

const cut_short_report = """
  Averages of 11 runs of 200 ticks, from seed 1.
  The sale of 200 shares begins at tick 150.

  rule         price error    fall  fall ticks  bid depth  thinnest  ask depth
  none              13.18%  14.02%          43      2,895        98      1,628
  tight, long       15.87%   1.91%          23      3,140     1,836      2,699

  rule         band / pause  pauses  repeats  ticks paused  unsold
  none         -               0.00     0.00             0   0.00%
  tight, long  2% / 40         1.00     0.00            24   0.00%

  Price from open to close, ▁ 8,499 to █ 10,004. Paused: = mostly, - at times.
  fair value   █████████████████████████████████████████████▁▁▁▁▁▁▁▁▁▁▁▁▁▁▁
  none         ████████████████████████████████████████████████████▇▇▇▇▅▄▃▂
  tight, long  █████████████████████████████████████████████████████▇▇▇▇▇▇▇
                                                                  --=======

  Against the same runs with no rule:
  tight, long  postpones: the close more often finds the market paused, or the sale unfinished

  """

test "a paused close postpones a fall that it cuts short, though the sale is done" {
  falling = after_news([News { tick: 150, change_percent: -15 }], ["tight, long"])
  seller = Seller { ..falling.seller, shares: 200, shares_per_tick: 100 }
  expect report_on(Scenario { ..falling, runs: 11, ticks: 200, seller }) == cut_short_report
}

// The market is open for 21 ticks after its low, and then good news pauses it until the close.
const late_rise = `
  {
    "runs": 3, "seed": 8, "ticks": 30, "opening_price": 1000,
    "fair_value": {"volatility_percent": 0, "news": [{"tick": 28, "change_percent": 20}]},
    "market_makers": [{
      "count": 1, "cash": 1000000, "shares": 100, "active_percent": 100, "order_shares": 5,
      "max_position": 100, "spread_percent": 1, "skew_percent": 5, "lookback_ticks": 1,
      "widening": 0
    }],
    "value_buyers": [{
      "count": 1, "cash": 1000000, "shares": 100, "active_percent": 100, "order_shares": 10,
      "margin_percent": 2, "error_percent": 0
    }],
    "seller": {
      "shares": 30, "start_tick": 2, "shares_per_tick": 30, "reach_percent": 30, "catches_up": true
    },
    "rules": [{"name": "r", "band_percent": 3, "pause_ticks": 4}]
  }
  `

const late_rise_figures = """
  Averages of 3 runs of 30 ticks, from seed 8.
  The sale of 30 shares begins at tick 2.

  rule  price error    fall  fall ticks  bid depth  thinnest  ask depth
  none        4.19%  30.20%           0         13         0          5
  r           3.16%   2.93%           4         14         5          7

  rule  band / pause  pauses  repeats  ticks paused  unsold
  none  -               0.00     0.00             0   0.00%
  r     3% / 4          2.00     0.00             6   0.00%

  Price from open to close, ▁ 699 to █ 1,200. Paused: = mostly, - at times.
  fair value  ▅▅▅▅▅▅▅▅▅▅▅▅▅▅▅▅▅▅▅▅▅▅▅▅▅▅▅▅██
  none        ▅▅▂▁▄▅▅▅▅▅▅▅▅▅▅▅▅▅▅▅▅▅▅▅▅▅▅▅▇█
  r           ▅▅▅▅▅▅▅▅▅▅▅▅▅▅▅▅▅▅▅▅▅▅▅▅▅▅▅▅▅▅
                ====-                     ==

  Against the same runs with no rule:

  """

test "a fall is over only after more open ticks than repeat_within_ticks" {
  (repeat_within_ticks, finding) = each(
    (20, "calms: the price falls less, and is no further from the fair value"),
    (21, "postpones: the close more often finds the market paused, or the sale unfinished"),
  )
  expect report_on(Scenario { ..scenario.parse(late_rise), repeat_within_ticks })
    == late_rise_figures + "r  {finding}\n"
}

// The example with this news, and the smaller sale of bad-news.json.
fn small_sale_after(news: News, rule_names: [Str]) -> Scenario {
  whole = after_news([news], rule_names)
  Scenario { ..whole, seller: Seller { ..whole.seller, shares: 6000, shares_per_tick: 100 } }
}

const early_news_report = """
  Averages of 21 runs of 600 ticks, from seed 1.
  The sale of 6,000 shares begins at tick 150.
  Figures count from the bad news at tick 70.

  rule         price error    fall  fall ticks  bid depth  thinnest  ask depth
  none               1.48%  16.49%          46      4,447        97      4,173
  tight, long        2.21%  16.26%          65      4,558     1,339      4,450
  moving             1.88%  16.57%          61      4,325       183      4,188

  rule         band / pause     pauses  repeats  ticks paused  unsold
  none         -                  0.00     0.00             0   0.00%
  tight, long  2% / 40            1.81     0.00            72   0.00%
  moving       3% over 30 / 20    1.00     0.00            20   0.00%

  Price from open to close, ▁ 8,351 to █ 10,002. Paused: = mostly, - at times.
  fair value   ███████▁▁▁▁▁▁▁▁▁▁▁▁▁▁▁▁▁▁▁▁▁▁▁▁▁▁▁▁▁▁▁▁▁▁▁▁▁▁▁▁▁▁▁▁▁▁▁▁▁▁▁▁▁
  none         █████████▇▆▂▁▁▁▁▁▁▁▁▁▁▁▁▁▁▁▁▁▁▁▁▁▁▁▁▁▁▁▁▁▁▁▁▁▁▁▁▁▁▁▁▁▁▁▁▁▁▁▁
  tight, long  █████████████▄▁▁▁▁▁▁▁▁▁▁▁▁▁▁▁▁▁▁▁▁▁▁▁▁▁▁▁▁▁▁▁▁▁▁▁▁▁▁▁▁▁▁▁▁▁▁
                        ====-   --==--
  moving       █████████▇▇▆▄▂▁▁▁▁▁▁▁▁▁▁▁▁▁▁▁▁▁▁▁▁▁▁▁▁▁▁▁▁▁▁▁▁▁▁▁▁▁▁▁▁▁▁▁▁▁▁
                         -==-

  Against the same runs with no rule:
  tight, long  postpones: the fall still comes, only later
  moving       postpones: the fall still comes, only later

  """

test "a fall that's over before the sale is measured" {
  early = small_sale_after(News { tick: 70, change_percent: -15 }, ["tight, long", "moving"])
  expect report_on(Scenario { ..early, runs: 21 }) == early_news_report
}

const mixed_news_report = """
  Averages of 7 runs of 400 ticks, from seed 1.
  The sale of 20,000 shares begins at tick 150.
  Figures count from the bad news at tick 90.

  rule        price error    fall  fall ticks  bid depth  thinnest  ask depth
  none              9.31%  51.69%         137      2,229         0      3,429
  wide, long        4.07%  20.62%         146      3,190        10      5,423

  rule        band / pause  pauses  repeats  ticks paused  unsold
  none        -               0.00     0.00             0   0.00%
  wide, long  7% / 40         4.00     1.86           160   0.00%

  Price from open to close, ▁ 5,496 to █ 11,049. Paused: = mostly, - at times.
  fair value  ▇▇▇███████████████▇▇▇▇▇▇▇▇▇▇▇▇▇▇▇▇▇▇▇▇▇▇▇▇▇▇▇▇▇▇▇▇▇▇▇▇▇▇▇▇▇▇
  none        ▇▇▇▇▇▇██████████████▇▇▇▇▇▇▆▅▄▄▃▂▂▁▁▁▁▂▅▆▇▇▇▇▇▇▇▇▇▇▇▇▇▇▇▇▇▇▇▇
  wide, long  ▇▇▇▇▇▇███████████████▇▇▇▇▇▇▇▇▆▆▆▆▆▆▆▅▅▅▅▅▆▇▇▇▇▇▇▇▇▇▇▇▇▇▇▇▇▇▇
                    -======-       -====================----

  Against the same runs with no rule:
  wide, long  calms: the price falls less, and is no further from the fair value

  """

test "the figures count from the earliest bad news, wherever it is in the list" {
  news = [
    News { tick: 120, change_percent: -3 },
    News { tick: 20, change_percent: 10 },
    News { tick: 50, change_percent: 0 },
    News { tick: 90, change_percent: -5 },
  ]
  expect report_on(Scenario { ..after_news(news, ["wide, long"]), runs: 7, ticks: 400 })
    == mixed_news_report
}

const opening_news_report = """
  Averages of 7 runs of 300 ticks, from seed 1.
  The sale of 6,000 shares begins at tick 150.
  Figures count from the bad news at tick 0.

  rule        price error    fall  fall ticks  bid depth  thinnest  ask depth
  none              0.40%  15.89%           1      4,271       103      4,301
  wide, long        2.67%  15.86%          41      4,035       156      4,492

  rule        band / pause  pauses  repeats  ticks paused  unsold
  none        -               0.00     0.00             0   0.00%
  wide, long  7% / 40         1.00     0.00            40   0.00%

  Price from open to close, ▁ 8,425 to █ 9,985. Paused: = mostly, - at times.
  fair value  ▁▁▁▁▁▁▁▁▁▁▁▁▁▁▁▁▁▁▁▁▁▁▁▁▁▁▁▁▁▁▁▁▁▁▁▁▁▁▁▁▁▁▁▁▁▁▁▁▁▁▁▁▁▁▁▁▁▁▁▁
  none        ▃▁▁▁▁▁▁▁▁▁▁▁▁▁▁▁▁▁▁▁▁▁▁▁▁▁▁▁▁▁▁▁▁▁▁▁▁▁▁▁▁▁▁▁▁▁▁▁▁▁▁▁▁▁▁▁▁▁▁▁
  wide, long  ████████▂▁▁▁▁▁▁▁▁▁▁▁▁▁▁▁▁▁▁▁▁▁▁▁▁▁▁▁▁▁▁▁▁▁▁▁▁▁▁▁▁▁▁▁▁▁▁▁▁▁▁▁
              ========-

  Against the same runs with no rule:
  wide, long  postpones: the fall still comes, only later

  """

test "after bad news at tick 0, the fall begins at the opening price" {
  opening = small_sale_after(News { tick: 0, change_percent: -15 }, ["wide, long"])
  expect report_on(Scenario { ..opening, runs: 7, ticks: 300 }) == opening_news_report
}

// The seller is still selling at the close, with most of these shares yet to be offered.
fn endless_sale(shares: Size) -> Scenario {
  whole = after_news([], ["wide, long"])
  seller = Seller { ..whole.seller, shares, catches_up: false }
  Scenario { ..whole, runs: 7, ticks: 580, seller }
}

const endless_sale_ranking = """
  Averages of 7 runs of 580 ticks, from seed 1.
  The sale of 1,000,000 shares begins at tick 150.
  Under no rule, the seller sells only 87,364 of them.

  rule        band / pause    fall  bad fall  price error  ticks paused  needless  verdict    standing
  none        -             95.96%    96.42%       65.68%          0.00      0.00  -          -
  wide, long  7% / 40        7.30%     7.45%        5.02%        240.00      0.00  postpones  -

  No rule calms the market within the limits.

  """

const endless_sale_report = """
  Averages of 7 runs of 580 ticks, from seed 1.
  The sale of 10,000,000,000,000,000 shares begins at tick 150.
  Under no rule, the seller sells only 87,364 of them.

  rule        price error    fall  fall ticks  bid depth  thinnest  ask depth
  none             65.68%  95.96%         276        305         0        721
  wide, long        5.02%   7.30%          49      2,797         0      1,530

  rule        band / pause  pauses  repeats  ticks paused   unsold
  none        -               0.00     0.00             0  100.00%
  wide, long  7% / 40         6.14     0.00           240  100.00%

  Price from open to close, ▁ 419 to █ 10,031. Paused: = mostly, - at times.
  fair value  ████████████████████████████████████████████████████████████
  none        ████████████████████▇▇▆▆▅▅▅▄▄▄▃▃▃▃▃▂▂▂▂▂▂▂▁▁▁▁▁▁▁▁▁▁▁▁▁▁▁▁▁▁
  wide, long  ████████████████████████████████████████████████████████████
                                 -====  -====  ===== --====--====---====--

  Against the same runs with no rule:
  wide, long  postpones: the close more often finds the market paused, or the sale unfinished

  """

test "a rule that holds back the sale postpones it, however many shares are still to come" {
  expect ranking_on(endless_sale(100_000)) == endless_sale_ranking.replace("1,000,000", "100,000")
  expect ranking_on(endless_sale(1_000_000)) == endless_sale_ranking
  expect report_on(endless_sale(10_000_000_000_000_000)) == endless_sale_report
}

const late_sale_ranking = """
  Averages of 7 runs of 600 ticks, from seed 1.
  The sale of 200,000 shares begins at tick 570.
  Under no rule, the seller sells only 18,011 of them.
  Figures count from the bad news at tick 50.

  rule        band / pause    fall  bad fall  price error  ticks paused  needless  verdict    standing
  none        -             75.68%    76.48%        3.65%          0.00      0.00  -          -
  wide, long  7% / 40        8.47%     8.79%        1.77%        107.57      0.00  postpones  -

  No rule calms the market within the limits.

  """

test "a rule that holds back a late sale postpones it, though an earlier fall is over" {
  news = [News { tick: 50, change_percent: -8 }, News { tick: 200, change_percent: 9 }]
  dipped = after_news(news, ["wide, long"])
  seller = Seller {
    shares: 200_000,
    start_tick: 570,
    shares_per_tick: 4000,
    reach_percent: 5,
    catches_up: true,
  }

  expect ranking_on(Scenario { ..dipped, runs: 7, seller }) == late_sale_ranking
}

const long_pause_report = """
  Averages of 2 runs of 600 ticks, from seed 30.
  The sale of 20,000 shares begins at tick 150.

  rule  price error    fall  fall ticks  bid depth  thinnest  ask depth
  none        1.33%  19.89%          52      4,198        25      4,678
  long        2.86%   3.70%         121      7,837       545      6,190

  rule  band / pause  pauses  repeats  ticks paused  unsold
  none  -               0.00     0.00             0   0.00%
  long  2% / 200        2.00     1.00           400   0.00%

  Price from open to close, ▁ 8,219 to █ 10,123. Paused: = mostly, - at times.
  fair value  ████████████████████████████████████████████████████████████
  none        ████████████████▇▇▆▃▁▂██████████████████████████████████████
  long        ████████████████▇▇▇▇▇▇▇▇▇▇▇▇▇▇▇▇▇▇▇▇▇▇▇▇▇▇▇▇▇▇▇▇▇▇▇▇▇▇▇▇▇███
                               ========================================--

  Against the same runs with no rule:
  long  mixed: the price falls less, but is further from the fair value

  """

test "a rule that doubles the price error is mixed, even in two runs" {
  rules = [named_rule("long", 2, 200)]
  expect report_on(Scenario { ..fixtures.example(), seed: 30, runs: 2, rules }) == long_pause_report
}
