// The heading of `compare` and `rank`, and its three warnings.
import server/scenarios
import ./fixtures { after_news }
import ./helpers { ranking_on, report_on }
import ./main { expect_output }
import ./measures_model { Schedule }
import ./scenario { News }
import ./session
import ./traders { Seller }

// The only buyer has the cash for nine of the ten shares.
const short_buyer = `
  {
    "runs": 3, "ticks": 8, "opening_price": 1000,
    "fair_value": {"volatility_percent": 0, "news": []},
    "value_buyers": [{
      "count": 1, "cash": 8100, "shares": 0, "active_percent": 100,
      "order_shares": 10, "margin_percent": 10, "error_percent": 0
    }],
    "seller": {"shares": 10, "start_tick": 2, "shares_per_tick": 10, "reach_percent": 15},
    "rules": [{"name": "three", "band_percent": 5, "pause_ticks": 3}]
  }
  `

const short_buyer_report = """
  Averages of 3 runs of 8 ticks, from seed 1.
  The sale of 10 shares begins at tick 2.

  rule   price error    fall  fall ticks  bid depth  thinnest  ask depth
  none        10.00%  10.00%           0          0         0          1
  three        7.50%  15.00%           3          0         0          6

  rule   band / pause  pauses  repeats  ticks paused  unsold
  none   -               0.00     0.00             0  10.00%
  three  5% / 3          1.00     0.00             3  10.00%

  Price from open to close, ▁ 850 to █ 1,000. Paused: = mostly, - at times.
  fair value  ████████
  none        ██▃▃▃▃▃▃
  three       █████▁▁▁
                ===

  Against the same runs with no rule:
  three  deepens: the price falls further

  """

test "a sale of which just nine tenths are sold gets no warning" with scenarios {
  expect_output(scenario.parse(short_buyer), "compare -", short_buyer_report)
}

const stuck_sale_ranking = """
  Averages of 41 runs of 600 ticks, from seed 1.
  The sale of 20,000 shares begins at tick 150.
  Under no rule, the seller sells only 1,951 of them.

  rule        band / pause   fall  bad fall  price error  ticks paused  needless  verdict          standing
  none        -             3.91%    39.48%        1.97%          0.00      0.00  -                -
  wide, long  7% / 40       1.36%    13.93%        0.70%          7.54      0.00  no clear effect  -

  No rule calms the market within the limits.

  """

test "rank says so if the sale mostly never happens" {
  var wary = fixtures.example()
  wary.value_buyers[0].behavior.value.margin_percent = 4
  rules = wary.rules.filter(named => named.name == "wide, long")
  expect ranking_on(Scenario { ..wary, runs: 41, market_makers: [], trend_followers: [], rules })
    == stuck_sale_ranking
}

// What follows the sale's line in a heading, if it's a warning about the sale.
fn sale_warning(report: Str) -> Text? {
  line = try report.lines().get(2)
  if line.starts_with("Under no rule") { line } else { none }
}

fn warning_for(average: Int) -> Text {
  "Under no rule, the seller sells only {average.with_commas()} of them."
}

type Sale = Int where 0 <= it <= 400
type FewRuns = Int where 1 <= it <= 4

test "both headings say what was sold, just when the replays show under nine tenths" (
  seed: Int,
  runs: FewRuns,
  shares: Sale,
) {
  busy = fixtures.busy()
  chosen = Scenario { ..busy, seed, runs, seller: Seller { ..busy.seller, shares } }
  var sold = 0
  for run in 1..=runs {
    sold += shares - session.play(chosen, none, run)[chosen.ticks - 1].unsold
  }

  expected = if 10 * sold < 9 * shares * runs { warning_for(sold / runs) } else { none }
  expect sale_warning(report_on(chosen)) == expected
  expect sale_warning(ranking_on(chosen)) == expected
}

type Tenth = Int where 1 <= it <= 7_000_000_000_000_000

test "one share short of nine tenths, in one run of many, is enough for the warning" (
  tenth: Tenth,
) {
  tiny = fixtures.tiny()
  chosen = Scenario {
    ..tiny,
    runs: 200,
    rules: [],
    seller: Seller { ..tiny.seller, shares: 10 * tenth },
  }

  var found = comparison.compare(chosen)
  for edit run in found.baseline.runs { run.sold = 9 * tenth }
  expect sale_warning(render(chosen, found.baseline)) is none

  found.baseline.runs[0].sold -= 1
  expect sale_warning(render(chosen, found.baseline)) == warning_for(9 * tenth - 1)
}

test "the heading says where the figures start, just when that's before the sale" (
  schedule: Schedule,
) {
  found = report_on(schedule.as_scenario()).lines().filter(line => line.starts_with("Figures"))
  if schedule.start() < schedule.sale_tick {
    expect found == ["Figures count from the bad news at tick {schedule.start()}."]
  } else {
    expect found.is_empty()
  }
}

const dollar_ranking = """
  Averages of 7 runs of 600 ticks, from seed 1.
  The sale of 20,000 shares begins at tick 150.
  Under no rule, the seller sells only 14,177 of them.
  The opening price is only 40, so rounding may distort the figures.

  rule         band / pause   fall  bad fall  price error  ticks paused  needless  verdict       standing
  none         -             0.00%     0.00%        0.27%          0.00      0.00  -             -
  tight, long  2% / 40       0.00%     0.00%        0.27%          0.00      0.00  never pauses  -

  No rule calms the market within the limits.

  """

test "rank warns of a price in dollars" {
  chosen = Scenario { ..after_news([], ["tight, long"]), runs: 7, opening_price: 40 }
  expect ranking_on(chosen) == dollar_ranking
}

type Opening = Int where 1 <= it <= 2000

test "both headings end with a warning just when the opening price is below 1000" (
  drawn: Opening,
  is_late: Bool,
) {
  // A late sale comes after the bad news, which gives the heading another line.
  busy = fixtures.busy()
  seller = Seller { ..busy.seller, start_tick: if is_late { 30 } else { 8 } }
  for opening_price in [drawn, 999, 1000] {
    chosen = Scenario { ..busy, runs: 1, opening_price, seller, rules: [] }
    warning = "\nThe opening price is only {opening_price}, so rounding may distort the figures."
    for text in [report_on(chosen), ranking_on(chosen)] {
      expect text.cut_text("\n\n").0.ends_with(warning) == (opening_price < 1000)
      expect text.contains("rounding") == (opening_price < 1000)
    }
  }
}

const every_warning_report = """
  Averages of 3 runs of 8 ticks, from seed 1.
  The sale of 10 shares begins at tick 2.
  Under no rule, the seller sells only 8 of them.
  Figures count from the bad news at tick 1.
  The opening price is only 999, so rounding may distort the figures.

  rule   price error    fall  fall ticks  bid depth  thinnest  ask depth
  none         8.73%  10.91%           1          0         0          2
  three        6.64%  15.02%           4          0         0          5

  rule   band / pause  pauses  repeats  ticks paused  unsold
  none   -               0.00     0.00             0  20.00%
  three  5% / 3          1.00     0.00             3  20.00%

  Price from open to close, ▁ 849 to █ 999. Paused: = mostly, - at times.
  fair value  ████████
  none        ██▃▃▃▃▃▃
  three       █████▁▁▁
                ===

  Against the same runs with no rule:
  three  deepens: the price falls further

  """

test "a heading with every warning has the one about the price last" with scenarios {
  var chosen = scenario.parse(short_buyer)
  chosen.opening_price = 999
  chosen.fair_value.news = [News { tick: 1, change_percent: -1 }]
  chosen.value_buyers[0].group.value.cash = 7200
  expect_output(chosen, "compare -", every_warning_report)
}

test "whichever warnings apply, they follow the sale's line in one order, with nothing else" {
  is_unfinished = each(false, true)
  is_early = each(false, true)
  is_coarse = each(false, true)

  var chosen = scenario.parse(short_buyer), expected = List<Text>()
  chosen.value_buyers[0].group.value.cash = 10_000
  if is_unfinished {
    chosen.value_buyers[0].group.value.cash = 0
    expected.push(warning_for(0))
  }

  if is_early {
    chosen.fair_value.news = [News { tick: 1, change_percent: -1 }]
    expected.push("Figures count from the bad news at tick 1.")
  }

  if is_coarse {
    chosen.opening_price = 100
    expected.push("The opening price is only 100, so rounding may distort the figures.")
  }

  for text in [report_on(chosen), ranking_on(chosen)] {
    expect text.cut_text("\n\n").0.lines()[2..].map(line => Text(line)) == expected
  }
}
