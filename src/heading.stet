// The lines with which both `compare` and `rank` begin.
import ./comparison { Outcome }
import ./measures { total_sold }
import ./scenario { Scenario }

// A sale counts as finished if at least this many tenths of it are sold under no rule.
const finished_tenths = 9

// Below this price, rounding limits to whole numbers is likely to give another market.
const low_price_limit = 1000

pub fn render(scenario: Scenario, baseline: Outcome) -> Text {
  runs = scenario.runs.with_noun("run", "runs")
  ticks = scenario.ticks.with_noun("tick", "ticks")
  shares = scenario.seller.shares.with_noun("share", "shares")
  warnings = [
    unfinished_sale_warning(scenario, baseline),
    early_news_warning(scenario),
    low_price_warning(scenario),
  ]

  "Averages of {runs} of {ticks}, from seed {scenario.seed}.\n"
    + "The sale of {shares} begins at tick {scenario.seller.start_tick}.\n"
    + warnings.filter_map(warning => warning).join("")
}

// This compares totals in whole shares, so that no rounding can move the line.
fn unfinished_sale_warning(scenario: Scenario, baseline: Outcome) -> Text? {
  sold = total_sold(baseline.runs)
  for_sale = i128(scenario.seller.shares) * scenario.runs
  if 10 * sold >= finished_tenths * for_sale { return none }

  average = Int(sold / scenario.runs)
  "Under no rule, the seller sells only {average.with_commas()} of them.\n"
}

fn early_news_warning(scenario: Scenario) -> Text? {
  start = scenario.first_measured_tick()
  if start == scenario.seller.start_tick { return none }
  "Figures count from the bad news at tick {start}.\n"
}

fn low_price_warning(scenario: Scenario) -> Text? {
  price = scenario.opening_price
  if price >= low_price_limit { return none }
  "The opening price is only {price}, so rounding may distort the figures.\n"
}
