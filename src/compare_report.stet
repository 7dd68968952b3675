// What `compare` prints: a heading, two tables, a chart and the verdicts.
import unicode
import ./cells { average, average_percent, band_and_pause }
import ./chart
import ./comparison { Comparison, Outcome }
import ./heading
import ./scenario { Scenario }
import ./verdict { Verdict }

// There's a verdict for each of the comparison's rules, in their order.
pub fn render(scenario: Scenario, comparison: Comparison, verdicts: [Verdict]) -> Text {
  require verdicts.size == comparison.ruled.size

  outcomes = comparison.outcomes()
  sections: List<Text> = [
    heading.render(scenario, comparison.baseline),
    price_table(outcomes),
    pause_table(outcomes, scenario.seller.shares),
    chart.draw(outcomes.map(outcome => chart.Line { name: outcome.name, columns: outcome.course })),
    verdict_lines(comparison.ruled, verdicts),
  ]
  sections.join("\n")
}

fn price_table(outcomes: [Outcome]) -> Text {
  titles: List<Text> = [
    "rule", "price error", "fall", "fall ticks", "bid depth", "thinnest", "ask depth",
  ]
  rows = outcomes.map(price_row)
  unicode.format_table([titles] + rows, [:left, :right, :right, :right, :right, :right, :right])
}

fn price_row(outcome: Outcome) -> List<Text> {
  [
    outcome.name,
    average_percent(outcome, run => run.price_error),
    average_percent(outcome, run => run.fall),
    average(outcome, 0, run => F64(run.fall_ticks)),
    average(outcome, 0, run => run.bid_depth),
    average(outcome, 0, run => F64(run.thinnest_bids)),
    average(outcome, 0, run => run.ask_depth),
  ]
}

fn pause_table(outcomes: [Outcome], sale: Size) -> Text {
  titles: List<Text> = ["rule", "band / pause", "pauses", "repeats", "ticks paused", "unsold"]
  rows = outcomes.map(outcome => pause_row(outcome, sale))
  unicode.format_table([titles] + rows, [:left, :left, :right, :right, :right, :right])
}

fn pause_row(outcome: Outcome, sale: Size) -> List<Text> {
  [
    outcome.name,
    band_and_pause(outcome),
    average(outcome, 2, run => F64(run.pauses.count)),
    average(outcome, 2, run => F64(run.pauses.repeats)),
    average(outcome, 0, run => F64(run.pauses.ticks)),
    average_percent(outcome, run => if sale == 0 { 0.0 } else { F64(sale - run.sold) / F64(sale) }),
  ]
}

fn verdict_lines(ruled: [Outcome], verdicts: [Verdict]) -> Text {
  if ruled.is_empty() { return "The scenario has no rules to compare.\n" }

  var rows = List<List<Text>>()
  for at, finding in verdicts {
    rows.push([ruled[at].name, "{finding.label}: {finding.meaning}"])
  }

  "Against the same runs with no rule:\n" + unicode.format_table(rows, [])
}
