// What `compare` prints: a heading, two tables, a chart and the verdicts.
import unicode
import ./cells { average, average_percent, band_and_pause }
import ./chart
import ./comparison { Comparison, Outcome }
import ./heading
import ./scenario { Scenario }
import ./text_table { TextTable }
import ./verdict { Verdict }

// There's a verdict for each of the comparison's rules, in their order.
pub fn render(scenario: Scenario, comparison: Comparison, verdicts: [Verdict]) -> Text {
  require verdicts.size == comparison.ruled.size

  outcomes = comparison.outcomes()
  sections: List<Text> = [
    heading.render(scenario, comparison.baseline),
    price_table(outcomes),
    pause_table(outcomes, scenario.seller.shares),
    chart.draw(outcomes.map(outcome => chart.Line { name: outcome.name, columns: outcome.course })),
    verdict_lines(comparison.ruled, verdicts),
  ]
  sections.join("\n")
}

fn price_table(outcomes: [Outcome]) -> Text {
  var prices = TextTable(outcomes)
  prices.column("rule", :left, row => row.name)
  prices.column("price error", :right, row => average_percent(row, run => run.price_error))
  prices.column("fall", :right, row => average_percent(row, run => run.fall))
  prices.column("fall ticks", :right, row => average(row, 0, run => F64(run.fall_ticks)))
  prices.column("bid depth", :right, row => average(row, 0, run => run.bid_depth))
  prices.column("thinnest", :right, row => average(row, 0, run => F64(run.thinnest_bids)))
  prices.column("ask depth", :right, row => average(row, 0, run => run.ask_depth))
  prices.render()
}

fn pause_table(outcomes: [Outcome], sale: Size) -> Text {
  var pauses = TextTable(outcomes)
  pauses.column("rule", :left, row => row.name)
  pauses.column("band / pause", :left, band_and_pause)
  pauses.column("pauses", :right, row => average(row, 2, run => F64(run.pauses.count)))
  pauses.column("repeats", :right, row => average(row, 2, run => F64(run.pauses.repeats)))
  pauses.column("ticks paused", :right, row => average(row, 0, run => F64(run.pauses.ticks)))
  pauses.column("unsold", :right, row => average_percent(row, run => unsold_part(sale, run.sold)))
  pauses.render()
}

fn unsold_part(sale: Size, sold: Int) -> F64 {
  if sale == 0 { 0.0 } else { F64(sale - sold) / F64(sale) }
}

fn verdict_lines(ruled: [Outcome], verdicts: [Verdict]) -> Text {
  if ruled.is_empty() { return "The scenario has no rules to compare.\n" }

  var rows = List<List<Text>>()
  for at, finding in verdicts {
    rows.push([ruled[at].name, "{finding.label}: {finding.meaning}"])
  }

  "Against the same runs with no rule:\n" + unicode.format_table(rows, [])
}
