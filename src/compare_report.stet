// What `compare` prints: a heading, two tables, a chart and the verdicts.
import unicode
import ./cells { average, average_percent, band_and_pause }
import ./chart
import ./comparison { Comparison, Outcome }
import ./heading
import ./scenario { Scenario }
import ./text_table { left, right }
import ./verdict { Verdict }

// There's a verdict for each of the comparison's rules, in their order.
pub fn render(scenario: Scenario, comparison: Comparison, verdicts: [Verdict]) -> Text {
  require verdicts.size == comparison.ruled.size

  outcomes = comparison.outcomes()
  sections: List<Text> = [
    heading.render(scenario, comparison.baseline),
    price_table(outcomes),
    pause_table(outcomes, scenario.seller.shares),
    chart.draw(outcomes.map(outcome => chart.Line { name: outcome.name, columns: outcome.course })),
    verdict_lines(comparison.ruled, verdicts),
  ]
  sections.join("\n")
}

fn price_table(outcomes: [Outcome]) -> Text {
  text_table.render(outcomes, row => [
    left("rule", row.name),
    right("price error", average_percent(row, run => run.price_error)),
    right("fall", average_percent(row, run => run.fall)),
    right("fall ticks", average(row, 0, run => F64(run.fall_ticks))),
    right("bid depth", average(row, 0, run => run.bid_depth)),
    right("thinnest", average(row, 0, run => F64(run.thinnest_bids))),
    right("ask depth", average(row, 0, run => run.ask_depth)),
  ])
}

fn pause_table(outcomes: [Outcome], sale: Size) -> Text {
  text_table.render(outcomes, row => [
    left("rule", row.name),
    left("band / pause", band_and_pause(row)),
    right("pauses", average(row, 2, run => F64(run.pauses.count))),
    right("repeats", average(row, 2, run => F64(run.pauses.repeats))),
    right("ticks paused", average(row, 0, run => F64(run.pauses.ticks))),
    right("unsold", average_percent(row, run => unsold_part(sale, run.sold))),
  ])
}

fn unsold_part(sale: Size, sold: Int) -> F64 {
  if sale == 0 { 0.0 } else { F64(sale - sold) / F64(sale) }
}

fn verdict_lines(ruled: [Outcome], verdicts: [Verdict]) -> Text {
  if ruled.is_empty() { return "The scenario has no rules to compare.\n" }

  var rows = List<List<Text>>()
  for at, finding in verdicts {
    rows.push([ruled[at].name, "{finding.label}: {finding.meaning}"])
  }

  "Against the same runs with no rule:\n" + unicode.format_table(rows, [])
}
