// What `rank` prints: a heading, a table of the rules, and the pick.
import unicode
import ./cells { average, average_percent, bad_fall, band_and_pause }
import ./comparison { Outcome }
import ./heading
import ./ranking { Entry, Pick, Ranking }
import ./scenario { Scenario }
import ./text_table { left, right }

pub fn render(scenario: Scenario, ranking: Ranking) -> Text {
  sections: List<Text> = [
    heading.render(scenario, ranking.baseline),
    rank_table(ranking),
    ranking.pick.map(pick_lines) else "No rule calms the market within the limits.\n",
  ]
  sections.join("\n")
}

// The row for no rule has no entry. It isn't judged, and never pauses.
data Row { sale: read Outcome, entry: read Entry? }

fn rank_table(ranking: Ranking) -> Text {
  var rows: List<Row> = [Row { sale: ranking.baseline, entry: none }]
  for entry in ranking.entries { rows.push(Row { sale: entry.trial.sale, entry }) }

  text_table.render(rows, row => [
    left("rule", row.sale.name),
    left("band / pause", band_and_pause(row.sale)),
    right("fall", average_percent(row.sale, run => run.fall)),
    right("bad fall", bad_fall(row.sale)),
    right("price error", average_percent(row.sale, run => run.price_error)),
    right("ticks paused", ticks_paused(row.sale)),
    right("needless", row.entry.map(needless) else "0.00"),
    left("verdict", row.entry?.trial.verdict.label else "-"),
    left("standing", row.entry?.standing.label else "-"),
  ])
}

fn needless(entry: Entry) -> Text { ticks_paused(entry.trial.quiet) }

fn pick_lines(pick: Pick) -> Text {
  sale = pick.retrial.sale
  finding = if pick.holds { "holds" } else { "fails" }

  // As a table's cell, the name has its control characters replaced, as it does in its row.
  unicode.format_table([["Pick: {sale.name} ({band_and_pause(sale)})."]], [])
    + "On runs {pick.first_run} to {pick.last_run} it {finding}: {pick.retrial.verdict.label}, "
    + "fall {average_percent(sale, run => run.fall)}, ticks paused {ticks_paused(sale)}, "
    + "needless {ticks_paused(pick.retrial.quiet)}.\n"
}

fn ticks_paused(outcome: Outcome) -> Text { average(outcome, 2, run => F64(run.pauses.ticks)) }
