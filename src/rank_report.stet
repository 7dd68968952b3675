// What `rank` prints: a heading, a table of the rules, and the pick.
import unicode
import ./cells { average, average_percent, bad_fall, band_and_pause }
import ./comparison { Outcome }
import ./heading
import ./ranking { Pick, Ranking }
import ./scenario { Scenario }

pub fn render(scenario: Scenario, ranking: Ranking) -> Text {
  sections: List<Text> = [
    heading.render(scenario, ranking.baseline),
    rank_table(ranking),
    ranking.pick.map(pick_lines) else "No rule calms the market within the limits.\n",
  ]
  sections.join("\n")
}

fn rank_table(ranking: Ranking) -> Text {
  titles: List<Text> = [
    "rule", "band / pause", "fall", "bad fall", "price error", "ticks paused", "needless",
    "verdict", "standing",
  ]

  // With no rule, the market never pauses.
  var rows = List<List<Text>>()
  rows.push(sale_cells(ranking.baseline) + ["0.00", "-", "-"])
  for entry in ranking.entries {
    trial = entry.trial
    rows.push(
      sale_cells(trial.sale)
        + [ticks_paused(trial.quiet), trial.verdict.label, entry.standing.label]
    )
  }

  unicode.format_table([titles] + rows, [:left, :left, :right, :right, :right, :right, :right])
}

fn sale_cells(outcome: Outcome) -> List<Text> {
  [
    outcome.name,
    band_and_pause(outcome),
    average_percent(outcome, run => run.fall),
    bad_fall(outcome),
    average_percent(outcome, run => run.price_error),
    ticks_paused(outcome),
  ]
}

fn pick_lines(pick: Pick) -> Text {
  sale = pick.retrial.sale
  finding = if pick.holds { "holds" } else { "fails" }

  // As a table's cell, the name has its control characters replaced, as it does in its row.
  unicode.format_table([["Pick: {sale.name} ({band_and_pause(sale)})."]], [])
    + "On runs {pick.first_run} to {pick.last_run} it {finding}: {pick.retrial.verdict.label}, "
    + "fall {average_percent(sale, run => run.fall)}, ticks paused {ticks_paused(sale)}, "
    + "needless {ticks_paused(pick.retrial.quiet)}.\n"
}

fn ticks_paused(outcome: Outcome) -> Text { average(outcome, 2, run => F64(run.pauses.ticks)) }
