// A comparison or a ranking, as text for a terminal.
import unicode
import ./averages { mean }
import ./chart
import ./comparison { Comparison, Outcome }
import ./heading
import ./measures { Measures }
import ./ranking { Pick, Ranking }
import ./scenario { Scenario }
import ./verdict

pub fn render(scenario: Scenario, comparison: Comparison) -> Text {
  outcomes = comparison.outcomes()
  sections: List<Text> = [
    heading.render(scenario, comparison.baseline),
    price_table(outcomes),
    pause_table(outcomes, scenario.seller.shares),
    chart.draw(outcomes.map(outcome => chart.Line { name: outcome.name, columns: outcome.course })),
    verdicts(comparison),
  ]
  sections.join("\n")
}

fn price_table(outcomes: [Outcome]) -> Text {
  titles: List<Text> = [
    "rule", "price error", "fall", "fall ticks", "bid depth", "thinnest", "ask depth",
  ]
  rows = outcomes.map(price_row)
  unicode.format_table([titles] + rows, [:left, :right, :right, :right, :right, :right, :right])
}

fn price_row(outcome: Outcome) -> List<Text> {
  [
    outcome.name,
    percent(outcome, run => run.price_error),
    percent(outcome, run => run.fall),
    number(outcome, 0, run => F64(run.fall_ticks)),
    number(outcome, 0, run => run.bid_depth),
    number(outcome, 0, run => F64(run.thinnest_bids)),
    number(outcome, 0, run => run.ask_depth),
  ]
}

fn pause_table(outcomes: [Outcome], sale: Size) -> Text {
  titles: List<Text> = ["rule", "band / pause", "pauses", "repeats", "ticks paused", "unsold"]
  rows = outcomes.map(outcome => pause_row(outcome, sale))
  unicode.format_table([titles] + rows, [:left, :left, :right, :right, :right, :right])
}

fn pause_row(outcome: Outcome, sale: Size) -> List<Text> {
  [
    outcome.name,
    band_and_pause(outcome),
    number(outcome, 2, run => F64(run.pauses.count)),
    number(outcome, 2, run => F64(run.pauses.repeats)),
    number(outcome, 0, run => F64(run.pauses.ticks)),
    percent(outcome, run => if sale == 0 { 0.0 } else { F64(sale - run.sold) / F64(sale) }),
  ]
}

fn band_and_pause(outcome: Outcome) -> Text {
  rule = outcome.rule else return "-"
  window = rule.window_ticks.map(ticks => " over {ticks}") else ""
  "{rule.band_percent.text().without_trailing_zeros()}%{window} / {rule.pause_ticks}"
}

fn verdicts(comparison: Comparison) -> Text {
  if comparison.ruled.is_empty() { return "The scenario has no rules to compare.\n" }

  var rows = List<List<Text>>()
  for outcome in comparison.ruled {
    finding = verdict.judge(comparison.baseline.runs, outcome.runs)
    rows.push([outcome.name, "{finding.label}: {finding.meaning}"])
  }

  "Against the same runs with no rule:\n" + unicode.format_table(rows, [])
}

pub fn render_ranking(scenario: Scenario, ranking: Ranking) -> Text {
  sections: List<Text> = [
    heading.render(scenario, ranking.baseline),
    rank_table(ranking),
    ranking.pick.map(pick_lines) else "No rule calms the market within the limits.\n",
  ]
  sections.join("\n")
}

fn rank_table(ranking: Ranking) -> Text {
  titles: List<Text> = [
    "rule", "band / pause", "fall", "bad fall", "price error", "ticks paused", "needless",
    "verdict", "standing",
  ]

  // With no rule, the market never pauses.
  var rows = List<List<Text>>()
  rows.push(sale_cells(ranking.baseline) + ["0.00", "-", "-"])
  for entry in ranking.entries {
    trial = entry.trial
    rows.push(
      sale_cells(trial.sale)
        + [ticks_paused(trial.quiet), trial.verdict.label, entry.standing.label]
    )
  }

  unicode.format_table([titles] + rows, [:left, :left, :right, :right, :right, :right, :right])
}

fn sale_cells(outcome: Outcome) -> List<Text> {
  [
    outcome.name,
    band_and_pause(outcome),
    percent(outcome, run => run.fall),
    (100.0 * measures.bad_fall(outcome.runs)).to_fixed(2) + "%",
    percent(outcome, run => run.price_error),
    ticks_paused(outcome),
  ]
}

fn pick_lines(pick: Pick) -> Text {
  sale = pick.retrial.sale
  finding = if pick.holds { "holds" } else { "fails" }

  // As a table's cell, the name has its control characters replaced, as it does in its row.
  unicode.format_table([["Pick: {sale.name} ({band_and_pause(sale)})."]], [])
    + "On runs {pick.first_run} to {pick.last_run} it {finding}: {pick.retrial.verdict.label}, "
    + "fall {percent(sale, run => run.fall)}, ticks paused {ticks_paused(sale)}, "
    + "needless {ticks_paused(pick.retrial.quiet)}.\n"
}

fn ticks_paused(outcome: Outcome) -> Text { number(outcome, 2, run => F64(run.pauses.ticks)) }

fn percent(outcome: Outcome, value_of: fn(Measures) -> F64) -> Text {
  number(outcome, 2, run => 100.0 * value_of(run)) + "%"
}

fn number(outcome: Outcome, places: Int, value_of: fn(Measures) -> F64) -> Text {
  mean(outcome.runs, value_of).to_fixed(places).with_commas()
}
