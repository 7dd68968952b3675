// How both reports write a rule and its figures.
import ./averages { mean }
import ./comparison { Outcome }
import ./measures { Measures }

pub fn band_and_pause(outcome: Outcome) -> Text {
  rule = outcome.rule else return "-"
  window = rule.window_ticks.map(ticks => " over {ticks}") else ""
  "{rule.band_percent.text().without_trailing_zeros()}%{window} / {rule.pause_ticks}"
}

pub fn average(outcome: Outcome, places: Int, value_of: fn(Measures) -> F64) -> Text {
  number(mean(outcome.runs, value_of), places)
}

pub fn average_percent(outcome: Outcome, fraction_of: fn(Measures) -> F64) -> Text {
  percent(mean(outcome.runs, run => 100.0 * fraction_of(run)))
}

pub fn bad_fall(outcome: Outcome) -> Text { percent(100.0 * measures.bad_fall(outcome.runs)) }

fn percent(percentage: F64) -> Text { number(percentage, 2) + "%" }
fn number(value: F64, places: Int) -> Text { value.to_fixed(places).with_commas() }
