import ./fixtures { named_rule }
import ./measures { Measures }
import ./session

// With a band of 1%, the quiet day has pauses too.
fn tight() -> Scenario {
  Scenario { ..fixtures.crash(), seed: 8, rules: [named_rule("today", 1, 10)] }
}

fn runs_22_to_42(day: Scenario, rule_name: Str) -> List<Measures> {
  List.filled_by(
    21,
    at => measures.measure(day, session.play(day, day.rule_named(rule_name), 22 + at)),
  )
}

test "the pick is judged again on the next runs of both days, against those runs with no rule" {
  pick = rank(tight(), Limits {}).pick else panic("it calms")
  expect pick.first_run == 22 and pick.last_run == 42 and pick.holds
  expect pick.retrial.sale.runs == runs_22_to_42(tight(), "today")
  expect pick.retrial.quiet.runs == runs_22_to_42(tight().quiet_day(), "today")
  expect pick.retrial.verdict
    == verdict.judge(runs_22_to_42(tight(), "none"), pick.retrial.sale.runs)
}

test "a pick fails if only its needless passes the limit in the next runs, and stays the pick" {
  // Its needless is 2.19 at first, and then 6.67.
  ranking = rank(tight(), Limits { needless: 6 })
  expect ranking.entries[0].standing == :pick
  expect ranking.pick is some(pick) and pick.retrial.verdict == :calms and not pick.holds
}

test "a pick fails if its price error is over a tenth more in the next runs" {
  // There it's 0.93%, against 0.83% under no rule, which is within the confidence interval.
  pick = rank(Scenario { ..tight(), seed: 1 }, Limits {}).pick else panic("it calms")
  expect pick.retrial.verdict == :mixed and not pick.holds
}

test "the quiet day goes by its own pauses" {
  announced = fixtures.announced()
  quiet = announced.quiet_day()
  trials = rank(announced, Limits {}).entries.map(entry => entry.trial)
  for trial in trials {
    sessions = [1, 2, 3].map(run => session.play(quiet, trial.quiet.rule, run))
    expect trial.quiet.runs == sessions.map(samples => measures.measure(quiet, samples))
  }

  // Its pauses are long enough for the chances in them to matter.
  plain = comparison.compare(fixtures.busy().quiet_day())
  expect trials.any(trial => not plain.ruled.has(trial.quiet))
}
