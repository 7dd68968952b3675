import ./fixtures { busy, named_rule }

test "each rule gets the same runs, numbered from 1 as in replay" {
  outcomes = compare(busy()).outcomes()
  expect outcomes.map(outcome => outcome.name) == ["none", "instant", "long", "moving"]
  for outcome in outcomes {
    rule = busy().rule_named(outcome.name)
    sessions = [1, 2, 3].map(run => session.play(busy(), rule, run))
    expect outcome.rule == rule
    expect outcome.runs == sessions.map(samples => measures.measure(busy(), samples))
    expect outcome.course == chart.average(sessions.map(samples => chart.columns_of(samples)))
  }
}

test "a rule's outcome doesn't depend on the other rules, or on its place among them" {
  whole = compare(busy())
  reversed = compare(Scenario { ..busy(), rules: busy().rules.reversed() })
  expect reversed.baseline == whole.baseline and reversed.ruled == whole.ruled.reversed()

  alone = compare(Scenario { ..busy(), rules: [busy().rules[1]] })
  expect alone.baseline == whole.baseline and alone.ruled == [whole.ruled[1]]
}

test "a band that's never reached changes nothing" {
  idle = named_rule("idle", 1000, 5, window_ticks: each(none, 3))
  found = compare(Scenario { ..busy(), rules: [idle] })
  expect found.ruled[0].runs == found.baseline.runs
}
