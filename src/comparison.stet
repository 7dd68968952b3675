// Runs a scenario under each of its rules, and under none.
import parallel
import ./band { Rule }
import ./measures { Measures }
import ./scenario { Scenario, baseline_name }
import ./session

pub data Outcome { name: Text, rule: Rule?, runs: List<Measures> }
pub data Comparison { baseline: Outcome, ruled: List<Outcome> }

pub fn compare(scenario: Scenario) -> Comparison {
  Comparison {
    baseline: outcome_of(scenario, baseline_name, none),
    ruled: scenario.rules.map(named => outcome_of(scenario, named.name, named.rule.value)),
  }
}

// Runs are numbered from 1.
fn outcome_of(scenario: Scenario, name: Str, rule: Rule?) -> Outcome {
  runs = parallel.filled_by(
    scenario.runs,
    index => measures.measure(scenario, session.play(scenario, rule, index + 1)),
  )
  Outcome { name, rule, runs }
}

pub fn Comparison.outcomes(self) -> List<Outcome> { [@baseline] + @ruled }
