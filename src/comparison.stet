// Runs a scenario under each of its rules, and under none.
import parallel
import ./band { Rule }
import ./chart { Column }
import ./measures { Measures }
import ./scenario { Scenario, baseline_name }
import ./session
import ./verdict { Verdict }

pub data Outcome { name: Text, rule: Rule?, runs: List<Measures>, course: List<Column> }
pub data Comparison { baseline: Outcome, ruled: List<Outcome> }

// Runs are numbered from 1.
pub fn compare(scenario: Scenario, first_run: Int = 1) -> Comparison {
  Comparison {
    baseline: outcome_of(scenario, baseline_name, none, first_run),
    ruled: scenario.rules.map(named => {
      outcome_of(scenario, named.name, named.rule.value, first_run)
    }),
  }
}

// All that is kept of one run.
data Summary { measures: Measures, columns: List<Column> }

fn outcome_of(scenario: Scenario, name: Str, rule: Rule?, first_run: Int) -> Outcome {
  summaries = parallel.filled_by(scenario.runs, index => {
    samples = session.play(scenario, rule, first_run + index)
    Summary { measures: measures.measure(scenario, samples), columns: chart.columns_of(samples) }
  })

  Outcome {
    name,
    rule,
    runs: summaries.map(summary => summary.measures),
    course: chart.average(summaries.map(summary => summary.columns)),
  }
}

pub fn Comparison.outcomes(self) -> List<Outcome> { [@baseline] + @ruled }

// Each rule's verdict, as they were listed.
pub fn Comparison.verdicts(self) -> List<Verdict> {
  @ruled.map(outcome => verdict.judge(@baseline.runs, outcome.runs))
}
