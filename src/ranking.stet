// Tries a scenario's rules on the day of the sale and on a quiet day, and ranks them.
import ./averages { mean }
import ./choice { Limits, Score, Scoreboard, Standing }
import ./comparison { Outcome }
import ./scenario { NamedRule, Scenario }
import ./verdict { Verdict }

// One rule's runs on both days.
pub data Trial { sale: Outcome, quiet: Outcome, verdict: Verdict }

pub data Entry { trial: Trial, standing: Standing }

// The best of many may just be lucky, so the pick has a second trial, on the runs that come next.
pub data Pick { retrial: Trial, first_run: Int, last_run: Int, holds: Bool }

// The entries are in order from the smallest fall.
pub data Ranking { baseline: Outcome, entries: List<Entry>, pick: Pick? }

pub fn rank(scenario: Scenario, limits: Limits) -> Ranking {
  round = Round(scenario, first_run: 1)
  board = round.scoreboard(limits)
  standings = board.standings()
  order = List.filled_by(round.trials.size, at => at).sorted_by(at => board.scores[at].fall)

  Ranking {
    baseline: round.baseline,
    entries: order.map(at => Entry { trial: round.trials[at], standing: standings[at] }),
    pick: board.pick().map(at => judge_again(scenario, scenario.rules[at], limits)),
  }
}

fn judge_again(scenario: Scenario, picked: NamedRule, limits: Limits) -> Pick {
  first_run = scenario.runs + 1
  round = Round(Scenario { ..scenario, rules: [picked] }, first_run)
  board = round.scoreboard(limits)
  Pick {
    retrial: round.trials[0],
    first_run,
    last_run: 2 * scenario.runs,
    holds: board.is_eligible(board.scores[0]),
  }
}

// A trial of each of a scenario's rules, as they were listed.
type Round { baseline: Outcome, trials: List<Trial> }

fn Round.new(scenario: Scenario, first_run: Int) -> Round {
  sale = comparison.compare(scenario, first_run)
  quiet = comparison.compare(scenario.quiet_day(), first_run)
  verdicts = sale.verdicts()
  trials = List.filled_by(scenario.rules.size, at => Trial {
    sale: sale.ruled[at],
    quiet: quiet.ruled[at],
    verdict: verdicts[at],
  })

  Round { baseline: sale.baseline, trials }
}

fn Round.scoreboard(self, limits: Limits) -> Scoreboard {
  scores = @trials.map(trial => Score {
    calms: trial.verdict == :calms,
    fall: average_fall(trial.sale),
    paused: total_paused(trial.sale),
    needless: total_paused(trial.quiet),
  })

  Scoreboard { runs: @baseline.runs.size, limits, baseline_fall: average_fall(@baseline), scores }
}

fn average_fall(outcome: Outcome) -> F64 { mean(outcome.runs, run => run.fall) }
fn total_paused(outcome: Outcome) -> Int { outcome.runs.sum(run => run.pauses.ticks) }
