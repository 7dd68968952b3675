// Helpers that the tests of several subjects share.
import ./choice { Limits }
import ./comparison
import ./orders { Price }
import ./ranking
import ./report
import ./scenario { Scenario }
import ./session { Sample }

// What `compare` prints.
pub fn report_on(chosen: Scenario) -> Text { report.render(chosen, comparison.compare(chosen)) }

// What `rank` prints, with no options.
pub fn ranking_on(chosen: Scenario) -> Text {
  report.render_ranking(chosen, ranking.rank(chosen, Limits {}))
}

// The fair value is 100, and the asks are twice as deep as the bids.
pub fn sample_at(
  price: Price,
  low: Price,
  state: session.State = :open,
  bid_depth: Int = 0,
) -> Sample {
  Sample { fair_value: 100.0, price, low, state, bid_depth, ask_depth: 2 * bid_depth, unsold: 0 }
}
