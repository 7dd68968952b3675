// Helpers that the tests of several subjects share.
import json
import ./choice { Limits }
import ./compare_report
import ./comparison
import ./orders { Price }
import ./rank_report
import ./ranking
import ./scenario { Scenario }
import ./session { Sample }

// What `compare` prints.
pub fn report_on(chosen: Scenario) -> Text {
  found = comparison.compare(chosen)
  compare_report.render(chosen, found, found.verdicts())
}

// What `rank` prints, with no options.
pub fn ranking_on(chosen: Scenario) -> Text {
  rank_report.render(chosen, ranking.rank(chosen, Limits {}))
}

// The fair value is 100, and the asks are twice as deep as the bids.
pub fn sample_at(
  price: Price,
  low: Price,
  state: session.State = :open,
  bid_depth: Int = 0,
) -> Sample {
  Sample { fair_value: 100.0, price, low, state, bid_depth, ask_depth: 2 * bid_depth, unsold: 0 }
}

// Sets one field of a scenario's text to `value`, which is JSON too, and may be invalid there. The
// path is written as an error gives it, such as "rules[2].band_percent".
pub fn with_field(text: Str, path: Str, value: Str) -> Text {
  steps = path.replace("]", "").replace("[", ".")
  var tree = tree_of(text)
  if not tree.put_at(steps.split('.').list(), tree_of(value)) { panic("the path leads nowhere") }
  tree.json()
}

fn tree_of(text: Str) -> json.Tree { json.Tree.read_json(text) else panic("it isn't JSON") }

// This keeps the text's layout, for a test of an error that gives a line or a column.
pub fn replace_once(text: Str, piece: Str, replacement: Str) -> Text {
  require text.count(piece) == 1

  text.replace(piece, replacement)
}
