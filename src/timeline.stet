// One session as CSV, with a row for each tick.
import csv
import ./session { Sample }

pub fn render(samples: [Sample]) -> Text {
  var out = csv.Writer.for_programs(',', line_ending: :lf)
  out.write_row(["tick", "fair_value", "price", "low", "state", "bid_depth", "ask_depth", "unsold"])
  for tick, sample in samples {
    out.write_row([
      "{tick}",
      sample.fair_value.to_fixed(2),
      "{sample.price}",
      "{sample.low}",
      sample.state.name,
      "{sample.bid_depth}",
      "{sample.ask_depth}",
      "{sample.unsold}",
    ])
  }

  out.take_text()
}
