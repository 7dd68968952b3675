// Draws the course of the price under each rule, as one line of bars for each.
import unicode
import ./averages { mean }
import ./session { Sample }

const max_columns = 60
const bars: List<Text> = ["▁", "▂", "▃", "▄", "▅", "▆", "▇", "█"]

// The averages of a stretch of ticks. `paused` is the fraction of them that were in a pause.
pub data Column { fair_value: F64, price: F64, paused: F64 }

// Splits a session into stretches that are as equal as they can be.
pub fn columns_of(samples: [Sample]) -> List<Column> {
  count = min(samples.size, max_columns)
  List.filled_by(count, at => {
    stretch = samples[at * samples.size / count..(at + 1) * samples.size / count]
    Column {
      fair_value: mean(stretch, sample => sample.fair_value),
      price: mean(stretch, sample => F64(sample.price)),
      paused: mean(stretch, sample => if sample.state == :open { 0.0 } else { 1.0 }),
    }
  })
}

pub fn average(runs: [List<Column>]) -> List<Column> {
  List.filled_by(runs[0].size, at => Column {
    fair_value: mean(runs, run => run[at].fair_value),
    price: mean(runs, run => run[at].price),
    paused: mean(runs, run => run[at].paused),
  })
}

pub data Line { name: Text, columns: List<Column> }

// All the lines have the same fair value, and are drawn to one scale.
pub fn draw(lines: [Line]) -> Text {
  fair_values = lines[0].columns.map(column => column.fair_value)
  scale = Scale(fair_values + lines.flat_map(line => line.columns.map(column => column.price)))
  var rows: List<List<Text>> = [["fair value", scale.draw(fair_values)]]
  for line in lines {
    rows.push([line.name, scale.draw(line.columns.map(column => column.price))])
    marks = line.columns.map(column => pause_mark(column.paused)).join("")
    if not marks.is_blank() { rows.push(["", marks.trim_end()]) }
  }

  "Price from open to close, {scale.legend()}. Paused: = mostly, - at times.\n"
    + unicode.format_table(rows, [])
}

fn pause_mark(paused: F64) -> Str {
  if paused > 0.5 { "=" } else if paused > 0.1 { "-" } else { " " }
}

type Scale { low: F64, high: F64 }

fn Scale.new(values: [F64]) -> Scale {
  low = values.min_by(value => value) else panic("a session has a tick")
  high = values.max_by(value => value) else panic("a session has a tick")
  Scale { low: low.floor(), high: high.ceil() }
}

fn Scale.legend(self) -> Text {
  "▁ {@low.to_fixed(0).with_commas()} to █ {@high.to_fixed(0).with_commas()}"
}

fn Scale.draw(self, values: [F64]) -> Text {
  var drawn = ""
  for value in values {
    height = if @high > @low { (value - @low) / (@high - @low) } else { 1.0 }
    drawn.add(bars[(height * F64(bars.size)).to_int_clamped(0, bars.size - 1)])
  }

  drawn
}
