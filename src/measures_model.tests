// Tries the figures and the verdicts on drawn sessions, against README.md's words.
import ./fixtures
import ./measures
import ./scenario { Scenario }
import ./session { Sample }
import ./traders { Seller }
import ./verdict

// There are few prices, so that a low is often reached again, or equals the fair value.
type Level = Int where 97 <= it <= 101
type Halves = Int where 193 <= it <= 203
type Tick = Int where 0 <= it <= 5
type Wait = Int where 0 <= it <= 3

// A price that holds for a few ticks, with the market in one state.
data Stretch { price: Level, dip: Level, is_open: Bool, ticks: Wait }

// The fair value is 100. There's a sample for any Tick, however few the stretches are.
fn samples_of(stretches: [Stretch]) -> List<Sample> {
  var samples = List<Sample>(), price: Level = 100
  for stretch in stretches {
    state: session.State = if stretch.is_open { :open } else { :paused }
    for _ in 0..=stretch.ticks {
      low = min(min(price, stretch.dip), stretch.price)
      price = stretch.price
      samples.push(sample_at(price, low, state))
    }
  }

  samples.grow_to(max(samples.size, 6), sample_at(price, price, :open))
  samples
}

fn sample_at(price: Level, low: Level, state: session.State) -> Sample {
  Sample { fair_value: 100.0, price, low, state, bid_depth: low, ask_depth: price, unsold: 0 }
}

fn with_sale_at(start_tick: Tick) -> Scenario {
  tiny = scenario.parse(fixtures.tiny)
  Scenario { ..tiny, seller: Seller { ..tiny.seller, start_tick } }
}

fn is_over(fall: [Sample], repeat_within: Wait) -> Bool {
  var low_tick = 0
  for tick, sample in fall {
    if sample.low < fall[low_tick].low { low_tick = tick }
  }

  if fall[fall.size - 1].fair_value < F64(fall[low_tick].low) { return false }
  for first in low_tick + 1..fall.size {
    for last in first..fall.size {
      ticks = fall[first..last + 1]
      if ticks.size > repeat_within and ticks.all(sample => sample.state == :open) { return true }
    }
  }

  false
}

test "a paused close counts against a rule exactly when the fall isn't over" (
  stretches: List<Stretch>,
  close: Stretch,
  closing_value: Halves,
  start: Tick,
  repeat_within_ticks: Wait,
) {
  var ruled = samples_of(stretches + [close])
  ruled[0].state = :pausing
  ruled[ruled.size - 1].fair_value = F64(closing_value) / 2.0
  free = ruled.map(sample => Sample { ..sample, state: :open })

  chosen = Scenario { ..with_sale_at(start), repeat_within_ticks }
  found = verdict.judge(
    List.filled(2, measures.measure(chosen, free)),
    List.filled(2, measures.measure(chosen, ruled)),
  )

  // The two sessions differ only in their pauses, so nothing else can tell them apart.
  counts = ruled[ruled.size - 1].state != :open and not is_over(ruled[start..], repeat_within_ticks)
  expect found == if counts { :holds_back } else { :unclear }
}
