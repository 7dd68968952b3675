// Tries the figures and the verdicts on drawn sessions, against README.md's words.
import ./averages { mean }
import ./fixtures
import ./helpers { sample_at }
import ./measures { Measures }
import ./scenario { FairValue, Jump, News, Scenario }
import ./session { Sample }
import ./traders { Seller }
import ./verdict

// There are few prices, so that a low is often reached again, or equals the fair value.
type Level = Int where 97 <= it <= 101
type Halves = Int where 193 <= it <= 203
pub type Tick = Int where 0 <= it <= 5
type Wait = Int where 0 <= it <= 3

// A price that holds for a few ticks, with the market in one state.
data Stretch { price: Level, dip: Level, is_open: Bool, ticks: Wait }

// The fair value is 100. There's a sample for any Tick, however few the stretches are.
fn samples_of(stretches: [Stretch]) -> List<Sample> {
  var samples = List<Sample>(), price: Level = 100
  for stretch in stretches {
    state: session.State = if stretch.is_open { :open } else { :paused }
    for _ in 0..=stretch.ticks {
      low = min(min(price, stretch.dip), stretch.price)
      price = stretch.price
      samples.push(Sample { ..sample_at(price, low, state), bid_depth: low, ask_depth: price })
    }
  }

  steady = Sample { ..sample_at(price, price), bid_depth: price, ask_depth: price }
  samples.grow_to(max(samples.size, 6), steady)
  samples
}

pub table Tone | change_percent: Jump {
  bad          | -1
  barely_bad   | -0.01
  neutral      | 0
  barely_good  | 0.01
  good         | 1
}

pub data Item { tick: Tick, tone: Tone }
pub data Schedule { sale_tick: Tick, items: List<Item> }

pub fn Schedule.as_scenario(self) -> Scenario {
  tiny = fixtures.tiny()
  news = @items.map(item => News { tick: item.tick, change_percent: item.tone.change_percent })
  Scenario {
    ..tiny,
    ticks: 6,
    fair_value: FairValue { volatility_percent: 0, news },
    seller: Seller { ..tiny.seller, start_tick: @sale_tick },
  }
}

// The first tick that has the sale or any bad news.
pub fn Schedule.start(self) -> Int {
  for tick in 0..@sale_tick {
    if @items.any(item => item.tick == tick and item.tone is :bad | :barely_bad) { return tick }
  }

  @sale_tick
}

test "the figures leave out nothing from the first bad news or the sale on" (
  stretches: List<Stretch>,
  schedule: Schedule,
) {
  samples = samples_of(stretches)
  found = measures.measure(schedule.as_scenario(), samples)

  start = schedule.start()
  counted = samples[start..]
  before = ([100] + samples.map(sample => Int(sample.price)))[start]
  falls = counted.map(sample => F64(before - sample.low) / F64(before))
  expect found.price_before == before and found.fall == falls.max()
  expect found.fall_ticks == falls.find_where(fall => fall >= 0.9 * found.fall)
  expect found.price_error == mean(counted, sample => (F64(sample.price) / 100.0 - 1.0).abs())
  expect found.bid_depth == mean(counted, sample => F64(sample.bid_depth))
  expect found.ask_depth == mean(counted, sample => F64(sample.ask_depth))
  expect found.thinnest_bids == counted.map(sample => sample.bid_depth).min()
}

fn is_over(fall: [Sample], repeat_within: Wait) -> Bool {
  var low_tick = 0
  for tick, sample in fall {
    if sample.low < fall[low_tick].low { low_tick = tick }
  }

  if fall[fall.size - 1].fair_value < F64(fall[low_tick].low) { return false }
  for first in low_tick + 1..fall.size {
    for last in first..fall.size {
      ticks = fall[first..last + 1]
      if ticks.size > repeat_within and ticks.all(sample => sample.state == :open) { return true }
    }
  }

  false
}

test "a paused close counts against a rule exactly when the fall isn't over" (
  stretches: List<Stretch>,
  close: Stretch,
  closing_value: Halves,
  schedule: Schedule,
  repeat_within_ticks: Wait,
) {
  var ruled = samples_of(stretches + [close])
  ruled[0].state = :pausing
  ruled[ruled.size - 1].fair_value = F64(closing_value) / 2.0
  free = ruled.map(sample => Sample { ..sample, state: :open })

  chosen = Scenario { ..schedule.as_scenario(), repeat_within_ticks }
  found = verdict.judge(
    List.filled(2, measures.measure(chosen, free)),
    List.filled(2, measures.measure(chosen, ruled)),
  )

  // The two sessions differ only in their pauses, so nothing else can tell them apart.
  counts = ruled[ruled.size - 1].state != :open
    and not is_over(ruled[schedule.start()..], repeat_within_ticks)
  expect found == if counts { :postpones_past_close } else { :unclear }
}
