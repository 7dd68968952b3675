// Boils a session down to the numbers by which rules are compared.
import ./averages { mean }
import ./orders { Price }
import ./scenario { Scenario }
import ./session { Sample }

// Pauses are counted over the whole session, and the rest from the first measured tick on.
pub data Measures {
  price_error: F64,  // The average distance of the price from the fair value, as a fraction of it.
  price_before: Price,  // The price with which the first measured tick began.
  fall: F64,  // From that price to the lowest after, as a fraction.
  fall_ticks: Int,  // How long nine tenths of that fall took.
  bid_depth: F64,
  ask_depth: F64,
  thinnest_bids: Int,
  pauses: Pauses,
  sold: Int,  // Shares sold by the close. Those left aren't here, as some may never be offered.
  closed_paused: Bool,
  is_fall_over: Bool,  // At the close.
}

pub data Pauses { count: Int = 0, repeats: Int = 0, ticks: Int = 0 }

pub fn measure(scenario: Scenario, samples: [Sample]) -> Measures {
  require scenario.seller.start_tick < samples.size

  // The fall is from the price before the start to the lowest from then on.
  spec first = scenario.first_measured_tick()
  claim result.price_before
    == if first == 0 { scenario.opening_price } else { samples[first - 1].price }
  claim every tick in first..samples.size {
    if is_first_low(samples, first, tick) {
      identical(
        result.fall,
        F64(result.price_before - samples[tick].low) / F64(result.price_before),
      )
    }
  }

  claim result.closed_paused == (samples[samples.size - 1].state != :open)
  claim every tick in first..samples.size {
    if is_first_low(samples, first, tick) {
      result.is_fall_over
        == (has_open_stretch(samples[tick + 1..], scenario.repeat_within_ticks)
          and samples[samples.size - 1].fair_value >= F64(samples[tick].low))
    }
  }

  start = scenario.first_measured_tick()
  measured = samples[start..]
  price_before = if start == 0 { scenario.opening_price } else { samples[start - 1].price }
  low_tick = measured.find_min_by(sample => sample.low) else panic("a tick is measured")
  low = measured[low_tick].low
  drop = F64(price_before - low)
  close = samples[samples.size - 1]

  Measures {
    price_error: mean(measured, sample => (F64(sample.price) / sample.fair_value - 1.0).abs()),
    price_before,
    fall: drop / F64(price_before),

    // The very lowest tick would be a poor measure, since a price that stays down wanders.
    fall_ticks: measured.find_where(sample => F64(price_before - sample.low) >= 0.9 * drop)
      else panic("some tick has the low"),
    bid_depth: mean(measured, sample => F64(sample.bid_depth)),
    ask_depth: mean(measured, sample => F64(sample.ask_depth)),
    thinnest_bids: measured.map(sample => sample.bid_depth).min() else panic("a tick is measured"),
    pauses: count_pauses(samples.map(sample => sample.state), scenario.repeat_within_ticks),
    sold: scenario.seller.shares - close.unsold,
    closed_paused: close.state != :open,
    is_fall_over: stays_open(measured[low_tick + 1..], scenario.repeat_within_ticks)
      and close.fair_value >= F64(low),
  }
}

// Whether `tick` is the first from `start` on to reach the lowest price.
spec fn is_first_low(samples: [Sample], start: Int, tick: Int) -> Bool {
  0 <= start <= tick < samples.size
    and (every earlier in start..tick { samples[earlier].low > samples[tick].low })
    and (every later in tick..samples.size { samples[later].low >= samples[tick].low })
}

// Whether more than `ticks` in a row end with the market open.
spec fn has_open_stretch(samples: [Sample], ticks: Size) -> Bool {
  any last in ticks..samples.size {
    every tick in last - ticks..=last { samples[tick].state == :open }
  }
}

fn stays_open(samples: [Sample], ticks: Size) -> Bool {
  claim result == has_open_stretch(samples, ticks)

  var open_ticks = 0
  for at, sample in samples {
    invariant every tick in at - open_ticks..at { samples[tick].state == :open }
    invariant open_ticks == at or samples[at - open_ticks - 1].state != :open

    open_ticks = if sample.state == :open { open_ticks + 1 } else { 0 }
    if open_ticks > ticks { return true }
  }

  false
}

// A pause is a repeat if it begins at most `repeat_within` ticks after a reopening.
fn count_pauses(states: [session.State], repeat_within: Size) -> Pauses {
  claim result.count == states.count(state => state == :pausing)
  claim result.ticks == states.count(state => state != :open)
  claim 0 <= result.repeats <= result.count

  var pauses = Pauses {}, reopening_tick: Int? = none
  for tick, state in states {
    if state == :open { continue }
    if state == :pausing {
      pauses.count += 1
      if reopening_tick is some(reopened) and tick - reopened <= repeat_within {
        pauses.repeats += 1
      }
    }

    pauses.ticks += 1
    reopening_tick = tick + 1
  }

  pauses
}

// The least fall that 95% or more of the runs don't exceed.
pub fn bad_fall(runs: [Measures]) -> F64 {
  require not runs.is_empty()

  falls = runs.map(run => run.fall).sorted_by(fall => fall)
  falls[(95 * falls.size).ceil_div(100) - 1]
}

// This is exact, where an average of large sales would be rounded.
pub fn total_sold(runs: [Measures]) -> i128 { runs.sum(run => i128(run.sold)) }
