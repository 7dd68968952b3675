import ./band { Rule }
import ./fixtures
import ./helpers { sample_at }
import ./traders { Seller }
import ./units

fn measure_tiny(pause_ticks: units.Ticks) -> Measures {
  tiny = fixtures.tiny()
  measure(tiny, session.play(tiny, Rule { band_percent: 5, pause_ticks }, 1))
}

test "a sale that's held for two ticks, and then falls by a tenth" {
  measures = measure_tiny(2)
  expect measures.price_error.to_fixed(6) == "0.050000"
  expect measures.fall == 0.1 and measures.fall_ticks == 2
  expect measures.bid_depth == 5.0 and measures.ask_depth == 10.0 and measures.thinnest_bids == 0
  expect measures.pauses == Pauses { count: 1, ticks: 2 }
  expect measures.sold == 10 and not measures.closed_paused
}

test "a pause that outlasts the session leaves the sale undone" {
  measures = measure_tiny(1000)
  expect measures.fall == 0.0 and measures.fall_ticks == 0 and measures.thinnest_bids == 10
  expect measures.sold == 0 and measures.closed_paused
}

test "a sale at the first tick falls from the opening price" {
  var early = fixtures.tiny()
  early.seller.start_tick = 0
  early.seller.reach_percent = 10
  expect measure(early, session.play(early, none, 1)).fall == 0.1
}

test "a pause is a repeat only if it comes soon after a reopening" {
  states: List<session.State> = [:pausing, :paused, :pausing, :open, :open, :pausing]
  expect count_pauses(states, each(0, 1)) == Pauses { count: 3, repeats: 1, ticks: 4 }
  expect count_pauses(states, 2).repeats == 2
}

test "only pauses are counted before the sale, and the close is the very last tick" {
  tiny = fixtures.tiny()
  late = Scenario { ..tiny, seller: Seller { ..tiny.seller, start_tick: 2 } }
  samples = [
    sample_at(50, low: 10, state: :pausing),
    sample_at(200, low: 50, bid_depth: 1),
    sample_at(150, low: 111, bid_depth: 40),
    sample_at(125, low: 110, bid_depth: 10),
    sample_at(100, low: 100, bid_depth: 20),
    Sample { ..sample_at(125, low: 100, state: :pausing, bid_depth: 30), unsold: 4 },
  ]

  expect measure(late, samples) == Measures {
    price_error: 0.25,
    price_before: 200,
    fall: 0.5,
    fall_ticks: 1,
    bid_depth: 25.0,
    ask_depth: 50.0,
    thinnest_bids: 10,
    pauses: Pauses { count: 2, repeats: 1, ticks: 2 },
    sold: 6,
    closed_paused: true,
    is_fall_over: false,
  }
}

test "the bad fall is the least that 95% or more of the runs don't exceed" {
  count = each(1..=101)
  run = measure_tiny(2)

  // The falls are out of order, and some are equal.
  runs = List.filled_by(count, at => Measures { ..run, fall: F64(at * 37 % 61) / 100.0 })
  bad = bad_fall(runs)
  expect 100 * runs.count(other => other.fall <= bad) >= 95 * count
  expect 100 * runs.count(other => other.fall < bad) < 95 * count
}
