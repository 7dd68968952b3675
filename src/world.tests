import ./book { Account }
import ./fixtures
import ./roster { seller_id }

test "the quiet day has the same traders, turns, luck and random steps" (seed: Int, run: u16) {
  busy = Scenario { ..each(fixtures.busy(), fixtures.announced()), seed }
  var sale = World(busy, run), quiet = World(busy.quiet_day(), run)
  expect quiet.traders[1..] == sale.traders[1..]
  expect quiet.traders[seller_id].opening_account == Account { cash: 0, shares: 0 }

  for tick in 0..busy.ticks {
    expect quiet.advance(tick) == sale.advance(tick)

    // Only the news, of -8% at tick 20, comes between the two fair values.
    if tick < 20 {
      expect sale.path.fair_value == quiet.path.fair_value
    } else {
      expect (sale.path.fair_value / quiet.path.fair_value - 0.92).abs() < 1e-12
    }
  }
}
