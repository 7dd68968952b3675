import ./fixtures { example }
import ./roster { seller_id }
import ./scenario { Chance, Scenario }
import ./world { World }

test "the seller has every turn, and others their share" {
  var world = World(example(), 1), turns = List.filled(173, 0)
  for tick in 0..1000 {
    for draw in world.advance(tick).in_order(begins_paused: false) { turns[draw.trader] += 1 }
  }

  expect turns[seller_id] == 1000
  expect turns[1..13].all(count => 430 < count < 570)
}

// The draws of a run's first ticks, if they all begin the same way.
fn draws_of(
  chosen: Scenario,
  ticks: Size,
  begins_paused: Bool = false,
  run: Int = 1,
) -> List<List<Draw>> {
  var world = World(chosen, run), all = List<List<Draw>>()
  for tick in 0..ticks { all.push(world.advance(tick).in_order(begins_paused)) }
  all
}

test "luck is spread evenly from -1 to 1" {
  lucks = draws_of(example(), 1000).flat_map(draws => draws.map(draw => draw.luck))
  expect lucks.all(luck => -1.0 <= luck <= 1.0)
  for low in [-1.0, -0.5, 0.0, 0.5] {
    expect 0.235 < F64(lucks.count(luck => low <= luck < low + 0.5)) / F64(lucks.size) < 0.265
  }
}

test "nobody has two turns in a tick, and the seller is as often late as early" {
  ticks = draws_of(example(), 1000)
  expect ticks.all(draws => Set.of(draws.map(draw => draw.trader)).size == draws.size)

  early = ticks.count(draws => draws[..draws.size / 2].any(draw => draw.trader == seller_id))
  expect 420 < early < 540
}

test "each run has turns of its own" {
  expect draws_of(example(), 1000, run: 1) != draws_of(example(), 1000, run: 2)
}

// The busy market, with these chances for its five value buyers, who are traders 8 to 12.
fn with_buyers_at(open: Chance, paused: Chance) -> Scenario {
  var chosen = fixtures.busy()
  chosen.value_buyers[0].group.value.active_percent = open
  chosen.value_buyers[0].group.value.paused_active_percent = paused
  chosen
}

fn is_buyer(draw: Draw) -> Bool { draw.trader >= 8 }

test "in a pause, a trader at 0 gets no turn, and one at 100 gets exactly one" (seed: Int) {
  (paused, expected) = each((Chance(0), 0), (Chance(100), 1))
  chosen = Scenario { ..with_buyers_at(each(0, 0.01, 30, 99.99, 100), paused), seed }
  for draws in draws_of(chosen, 20, begins_paused: true) {
    expect Set.of(draws.map(draw => draw.trader)).size == draws.size
    expect draws.count(is_buyer) == 5 * expected
    expect draws.any(draw => draw.trader == seller_id)
  }
}

test "in a pause, each trader gets its share of turns, whether that's more or fewer" {
  (paused, expected) = each((Chance(5), 200), (Chance(30), 1200), (Chance(75), 3000))
  draws = draws_of(with_buyers_at(30, paused), 4000, begins_paused: true).flat_map(all => all)
  for buyer in 8..=12 {
    expect (draws.count(draw => draw.trader == buyer) - expected).abs() < 80
  }
}

test "the field changes no open tick, and a pause changes nothing without it" (seed: Int) {
  plain = Scenario { ..fixtures.busy(), seed }
  announced = Scenario { ..fixtures.announced(), seed }
  usual = draws_of(plain, 20, begins_paused: false)
  expect draws_of(announced, 20, begins_paused: false) == usual
  expect draws_of(plain, 20, begins_paused: true) == usual
  expect draws_of(Scenario { ..with_buyers_at(30, 30), seed }, 20, begins_paused: true) == usual
}

test "the turns that come open or paused keep their luck and their order" (seed: Int) {
  var world = World(Scenario { ..fixtures.announced(), seed }, 1)
  for tick in 0..20 {
    turns = world.advance(tick)
    open = turns.in_order(begins_paused: false)
    paused = turns.in_order(begins_paused: true)

    // Only market makers, who are traders 1 to 3, lose turns, and only value buyers gain them.
    expect open.filter(draw => paused.has(draw) or not (1 <= draw.trader <= 3))
      == paused.filter(draw => open.has(draw) or not is_buyer(draw))
  }
}

test "the turns that a pause adds come in any order among the rest, with any luck" {
  // The seller and one market maker always have a turn, and two value buyers join them.
  var four = with_buyers_at(open: 0, paused: 100)
  four.value_buyers[0].group.value.count = 2
  four.market_makers[0].group.value.count = 1
  four.market_makers[0].group.value.active_percent = 100
  four.trend_followers[0].group.value.count = 0
  ticks = draws_of(four, 12_000, begins_paused: true)
  orders = ticks.group_by(draws => draws.map(draw => draw.trader))
  expect orders.size == 24 and orders.all((_, alike) => 420 < alike.size < 580)

  lucks = ticks.flat_map(draws => draws.filter(draw => draw.trader >= 2).map(draw => draw.luck))
  expect lucks.all(luck => -1.0 <= luck <= 1.0)
  for low in [-1.0, -0.5, 0.0, 0.5] {
    expect 0.24 < F64(lucks.count(luck => low <= luck < low + 0.5)) / F64(lucks.size) < 0.26
  }
}
