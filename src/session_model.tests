// Checks that the comparison is fair through every pause and after it. All that the seed decides is
// written down first, with no market and no rule in sight. A session under any rule has to be just
// what comes of playing that one script on the plain model of the exchange.
import ./band { Rule }
import ./exchange_model { Entry, Fill, Model }
import ./fixtures
import ./lottery { Draw }
import ./orders { Price }
import ./roster { Trader, seller_id }
import ./scenario { Scenario }
import ./session { Sample }
import ./traders { Decision, Turn }
import ./world { World }

data Tick { fair_value: F64, if_open: List<Draw>, if_paused: List<Draw> }
data Script { cast: List<Trader>, ticks: List<Tick> }

fn script_of(scenario: Scenario, run: Int) -> Script {
  var world = World(Scenario { ..scenario, rules: [] }, run), ticks = List<Tick>()
  for tick in 0..scenario.ticks {
    turns = world.advance(tick)
    ticks.push(Tick {
      fair_value: world.path.fair_value,
      if_open: turns.in_order(begins_paused: false),
      if_paused: turns.in_order(begins_paused: true),
    })
  }

  Script { cast: world.traders, ticks }
}

fn Script.decision(self, tick: Size, draw: Draw, market: Model, past_prices: [Price]) -> Decision {
  trader = @cast[draw.trader]
  account = market.accounts[draw.trader]
  turn = Turn {
    trader: draw.trader,
    account,
    position: account.shares - trader.opening_account.shares,
    last_price: market.last_price,
    past_prices,
    luck: draw.luck,
  }

  match trader.strategy {
    :market_maker(maker) => maker.decide(turn)
    :trend_follower(follower) => follower.decide(turn)
    :value_buyer(buyer) => buyer.decide(turn, @ticks[tick].fair_value)
    :seller(seller) => seller.decide(turn, tick)
  }
}

// Whether the market is open or paused, a trader's new orders replace all that it had waiting.
fn replace_orders(edit market: Model, trader: Int, decision: Decision) -> List<Fill> {
  market.cancel(trader)
  var fills = List<Fill>()
  for wanted in [decision.bid, decision.ask] {
    order = wanted else continue
    fills += market.submit(Entry {
      trader,
      side: order.side,
      limit: order.limit,
      shares: order.shares,
    })
  }

  fills
}

fn Script.play(self, scenario: Scenario, rule: Rule?) -> List<Sample> {
  var market = Model(@cast.map(trader => trader.opening_account), rule, scenario.opening_price)
  var past_prices = List<Price>(), samples = List<Sample>()
  for tick, scripted in @ticks {
    first_price = market.last_price
    earlier_reopening = market.reopens_at
    past_prices.push(first_price)
    var fills = List<Fill>()
    while market.now < tick { fills += market.next_tick() }

    // A tick begins paused if the market is still paused after any reopening at its start.
    draws = if market.reopens_at is none { scripted.if_open } else { scripted.if_paused }
    for draw in draws {
      fills += replace_orders(edit market, draw.trader, @decision(tick, draw, market, past_prices))
    }

    price = market.last_price
    reach = price * scenario.depth_within_percent.units / 10_000
    samples.push(Sample {
      fair_value: scripted.fair_value,
      price,
      low: min(first_price, fills.map(fill => fill.price).min() else first_price),
      state: match market.reopens_at {
        none => :open
        some(reopening) => if reopening == earlier_reopening { :paused } else { :pausing }
      },
      bid_depth: market.shares_where(entry => entry.side == :buy and entry.limit >= price - reach),
      ask_depth: market.shares_where(entry => entry.side == :sell and entry.limit <= price + reach),
      unsold: market.accounts[seller_id].shares,
    })
  }

  samples
}

test "every rule plays the same script, during its pauses and after them" (seed: Int, run: u8) {
  busy = Scenario { ..each(fixtures.busy(), fixtures.announced()), seed }
  script = script_of(busy, run)
  expect session.play(busy, none, run) == script.play(busy, none)
  for named in busy.rules {
    rule = named.rule.value
    expect session.play(busy, rule, run) == script.play(busy, rule)
  }
}

// Without this, the test above could pass by never meeting a pause.
test "under each of those rules, the market pauses, reopens and pauses again" {
  busy = each(fixtures.busy(), fixtures.announced())
  samples = session.play(busy, busy.rule_named(each("instant", "long", "moving")), each(1..=3))
  expect samples.count(sample => sample.state == :pausing) >= 2
}
