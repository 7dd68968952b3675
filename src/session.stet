// Plays one run of a scenario under one rule.
import ./band { Rule }
import ./book { Book, Trade }
import ./exchange { Exchange }
import ./lottery { Draw, Turns }
import ./orders { Price, Ticket }
import ./roster { seller_id }
import ./scenario { Scenario }
import ./traders { Decision, MarketMaker, TrendFollower, Turn, ValueBuyer }
import ./units { Offset, part_of }
import ./world { World }

// The market as a tick ended.
pub data Sample {
  fair_value: F64,
  price: Price,
  low: Price,  // The lowest that the price was during the tick.
  state: State,
  bid_depth: Int,
  ask_depth: Int,
  unsold: Int,
}

// The first tick of a pause has its own state, since a pause can begin in the tick that ends
// another.
pub type State = open | pausing | paused

type Session { world: World, market: Exchange, past_prices: List<Price> = [], low: Price }

// Returns a sample for each tick.
pub fn play(scenario: Scenario, rule: Rule?, run: Int) -> List<Sample> uses nothing {
  // The world is made once, and from then on only time moves it, whatever the market does.
  claim World.new.calls.size == 1
  claim before World.new(given, number) { identical(given, scenario) and number == run }
  claim before World.advance(world, tick) {
    tick == World.advance.calls.size
      and if tick == 0 {
        last World.new returned made and identical(world, made)
      } else {
        last World.advance(left) returned _ and identical(world, left)
      }
  }

  // So is the exchange, with this rule.
  claim Exchange.new.calls.size == 1
  claim before Exchange.new(_, given, price) { given == rule and price == scenario.opening_price }

  // Its clock has moved once for each tick that has ended, whenever it's traded on or looked at.
  claim before Session.take_turn(_, _, tick) { Exchange.next_tick.calls.size == tick }
  claim before Session.sample { Exchange.next_tick.calls.size == Session.sample.calls.size }
  claim if succeeds {
    result.size == scenario.ticks and Session.sample.calls.size == scenario.ticks
  }

  // Orders are placed and withdrawn only in their traders' turns.
  claim never uses Exchange.submit except [Session.take_turn]
  claim never uses Exchange.cancel except [Session.take_turn]

  var session = Session(scenario, rule, run), samples = List<Sample>()
  for tick in 0..scenario.ticks {
    invariant Exchange.next_tick.calls.size == max(tick - 1, 0)
      and Session.sample.calls.size == tick

    session.play_tick(tick)
    samples.push(session.sample(scenario.depth_within_percent))
  }

  samples
}

fn Session.new(scenario: Scenario, rule: Rule?, run: Int) -> Session {
  world = World(scenario, run)
  accounts = world.traders.map(trader => trader.opening_account)
  Session {
    world,
    market: Exchange(accounts, rule, scenario.opening_price),
    low: scenario.opening_price,
  }
}

fn Session.play_tick(edit self, tick: Size) {
  claim @market.book.total_cash() == old @market.book.total_cash()
  claim @market.book.total_shares() == old @market.book.total_shares()

  // A tick begins paused if it's inside a pause, and so not the one in which that begins or ends.
  claim before Turns.in_order(turns, begins_paused) {
    last World.advance returned drawn
      and identical(turns, drawn)
      and begins_paused == (old @market.ticks_to_reopening > if tick == 0 { 0 } else { 1 })
  }

  // The turns are just those that the world drew for such a tick, in its order.
  claim before Session.take_turn(_, draw, now) {
    taken = Session.take_turn.calls.size
    last Turns.in_order returned draws
      and taken < draws.size
      and identical(draw, draws[taken])
      and now == tick
  }

  claim if succeeds {
    last Turns.in_order returned draws and Session.take_turn.calls.size == draws.size
  }

  // Whatever the traders do in a tick that's inside a pause, no account changes.
  claim if old @market.ticks_to_reopening > 1 { @market.book.accounts == old @market.book.accounts }

  @low = @market.last_price
  @past_prices.push(@market.last_price)
  if tick > 0 { @track_low(@market.next_tick()) }  // A new exchange is already in tick 0.
  draws = @world.advance(tick).in_order(begins_paused: @market.is_paused())
  for draw in draws { @take_turn(draw, tick) }
}

fn Session.take_turn(edit self, draw: Draw, tick: Size) {
  // Open or paused, a trader's turn withdraws all that it had waiting.
  claim every bid in old @market.book.bids.orders {
    if bid.trader == draw.trader { @market.book.shares_of(bid.ticket(:buy)) == 0 }
  }

  claim every ask in old @market.book.asks.orders {
    if ask.trader == draw.trader { @market.book.shares_of(ask.ticket(:sell)) == 0 }
  }

  // Nobody places or withdraws an order for someone else.
  claim before Exchange.submit(_, order) { order.trader == draw.trader }
  claim before Exchange.cancel(_, trader) { trader == draw.trader }

  // In a pause, the book gets the whole of what the trader decided on, and nothing else changes.
  claim if old @market.is_paused() {
    every ticket: Ticket {
      @market.book.shares_of(ticket)
        == if ticket.trader == draw.trader {
          shares_decided(old @decide(draw, tick), old @market.book, ticket)
        } else {
          old @market.book.shares_of(ticket)
        }
    }
  }

  decision = @decide(draw, tick)
  @market.cancel(draw.trader)
  if decision.bid is some(order) { @track_low(@market.submit(order)) }
  if decision.ask is some(order) { @track_low(@market.submit(order)) }
}

spec fn shares_decided(decision: Decision, book: Book, ticket: Ticket) -> Int {
  if decision.bid is some(bid) and book.ticket_for(bid) == ticket { return bid.shares }
  if decision.ask is some(ask) and book.ticket_for(ask) == ticket { return ask.shares }
  0
}

fn Session.decide(self, draw: Draw, tick: Size) -> Decision {
  claim if result.bid is some(bid) {
    bid.trader == draw.trader and bid.side == :buy and @market.book.can_back(bid)
  }

  claim if result.ask is some(ask) {
    ask.trader == draw.trader and ask.side == :sell and @market.book.can_back(ask)
  }

  // Each kind of trader gets the luck that was drawn for it.
  claim before MarketMaker.decide(_, given) { identical(given.luck, draw.luck) }
  claim before TrendFollower.decide(_, given) { identical(given.luck, draw.luck) }
  claim before ValueBuyer.decide(_, given, value) {
    identical(given.luck, draw.luck) and identical(value, @world.path.fair_value)
  }

  trader = @world.traders[draw.trader]
  account = @market.book.accounts[draw.trader]
  turn = Turn {
    trader: draw.trader,
    account,
    position: account.shares - trader.opening_account.shares,
    last_price: @market.last_price,
    past_prices: @past_prices,
    luck: draw.luck,
  }

  match trader.strategy {
    :market_maker(maker) => maker.decide(turn)
    :trend_follower(follower) => follower.decide(turn)
    :value_buyer(buyer) => buyer.decide(turn, @world.path.fair_value)
    :seller(seller) => seller.decide(turn, tick)
  }
}

// A rule reaches a trader only through the prices and its own account. Nothing that it decides
// depends on the band, or on whether the market is paused.
pub proof fn traders_ignore_the_rule(first: Session, second: Session, draw: Draw, tick: Size) {
  require identical(first.world, second.world)
  require first.past_prices == second.past_prices
  require first.market.last_price == second.market.last_price
  require first.market.book.accounts.get(draw.trader)
    == second.market.book.accounts.get(draw.trader)

  claim if first.decide(draw, tick) returns one and second.decide(draw, tick) returns other {
    one == other
  }
}

// Keeps the tick's lowest price up to date with these trades.
fn Session.track_low(edit self, trades: [Trade]) {
  for trade in trades { @low = min(@low, trade.price) }
}

fn Session.sample(self, depth_within_percent: Offset) -> Sample {
  price = @market.last_price
  distance = part_of(price, depth_within_percent)
  Sample {
    fair_value: @world.path.fair_value,
    price,
    low: @low,
    state: state_of(@market),
    bid_depth: @market.book.bids.depth(price, distance),
    ask_depth: @market.book.asks.depth(price, distance),
    unsold: @market.book.accounts[seller_id].shares,
  }
}

fn state_of(market: Exchange) -> State {
  if not market.is_paused() { return :open }
  if market.ticks_to_reopening == market.band?.rule.pause_ticks { :pausing } else { :paused }
}
