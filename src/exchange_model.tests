// Compares the exchange with a slow, plain one that shares none of its logic.
import random
import ./band { Rule }
import ./book { Account, Trade }
import ./exchange { Exchange }
import ./orders { Order, Queue, Side }
import ./units

const trader_count = 6
const highest_limit = 20

pub data Entry { trader: Int, side: Side, limit: Int, shares: Int }
pub data Fill { buyer: Int, seller: Int, price: Int, shares: Int }

// `waiting` has the orders of both sides, oldest first. `closes` starts again at each reopening.
pub data Model {
  accounts: List<Account>,
  rule: Rule?,
  waiting: List<Entry> = [],
  closes: List<Int> = [],
  reopening_price: Int,
  last_price: Int,
  now: Int = 0,
  reopens_at: Int? = none,
}

pub fn Model.new(accounts: [Account], rule: Rule?, opening_price: Int) -> Model {
  Model { accounts, rule, reopening_price: opening_price, last_price: opening_price }
}

pub fn Model.cancel(edit self, trader: Int) { @waiting.retain(entry => entry.trader != trader) }

fn Model.can_back(self, entry: Entry) -> Bool {
  account = @accounts[entry.trader]
  if entry.side == :buy {
    entry.limit * entry.shares <= account.cash
  } else {
    entry.shares <= account.shares
  }
}

// The positions of the best bid and the best ask, if they can trade.
fn Model.best_pair(self) -> (Int, Int)? {
  highest = try @waiting.filter(entry => entry.side == :buy).map(entry => entry.limit).max()
  lowest = try @waiting.filter(entry => entry.side == :sell).map(entry => entry.limit).min()
  if highest < lowest { return none }
  bid = try @waiting.find_where(entry => entry.side == :buy and entry.limit == highest)
  ask = try @waiting.find_where(entry => entry.side == :sell and entry.limit == lowest)
  (bid, ask)
}

fn Model.trade(edit self, bid: Int, ask: Int, price: Int) -> Fill {
  shares = min(@waiting[bid].shares, @waiting[ask].shares)
  fill = Fill { buyer: @waiting[bid].trader, seller: @waiting[ask].trader, price, shares }
  @accounts[fill.buyer].shares += shares
  @accounts[fill.buyer].cash -= shares * price
  @accounts[fill.seller].shares -= shares
  @accounts[fill.seller].cash += shares * price
  @waiting[bid].shares -= shares
  @waiting[ask].shares -= shares
  @waiting.retain(entry => entry.shares > 0)
  @last_price = price
  fill
}

fn Model.center(self, rule: Rule) -> Int {
  latest = @closes.last_items(rule.window_ticks else 0)
  if latest.is_empty() { @reopening_price } else { latest.sum() / latest.size }
}

fn Model.is_in_band(self, rule: Rule, price: Int) -> Bool {
  center = @center(rule)
  reach = center * rule.band_percent.units / 10_000
  center - reach <= price <= center + reach
}

pub fn Model.submit(edit self, entry: Entry) -> List<Fill> {
  @waiting.retain(other => other.trader != entry.trader or other.side != entry.side)
  @waiting.push(entry)
  var fills = List<Fill>()
  while @reopens_at is none and @best_pair() is some((bid, ask)) {
    price = @waiting[min(bid, ask)].limit
    if @rule is some(rule) and not @is_in_band(rule, price) {
      @reopens_at = @now + rule.pause_ticks
    } else {
      fills.push(@trade(bid, ask, price))
    }
  }

  fills
}

pub fn Model.shares_where(self, counts: fn(Entry) -> Bool) -> Int {
  @waiting.filter(counts).sum(entry => entry.shares)
}

// The lowest rank wins: most shares, then no better-priced order left over, then the least move.
fn Model.auction_rank(self, price: Int) -> (Int, Bool, Int) {
  volume = min(
    @shares_where(entry => entry.side == :buy and entry.limit >= price),
    @shares_where(entry => entry.side == :sell and entry.limit <= price),
  )
  better_priced = max(
    @shares_where(entry => entry.side == :buy and entry.limit > price),
    @shares_where(entry => entry.side == :sell and entry.limit < price),
  )
  (-volume, better_priced > volume, (price - @last_price).abs())
}

pub fn Model.next_tick(edit self) -> List<Fill> {
  @now += 1
  if @reopens_at is none { @closes.push(@last_price) }
  var fills = List<Fill>()
  if @reopens_at != @now { return fills }

  var price = 1
  for other in 2..=(@waiting.map(entry => entry.limit).max() else 1) {
    if @auction_rank(other) < @auction_rank(price) { price = other }
  }

  while @best_pair() is some((bid, ask)) { fills.push(@trade(bid, ask, price)) }
  @reopens_at = none
  @reopening_price = @last_price
  @closes.clear()
  fills
}

// One side's orders, in the sequence in which they'd fill.
fn Model.queue(self, side: Side) -> List<Entry> {
  @waiting
    .filter(entry => entry.side == side)
    .sorted_by(entry => if side == :buy { -entry.limit } else { entry.limit })
}

fn entries_of(queue: Queue) -> List<Entry> {
  queue.orders.map(order => Entry {
    trader: order.trader,
    side: queue.side,
    limit: order.limit,
    shares: order.shares,
  })
}

fn fills_of(trades: [Trade]) -> List<Fill> {
  trades.map(trade => Fill {
    buyer: trade.bid.trader,
    seller: trade.ask.trader,
    price: trade.price,
    shares: trade.shares,
  })
}

fn random_entry(edit rng: random.Rng) -> Entry {
  Entry {
    trader: rng.below(trader_count),
    side: if rng.chance(0.5) { :buy } else { :sell },
    limit: rng.between(1, highest_limit),
    shares: rng.between(1, 5),
  }
}

// Bands run from one that allows a single price to one that reaches below zero.
fn random_rule(edit rng: random.Rng) -> Rule? {
  if rng.chance(0.1) { return none }
  widest = if rng.chance(0.8) { 5000 } else { 15_000 }
  hundredths = if rng.chance(0.5) { rng.between(1, widest) } else { 500 * rng.between(1, 10) }
  Rule {
    band_percent: units.Percent.units(hundredths),
    pause_ticks: rng.between(1, 6),
    window_ticks: if rng.chance(0.3) { none } else { rng.between(1, 8) },
  }
}

fn expect_same_state(market: Exchange, model: Model) {
  expect market.book.accounts == model.accounts and market.last_price == model.last_price
  expect entries_of(market.book.bids) == model.queue(:buy)
  expect entries_of(market.book.asks) == model.queue(:sell)
  expect market.is_paused() == (model.reopens_at is not none)
  expect market.band?.reference == model.rule.map(rule => model.center(rule))
}

test "the exchange agrees with a plain model, under any rule" (seed: u32) {
  var rng = random.new(seed)
  accounts = List.filled(trader_count, Account { cash: 120, shares: 12 })
  rule = random_rule(edit rng)
  opening_price = rng.between(1, highest_limit)
  var market = Exchange(accounts, rule, opening_price), model = Model(accounts, rule, opening_price)

  // A moving average only fills up if ticks come often compared with orders.
  tick_chance = 0.1 + 0.6 * rng.float()
  for _ in 0..300 {
    entry = random_entry(edit rng)
    order = Order {
      trader: entry.trader,
      side: entry.side,
      limit: entry.limit,
      shares: entry.shares,
    }

    expect market.book.can_back(order) == model.can_back(entry)
    if rng.chance(tick_chance) {
      expect fills_of(market.next_tick()) == model.next_tick()
    } else if rng.chance(0.15) {
      market.cancel(order.trader)
      model.cancel(entry.trader)
    } else if model.can_back(entry) {
      expect fills_of(market.submit(order)) == model.submit(entry)
    }

    expect_same_state(market, model)
  }
}
