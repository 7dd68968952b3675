// Compares the exchange with a slow, plain one that shares none of its logic.
import random
import ./band { Rule }
import ./book { Account, Trade }
import ./exchange { Exchange }
import ./orders { Order, Side }

const trader_count = 6
const highest_limit = 20
const opening_price = 10
const band_width = 20  // In percent.
const pause_ticks = 2

data Entry { trader: Int, side: Side, limit: Int, shares: Int }
data Fill { buyer: Int, seller: Int, price: Int, shares: Int }

// `waiting` has the orders of both sides, oldest first. `closes` starts again at each reopening.
type Model {
  accounts: List<Account>,
  window: band.Ticks?,
  waiting: List<Entry> = [],
  closes: List<Int> = [],
  reopening_price: Int = opening_price,
  last_price: Int = opening_price,
  now: Int = 0,
  reopens_at: Int? = none,
}

fn Model.can_back(self, entry: Entry) -> Bool {
  account = @accounts[entry.trader]
  if entry.side == :buy {
    entry.limit * entry.shares <= account.cash
  } else {
    entry.shares <= account.shares
  }
}

// The positions of the best bid and the best ask, if they can trade.
fn Model.best_pair(self) -> (Int, Int)? {
  highest = try @waiting.filter(entry => entry.side == :buy).map(entry => entry.limit).max()
  lowest = try @waiting.filter(entry => entry.side == :sell).map(entry => entry.limit).min()
  if highest < lowest { return none }
  bid = try @waiting.find_where(entry => entry.side == :buy and entry.limit == highest)
  ask = try @waiting.find_where(entry => entry.side == :sell and entry.limit == lowest)
  (bid, ask)
}

fn Model.trade(edit self, bid: Int, ask: Int, price: Int) -> Fill {
  shares = min(@waiting[bid].shares, @waiting[ask].shares)
  fill = Fill { buyer: @waiting[bid].trader, seller: @waiting[ask].trader, price, shares }
  @accounts[fill.buyer].shares += shares
  @accounts[fill.buyer].cash -= shares * price
  @accounts[fill.seller].shares -= shares
  @accounts[fill.seller].cash += shares * price
  @waiting[bid].shares -= shares
  @waiting[ask].shares -= shares
  @waiting.retain(entry => entry.shares > 0)
  @last_price = price
  fill
}

fn Model.is_in_band(self, price: Int) -> Bool {
  latest = @closes.last_items(@window else 0)
  reference = if latest.is_empty() { @reopening_price } else { latest.sum() / latest.size }
  reference * (100 - band_width) <= price * 100 <= reference * (100 + band_width)
}

fn Model.submit(edit self, entry: Entry) -> List<Fill> {
  @waiting.retain(other => other.trader != entry.trader or other.side != entry.side)
  @waiting.push(entry)
  var fills = List<Fill>()
  while @reopens_at is none and @best_pair() is some((bid, ask)) {
    price = @waiting[min(bid, ask)].limit
    if @is_in_band(price) {
      fills.push(@trade(bid, ask, price))
    } else {
      @reopens_at = @now + pause_ticks
    }
  }

  fills
}

fn Model.shares_where(self, counts: fn(Entry) -> Bool) -> Int {
  @waiting.filter(counts).sum(entry => entry.shares)
}

// The lowest rank wins: most shares, then no better-priced order left over, then the least move.
fn Model.auction_rank(self, price: Int) -> (Int, Bool, Int) {
  volume = min(
    @shares_where(entry => entry.side == :buy and entry.limit >= price),
    @shares_where(entry => entry.side == :sell and entry.limit <= price),
  )
  better_priced = max(
    @shares_where(entry => entry.side == :buy and entry.limit > price),
    @shares_where(entry => entry.side == :sell and entry.limit < price),
  )
  (-volume, better_priced > volume, (price - @last_price).abs())
}

fn Model.next_tick(edit self) -> List<Fill> {
  @now += 1
  @closes.push(@last_price)
  var fills = List<Fill>()
  if @reopens_at != @now { return fills }

  var price = 1
  for other in 2..=highest_limit {
    if @auction_rank(other) < @auction_rank(price) { price = other }
  }

  while @best_pair() is some((bid, ask)) { fills.push(@trade(bid, ask, price)) }
  @reopens_at = none
  @reopening_price = @last_price
  @closes.clear()
  fills
}

fn fills_of(trades: [Trade]) -> List<Fill> {
  trades.map(trade => Fill {
    buyer: trade.bid.trader,
    seller: trade.ask.trader,
    price: trade.price,
    shares: trade.shares,
  })
}

fn random_entry(edit rng: random.Rng) -> Entry {
  Entry {
    trader: rng.below(trader_count),
    side: if rng.chance(0.5) { :buy } else { :sell },
    limit: rng.between(1, highest_limit),
    shares: rng.between(1, 5),
  }
}

test "the exchange agrees with a plain model" (seed: u32, is_moving: Bool) {
  accounts = List.filled(trader_count, Account { cash: 120, shares: 12 })
  window: band.Ticks? = if is_moving { 2 } else { none }
  var market = Exchange(
    accounts,
    Rule { band_percent: band.Percent.units(band_width * 100), pause_ticks, window_ticks: window },
    opening_price,
  )
  var model = Model { accounts, window }, rng = random.new(seed)

  for _ in 0..300 {
    entry = random_entry(edit rng)
    order = Order {
      trader: entry.trader,
      side: entry.side,
      limit: entry.limit,
      shares: entry.shares,
    }

    expect market.book.can_back(order) == model.can_back(entry)
    match rng.below(8) {
      0 => {
        market.cancel(order.trader)
        model.waiting.retain(other => other.trader != entry.trader)
      }
      1 | 2 => expect fills_of(market.next_tick()) == model.next_tick()
      else => if model.can_back(entry) {
        expect fills_of(market.submit(order)) == model.submit(entry)
      }
    }

    expect market.book.accounts == model.accounts and market.last_price == model.last_price
    expect market.is_paused() == (model.reopens_at is not none)
  }
}
