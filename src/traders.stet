// How each kind of trader decides on its orders.
import json { Json }
import ./book { Account }
import ./orders { Order, Price, Quantity, Side, TraderId }
import ./units { Offset, Ticks, Widening, fraction, widening_factor }

// What a trader knows on its turn. The fair value is hidden, so it isn't here.
pub data Turn {
  trader: TraderId,
  account: Account,
  position: Int,  // The shares that it has bought, less those that it has sold.
  last_price: Price,
  past_prices: [Price],  // The price as each tick began, up to this one.
  luck: F64,             // A seeded number from -1 to 1, which makes traders of one kind differ.
}

// The price's change over the last `ticks` ticks, as a fraction.
fn Turn.trend(self, ticks: Ticks) -> F64 {
  F64(@last_price) / F64(@past_prices.last_items(ticks)[0]) - 1.0
}

// An order for as many of the wanted shares as the account can back, if that's any. A limit that's
// too large for an Int is more than all the cash there is, so there's no order to make.
fn Turn.order(self, side: Side, limit: F64, wanted: Int) -> Order? {
  rounded = try limit.round().to_int()

  // Whoever would sell for less than the lowest price will sell at it.
  price = try Price.of(if side == :sell { max(rounded, 1) } else { rounded })
  shares = try Quantity.of(min(wanted, @account.capacity(side, price)))
  Order { trader: @trader, side, limit: price, shares }
}

// The orders that a trader wants to have in the book, in place of its earlier ones.
pub data Decision { bid: Order? = none, ask: Order? = none }

// Quotes both sides. Where rounding closes the gap, the ask moves up, so that they can't trade.
fn Turn.quote(self, bid_limit: F64, bid_shares: Int, ask_limit: F64, ask_shares: Int) -> Decision {
  bid = @order(:buy, bid_limit, bid_shares)
  var ask = @order(:sell, ask_limit, ask_shares)
  if bid is some(low) and edit ask is some(high) and high.limit == low.limit { high.limit += 1 }
  Decision { bid, ask }
}

// Quotes around the last price. It leans its quotes to shed what it holds, widens them when the
// price is moving, and stops adding to its position at a limit.
pub data MarketMaker is Json {
  order_shares: Quantity,
  max_position: Quantity,
  spread_percent: Offset,
  skew_percent: Offset,
  lookback_ticks: Ticks,
  widening: Widening,
}

pub fn MarketMaker.decide(self, turn: Turn) -> Decision {
  load = F64(turn.position) / F64(@max_position)
  middle = F64(turn.last_price) * (1.0 - fraction(@skew_percent) * load)
  spread =
    fraction(@spread_percent) + widening_factor(@widening) * turn.trend(@lookback_ticks).abs()
  distance = middle * spread / 2.0 * (1.0 + turn.luck / 2.0)
  turn.quote(
    middle - distance,
    @quote_size(turn.position),
    middle + distance,
    @quote_size(-turn.position),
  )
}

// `exposure` is how far the position has already gone in the quote's direction.
fn MarketMaker.quote_size(self, exposure: Int) -> Int {
  Int(min(i128(@order_shares), i128(@max_position) - exposure))
}

// Buys after a rise and sells after a fall.
pub data TrendFollower is Json {
  order_shares: Quantity,
  lookback_ticks: Ticks,
  threshold_percent: Offset,
  reach_percent: Offset,
}

pub fn TrendFollower.decide(self, turn: Turn) -> Decision {
  trend = turn.trend(@lookback_ticks)
  if trend.abs() <= fraction(@threshold_percent) * (1.0 + turn.luck / 2.0) { return Decision {} }

  price = F64(turn.last_price)
  reach = price * fraction(@reach_percent)
  if trend > 0.0 {
    Decision { bid: turn.order(:buy, price + reach, @order_shares) }
  } else {
    Decision { ask: turn.order(:sell, price - reach, @order_shares) }
  }
}

// Bids below its own rough estimate of the fair value, and offers what it holds above it.
pub data ValueBuyer is Json {
  order_shares: Quantity,
  margin_percent: Offset,
  error_percent: Offset,
}

pub fn ValueBuyer.decide(self, turn: Turn, fair_value: F64) -> Decision {
  estimate = fair_value * (1.0 + fraction(@error_percent) * turn.luck)
  margin = estimate * fraction(@margin_percent)
  turn.quote(estimate - margin, @order_shares, estimate + margin, @order_shares)
}

// Sells on a schedule, whatever the price has come to.
pub data Seller is Json {
  shares: Size,
  start_tick: Size,
  shares_per_tick: Quantity,
  reach_percent: Offset,

  // Whether shares that are behind schedule are added to the next order.
  catches_up: Bool = false,
}

pub fn Seller.decide(self, turn: Turn, tick: Size) -> Decision {
  if tick < @start_tick { return Decision {} }

  scheduled = Int(min(i128(tick - @start_tick + 1) * @shares_per_tick, i128(@shares)))
  wanted = if @catches_up { scheduled + turn.position } else { @shares_per_tick }
  limit = F64(turn.last_price) * (1.0 - fraction(@reach_percent))
  Decision { ask: turn.order(:sell, limit, wanted) }
}
