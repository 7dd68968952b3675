// Continuous trading, the pause when a price would leave the band, and the reopening.
import ./auction
import ./band { Band, Rule }
import ./book { Account, Book, Trade, are_in_turn }
import ./orders { Order, Price, Side, Ticket, TraderId, Waiting }

pub type Exchange {
  pub readonly book: Book,
  pub readonly band: Band?,
  pub readonly last_price: Price,
  pub readonly ticks_to_reopening: Int = 0,
}
  claim @ticks_to_reopening >= 0

  // An open market never leaves a buyer and a seller waiting if they could trade.
  claim if @ticks_to_reopening == 0 { not @book.is_crossed() }

  // No share and no cash is ever made or lost.
  claim every method {
    @book.total_cash() == old @book.total_cash()
      and @book.total_shares() == old @book.total_shares()
  }

  // The rule is never dropped or changed, even by a reopening.
  claim every method { @band?.rule == (old @band)?.rule }

// With no rule, the market never pauses.
pub fn Exchange.new(accounts: [Account], rule: Rule?, opening_price: Price) -> Exchange {
  claim result.book.accounts == accounts and result.band?.rule == rule
  claim result.last_price == opening_price and not result.is_paused()
  claim result.book.bids.orders.is_empty() and result.book.asks.orders.is_empty()
  claim if result.band is some(band) { band.starts_at(opening_price) }

  Exchange {
    book: Book(accounts),
    band: rule.map(chosen => Band(chosen, opening_price)),
    last_price: opening_price,
  }
}

pub fn Exchange.is_paused(self) -> Bool { @ticks_to_reopening > 0 }

spec fn orders_facing(side: Side, book: Book) -> [Waiting] {
  if side == :buy { book.asks.orders } else { book.bids.orders }
}

// Of a bid and an ask that meet when an order arrives on this side, the limit of the other one.
spec fn waiting_limit(arriving: Side, bid: Waiting, ask: Waiting) -> Price {
  if arriving == :buy { ask.limit } else { bid.limit }
}

// Trades the order against those that are waiting, each at its own price, and leaves the rest of it
// in the book. It stops short of a trade outside the band, and pauses the market.
pub fn Exchange.submit(edit self, order: Order) -> List<Trade> {
  // The first is checked on every order, and the second makes each caller prove that it passes.
  require @book.can_back(order)
  proved require @book.can_back(order)

  // Nothing trades during a pause, and no order can shorten one.
  claim if old @is_paused() {
    result.is_empty()
      and @book.accounts == old @book.accounts
      and @ticks_to_reopening == old @ticks_to_reopening
  }

  // The market pauses only if there's a trade to be made, and its price is outside the band.
  claim if @is_paused() and not old @is_paused() {
    @band is some(band)
      and @ticks_to_reopening == band.rule.pause_ticks
      and @book.is_crossed()
      and not band.contains(waiting_limit(order.side, @book.bids.orders[0], @book.asks.orders[0]))
  }

  // Nobody can shut the market with an order that reaches no waiting order outside the band.
  spec opposite = orders_facing(order.side, old @book)
  claim if @is_paused() and not old @is_paused() and @band is some(band) {
    any other in opposite {
      order.side.accepts(order.limit, other.limit) and not band.contains(other.limit)
    }
  }

  // Each trade is between this order and one that was waiting, at that one's limit.
  claim every trade in result {
    trade.shares_filled(old @book.ticket_for(order)) == trade.shares
      and trade.price == waiting_limit(order.side, trade.bid, trade.ask)
  }

  claim @last_price == (result.last()?.price else old @last_price)
  claim identical(@band, old @band)

  // The order enters the book, and no order loses a share, its limit or its place except by a
  // trade.
  claim every ticket: Ticket {
    @book.shares_of(ticket)
      == old @book.shares_after_placing(order, ticket)
        - result.sum(trade => trade.shares_filled(ticket))
  }

  claim @book.bids.next_arrival == old @book.bids.next_arrival + Int(order.side == :buy)
  claim @book.asks.next_arrival == old @book.asks.next_arrival + Int(order.side == :sell)

  claim @book.has_settled(old @book.accounts, result)
  claim every trade in result { @book.was_fair(trade) }
  claim are_in_turn(result)
  claim if old @band is some(band) {
    every trade in result { band.contains(trade.price) }
  }

  @book.place(order)
  var trades = List<Trade>()
  if @ticks_to_reopening > 0 { return trades }

  while @book.is_crossed() {
    // Only the new order can cross, and the other side has gained no order.
    invariant every bid in @book.bids.orders {
      every ask in @book.asks.orders {
        bid.limit < ask.limit
          or bid.ticket(:buy) == old @book.ticket_for(order)
          or ask.ticket(:sell) == old @book.ticket_for(order)
      }
    }

    invariant every other in orders_facing(order.side, @book) {
      any earlier in opposite { earlier.limit == other.limit }
    }

    // The trades so far account for all that has changed since the order entered.
    invariant @last_price == (trades.last()?.price else old @last_price)

    // That goes for the accounts.
    invariant @book.has_settled(old @book.accounts, trades)

    // It goes for every order's shares too.
    invariant every ticket: Ticket {
      @book.shares_of(ticket)
        == old @book.shares_after_placing(order, ticket)
          - trades.sum(trade => trade.shares_filled(ticket))
    }

    price = match order.side {
      :buy => @book.asks.orders[0].limit
      :sell => @book.bids.orders[0].limit
    }

    if @band is some(band) and not band.contains(price) {
      @ticks_to_reopening = band.rule.pause_ticks
      break
    }

    trades.push(@book.cross(price))
    @last_price = price
  }

  trades
}

// Withdraws the trader's orders, which is allowed during a pause too.
pub fn Exchange.cancel(edit self, trader: TraderId) {
  claim @book.accounts == old @book.accounts and @ticks_to_reopening == old @ticks_to_reopening
  claim @last_price == old @last_price and identical(@band, old @band)
  claim @book.bids.next_arrival == old @book.bids.next_arrival
  claim @book.asks.next_arrival == old @book.asks.next_arrival
  claim every ticket: Ticket {
    @book.shares_of(ticket) == if ticket.trader == trader { 0 } else { old @book.shares_of(ticket) }
  }

  @book.cancel(trader)
}

// Moves on to the next tick. If that ends a pause, it returns the trades of the reopening auction.
pub fn Exchange.next_tick(edit self) -> List<Trade> {
  claim @ticks_to_reopening == max(old @ticks_to_reopening - 1, 0)
  claim if old @ticks_to_reopening == 1 {
    every other: Price {
      auction.matched(old @book, other) <= result.sum(trade => trade.shares)
    }
  } else {
    result.is_empty() and @book.accounts == old @book.accounts
  }

  claim @book.has_settled(old @book.accounts, result)
  claim every trade in result { trade.price == result[0].price and @book.was_fair(trade) }
  claim are_in_turn(result)
  claim every ticket: Ticket {
    @book.shares_of(ticket)
      == old @book.shares_of(ticket) - result.sum(trade => trade.shares_filled(ticket))
  }

  claim if result.first() is some(trade) {
    auction.is_nearest_clearing(old @book, trade.price, old @last_price)
  }

  // A reopening centers the band on the auction's price, or on the last price if nothing traded.
  claim @last_price == (result.last()?.price else old @last_price)
  claim if old @band is some(before) and @band is some(after) {
    match old @ticks_to_reopening {
      0 => after.has_followed(before, @last_price)
      1 => after.starts_at(@last_price)
      else => identical(after, before)
    }
  }

  if not @is_paused() {
    if edit @band is some(band) { band.follow(@last_price) }
    return []
  }

  @ticks_to_reopening -= 1
  if @ticks_to_reopening > 0 { return [] }

  trades = auction.run(edit @book, @last_price)
  if trades.first() is some(trade) { @last_price = trade.price }
  @band = @band.map(band => Band(band.rule, @last_price))
  trades
}
