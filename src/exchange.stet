// Continuous trading, the pause when a price would leave the band, and the reopening.
import ./auction
import ./band { Band, Rule }
import ./book { Account, Book, Trade }
import ./orders { Order, Price, Ticket, TraderId }

pub type Exchange {
  pub readonly book: Book,
  pub readonly band: Band?,
  pub readonly last_price: Price,
  pub readonly ticks_to_reopening: Int = 0,
}
  claim @ticks_to_reopening >= 0

  // An open market never leaves a buyer and a seller waiting if they could trade.
  claim if @ticks_to_reopening == 0 { not @book.is_crossed() }

  // No share and no cash is ever made or lost.
  claim every method {
    @book.total_cash() == old @book.total_cash()
      and @book.total_shares() == old @book.total_shares()
  }

  // The rule is never dropped or changed, even by a reopening.
  claim every method { @band?.rule == (old @band)?.rule }

// With no rule, the market never pauses.
pub fn Exchange.new(accounts: [Account], rule: Rule?, opening_price: Price) -> Exchange {
  claim result.book.accounts == accounts and result.band?.rule == rule

  Exchange {
    book: Book(accounts),
    band: rule.map(chosen => Band(chosen, opening_price)),
    last_price: opening_price,
  }
}

pub fn Exchange.is_paused(self) -> Bool { @ticks_to_reopening > 0 }

// Trades the order against those that are waiting, each at its own price, and leaves the rest of it
// in the book. It stops short of a trade outside the band, and pauses the market.
pub fn Exchange.submit(edit self, order: Order) -> List<Trade> {
  require @book.can_back(order)

  // Nothing trades during a pause, and no order can shorten one.
  claim if old @is_paused() {
    result.is_empty()
      and @book.accounts == old @book.accounts
      and @ticks_to_reopening == old @ticks_to_reopening
  }

  claim if @is_paused() and not old @is_paused() {
    @band is some(band) and @ticks_to_reopening == band.rule.pause_ticks
  }

  // The order enters the book, and no order loses a share, its limit or its place except by a
  // trade.
  claim every ticket: Ticket {
    @book.shares_of(ticket)
      == old @book.shares_after_placing(order, ticket)
        - result.sum(trade => trade.shares_filled(ticket))
  }

  claim @book.has_settled(old @book.accounts, result)
  claim every trade in result { @book.was_fair(trade) }
  claim if old @band is some(band) {
    every trade in result { band.contains(trade.price) }
  }

  @book.place(order)
  var trades = List<Trade>()
  if @ticks_to_reopening > 0 { return trades }

  while @book.is_crossed() {
    invariant every trade in trades { @book.was_fair(trade) }
    invariant @book.has_settled(old @book.accounts, trades)
    invariant every ticket: Ticket {
      @book.shares_of(ticket)
        == old @book.shares_after_placing(order, ticket)
          - trades.sum(trade => trade.shares_filled(ticket))
    }

    price = match order.side {
      :buy => @book.asks.orders[0].limit
      :sell => @book.bids.orders[0].limit
    }

    if @band is some(band) and not band.contains(price) {
      @ticks_to_reopening = band.rule.pause_ticks
      break
    }

    trades.push(@book.cross(price))
    @last_price = price
  }

  trades
}

// Withdraws the trader's orders, which is allowed during a pause too.
pub fn Exchange.cancel(edit self, trader: TraderId) {
  claim @book.accounts == old @book.accounts and @ticks_to_reopening == old @ticks_to_reopening
  claim every ticket: Ticket {
    @book.shares_of(ticket) == if ticket.trader == trader { 0 } else { old @book.shares_of(ticket) }
  }

  @book.cancel(trader)
}

// Moves on to the next tick. If that ends a pause, it returns the trades of the reopening auction.
pub fn Exchange.next_tick(edit self) -> List<Trade> {
  claim @ticks_to_reopening == max(old @ticks_to_reopening - 1, 0)
  claim if old @ticks_to_reopening == 1 {
    every other: Price {
      auction.matched(old @book, other) <= result.sum(trade => trade.shares)
    }
  } else {
    result.is_empty() and @book.accounts == old @book.accounts
  }

  claim @book.has_settled(old @book.accounts, result)
  claim every trade in result { trade.price == result[0].price and @book.was_fair(trade) }
  claim every ticket: Ticket {
    @book.shares_of(ticket)
      == old @book.shares_of(ticket) - result.sum(trade => trade.shares_filled(ticket))
  }

  if not @is_paused() {
    if edit @band is some(band) { band.follow(@last_price) }
    return []
  }

  @ticks_to_reopening -= 1
  if @ticks_to_reopening > 0 { return [] }

  trades = auction.run(edit @book, @last_price)
  if trades.first() is some(trade) { @last_price = trade.price }
  @band = @band.map(band => Band(band.rule, @last_price))
  trades
}
