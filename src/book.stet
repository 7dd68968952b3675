// The order book, and the accounts that pay for its orders. Only `Book.cross` moves shares or cash.
import ./orders { Order, Price, Quantity, Queue, Ticket, TraderId, Waiting, is_ahead }

pub data Account { cash: Int, shares: Int }

// `bid` and `ask` are the two orders as they stood just before the trade.
pub data Trade { bid: Waiting, ask: Waiting, price: Price, shares: Quantity }

pub spec fn Trade.shares_gained(self, trader: Int) -> Int {
  (if trader == @bid.trader { @shares } else { 0 })
    - (if trader == @ask.trader { @shares } else { 0 })
}

pub spec fn Trade.shares_filled(self, ticket: Ticket) -> Int {
  if ticket == @bid.ticket(:buy) or ticket == @ask.ticket(:sell) { @shares } else { 0 }
}

// Whether no order traded before one that was ahead of it.
pub spec fn are_in_turn(trades: [Trade]) -> Bool {
  every later in 0..trades.size {
    every earlier in 0..later {
      not is_ahead(:buy, trades[later].bid, trades[earlier].bid)
        and not is_ahead(:sell, trades[later].ask, trades[earlier].ask)
    }
  }
}

pub type Book {
  pub readonly accounts: List<Account>,
  pub readonly bids: Queue,
  pub readonly asks: Queue,
}
  claim @bids.side == :buy and @asks.side == :sell

  // Nobody is overdrawn, or would be if their order filled.
  claim every account in @accounts { account.cash >= 0 and account.shares >= 0 }
  claim every bid in @bids.orders {
    bid.trader < @accounts.size and bid.limit * bid.shares <= @accounts[bid.trader].cash
  }
  claim every ask in @asks.orders {
    ask.trader < @accounts.size and ask.shares <= @accounts[ask.trader].shares
  }

pub spec fn Book.total_cash(self) -> Int { @accounts.sum(account => account.cash) }
pub spec fn Book.total_shares(self) -> Int { @accounts.sum(account => account.shares) }

pub spec fn Book.shares_of(self, ticket: Ticket) -> Int {
  @bids.shares_of(ticket) + @asks.shares_of(ticket)
}

// The ticket that this order would get. It comes after all that have been given on its side.
pub spec fn Book.ticket_for(self, order: Order) -> Ticket {
  arrival = if order.side == :buy { @bids.next_arrival } else { @asks.next_arrival }
  Ticket { trader: order.trader, side: order.side, limit: order.limit, arrival }
}

// What would be waiting once `order` had entered whole, in place of its trader's last on that side.
pub spec fn Book.shares_after_placing(self, order: Order, ticket: Ticket) -> Int {
  if ticket == @ticket_for(order) { return order.shares }
  if ticket.trader == order.trader and ticket.side == order.side { 0 } else { @shares_of(ticket) }
}

// Whether these trades, each paid for at its own price, are all that has happened to the accounts
// since `before`.
pub spec fn Book.has_settled(self, before: [Account], trades: [Trade]) -> Bool {
  @accounts.size == before.size and every trader, account in before {
    @accounts[trader].shares == account.shares + trades.sum(trade => trade.shares_gained(trader))
      and @accounts[trader].cash
        == account.cash - trades.sum(trade => trade.price * trade.shares_gained(trader))
  }
}

// Whether the trade respected both limits, and passed over no order that's waiting in this book.
pub spec fn Book.was_fair(self, trade: Trade) -> Bool {
  trade.ask.limit <= trade.price <= trade.bid.limit
    and every bid in @bids.orders { not is_ahead(:buy, bid, trade.bid) }
    and every ask in @asks.orders { not is_ahead(:sell, ask, trade.ask) }
}

pub fn Book.new(accounts: [Account]) -> Book {
  require every account in accounts { account.cash >= 0 and account.shares >= 0 }

  Book { accounts, bids: Queue(:buy), asks: Queue(:sell) }
}

// The most shares that this account can back in one order.
pub fn Account.capacity(self, side: orders.Side, limit: Price) -> Int {
  match side {
    :buy => @cash / limit
    :sell => @shares
  }
}

pub fn Book.can_back(self, order: Order) -> Bool {
  claim result
    == (@accounts.get(order.trader) is some(held) and match order.side {
      :buy => order.limit * order.shares <= held.cash
      :sell => order.shares <= held.shares
    })

  @accounts.get(order.trader) is some(account)
    and order.shares <= account.capacity(order.side, order.limit)
}

// Puts the order in its queue, in place of its trader's last one on that side. Nothing trades.
pub fn Book.place(edit self, order: Order) {
  require @can_back(order)
  claim @accounts == old @accounts
  claim every ticket: Ticket {
    @shares_of(ticket) == old @shares_after_placing(order, ticket)
  }

  match order.side {
    :buy => @bids.place(order.trader, order.limit, order.shares)
    :sell => @asks.place(order.trader, order.limit, order.shares)
  }
}

pub fn Book.cancel(edit self, trader: TraderId) {
  claim @accounts == old @accounts
  claim every ticket: Ticket {
    @shares_of(ticket) == if ticket.trader == trader { 0 } else { old @shares_of(ticket) }
  }

  @bids.cancel(trader)
  @asks.cancel(trader)
}

// Whether some buyer would pay what some seller asks.
pub fn Book.is_crossed(self) -> Bool {
  claim result == any bid in @bids.orders {
    any ask in @asks.orders { ask.limit <= bid.limit }
  }

  @asks.orders.first() is some(ask) and @crosses_at(ask.limit)
}

// Whether some buyer and some seller are both willing to trade at `price`.
pub fn Book.crosses_at(self, price: Price) -> Bool {
  @bids.orders.first() is some(bid)
    and @asks.orders.first() is some(ask)
    and ask.limit <= price <= bid.limit
}

// Trades the first bid with the first ask, for as many shares as both want.
pub fn Book.cross(edit self, price: Price) -> Trade {
  require @crosses_at(price)
  claim @total_cash() == old @total_cash() and @total_shares() == old @total_shares()
  claim result.price == price and @was_fair(result)
  claim result.bid == (old @bids.orders)[0] and result.ask == (old @asks.orders)[0]

  // The two orders shrink by just these shares, and no other order changes.
  claim every ticket: Ticket {
    @shares_of(ticket) == old @shares_of(ticket) - result.shares_filled(ticket)
  }

  // The buyer pays the seller for just these shares, and nobody else's account changes.
  claim @accounts.size == old @accounts.size
  claim every trader, before in old @accounts {
    @accounts[trader].shares == before.shares + result.shares_gained(trader)
      and @accounts[trader].cash == before.cash - price * result.shares_gained(trader)
  }

  bid = @bids.orders[0]
  ask = @asks.orders[0]
  trade = Trade { bid, ask, price, shares: min(bid.shares, ask.shares) }
  @bids.fill_first(trade.shares)
  @asks.fill_first(trade.shares)
  settle(edit @accounts, trade)
  trade
}

fn settle(edit accounts: List<Account>, trade: Trade) {
  cost = trade.price * trade.shares
  accounts[trade.bid.trader].cash -= cost
  accounts[trade.ask.trader].cash += cost
  accounts[trade.ask.trader].shares -= trade.shares
  accounts[trade.bid.trader].shares += trade.shares
}
