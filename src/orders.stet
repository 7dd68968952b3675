// Orders, and the queue in which one side's orders wait.

// Cash for one share, in the smallest unit of cash.
pub type Price = Int where it >= 1
pub type Quantity = Int where it >= 1

// The position of a trader's account.
pub type TraderId = Size

pub type Side = buy | sell

// An offer to trade up to `shares`, at `limit` or better.
pub data Order { trader: TraderId, side: Side, limit: Price, shares: Quantity }

// What's left of an order in a queue. A later order has a higher `arrival`.
pub data Waiting { trader: TraderId, limit: Price, shares: Quantity, arrival: Int }

// All that stays the same about an order while it waits: whose it is, its limit and its place. A
// claim about the shares of every ticket says just what's in a queue, and in what sequence.
pub spec data Ticket { trader: Int, side: Side, limit: Int, arrival: Int }

pub spec fn Waiting.ticket(self, side: Side) -> Ticket {
  Ticket { trader: @trader, side, limit: @limit, arrival: @arrival }
}

// Whether an order on this side with this limit is willing to trade at `price`.
pub fn Side.accepts(self, limit: Int, price: Int) -> Bool {
  match self {
    :buy => price <= limit
    :sell => price >= limit
  }
}

// Whether `first` has to fill before `second`: by price, and then by arrival.
pub spec fn is_ahead(side: Side, first: Waiting, second: Waiting) -> Bool {
  if first.limit == second.limit { return first.arrival < second.arrival }
  if side == :buy { first.limit > second.limit } else { first.limit < second.limit }
}

pub type Queue {
  pub readonly side: Side,
  pub readonly orders: List<Waiting> = [],
  pub readonly next_arrival: Int = 0,
}
  // The orders stand in the sequence in which they have to fill.
  claim every j in 0..@orders.size {
    every i in 0..j { is_ahead(@side, @orders[i], @orders[j]) }
  }
  claim every order in @orders { order.arrival < @next_arrival }

  // No trader has two of them.
  claim every j in 0..@orders.size {
    every i in 0..j { @orders[i].trader != @orders[j].trader }
  }

// The shares that are waiting under this ticket, which are 0 if there's no such order.
pub spec fn Queue.shares_of(self, ticket: Ticket) -> Int {
  @orders.sum(order => if order.ticket(@side) == ticket { order.shares } else { 0 })
}

pub fn Queue.new(side: Side) -> Queue { Queue { side } }

pub fn Queue.shares_willing_at(self, price: Int) -> Int {
  @orders.sum(order => if @side.accepts(order.limit, price) { order.shares } else { 0 })
}

// The shares that are waiting at `price` or better, or at most `distance` short of it.
pub fn Queue.depth(self, price: Price, distance: Int) -> Int {
  @orders.sum(order => {
    shortfall = if @side == :buy { price - order.limit } else { order.limit - price }
    if shortfall <= distance { order.shares } else { 0 }
  })
}

pub fn Queue.cancel(edit self, trader: TraderId) {
  claim @side == old @side and @next_arrival == old @next_arrival
  claim @orders == (old @orders).filter(order => order.trader != trader)
  claim every ticket: Ticket {
    @shares_of(ticket) == if ticket.trader == trader { 0 } else { old @shares_of(ticket) }
  }

  @orders.retain(order => order.trader != trader)
}

// Replaces the trader's order, if there is one. The new order goes behind all others at its price.
pub fn Queue.place(edit self, trader: TraderId, limit: Price, shares: Quantity) {
  claim @side == old @side and @next_arrival == old @next_arrival + 1
  claim @orders.has(Waiting { trader, limit, shares, arrival: old @next_arrival })
  claim every order in old @orders { order.trader == trader or @orders.has(order) }
  claim every order in @orders {
    (old @orders).has(order)
      or order == Waiting { trader, limit, shares, arrival: old @next_arrival }
  }

  spec placed = Ticket { trader, side: old @side, limit, arrival: old @next_arrival }
  claim every ticket: Ticket {
    @shares_of(ticket)
      == if ticket == placed {
        shares
      } else if ticket.trader == trader {
        0
      } else {
        old @shares_of(ticket)
      }
  }

  @cancel(trader)
  at = @orders.find_where(order => not @side.accepts(order.limit, limit)) else @orders.size
  @orders.insert(at, Waiting { trader, limit, shares, arrival: @next_arrival })
  @next_arrival += 1
}

// Takes shares from the first order, which keeps its place if it has any left.
pub fn Queue.fill_first(edit self, shares: Quantity) {
  require @orders.size > 0 and shares <= @orders[0].shares
  claim @side == old @side and @next_arrival == old @next_arrival
  claim if shares == (old @orders)[0].shares {
    @orders == (old @orders).without(0)
  } else {
    first = (old @orders)[0]
    @orders == (old @orders).with_item_at(0, Waiting { ..first, shares: first.shares - shares })
  }

  claim every ticket: Ticket {
    filled = if ticket == (old @orders)[0].ticket(@side) { shares } else { 0 }
    @shares_of(ticket) == old @shares_of(ticket) - filled
  }

  if shares == @orders[0].shares { _ = @orders.remove(0) } else { @orders[0].shares -= shares }
}
