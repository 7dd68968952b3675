// The single-price auction that ends a pause.
import ./book { Book, Trade, are_in_turn }
import ./orders { Price, Ticket }

pub spec fn demand(book: Book, price: Int) -> Int {
  book.bids.orders.sum(bid => if bid.limit >= price { bid.shares } else { 0 })
}

pub spec fn supply(book: Book, price: Int) -> Int {
  book.asks.orders.sum(ask => if ask.limit <= price { ask.shares } else { 0 })
}

// The shares that would change hands if the auction chose this price.
pub spec fn matched(book: Book, price: Int) -> Int { min(demand(book, price), supply(book, price)) }

// Whether this price would fill every bid above it and every ask below it.
spec fn clears(book: Book, price: Int) -> Bool {
  demand(book, price + 1) <= supply(book, price) and supply(book, price - 1) <= demand(book, price)
}

// Whether this price clears the book, and none that does is nearer to `last_price`.
pub spec fn is_nearest_clearing(book: Book, price: Int, last_price: Int) -> Bool {
  opaque
  clears(book, price) and every other: Price {
    if clears(book, other) { (price - last_price).abs() <= (other - last_price).abs() }
  }
}

// The shares that are bid above `price`, less those that are offered at it or below. It never rises
// with the price, and where it's positive, some buyer who'd pay more would be left waiting.
fn upward_pressure(book: Book, price: Price) -> Int {
  claim result == demand(book, price + 1) - supply(book, price)

  book.bids.shares_willing_at(price + 1) - book.asks.shares_willing_at(price)
}

// Of the prices that fill every bid above them and every ask below, the nearest to `last_price`.
fn clearing_price(book: Book, last_price: Price) -> Price {
  claim demand(book, result + 1) <= supply(book, result)
  claim supply(book, result - 1) <= demand(book, result)
  claim is_nearest_clearing(book, result, last_price)

  var low = 1, high = Int.max_value()
  while low < high {
    // Sellers would not push the price below `low`, nor buyers above `high`.
    invariant supply(book, low - 1) <= demand(book, low)
    invariant demand(book, high + 1) <= supply(book, high)

    // A price that has been ruled out doesn't clear, or lies further from the last price.
    invariant every other: Price {
      if clears(book, other) {
        (low <= other or low <= last_price) and (other <= high or last_price <= high)
      }
    }

    middle = low + (high - low) / 2
    pressure = upward_pressure(book, middle)
    if pressure > 0 or (pressure == 0 and middle < last_price) {
      low = middle + 1
    } else {
      high = middle
    }
  }

  low
}

// Trades all that can be traded at one price. That's nothing if no bid reaches an ask.
pub fn run(edit book: Book, last_price: Price) -> List<Trade> {
  claim every trade in result { trade.price == result[0].price and book.was_fair(trade) }
  claim are_in_turn(result)
  claim every other: Price {
    matched(old book, other) <= result.sum(trade => trade.shares)
  }

  claim if result.first() is some(trade) { is_nearest_clearing(old book, trade.price, last_price) }

  // Nobody is left waiting who offered better than the price that others got.
  claim every trade in result {
    book.bids.orders.all(bid => bid.limit <= trade.price)
      and book.asks.orders.all(ask => ask.limit >= trade.price)
  }

  claim every ticket: Ticket {
    book.shares_of(ticket)
      == old book.shares_of(ticket) - result.sum(trade => trade.shares_filled(ticket))
  }

  claim book.has_settled(old book.accounts, result)
  claim not book.is_crossed()
  claim book.total_cash() == old book.total_cash()
    and book.total_shares() == old book.total_shares()

  price = clearing_price(book, last_price)
  prove every other: Price { matched(book, other) <= matched(book, price) } by {
    balance_matches_most(book, price, other)
  }

  var trades = List<Trade>()
  while book.crosses_at(price) {
    invariant every trade in trades { trade.price == price and book.was_fair(trade) }
    invariant are_in_turn(trades)
    invariant trades.sum(trade => trade.shares) + matched(book, price) == matched(old book, price)
    invariant book.has_settled(old book.accounts, trades)
    invariant every ticket: Ticket {
      book.shares_of(ticket)
        == old book.shares_of(ticket) - trades.sum(trade => trade.shares_filled(ticket))
    }

    invariant demand(book, price + 1) <= supply(book, price)
    invariant supply(book, price - 1) <= demand(book, price)

    trades.push(cross_once(edit book, price))
  }

  // The loop stops only when one side has run out at this price.
  prove matched(book, price) == 0

  // So nobody is left beyond it, on either side.
  prove demand(book, price + 1) == 0 and supply(book, price - 1) == 0
  trades
}

// This is `Book.cross`, with what it does to demand and supply.
fn cross_once(edit book: Book, price: Price) -> Trade {
  require book.crosses_at(price)
  claim demand(book, price) == demand(old book, price) - result.shares
  claim supply(book, price) == supply(old book, price) - result.shares
  claim demand(book, price + 1) == max(demand(old book, price + 1) - result.shares, 0)
  claim supply(book, price - 1) == max(supply(old book, price - 1) - result.shares, 0)

  book.cross(price)
}

// A higher price can only lose buyers, and a lower one sellers.
proof fn balance_matches_most(book: Book, price: Int, other: Int) {
  require demand(book, price + 1) <= supply(book, price)
  require supply(book, price - 1) <= demand(book, price)
  claim matched(book, other) <= matched(book, price)
}
