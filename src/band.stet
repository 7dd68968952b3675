// A volatility rule, and the price band that it keeps as the market moves.
import ./orders { Price }
import ./units { Percent, Ticks, percent_scale }

pub type BandPercent = Percent where it > 0, "must be above 0"

pub data Rule {
  band_percent: BandPercent,
  pause_ticks: Ticks,

  // The band follows the average price of this many ticks. With none, only a reopening moves it.
  window_ticks: Ticks? = none,
}

pub type Band {
  pub readonly rule: Rule,
  pub readonly reference: Price,
  window: Deque<Price>,
  window_total: i128,
}
  claim @window_total == @window.items().sum() and @window.size <= (@rule.window_ticks else 0)

// Whether the band is centered on `price`, and remembers no earlier one.
pub spec fn Band.starts_at(self, price: Int) -> Bool { @reference == price and @window.size == 0 }

// Whether this is the band `before`, after a tick that ended at `price`. A moving band is centered
// on the average of the latest such prices, rounded down.
pub spec fn Band.has_followed(self, before: Band, price: Price) -> Bool {
  length = before.rule.window_ticks else return @reference == before.reference
  prices = before.window.items() + [price]
  latest = prices[max(prices.size - length, 0)..]
  @window.items() == latest and @reference == latest.sum() / latest.size
}

// The band just after an opening or a reopening at `price`. Earlier prices no longer count.
pub fn Band.new(rule: Rule, price: Price) -> Band {
  Band { rule, reference: price, window: Deque(), window_total: 0 }
}

pub fn Band.contains(self, price: Price) -> Bool {
  // A percent's units are hundredths, so 10,000 of them are the whole reference.
  claim result
    == (@reference * (10_000 - @rule.band_percent.units)
      <= price * 10_000
      <= @reference * (10_000 + @rule.band_percent.units))

  i128((price - @reference).abs()) * percent_scale <= i128(@reference) * @rule.band_percent.units
}

// Takes in the price at which a tick ended.
pub fn Band.follow(edit self, price: Price) {
  claim @rule == old @rule and @has_followed(old self, price)

  length = @rule.window_ticks else return
  @window.push_back(price)
  @window_total += price
  spec prices = @window.items()
  if @window.size > length and @window.pop_front() is some(oldest) {
    // So the total loses just the oldest price.
    prove oldest == prices[0] and @window.items() == prices[1..]
    @window_total -= oldest
  }

  @reference = Int(@window_total / @window.size)
}
