// The kinds of number that scenarios, rules and traders share, and what their decimals stand for.
import ./orders { Price }

pub type Ticks = Int where it >= 1

pub type Percent = Decimal(2)

// How far a price is moved, which can't be all the way to nothing.
pub type Offset = Percent where 0 <= it < 100

// A percentage with more places, since one tick's step is small.
pub type Volatility = Decimal(4) where 0 <= it < 100

// A plain factor, and not a percentage.
pub type Widening = Decimal(2) where it >= 0

// A decimal's `units` count in its last place. This many of them make 100%, or a factor of 1.
pub const percent_scale = 10_000
const volatility_scale = 1_000_000
const widening_scale = 100

pub fn fraction(percent: Percent) -> F64 { F64(percent.units) / F64(percent_scale) }

pub fn volatility_fraction(volatility: Volatility) -> F64 {
  F64(volatility.units) / F64(volatility_scale)
}

pub fn widening_factor(widening: Widening) -> F64 { F64(widening.units) / F64(widening_scale) }

// That percentage of the price, rounded down.
pub fn part_of(price: Price, percent: Offset) -> Int {
  price.mul_div(percent.units, percent_scale, :down) else panic("it's less than the price")
}
