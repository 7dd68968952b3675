// Enrolls a scenario's seller and its populations, as one list of traders.
import ./book { Account }
import ./scenario { Population, Scenario }
import ./traders { MarketMaker, Seller, TrendFollower, ValueBuyer }
import ./units { fraction }

pub type Strategy =
  | market_maker(MarketMaker)
  | trend_follower(TrendFollower)
  | value_buyer(ValueBuyer)
  | seller(Seller)

pub data Trader { strategy: Strategy, opening_account: Account, turn_chance: TurnChance }

// The chance of a turn in a tick that begins open, and in one that begins paused.
pub data TurnChance { open: F64, paused: F64 }

pub const seller_id = 0

// A trader's position in the list is its id.
pub fn traders_of(scenario: Scenario) -> List<Trader> {
  seller = Trader {
    strategy: :seller(scenario.seller),
    opening_account: Account { cash: 0, shares: scenario.seller.shares },
    turn_chance: TurnChance { open: 1.0, paused: 1.0 },
  }

  var others = List<Trader>()
  enroll(edit others, scenario.market_makers, maker => :market_maker(maker))
  enroll(edit others, scenario.trend_followers, follower => :trend_follower(follower))
  enroll(edit others, scenario.value_buyers, buyer => :value_buyer(buyer))
  [seller] + others
}

fn enroll<T>(
  edit enrolled: List<Trader>,
  populations: [Population<T>],
  strategy_of: fn(T) -> Strategy,
) {
  for population in populations {
    group = population.group.value
    trader = Trader {
      strategy: strategy_of(population.behavior.value),
      opening_account: Account { cash: group.cash, shares: group.shares },
      turn_chance: TurnChance {
        open: fraction(group.active_percent),
        paused: fraction(group.paused_active_percent else group.active_percent),
      },
    }

    enrolled.grow_by(group.count, trader)
  }
}
