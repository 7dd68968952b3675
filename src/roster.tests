import ./fixtures { example }
import ./world { World }

test "every population is enrolled, with its own account and its chance of a turn" {
  world = World(example(), 1)
  expect world.traders.size == 1 + 12 + 40 + 120
  expect world.traders[seller_id].strategy is :seller(_)
  expect world.traders[seller_id].opening_account == Account { cash: 0, shares: 20_000 }

  makers = world.traders.filter(trader => trader.strategy is :market_maker(_))
  followers = world.traders.filter(trader => trader.strategy is :trend_follower(_))
  buyers = world.traders.filter(trader => trader.strategy is :value_buyer(_))
  expect_population(makers, 12, Account { cash: 20_000_000, shares: 1000 }, 0.5)
  expect_population(followers, 40, Account { cash: 5_000_000, shares: 150 }, 0.1)
  expect_population(buyers, 120, Account { cash: 20_000_000, shares: 500 }, 0.02)
}

fn expect_population(members: [Trader], count: Int, account: Account, chance: F64) {
  expect members.size == count
  expect members.all(trader => trader.opening_account == account)
  expect members.all(trader => trader.turn_chance == TurnChance { open: chance, paused: chance })
}
