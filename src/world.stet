// All that a seed decides: the fair value's path, who gets a turn, in what order and with what
// luck. It never sees the market or the rule, so every rule meets the same world.
part world_proofs

import random
import ./lottery { Lottery, Turns, fits_chance, turns_of }
import ./orders { TraderId }
import ./roster { Trader }
import ./scenario { NamedRule, Scenario }
import ./value_path { ValuePath }

pub type World {
  pub readonly traders: List<Trader>,

  // Each of these has its own random numbers, so that a change to the traders leaves the fair
  // value's path as it was.
  pub readonly path: ValuePath,
  lottery: Lottery,
}
  claim identical(@lottery.chances, @traders.map(trader => trader.turn_chance))

pub fn World.new(scenario: Scenario, run: Int) -> World {
  everyone = roster.traders_of(scenario)
  chances = everyone.map(trader => trader.turn_chance)

  var seeds = random.stream(scenario.seed, run)
  World {
    traders: everyone,
    path: ValuePath(scenario.opening_price, scenario.fair_value, seeds.next()),
    lottery: Lottery(chances, seed: seeds.next(), pause_seed: seeds.next()),
  }
}

// Moves the fair value, and draws this tick's turns.
pub fn World.advance(edit self, tick: Size) -> Turns {
  @path.advance(tick)
  @lottery.draw()
}
