// All that a seed decides: the fair value's path, who gets a turn, in what order and with what
// luck. It never sees the market or the rule, so every rule meets the same world.
import random
import ./orders { TraderId }
import ./roster { Trader, TurnChance }
import ./scenario { NamedRule, Scenario }
import ./value_path { ValuePath }

pub type World {
  pub readonly traders: List<Trader>,

  // Each of these has its own random numbers, so that a change to the traders leaves the fair
  // value's path as it was.
  pub readonly path: ValuePath,
  lottery: Lottery,
}
  claim identical(@lottery.chances, @traders.map(trader => trader.turn_chance))

// All that the turns and their luck depend on: each trader's chances, and the random numbers.
// What only a pause needs comes from `pause_rng`, so that it can't disturb an open tick's turns.
type Lottery { chances: List<TurnChance>, rng: random.Rng, pause_rng: random.Rng }

pub data Draw { trader: TraderId, luck: F64 }

// One tick's turns, drawn for both ways that it might begin. So a pause leaves no trace on the
// draws of later ticks.
pub type Turns {
  open: List<Draw>,
  leaving: List<TraderId>,  // These have a turn only if the tick begins open.
  joining: List<TraderId>,  // These have one only if it begins paused.
  joining_seed: u64,        // This decides their luck and their places.
}

pub fn World.new(scenario: Scenario, run: Int) -> World {
  everyone = roster.traders_of(scenario)
  chances = everyone.map(trader => trader.turn_chance)

  var seeds = random.stream(scenario.seed, run)
  World {
    traders: everyone,
    path: ValuePath(scenario.opening_price, scenario.fair_value, seeds.next()),
    lottery: Lottery {
      chances,
      rng: random.new(seeds.next()),
      pause_rng: random.new(seeds.next()),
    },
  }
}

// Listing other rules in a scenario doesn't change its world.
pub proof fn rules_are_ignored(scenario: Scenario, rules: List<NamedRule>, run: Int) {
  claim if World(scenario, run) returns one
      and World(Scenario { ..scenario, rules }, run) returns other {
    identical(one, other)
  }
}

// Whether two worlds have the same turns, luck and random steps of the fair value still to come.
spec fn World.draws_like(self, other: World) -> Bool {
  identical(@lottery, other.lottery) and @path.steps_like(other.path)
}

// The quiet day begins like the day of the sale, with the same traders besides the seller.
pub proof fn quiet_day_begins_alike(scenario: Scenario, run: Int) {
  claim if World(scenario, run) returns sale and World(scenario.quiet_day(), run) returns quiet {
    quiet.draws_like(sale)
      and identical(quiet.path.fair_value, sale.path.fair_value)
      and identical(quiet.traders[1..], sale.traders[1..])
  }
}

// From then on, whatever the news, each tick draws both days the same turns and leaves them alike.
pub fn days_stay_alike(take sale: World, take quiet: World, tick: Size) -> ProofOnly<Bool> {
  proved require quiet.draws_like(sale)
  claim if succeeds { result }

  sale_turns = sale.advance(tick)
  quiet_turns = quiet.advance(tick)
  prove identical(quiet.lottery, sale.lottery)
  prove quiet.path.steps_like(sale.path)
  proof_only(identical(quiet_turns, sale_turns) and quiet.draws_like(sale))
}

spec fn turns_of(id: TraderId, draws: [Draw]) -> Int { draws.count(draw => draw.trader == id) }

// Whether a number of turns in one tick is possible at this chance.
spec fn fits_chance(turns: Int, chance: F64) -> Bool {
  if chance <= 0.0 { turns == 0 } else if chance >= 1.0 { turns == 1 } else { turns <= 1 }
}

// A trader has at most one turn in a tick. By the chance for the way that the tick begins, it has
// none at 0%, and exactly one at 100%.
pub fn turns_fit_the_chance(take world: World, tick: Size, id: TraderId) -> ProofOnly<Bool> {
  proved require id < world.traders.size
  claim if succeeds { result }

  chance = world.traders[id].turn_chance
  turns = world.advance(tick)
  open = (copy turns).in_order(begins_paused: false)
  paused = turns.in_order(begins_paused: true)
  proof_only(
    fits_chance(turns_of(id, open), chance.open)
      and fits_chance(turns_of(id, paused), chance.paused),
  )
}

// If nobody's chance differs in a pause, a tick has the very same turns however it begins.
pub fn equal_chances_ignore_a_pause(take world: World, tick: Size) -> ProofOnly<Bool> {
  proved require every trader in world.traders {
    trader.turn_chance.paused == trader.turn_chance.open
  }

  claim if succeeds { result }

  turns = world.advance(tick)
  open = (copy turns).in_order(begins_paused: false)
  paused = turns.in_order(begins_paused: true)
  proof_only(identical(paused, open))
}

// Moves the fair value, and draws this tick's turns.
pub fn World.advance(edit self, tick: Size) -> Turns {
  @path.advance(tick)
  @lottery.draw()
}

// Each trader's one roll is held against both of its chances.
fn Lottery.draw(edit self) -> Turns {
  claim identical(@chances, old @chances)
  claim every id, chance in @chances {
    fits_chance(turns_of(id, result.open), chance.open)
      and fits_chance(
        paused_turns_of(id, result.open, result.leaving, result.joining),
        chance.paused,
      )
  }

  claim if every chance in @chances { chance.paused == chance.open } {
    result.leaving.is_empty() and result.joining.is_empty()
  }

  var open = List<Draw>(), leaving = List<TraderId>(), joining = List<TraderId>()
  open.reserve(@chances.size)
  for id, chance in @chances {
    invariant every later: TraderId {
      if later >= id {
        turns_of(later, open) == 0 and not leaving.has(later) and not joining.has(later)
      }
    }

    invariant every done in 0..id {
      fits_chance(turns_of(done, open), @chances[done].open)
        and fits_chance(paused_turns_of(done, open, leaving, joining), @chances[done].paused)
    }

    prove joining.count(other => other == id) == 0
    roll = @rng.float()
    if roll < chance.open or roll < chance.paused {
      if roll < chance.open { open.push(Draw(id, edit @rng)) } else { joining.push(id) }
      if not (roll < chance.paused) { leaving.push(id) }
    }
  }

  @rng.shuffle(edit open)
  Turns { open, leaving, joining, joining_seed: @pause_rng.next() }
}

fn Draw.new(trader: TraderId, edit rng: random.Rng) -> Draw {
  Draw { trader, luck: 2.0 * rng.float() - 1.0 }
}

spec fn paused_turns_of(
  id: TraderId,
  open: [Draw],
  leaving: [TraderId],
  joining: [TraderId],
) -> Int {
  joining.count(other => other == id) + if leaving.has(id) { 0 } else { turns_of(id, open) }
}

// The turns in the order in which they're taken. Those that come either way keep their luck and
// their order. Each that's added goes in at a random place, so every order is still as likely.
pub fn Turns.in_order(take self, begins_paused: Bool) -> List<Draw> {
  claim if begins_paused {
    every id: TraderId {
      turns_of(id, result) == paused_turns_of(id, old @open, old @leaving, old @joining)
    }
  }

  claim if not begins_paused or (old @leaving.is_empty() and old @joining.is_empty()) {
    identical(result, old @open)
  }

  spec drawn = self
  var draws = take @open
  if not begins_paused { return draws }

  leaving = Set.of(@leaving)
  draws.retain(draw => not leaving.has(draw.trader))
  var rng = random.new(@joining_seed)
  for at, id in @joining {
    invariant every trader: TraderId {
      turns_of(trader, draws)
        == paused_turns_of(trader, drawn.open, drawn.leaving, drawn.joining[..at])
    }

    place = rng.below(draws.size + 1)
    draws.insert(place, Draw(id, edit rng))
  }

  draws
}
