// Draws who has a turn in each tick, in what order and with what luck.
import random
import ./orders { TraderId }
import ./roster { TurnChance }

// All that the turns and their luck depend on: each trader's chances, and the random numbers.
// What only a pause needs comes from `pause_rng`, so that it can't disturb an open tick's turns.
pub type Lottery { pub readonly chances: List<TurnChance>, rng: random.Rng, pause_rng: random.Rng }

pub data Draw { trader: TraderId, luck: F64 }

// One tick's turns, drawn for both ways that it might begin. So a pause leaves no trace on the
// draws of later ticks.
pub type Turns {
  open: List<Draw>,
  leaving: List<TraderId>,  // These have a turn only if the tick begins open.
  joining: List<TraderId>,  // These have one only if it begins paused.
  joining_seed: u64,        // This decides their luck and their places.
}

pub fn Lottery.new(take chances: List<TurnChance>, seed: u64, pause_seed: u64) -> Lottery {
  Lottery { chances, rng: random.new(seed), pause_rng: random.new(pause_seed) }
}

pub spec fn turns_of(id: TraderId, draws: [Draw]) -> Int { draws.count(draw => draw.trader == id) }

// Whether a number of turns in one tick is possible at this chance.
pub spec fn fits_chance(turns: Int, chance: F64) -> Bool {
  if chance <= 0.0 { turns == 0 } else if chance >= 1.0 { turns == 1 } else { turns <= 1 }
}

// Each trader's one roll is held against both of its chances. It gets no turn, or one only if the
// tick begins paused, or one only if it begins open, or one either way.
pub fn Lottery.draw(edit self) -> Turns {
  claim identical(@chances, old @chances)
  claim every id, chance in @chances {
    fits_chance(turns_of(id, result.open), chance.open)
      and fits_chance(
        paused_turns_of(id, result.open, result.leaving, result.joining),
        chance.paused,
      )
  }

  claim if every chance in @chances { chance.paused == chance.open } {
    result.leaving.is_empty() and result.joining.is_empty()
  }

  var open = List<Draw>(), leaving = List<TraderId>(), joining = List<TraderId>()
  open.reserve(@chances.size)
  for id, chance in @chances {
    invariant every later: TraderId {
      if later >= id {
        turns_of(later, open) == 0 and not leaving.has(later) and not joining.has(later)
      }
    }

    invariant every done in 0..id {
      fits_chance(turns_of(done, open), @chances[done].open)
        and fits_chance(paused_turns_of(done, open, leaving, joining), @chances[done].paused)
    }

    prove joining.count(other => other == id) == 0
    roll = @rng.float()

    // This is the usual case, and one comparison with the larger chance is quicker than two.
    if roll >= max(chance.open, chance.paused) { continue }

    if roll >= chance.open {
      joining.push(id)
    } else if roll >= chance.paused {
      open.push(Draw(id, edit @rng))
      leaving.push(id)
    } else {
      open.push(Draw(id, edit @rng))
    }
  }

  @rng.shuffle(edit open)
  Turns { open, leaving, joining, joining_seed: @pause_rng.next() }
}

fn Draw.new(trader: TraderId, edit rng: random.Rng) -> Draw {
  Draw { trader, luck: 2.0 * rng.float() - 1.0 }
}

spec fn paused_turns_of(
  id: TraderId,
  open: [Draw],
  leaving: [TraderId],
  joining: [TraderId],
) -> Int {
  joining.count(other => other == id) + if leaving.has(id) { 0 } else { turns_of(id, open) }
}

// The turns in the order in which they're taken. Those that come either way keep their luck and
// their order. Each that's added goes in at a random place, so every order is still as likely.
pub fn Turns.in_order(take self, begins_paused: Bool) -> List<Draw> {
  claim if begins_paused {
    every id: TraderId {
      turns_of(id, result) == paused_turns_of(id, old @open, old @leaving, old @joining)
    }
  }

  claim if not begins_paused or (old @leaving.is_empty() and old @joining.is_empty()) {
    identical(result, old @open)
  }

  spec drawn = self
  var draws = take @open
  if not begins_paused { return draws }

  leaving = Set.of(@leaving)
  draws.retain(draw => not leaving.has(draw.trader))
  var rng = random.new(@joining_seed)
  for at, id in @joining {
    invariant every trader: TraderId {
      turns_of(trader, draws)
        == paused_turns_of(trader, drawn.open, drawn.leaving, drawn.joining[..at])
    }

    place = rng.below(draws.size + 1)
    draws.insert(place, Draw(id, edit rng))
  }

  draws
}
