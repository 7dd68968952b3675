// Proofs that the comparison is fair. Nothing calls these functions: `stet prove` checks their
// claims, and README.md's "Proved of a session" rests on them.
//
// A `proof fn` can't make a call that edits its argument, as `World.advance` does. So each proof
// about a tick is an ordinary function, which plays that tick and returns whether its rule held.
// Its claim is that the answer is always true.
part of world

// Listing other rules in a scenario doesn't change its world.
pub proof fn rules_are_ignored(scenario: Scenario, rules: List<NamedRule>, run: Int) {
  claim if World(scenario, run) returns one
      and World(Scenario { ..scenario, rules }, run) returns other {
    identical(one, other)
  }
}

// Whether two worlds have the same turns, luck and random steps of the fair value still to come.
spec fn World.draws_like(self, other: World) -> Bool {
  identical(@lottery, other.lottery) and @path.steps_like(other.path)
}

// The quiet day begins like the day of the sale, with the same traders besides the seller.
pub proof fn quiet_day_begins_alike(scenario: Scenario, run: Int) {
  claim if World(scenario, run) returns sale and World(scenario.quiet_day(), run) returns quiet {
    quiet.draws_like(sale)
      and identical(quiet.path.fair_value, sale.path.fair_value)
      and identical(quiet.traders[1..], sale.traders[1..])
  }
}

// From then on, whatever the news, each tick draws both days the same turns and leaves them alike.
pub fn days_stay_alike(take sale: World, take quiet: World, tick: Size) -> ProofOnly<Bool> {
  proved require quiet.draws_like(sale)
  claim if succeeds { result }

  sale_turns = sale.advance(tick)
  quiet_turns = quiet.advance(tick)
  proof_only(identical(quiet_turns, sale_turns) and quiet.draws_like(sale))
}

// A trader has at most one turn in a tick. By the chance for the way that the tick begins, it has
// none at 0%, and exactly one at 100%.
pub fn turns_fit_the_chance(take world: World, tick: Size, id: TraderId) -> ProofOnly<Bool> {
  proved require id < world.traders.size
  claim if succeeds { result }

  chance = world.traders[id].turn_chance
  turns = world.advance(tick)
  open = (copy turns).in_order(begins_paused: false)
  paused = turns.in_order(begins_paused: true)
  proof_only(
    fits_chance(turns_of(id, open), chance.open)
      and fits_chance(turns_of(id, paused), chance.paused),
  )
}

// If nobody's chance differs in a pause, a tick has the very same turns however it begins.
pub fn equal_chances_ignore_a_pause(take world: World, tick: Size) -> ProofOnly<Bool> {
  proved require every trader in world.traders {
    trader.turn_chance.paused == trader.turn_chance.open
  }

  claim if succeeds { result }

  turns = world.advance(tick)
  open = (copy turns).in_order(begins_paused: false)
  paused = turns.in_order(begins_paused: true)
  proof_only(identical(paused, open))
}
