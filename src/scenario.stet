// The file in which an engineer describes the traders, the fair value and the rules to compare.
import format
import json { Json }
import ./band { Rule }
import ./orders { Price }
import ./traders { MarketMaker, Seller, TrendFollower, ValueBuyer }
import ./units { Offset, Percent, Ticks, Volatility }

pub const example: Str = embed "../scenarios/flash-crash.json"

// The name of the market with no rule, which every rule is compared with.
pub const baseline_name = "none"

pub type RunCount = Int where it >= 1
pub type Chance = Percent where 0 <= it <= 100
pub type Jump = Percent where it > -100, "must be above -100"
pub type Name = Text where not it.is_blank(), "can't be blank"

pub data Scenario is Json {
  seed: Int = 1,
  runs: RunCount = 100,
  ticks: Ticks,
  opening_price: Price,
  fair_value: FairValue,
  market_makers: List<Population<MarketMaker>> = [],
  trend_followers: List<Population<TrendFollower>> = [],
  value_buyers: List<Population<ValueBuyer>> = [],
  seller: Seller,
  rules: List<NamedRule>,
  depth_within_percent: Offset = 2,
  repeat_within_ticks: Size = 20,
}

// The fair value starts at the opening price, takes a random step each tick, and jumps on news.
pub data FairValue { volatility_percent: Volatility, news: List<News> = [] }
pub data News { tick: Size, change_percent: Jump }

pub data Population<T> { group: format.Flat<Group>, behavior: format.Flat<T> }

// `cash` and `shares` are each trader's own. `active_percent` is its chance of a turn in a tick.
pub data Group {
  count: Size,
  cash: Size,
  shares: Size,
  active_percent: Chance,
  paused_active_percent: Chance? = none,  // The chance in a tick that begins paused, if it differs.
}

Group is Json { null_is_none = false }

pub data NamedRule { name: Name, rule: format.Flat<Rule> }

pub data Invalid { message: Text }
pub data NoSuchRule { name: Text }

// Returns none for the baseline's name.
pub fn Scenario.rule_named(self, name: Str) -> Rule? {
  if name == baseline_name { return none }
  named = @rules.first_where(other => other.name == name) else fail NoSuchRule { name }
  named.rule.value
}

// The tick from which every rule is measured: the sale's first, or the earliest bad news before it.
pub fn Scenario.first_measured_tick(self) -> Size {
  claim result <= @seller.start_tick
  claim every news in @fair_value.news {
    if news.change_percent < 0 { result <= news.tick }
  }

  claim result == @seller.start_tick
    or any news in @fair_value.news { news.change_percent < 0 and news.tick == result }

  var first = @seller.start_tick
  for news in @fair_value.news {
    if news.change_percent < 0 { first = min(first, news.tick) }
  }

  first
}

// An ordinary day. The seller stays, with nothing to sell, since without its turns everyone else
// would draw other luck.
pub fn Scenario.quiet_day(self) -> Scenario {
  Scenario {
    ..self,
    fair_value: FairValue { ..@fair_value, news: [] },
    seller: Seller { ..@seller, shares: 0 },
  }
}

pub fn parse(text: Str) -> Scenario {
  scenario = json.decode_strict<Scenario>(text) catch e { fail Invalid { message: "{e}" } }

  scenario.check_schedule()
  scenario.check_names()
  scenario.check_totals()
  scenario
}

fn Scenario.check_schedule(self) {
  if @seller.start_tick >= @ticks {
    fail Invalid { message: "the seller's start_tick must be below ticks" }
  }

  if @fair_value.news.any(news => news.tick >= @ticks) {
    fail Invalid { message: "the tick of any news must be below ticks" }
  }
}

fn Scenario.check_names(self) {
  var names = Set<Text>()
  for named in @rules {
    if named.name == baseline_name {
      fail Invalid { message: "the name \"{baseline_name}\" is kept for the market with no rule" }
    }

    if names.has(named.name) {
      fail Invalid { message: "two rules are named \"{named.name}\"" }
    }

    names.add(named.name)
  }
}

// The totals never change, so if they fit in an Int, so does every account and every payment.
fn Scenario.check_totals(self) {
  groups = groups_of(@market_makers) + groups_of(@trend_followers) + groups_of(@value_buyers)
  var cash = 0, shares: Int = @seller.shares
  for group in groups {
    cash = add_each(cash, group.count, group.cash)
      else fail Invalid { message: "the total of cash doesn't fit in 64 bits" }
    shares = add_each(shares, group.count, group.shares)
      else fail Invalid { message: "the total of shares doesn't fit in 64 bits" }
  }
}

fn groups_of<T>(populations: [Population<T>]) -> List<Group> {
  populations.map(population => population.group.value)
}

fn add_each(total: Int, count: Int, amount: Int) -> Int? {
  total.checked_add(try count.checked_mul(amount))
}
