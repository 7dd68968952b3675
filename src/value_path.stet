// The path of the hidden fair value: a random step in each tick, and a jump on news.
import random
import ./orders { Price }
import ./scenario { FairValue, News }
import ./units { Volatility, fraction, volatility_fraction }

pub type ValuePath {
  pub readonly fair_value: F64,
  volatility_percent: Volatility,
  news_by_tick: Map<Size, List<News>>,
  rng: random.Rng,
}

// The fair value has gone where no price could follow it.
pub data FairValueOutOfRange { tick: Size }

pub fn ValuePath.new(start: Price, settings: FairValue, seed: u64) -> ValuePath {
  ValuePath {
    fair_value: F64(start),
    volatility_percent: settings.volatility_percent,
    news_by_tick: settings.news.group_by(news => news.tick),
    rng: random.new(seed),
  }
}

// Whether two paths have the same random steps still to come, whatever their news.
pub spec fn ValuePath.steps_like(self, other: ValuePath) -> Bool {
  identical(@rng, other.rng) and @volatility_percent == other.volatility_percent
}

pub fn ValuePath.advance(edit self, tick: Size) {
  step = (volatility_fraction(@volatility_percent) * @rng.normal()).exp()
  @fair_value = @after_news(@fair_value * step, tick)
  if @fair_value.round().to_int(low: 1) is none { fail FairValueOutOfRange { tick } }
}

fn ValuePath.after_news(self, before: F64, tick: Size) -> F64 {
  items = @news_by_tick.get(tick) else return before
  var value = before
  for news in items { value *= 1.0 + fraction(news.change_percent) }
  value
}
