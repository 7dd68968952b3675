// Rules to try besides a scenario's own: each of some bands with each of some pauses.
import format
import ./band { BandPercent, Rule }
import ./scenario { NamedRule }
import ./units { Percent, Ticks }

// These two are written with commas between their items, as in 1,2.5.
pub data Bands { percents: List<BandPercent> }
pub data Pauses { ticks: List<Ticks> }

pub Bands is Shown {
  fn text(self) -> Text { @percents.map(percent => "{percent}").join(",") }
}

pub Bands is FromText {
  misfit = "must be percentages above 0, with at most two decimal places, such as 1,2.5"

  fn read(text: Str) -> Bands? {
    var percents = List<BandPercent>()
    for item in text.split(',') { percents.push(try BandPercent.of(try Percent.read(item))) }
    Bands { percents }
  }
}

pub Pauses is Shown {
  fn text(self) -> Text { @ticks.map(length => "{length}").join(",") }
}

pub Pauses is FromText {
  misfit = "must be whole numbers from 1, such as 5,40"

  fn read(text: Str) -> Pauses? {
    var ticks = List<Ticks>()
    for item in text.split(',') { ticks.push(try Ticks.of(try item.to_int())) }
    Pauses { ticks }
  }
}

// The rules in `listed`, and then those of the grid that aren't like an earlier one.
pub fn candidates(
  listed: [NamedRule],
  bands: Bands,
  pauses: Pauses,
  window_ticks: Ticks?,
) -> List<NamedRule> {
  var rules = copy listed, seen = Set.of(listed.map(named => named.rule.value))
  for band_percent in bands.percents {
    for pause_ticks in pauses.ticks {
      rule = Rule { band_percent, pause_ticks, window_ticks }
      if seen.has(rule) { continue }
      seen.add(rule)
      rules.push(NamedRule { name: "grid", rule: format.Flat(rule) })
    }
  }

  rules
}
