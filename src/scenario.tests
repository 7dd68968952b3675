import ./helpers { replace_once, with_field }

fn refusal_of(text: Str) -> Text {
  _ = parse(text) catch e { return e.message }
  "accepted"
}

// Why the example is refused, once this field has been set.
fn refusal(path: Str, value: Str) -> Text { refusal_of(with_field(example, path, value)) }

test "the example is read" {
  scenario = parse(example)
  expect scenario.market_makers[0].group.value.count == 12
  expect scenario.market_makers[0].behavior.value.spread_percent == 0.2
  expect scenario.rules[4].rule.value.window_ticks == 30
}

test "a misspelled or missing field is refused, with its place" {
  expect refusal_of(replace_once(example, "window_ticks", "windw_ticks"))
    == `"rules[4]": line 35: windw_ticks isn't allowed here. Did you mean window_ticks?`
  expect refusal_of(replace_once(example, `"ticks": 600,`, "")) == `"ticks": is needed`
}

test "a number outside its range is refused" {
  expect refusal("rules[2].band_percent", "0") == `"rules[2].band_percent": must be above 0`
  expect refusal("rules[1].pause_ticks", "0") == `"rules[1].pause_ticks": must be at least 1`
  expect refusal("trend_followers[0].cash", "0.5")
    == `"trend_followers[0].cash": must be a whole number`
  expect refusal("market_makers[0].count", "-1")
    == `"market_makers[0].count": must be at least 0, and not too large`
  expect refusal("seller.reach_percent", "100")
    == `"seller.reach_percent": must be at least 0 and less than 100`
}

test "a chance is from 0% to 100%, with two decimal places" {
  field = "market_makers[0].active_percent"
  expect refusal(field, each("0", "0.01", "100")) == "accepted"
  expect refusal(field, each("-0.01", "0.001", "100.01"))
    .starts_with(`"market_makers[0].active_percent": `)
}

test "the chance in a pause takes the same values, in any population" {
  population = each("market_makers", "trend_followers", "value_buyers")
  field = "{population}[0].paused_active_percent"
  for good in ["0", "0.01", "100", `"5"`] { expect refusal(field, good) == "accepted" }

  for bad in ["-0.01", "0.001", "100.01", "null", "true", `"often"`] {
    expect refusal(field, bad).starts_with("\"{field}\": ")
  }
}

test "the seller has no chance in a pause to set" {
  expect refusal_of(replace_once(example, `"catches_up": true`, `"paused_active_percent": 50`))
    == `"seller": line 28: the name at column 5 isn't allowed here`
}

test "the volatility has four decimal places, and is below 100%" {
  expect refusal("fair_value.volatility_percent", each("0", "0.0001", "99.9999")) == "accepted"
  expect refusal("fair_value.volatility_percent", each("-0.0001", "0.00001", "100"))
    .starts_with(`"fair_value.volatility_percent": `)
}

test "news can't take all of the fair value" {
  expect refusal("fair_value.news", `[{"tick": 599, "change_percent": -99.99}]`) == "accepted"
  expect refusal("fair_value.news", `[{"tick": 599, "change_percent": -100}]`)
    == `"fair_value.news[0].change_percent": must be above -100`
}

const required_fields = `
  {
    "ticks": 1, "opening_price": 1, "fair_value": {"volatility_percent": 0}, "rules": [],
    "seller": {"shares": 1, "start_tick": 0, "shares_per_tick": 1, "reach_percent": 0}
  }
  `

test "the fields that are left out have their defaults" {
  bare = parse(required_fields)
  expect bare.seed == 1 and bare.runs == 100 and not bare.seller.catches_up
  expect bare.depth_within_percent == 2 and bare.repeat_within_ticks == 20
  expect bare.fair_value.news.is_empty() and bare.market_makers.is_empty()
}

test "nothing may be scheduled after the close" {
  expect refusal("seller.start_tick", "599") == "accepted"
  expect refusal("seller.start_tick", "600") == "the seller's start_tick must be below ticks"
  expect refusal("fair_value.news", `[{"tick": 600, "change_percent": -5}]`)
    == "the tick of any news must be below ticks"
}

test "each rule has a name of its own" {
  expect refusal("rules[4].name", `"wide, long"`) == `two rules are named "wide, long"`
  expect refusal("rules[4].name", `"none"`) == `the name "none" is kept for the market with no rule`
}

test "totals that would overflow are refused" {
  expect refusal("market_makers[0].count", "1000000000000")
    == "the total of cash doesn't fit in 64 bits"

  penniless = with_field(example, "market_makers[0].cash", "0")
  expect refusal_of(with_field(penniless, "market_makers[0].count", "10000000000000000"))
    == "the total of shares doesn't fit in 64 bits"
}

test "a damaged file is read or refused, without a panic" (position: u16, new_byte: u8?) {
  var damaged = copy example.bytes
  at = Int(position) % damaged.size
  if new_byte is some(byte) { damaged[at] = byte } else { damaged.truncate(at) }
  _ = parse(damaged.utf8_lossy()) catch e { expect not e.message.is_empty() }
}
