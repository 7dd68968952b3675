// Why the example is refused, once a piece of it has been replaced.
fn refusal(piece: Str, replacement: Str) -> Text {
  _ = parse(example.replace(piece, replacement)) catch e { return e.message }
  "accepted"
}

test "the example is read" {
  scenario = parse(example)
  expect scenario.market_makers[0].group.value.count == 12
  expect scenario.market_makers[0].behavior.value.spread_percent == 0.2
  expect scenario.rules[4].rule.value.window_ticks == 30
}

test "a misspelled or missing field is refused, with its place" {
  expect refusal("window_ticks", "windw_ticks")
    == `"rules[4]": line 35: windw_ticks isn't allowed here. Did you mean window_ticks?`
  expect refusal(`"ticks": 600,`, "") == `"ticks": is needed`
}

test "a number outside its range is refused" {
  expect refusal(`"band_percent": 7`, `"band_percent": 0`)
    == `"rules[2].band_percent": must be above 0`
  expect refusal(`"pause_ticks": 40`, `"pause_ticks": 0`)
    == `"rules[1].pause_ticks": must be at least 1`
  expect refusal(`"cash": 5000000`, `"cash": 0.5`)
    == `"trend_followers[0].cash": must be a whole number`
  expect refusal(`"count": 12,`, `"count": -1,`)
    == `"market_makers[0].count": must be at least 0, and not too large`
  expect refusal(`"reach_percent": 1`, `"reach_percent": 100`)
    == `"seller.reach_percent": must be at least 0 and less than 100`
}

test "nothing may be scheduled after the close" {
  expect refusal(`"start_tick": 150`, `"start_tick": 599`) == "accepted"
  expect refusal(`"start_tick": 150`, `"start_tick": 600`)
    == "the seller's start_tick must be below ticks"
  expect refusal("[]", `[{"tick": 600, "change_percent": -5}]`)
    == "the tick of any news must be below ticks"
}

test "each rule has a name of its own" {
  expect refusal("moving", "wide, long") == `two rules are named "wide, long"`
  expect refusal("moving", "none") == `the name "none" is kept for the market with no rule`
}

test "totals that would overflow are refused" {
  expect refusal(`"count": 12,`, `"count": 1000000000000,`)
    == "the total of cash doesn't fit in 64 bits"
  expect refusal(`"count": 12, "cash": 20000000`, `"count": 10000000000000000, "cash": 0`)
    == "the total of shares doesn't fit in 64 bits"
}

test "a damaged file is read or refused, without a panic" (position: u16, new_byte: u8?) {
  var damaged = copy example.bytes
  at = Int(position) % damaged.size
  if new_byte is some(byte) { damaged[at] = byte } else { damaged.truncate(at) }
  _ = parse(damaged.utf8_lossy()) catch e { expect not e.message.is_empty() }
}
