import ./fixtures { named_rule }

test "the grid follows the listed rules, band by band, and leaves out only its own repeats" {
  listed: List<NamedRule> = [
    named_rule("a", 1, 5),
    named_rule("b", 1, 5),
    named_rule("moving", 2.5, 5, 8),
  ]
  bands = Bands { percents: [2.5, 1, 2.5] }
  pauses = Pauses { ticks: [40, 5, 40] }
  expect candidates(listed, bands, pauses, none)
    == listed + [named_rule("grid", 2.5, 40), named_rule("grid", 2.5, 5), named_rule("grid", 1, 40)]
  expect candidates(listed, bands, pauses, 8)
    == listed
      + [named_rule("grid", 2.5, 40, 8), named_rule("grid", 1, 40, 8), named_rule("grid", 1, 5, 8)]
}

test "bands and pauses take what a scenario allows" {
  expect Bands.read("0.01,2.50,1e3") == Bands { percents: [0.01, 2.5, 1000] }
  expect Pauses.read("1,9223372036854775807") == Pauses { ticks: [1, Int.max_value()] }
  expect Bands.read("1.001") is none and Pauses.read("1.5") is none
}

test "one bad or empty item spoils a list" {
  text = each("", ",", "1,", ",1", "1,,2", "1,0", "-1", "1,x", "1, 2", "2%", "99999999999999999999")
  expect Bands.read(text) is none and Pauses.read(text) is none
}

test "a list reads back as it's printed" (bands: Bands, pauses: Pauses) {
  if not bands.percents.is_empty() { expect Bands.read("{bands}") == bands }
  if not pauses.ticks.is_empty() { expect Pauses.read("{pauses}") == pauses }
}
