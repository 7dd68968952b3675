fn column_at(price: F64, paused: F64 = 0.0) -> Column {
  Column { fair_value: 100.0, price, paused }
}

test "a long session is averaged into sixty columns" {
  samples = List.filled_by(121, tick => Sample {
    fair_value: 1.0,
    price: tick + 1,
    low: 1,
    state: if tick == 0 { :pausing } else { :open },
    bid_depth: 0,
    ask_depth: 0,
    unsold: 0,
  })

  columns = columns_of(samples)
  expect columns.size == 60 and columns[0].price == 1.5 and columns[59].price == 120.0
  expect columns[0].paused == 0.5
}

test "runs are averaged column by column" {
  runs: List<List<Column>> = [
    [column_at(90.0), column_at(50.0, 1.0)],
    [column_at(100.0), column_at(60.0)],
  ]
  expect average(runs) == [column_at(95.0), column_at(55.0, 0.5)]
}

test "bars share a scale, and pauses are marked below them" {
  line = Line { name: "a", columns: [column_at(100.0), column_at(55.0, 0.2), column_at(20.0, 1.0)] }
  expect draw([line]).lines()[1..] == ["fair value  ███", "a           █▄▁", "             -="]
}

test "a pause is marked from over a tenth of the time, and doubly from over half" {
  expect [0.1, 0.11, 0.5, 0.51].map(paused => pause_mark(paused)).join("") == " --="
}

test "the scale is rounded outward" { expect Scale([10.6, 20.4]).legend() == "▁ 10 to █ 21" }

test "a price that never moves is drawn flat" {
  expect draw([Line { name: "a", columns: [column_at(100.0)] }]).ends_with("a           █\n")
}
