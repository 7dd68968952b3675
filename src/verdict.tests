import ./measures { Pauses }

const crash = Measures {
  price_error: 0.02,
  fall: 0.2,
  fall_ticks: 50,
  bid_depth: 100.0,
  ask_depth: 100.0,
  thinnest_bids: 0,
  pauses: Pauses {},
  unsold: 0.0,
  closed_paused: false,
}

const paused = Measures { ..crash, pauses: Pauses { count: 1, ticks: 10 } }

fn verdict_of(runs: [Measures]) -> Verdict { judge(List.filled(runs.size, crash), runs) }
fn verdict_if_always(run: Measures) -> Verdict { verdict_of([run, run]) }

test "each verdict" {
  expect verdict_if_always(crash) == :never_pauses
  expect verdict_of([paused]) == :too_few_runs
  expect verdict_if_always(paused) == :unclear
  expect verdict_if_always(Measures { ..paused, fall: 0.3 }) == :deepens
  expect verdict_if_always(Measures { ..paused, fall: 0.1, fall_ticks: 200 }) == :calms
  expect verdict_if_always(Measures { ..paused, fall_ticks: 200 }) == :postpones
  expect verdict_if_always(Measures { ..paused, fall: 0.1, price_error: 0.05 }) == :misprices
}

test "a rule that stops the fall by staying shut has only postponed it" {
  expect verdict_if_always(Measures { ..paused, fall: 0.0, unsold: 0.5 }) == :holds_back
  expect verdict_if_always(Measures { ..paused, fall: 0.0, closed_paused: true }) == :holds_back
}

test "a small change doesn't count, however steady" {
  expect verdict_if_always(Measures { ..paused, fall: 0.185, fall_ticks: 54 }) == :unclear
}

test "a large change counts only once there are runs enough to rule out chance" {
  runs = [0.05, 0.22].map(fall => Measures { ..paused, fall })
  expect verdict_of(runs + runs) == :unclear
  expect verdict_of(List.filled_by(20, run => runs[run % 2])) == :calms
}
