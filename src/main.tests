// The command line: its commands, options, failures and exit codes. These tests run the real main
// on a simulated machine, and so do those in other files that use the helpers here.
import json
import server/scenarios { CommandResult, run_command, start_command }
import ./fixtures { named_rule }
import ./helpers { with_field }
import ./scenario { News }

pub fn with_tool(scene: fn()) {
  scenarios.run(main, autostart: false, files: [("tiny.json", fixtures.tiny_json)], scene)
}

// Runs a command with this scenario on its standard input.
pub fn expect_output(chosen: Scenario, command: Str, stdout: Str) {
  with_tool(() => {
    expect run_command(command, input: json.encode(chosen)) == CommandResult { stdout }
  })
}

pub fn failure(exit_code: u8, message: Str) -> CommandResult {
  CommandResult { exit_code, stderr: "pausebench: {message}\n" }
}

const tiny_report = """
  Averages of 2 runs of 5 ticks, from seed 1.
  The sale of 10 shares begins at tick 1.
  The opening price is only 100, so rounding may distort the figures.

  rule   price error    fall  fall ticks  bid depth  thinnest  ask depth
  none        10.00%  10.00%           0          0         0          9
  tight        5.00%  10.00%           2          5         0         10
  wide        10.00%  10.00%           0          0         0          9

  rule   band / pause  pauses  repeats  ticks paused  unsold
  none   -               0.00     0.00             0   0.00%
  tight  5% / 2          1.00     0.00             2   0.00%
  wide   10% / 2         0.00     0.00             0   0.00%

  Price from open to close, ▁ 90 to █ 100. Paused: = mostly, - at times.
  fair value  █████
  none        █▁▁▁▁
  tight       ███▁▁
               ==
  wide        █▁▁▁▁

  Against the same runs with no rule:
  tight  postpones: the fall still comes, only later
  wide   never pauses: no price left its band

  """

test "compare reports on a file, or on standard input" with scenarios {
  with_tool(() => {
    expect run_command("compare tiny.json") == CommandResult { stdout: tiny_report }
    expect run_command("compare -", input: fixtures.tiny_json)
      == CommandResult { stdout: tiny_report }
    expect run_command("compare tiny.json --runs 1 --seed 7").stdout
      .starts_with("Averages of 1 run of 5 ticks, from seed 7.")
  })
}

test "rank names an option that's bad or missing, before it reads the scenario" with scenarios {
  (options, named) = each(
    ("--bands 2,5", "needs --pauses"),
    ("--pauses 10", "needs --bands"),
    ("--window 8", "needs --bands and --pauses"),
    ("--window 8 --bands 2", "needs --pauses"),
    ("--window 8 --pauses 10", "needs --bands"),
    ("--bands 2,0 --pauses 10", "--bands"),
    ("--bands '' --pauses 10", "--bands"),
    ("--bands 2 --pauses 10,", "--pauses"),
    ("--bands 2 --pauses 10 --window 0", "--window"),
    ("--max-paused -1", "--max-paused"),
    ("--max-needless 0.5", "--max-needless"),
    ("--runs 0", "--runs"),
  )
  with_tool(() => {
    refused =
      run_command("rank - {options}", input: each(json.encode(fixtures.crash()), "not JSON"))
    expect refused.exit_code == 2 and refused.stdout == "" and refused.stderr.contains(named)
  })
}

const tight_timeline = """
  tick,fair_value,price,low,state,bid_depth,ask_depth,unsold
  0,100.00,100,100,open,10,0,10
  1,100.00,100,100,pausing,10,10,10
  2,100.00,100,100,paused,10,10,10
  3,100.00,90,90,open,0,10,0
  4,100.00,90,90,open,0,10,0

  """

test "replay prints one run, under a rule or under none" with scenarios {
  with_tool(() => {
    expect run_command("replay tiny.json --rule tight") == CommandResult { stdout: tight_timeline }
    expect run_command("replay tiny.json").stdout.lines()[3] == "2,100.00,90,90,open,0,10,0"
  })
}

test "replay plays the seed and the run that it's asked for" with scenarios {
  busy = fixtures.busy()
  (options, seed, run) = each(("", 1, 1), (" --run 3", 1, 3), (" --seed 7 --run 2", 7, 2))
  samples = session.play(Scenario { ..busy, seed }, busy.rule_named("long"), run)
  with_tool(() => {
    expect run_command("replay - --rule long{options}", input: json.encode(busy))
      == CommandResult { stdout: timeline.render(samples) }
  })
}

const moving_timeline = """
  tick,fair_value,price,low,state,bid_depth,ask_depth,unsold
  0,10005.49,10000,10000,open,120,190,2000
  1,9992.90,10000,10000,open,120,190,2000
  2,10003.52,10000,10000,open,120,190,2000
  3,9994.24,10000,10000,open,120,190,2000
  4,9997.67,10000,10000,open,260,330,2000
  5,10010.40,10000,10000,open,260,470,2000
  6,10026.89,10000,10000,open,260,470,2000
  7,10032.97,10000,10000,open,260,540,2000
  8,10045.29,10016,10000,open,330,400,2000
  9,10047.54,10016,10016,open,330,400,2000
  10,10054.29,10016,10016,open,470,480,2000
  11,10047.46,10016,10016,open,540,620,2000
  12,10055.85,9931,9931,open,630,480,1800
  13,10062.10,9948,9901,open,500,480,1600
  14,10065.22,9860,9860,pausing,640,350,1450
  15,10050.20,9860,9860,paused,920,550,1450
  16,10049.95,9860,9860,paused,1240,810,1450
  17,10046.67,9860,9860,paused,1310,1020,1450
  18,10051.48,9822,9822,open,600,260,600
  19,10052.01,9780,9780,open,400,120,400
  20,10039.05,9887,9779,open,380,510,200
  21,10049.25,9737,9737,open,180,90,0
  22,10056.26,9890,9737,open,350,530,0
  23,10053.69,9936,9890,pausing,310,700,0
  24,10045.66,9936,9936,paused,680,880,0
  25,10052.05,9936,9936,paused,950,880,0
  26,10031.02,9936,9936,paused,1060,810,0
  27,10040.51,10014,9936,open,470,920,0
  28,10026.50,10014,10014,open,470,920,0
  29,10018.52,10014,10014,open,470,920,0
  30,10020.26,10014,10014,open,510,1000,0
  31,10019.90,9995,9995,open,540,750,0
  32,10036.47,9995,9995,open,520,750,0
  33,10033.32,9995,9995,open,560,750,0
  34,10050.17,9995,9995,open,700,750,0
  35,10042.99,10007,9995,open,590,710,0

  """

test "replay prints a chosen seed and run of a market with every kind of trader" with scenarios {
  rules = [named_rule("moving", 1.5, 4, window_ticks: 6)]
  var chosen = Scenario { ..fixtures.crash(), ticks: 36, rules }
  chosen.market_makers[0].group.value.paused_active_percent = 20
  chosen.value_buyers[0].group.value.paused_active_percent = 35
  expect_output(chosen, "replay - --rule moving --seed 7 --run 3", moving_timeline)
}

test "example prints a scenario" with scenarios {
  with_tool(() => {
    expect run_command("example") == CommandResult { stdout: scenario.example }
  })
}

test "each failure has its message and its exit code" with scenarios {
  worthless =
    with_field(fixtures.tiny_json, "fair_value.news", `[{"tick": 3, "change_percent": -99.9}]`)
  with_tool(() => {
    expect run_command("compare x") == failure(2, `"x": no such file or folder`)
    expect run_command("compare -", input: `{}`) == failure(1, `bad scenario: "ticks": is needed`)
    expect run_command("compare -", input: worthless)
      == failure(1, "the fair value left the range of prices at tick 3")
    expect run_command("compare tiny.json --runs 0").exit_code == 2
    expect run_command("rank x") == run_command("compare x")
    expect run_command("rank -", input: `{}`) == run_command("compare -", input: `{}`)
    expect run_command("rank -", input: worthless) == run_command("compare -", input: worthless)
    expect run_command("replay tiny.json --rule x") == failure(2, `no rule is named "x"`)
    expect run_command("--help").stdout.contains("usage")
  })
}

test "replay refuses a rule that the scenario doesn't have" with scenarios {
  with_tool(() => {
    expect run_command("replay - --rule tomorrow", input: json.encode(fixtures.crash()))
      == failure(2, `no rule is named "tomorrow"`)
  })
}

test "a failure names the tick at which the fair value at last left its range" with scenarios {
  var doomed = fixtures.crash()
  doomed.fair_value.news = [
    News { tick: 30, change_percent: -99.99 },
    News { tick: 40, change_percent: -90 },
  ]
  with_tool(() => {
    expect run_command("compare -", input: json.encode(doomed))
      == failure(1, "the fair value left the range of prices at tick 40")
  })
}

test "a reader that goes away ends the tool with 141" with scenarios {
  with_tool(() => {
    process = start_command("example")
    process.close_output()
    expect process.wait_for_exit(1m) == 141
  })
}
