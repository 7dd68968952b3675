// These tests run the real main on a simulated machine.
import json
import server/scenarios { CommandResult, run_command, start_command }
import ./fixtures { named_rule }
import ./helpers { with_field }
import ./scenario { FairValue, News }

pub fn with_tool(scene: fn()) {
  scenarios.run(main, autostart: false, files: [("tiny.json", fixtures.tiny_json)], scene)
}

// Runs a command with this scenario on its standard input.
pub fn expect_output(chosen: Scenario, command: Str, stdout: Str) {
  with_tool(() => {
    expect run_command(command, input: json.encode(chosen)) == CommandResult { stdout }
  })
}

const tiny_report = """
  Averages of 2 runs of 5 ticks, from seed 1.
  The sale of 10 shares begins at tick 1.
  The opening price is only 100, so rounding may distort the figures.

  rule   price error    fall  fall ticks  bid depth  thinnest  ask depth
  none        10.00%  10.00%           0          0         0          9
  tight        5.00%  10.00%           2          5         0         10
  wide        10.00%  10.00%           0          0         0          9

  rule   band / pause  pauses  repeats  ticks paused  unsold
  none   -               0.00     0.00             0   0.00%
  tight  5% / 2          1.00     0.00             2   0.00%
  wide   10% / 2         0.00     0.00             0   0.00%

  Price from open to close, ▁ 90 to █ 100. Paused: = mostly, - at times.
  fair value  █████
  none        █▁▁▁▁
  tight       ███▁▁
               ==
  wide        █▁▁▁▁

  Against the same runs with no rule:
  tight  postpones: the fall still comes, only later
  wide   never pauses: no price left its band

  """

test "compare reports on a file, or on standard input" with scenarios {
  with_tool(() => {
    expect run_command("compare tiny.json") == CommandResult { stdout: tiny_report }
    expect run_command("compare -", input: fixtures.tiny_json)
      == CommandResult { stdout: tiny_report }
    expect run_command("compare tiny.json --runs 1 --seed 7").stdout
      .starts_with("Averages of 1 run of 5 ticks, from seed 7.")
  })
}

const tiny_ranking = """
  Averages of 2 runs of 5 ticks, from seed 1.
  The sale of 10 shares begins at tick 1.
  The opening price is only 100, so rounding may distort the figures.

  rule   band / pause    fall  bad fall  price error  ticks paused  needless  verdict       standing
  none   -             10.00%    10.00%       10.00%          0.00      0.00  -             -
  tight  5% / 2        10.00%    10.00%        5.00%          2.00      0.00  postpones     -
  wide   10% / 2       10.00%    10.00%       10.00%          0.00      0.00  never pauses  -

  No rule calms the market within the limits.

  """

test "rank lists equal falls as the scenario does, and succeeds with nothing to pick"
    with scenarios {
  with_tool(() => {
    expect run_command("rank tiny.json") == CommandResult { stdout: tiny_ranking }
  })
}

test "rank picks a rule only if it's within the limits" with scenarios {
  input = json.encode(fixtures.crash())
  with_tool(() => {
    expect run_command("rank - --max-paused 23 --max-needless 0", input).stdout
      .contains("calms    pick\n\nPick: today (2% / 10).\n")
    expect run_command("rank - --max-paused 22", input).stdout
      .ends_with("calms    over limit\n\nNo rule calms the market within the limits.\n")
    expect run_command("rank - --bands 1 --pauses 10 --max-needless 4", input).stdout
      .contains("4.86  calms    over limit\n")
  })
}

const twins_ranking = """
  Averages of 7 runs of 90 ticks, from seed 1.
  The sale of 2,000 shares begins at tick 12.

  rule   band / pause   fall  bad fall  price error  ticks paused  needless  verdict  standing
  none   -             9.00%    16.17%        0.90%          0.00      0.00  -        -
  today  2% / 10       4.10%     6.06%        0.97%         21.43      0.00  calms    pick
  again  2% / 10       4.10%     6.06%        0.97%         21.43      0.00  calms    option
  wide   5% / 3        6.34%    10.03%        0.88%          3.86      0.00  calms    option

  Pick: today (2% / 10).
  On runs 8 to 14 it fails: calms, fall 3.70%, ticks paused 22.86, needless 0.00.

  """

test "rank picks the first of two rules that are alike, and says if it then passes a limit"
    with scenarios {
  var twins = fixtures.crash()
  twins.runs = 7
  twins.rules = [named_rule("wide", 5, 3), named_rule("today", 2, 10), named_rule("again", 2, 10)]
  expect_output(twins, "rank - --max-paused 22", twins_ranking)
}

const grid_ranking = """
  Averages of 21 runs of 90 ticks, from seed 1.
  The sale of 2,000 shares begins at tick 12.

  rule   band / pause   fall  bad fall  price error  ticks paused  needless  verdict  standing
  none   -             9.94%    16.17%        1.03%          0.00      0.00  -        -
  grid   1% / 20       3.35%     3.82%        1.22%         48.52      7.38  mixed    -
  grid   1% / 10       3.77%     4.89%        0.99%         30.43      4.86  calms    option
  grid   2% / 20       3.88%     5.87%        1.34%         37.14      0.00  mixed    -
  grid   5% / 20       4.30%     5.08%        1.32%         17.14      0.00  mixed    -
  today  2% / 10       4.38%     6.06%        1.04%         22.86      0.00  calms    option
  grid   5% / 10       4.66%     5.57%        1.00%         10.00      0.00  calms    pick
  grid   1% / 3        5.21%     8.52%        0.92%         15.43      1.29  calms    beaten
  grid   2% / 3        6.01%    10.49%        0.93%         11.14      0.00  calms    beaten
  grid   5% / 3        7.19%    10.42%        1.01%          5.29      0.00  calms    option

  Pick: grid (5% / 10).
  On runs 22 to 42 it fails: mixed, fall 4.80%, ticks paused 8.57, needless 0.00.

  """

test "rank tries a grid, without the rule that the scenario has already" with scenarios {
  expect_output(fixtures.crash(), "rank - --bands 1,2,5 --pauses 3,10,20", grid_ranking)
}

const limited_ranking = """
  Averages of 21 runs of 90 ticks, from seed 1.
  The sale of 2,000 shares begins at tick 12.

  rule   band / pause   fall  bad fall  price error  ticks paused  needless  verdict  standing
  none   -             9.94%    16.17%        1.03%          0.00      0.00  -        -
  grid   1% / 10       3.77%     4.89%        0.99%         30.43      4.86  calms    over limit
  today  2% / 10       4.38%     6.06%        1.04%         22.86      0.00  calms    over limit
  grid   5% / 10       4.66%     5.57%        1.00%         10.00      0.00  calms    pick
  grid   1% / 3        5.21%     8.52%        0.92%         15.43      1.29  calms    over limit
  grid   5% / 3        7.19%    10.42%        1.01%          5.29      0.00  calms    option

  Pick: grid (5% / 10).
  On runs 22 to 42 it fails: mixed, fall 4.80%, ticks paused 8.57, needless 0.00.

  """

test "a rule that's over a limit neither beats another nor sets the best fall" with scenarios {
  expect_output(
    fixtures.crash(),
    "rank - --bands 1,5 --pauses 3,10 --max-paused 10 --max-needless 0",
    limited_ranking,
  )
}

const moving_ranking = """
  Averages of 9 runs of 90 ticks, from seed 1.
  The sale of 2,000 shares begins at tick 12.

  rule    band / pause       fall  bad fall  price error  ticks paused  needless  verdict       standing
  none    -                 9.78%    15.72%        1.41%          0.00      0.00  -             -
  moving  1% over 8 / 10    3.86%     5.71%        1.63%         34.44      5.56  mixed         -
  today   2.5% / 10         4.56%     6.21%        1.58%         30.00      1.78  mixed         -
  grid    2.5% over 8 / 10  4.76%     8.36%        1.50%         17.78      0.00  calms         pick
  grid    60% over 8 / 10   9.78%    15.72%        1.41%          0.00      0.00  never pauses  -

  Pick: grid (2.5% over 8 / 10).
  On runs 10 to 18 it holds: calms, fall 4.74%, ticks paused 17.78, needless 0.00.

  """

test "a window makes the grid's bands moving, and the quiet day has no good news" with scenarios {
  var rising = fixtures.crash()
  rising.runs = 9
  rising.fair_value = FairValue {
    volatility_percent: 0.2,
    news: [News { tick: 60, change_percent: 4 }],
  }

  rising.rules = [named_rule("today", 2.5, 10), named_rule("moving", 1, 10, window_ticks: 8)]
  expect_output(
    rising,
    "rank - --bands 2.5,1,2.5,60 --pauses 10 --window 8 --max-needless 3",
    moving_ranking,
  )
}

const bad_news_ranking = """
  Averages of 7 runs of 90 ticks, from seed 1.
  The sale of 400 shares begins at tick 12.
  Figures count from the bad news at tick 5.

  rule   band / pause    fall  bad fall  price error  ticks paused  needless  verdict    standing
  none   -             16.44%    17.54%        1.29%          0.00      0.00  -          -
  grid   1% / 10       15.74%    16.86%        2.67%         25.71      7.00  postpones  -
  today  2% / 10       16.01%    17.56%        2.61%         17.14      0.00  postpones  -
  grid   5% / 10       16.20%    17.72%        2.73%         10.00      0.00  postpones  -

  No rule calms the market within the limits.

  """

test "after bad news, no rule calms the market" with scenarios {
  var falling = fixtures.crash()
  falling.runs = 7
  falling.fair_value.news = [News { tick: 5, change_percent: -15 }]
  falling.seller.shares = 400
  expect_output(falling, "rank - --bands 1,5 --pauses 10", bad_news_ranking)
}

const lucky_ranking = """
  Averages of 5 runs of 90 ticks, from seed 8.
  The sale of 2,000 shares begins at tick 12.

  rule   band / pause   fall  bad fall  price error  ticks paused  needless  verdict          standing
  none   -             7.82%    16.96%        0.79%          0.00      0.00  -                -
  today  2% / 10       4.10%     5.96%        0.98%         22.00      0.00  postpones        -
  grid   2% / 3        5.11%    11.20%        0.86%         10.20      0.00  calms            pick
  grid   5% / 3        5.61%     9.49%        0.84%          3.00      0.00  no clear effect  -

  Pick: grid (2% / 3).
  On runs 6 to 10 it fails: no clear effect, fall 4.23%, ticks paused 9.60, needless 0.00.

  """

test "a lucky pick fails on the next runs" with scenarios {
  expect_output(fixtures.crash(), "rank - --bands 2,5 --pauses 3 --seed 8 --runs 5", lucky_ranking)
}

test "rank names an option that's bad or missing, before it reads the scenario" with scenarios {
  (options, named) = each(
    ("--bands 2,5", "needs --pauses"),
    ("--pauses 10", "needs --bands"),
    ("--window 8", "needs --bands and --pauses"),
    ("--window 8 --bands 2", "needs --pauses"),
    ("--window 8 --pauses 10", "needs --bands"),
    ("--bands 2,0 --pauses 10", "--bands"),
    ("--bands '' --pauses 10", "--bands"),
    ("--bands 2 --pauses 10,", "--pauses"),
    ("--bands 2 --pauses 10 --window 0", "--window"),
    ("--max-paused -1", "--max-paused"),
    ("--max-needless 0.5", "--max-needless"),
    ("--runs 0", "--runs"),
  )
  with_tool(() => {
    refused =
      run_command("rank - {options}", input: each(json.encode(fixtures.crash()), "not JSON"))
    expect refused.exit_code == 2 and refused.stdout == "" and refused.stderr.contains(named)
  })
}

const tight_timeline = """
  tick,fair_value,price,low,state,bid_depth,ask_depth,unsold
  0,100.00,100,100,open,10,0,10
  1,100.00,100,100,pausing,10,10,10
  2,100.00,100,100,paused,10,10,10
  3,100.00,90,90,open,0,10,0
  4,100.00,90,90,open,0,10,0

  """

test "replay prints one run, under a rule or under none" with scenarios {
  with_tool(() => {
    expect run_command("replay tiny.json --rule tight") == CommandResult { stdout: tight_timeline }
    expect run_command("replay tiny.json").stdout.lines()[3] == "2,100.00,90,90,open,0,10,0"
  })
}

test "replay plays the seed and the run that it's asked for" with scenarios {
  busy = fixtures.busy()
  (options, seed, run) = each(("", 1, 1), (" --run 3", 1, 3), (" --seed 7 --run 2", 7, 2))
  samples = session.play(Scenario { ..busy, seed }, busy.rule_named("long"), run)
  with_tool(() => {
    expect run_command("replay - --rule long{options}", input: json.encode(busy))
      == CommandResult { stdout: timeline.render(samples) }
  })
}

test "example prints a scenario" with scenarios {
  with_tool(() => {
    expect run_command("example") == CommandResult { stdout: scenario.example }
  })
}

pub fn failure(exit_code: u8, message: Str) -> CommandResult {
  CommandResult { exit_code, stderr: "pausebench: {message}\n" }
}

test "each failure has its message and its exit code" with scenarios {
  worthless =
    with_field(fixtures.tiny_json, "fair_value.news", `[{"tick": 3, "change_percent": -99.9}]`)
  with_tool(() => {
    expect run_command("compare x") == failure(2, `"x": no such file or folder`)
    expect run_command("compare -", input: `{}`) == failure(1, `bad scenario: "ticks": is needed`)
    expect run_command("compare -", input: worthless)
      == failure(1, "the fair value left the range of prices at tick 3")
    expect run_command("compare tiny.json --runs 0").exit_code == 2
    expect run_command("rank x") == run_command("compare x")
    expect run_command("rank -", input: `{}`) == run_command("compare -", input: `{}`)
    expect run_command("rank -", input: worthless) == run_command("compare -", input: worthless)
    expect run_command("replay tiny.json --rule x") == failure(2, `no rule is named "x"`)
    expect run_command("--help").stdout.contains("usage")
  })
}

test "a reader that goes away ends the tool with 141" with scenarios {
  with_tool(() => {
    process = start_command("example")
    process.close_output()
    expect process.wait_for_exit(1m) == 141
  })
}
