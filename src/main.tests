// These tests run the real main on a simulated machine.
import server/scenarios { CommandResult, run_command, start_command }
import ./fixtures

fn with_tool(scene: fn()) {
  scenarios.run(main, autostart: false, files: [("tiny.json", fixtures.tiny)], scene)
}

const tiny_report = """
  Averages of 2 runs of 5 ticks, from seed 1.
  The sale of 10 shares begins at tick 1.

  rule   price error    fall  fall ticks  bid depth  thinnest  ask depth
  none        10.00%  10.00%           0          0         0          9
  tight        5.00%  10.00%           2          5         0         10
  wide        10.00%  10.00%           0          0         0          9

  rule   band / pause  pauses  repeats  ticks paused  unsold
  none   -               0.00     0.00             0   0.00%
  tight  5% / 2          1.00     0.00             2   0.00%
  wide   10% / 2         0.00     0.00             0   0.00%

  Price from open to close, ▁ 90 to █ 100. Paused: = mostly, - at times.
  fair value  █████
  none        █▁▁▁▁
  tight       ███▁▁
               ==
  wide        █▁▁▁▁

  Against the same runs with no rule:
  tight  postpones: the fall still comes, only later
  wide   never pauses: no price left its band

  """

test "compare reports on a file, or on standard input" with scenarios {
  with_tool(() => {
    expect run_command("compare tiny.json") == CommandResult { stdout: tiny_report }
    expect run_command("compare -", input: fixtures.tiny) == CommandResult { stdout: tiny_report }
    expect run_command("compare tiny.json --runs 1 --seed 7").stdout
      .starts_with("Averages of 1 run of 5 ticks, from seed 7.")
  })
}

const tiny_ranking = """
  Averages of 2 runs of 5 ticks, from seed 1.
  The sale of 10 shares begins at tick 1.

  rule   band / pause    fall  bad fall  price error  ticks paused  needless  verdict       standing
  none   -             10.00%    10.00%       10.00%          0.00      0.00  -             -
  tight  5% / 2        10.00%    10.00%        5.00%          2.00      0.00  postpones     -
  wide   10% / 2       10.00%    10.00%       10.00%          0.00      0.00  never pauses  -

  No rule calms the market within the limits.

  """

test "rank lists equal falls as the scenario does, and succeeds with nothing to pick"
    with scenarios {
  with_tool(() => {
    expect run_command("rank tiny.json") == CommandResult { stdout: tiny_ranking }
  })
}

test "rank picks a rule only if it's within the limits" with scenarios {
  with_tool(() => {
    expect run_command("rank - --max-paused 23 --max-needless 0", input: fixtures.crash).stdout
      .contains("calms    pick\n\nPick: today (2% / 10).\n")
    expect run_command("rank - --max-paused 22", input: fixtures.crash).stdout
      .ends_with("calms    over limit\n\nNo rule calms the market within the limits.\n")
  })
}

const twins_ranking = """
  Averages of 7 runs of 90 ticks, from seed 1.
  The sale of 2,000 shares begins at tick 12.

  rule   band / pause   fall  bad fall  price error  ticks paused  needless  verdict  standing
  none   -             9.00%    16.17%        0.90%          0.00      0.00  -        -
  today  2% / 10       4.10%     6.06%        0.97%         21.43      0.00  calms    pick
  again  2% / 10       4.10%     6.06%        0.97%         21.43      0.00  calms    option
  wide   5% / 3        6.34%    10.03%        0.88%          3.86      0.00  calms    option

  Pick: today (2% / 10).
  On runs 8 to 14 it fails: calms, fall 3.70%, ticks paused 22.86, needless 0.00.

  """

const three_rules = `
  {"name": "wide", "band_percent": 5, "pause_ticks": 3},
  {"name": "today", "band_percent": 2, "pause_ticks": 10},
  {"name": "again", "band_percent": 2, "pause_ticks": 10}
  `

test "rank picks the first of two rules that are alike, and says if it then passes a limit"
    with scenarios {
  twins = fixtures.crash
    .replace(`"runs": 21`, `"runs": 7`)
    .replace(`{"name": "today", "band_percent": 2, "pause_ticks": 10}`, three_rules)
  with_tool(() => {
    expect run_command("rank - --max-paused 22", input: twins)
      == CommandResult { stdout: twins_ranking }
  })
}

const tight_timeline = """
  tick,fair_value,price,low,state,bid_depth,ask_depth,unsold
  0,100.00,100,100,open,10,0,10
  1,100.00,100,100,pausing,10,10,10
  2,100.00,100,100,paused,10,10,10
  3,100.00,90,90,open,0,10,0
  4,100.00,90,90,open,0,10,0

  """

test "replay prints one run, under a rule or under none" with scenarios {
  with_tool(() => {
    expect run_command("replay tiny.json --rule tight") == CommandResult { stdout: tight_timeline }
    expect run_command("replay tiny.json").stdout.lines()[3] == "2,100.00,90,90,open,0,10,0"
  })
}

test "replay plays the seed and the run that it's asked for" with scenarios {
  busy = scenario.parse(fixtures.busy)
  (options, seed, run) = each(("", 1, 1), (" --run 3", 1, 3), (" --seed 7 --run 2", 7, 2))
  samples = session.play(Scenario { ..busy, seed }, busy.rule_named("long"), run)
  with_tool(() => {
    expect run_command("replay - --rule long{options}", input: fixtures.busy)
      == CommandResult { stdout: timeline.render(samples) }
  })
}

test "example prints a scenario" with scenarios {
  with_tool(() => {
    expect run_command("example") == CommandResult { stdout: scenario.example }
  })
}

fn failure(exit_code: u8, message: Str) -> CommandResult {
  CommandResult { exit_code, stderr: "pausebench: {message}\n" }
}

test "each failure has its message and its exit code" with scenarios {
  worthless = fixtures.tiny.replace(`: 0}`, `: 0, "news": [{"tick": 3, "change_percent": -99.9}]}`)
  with_tool(() => {
    expect run_command("compare x") == failure(2, `"x": no such file or folder`)
    expect run_command("compare -", input: `{}`) == failure(1, `bad scenario: "ticks": is needed`)
    expect run_command("compare -", input: worthless)
      == failure(1, "the fair value left the range of prices at tick 3")
    expect run_command("compare tiny.json --runs 0").exit_code == 2
    expect run_command("rank x") == run_command("compare x")
    expect run_command("rank -", input: `{}`) == run_command("compare -", input: `{}`)
    expect run_command("rank -", input: worthless) == run_command("compare -", input: worthless)
    expect run_command("replay tiny.json --rule x") == failure(2, `no rule is named "x"`)
    expect run_command("--help").stdout.contains("usage")
  })
}

test "a reader that goes away ends the tool with 141" with scenarios {
  with_tool(() => {
    process = start_command("example")
    process.close_output()
    expect process.wait_for_exit(1m) == 141
  })
}
