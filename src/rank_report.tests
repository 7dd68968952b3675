// What `rank` prints: its table, its pick and the pick's second trial.
import json
import server/scenarios { CommandResult, run_command }
import ./averages { mean }
import ./fixtures { named_rule }
import ./helpers { ranking_on, report_on }
import ./main { expect_output, with_tool }
import ./scenario { FairValue, News }

const tiny_ranking = """
  Averages of 2 runs of 5 ticks, from seed 1.
  The sale of 10 shares begins at tick 1.
  The opening price is only 100, so rounding may distort the figures.

  rule   band / pause    fall  bad fall  price error  ticks paused  needless  verdict       standing
  none   -             10.00%    10.00%       10.00%          0.00      0.00  -             -
  tight  5% / 2        10.00%    10.00%        5.00%          2.00      0.00  postpones     -
  wide   10% / 2       10.00%    10.00%       10.00%          0.00      0.00  never pauses  -

  No rule calms the market within the limits.

  """

test "rank lists equal falls as the scenario does, and succeeds with nothing to pick"
    with scenarios {
  with_tool(() => {
    expect run_command("rank tiny.json") == CommandResult { stdout: tiny_ranking }
  })
}

test "rank picks a rule only if it's within the limits" with scenarios {
  input = json.encode(fixtures.crash())
  with_tool(() => {
    expect run_command("rank - --max-paused 23 --max-needless 0", input).stdout
      .contains("calms    pick\n\nPick: today (2% / 10).\n")
    expect run_command("rank - --max-paused 22", input).stdout
      .ends_with("calms    over limit\n\nNo rule calms the market within the limits.\n")
    expect run_command("rank - --bands 1 --pauses 10 --max-needless 4", input).stdout
      .contains("4.86  calms    over limit\n")
  })
}

const twins_ranking = """
  Averages of 7 runs of 90 ticks, from seed 1.
  The sale of 2,000 shares begins at tick 12.

  rule   band / pause   fall  bad fall  price error  ticks paused  needless  verdict  standing
  none   -             9.00%    16.17%        0.90%          0.00      0.00  -        -
  today  2% / 10       4.10%     6.06%        0.97%         21.43      0.00  calms    pick
  again  2% / 10       4.10%     6.06%        0.97%         21.43      0.00  calms    option
  wide   5% / 3        6.34%    10.03%        0.88%          3.86      0.00  calms    option

  Pick: today (2% / 10).
  On runs 8 to 14 it fails: calms, fall 3.70%, ticks paused 22.86, needless 0.00.

  """

test "rank picks the first of two rules that are alike, and says if it then passes a limit"
    with scenarios {
  var twins = fixtures.crash()
  twins.runs = 7
  twins.rules = [named_rule("wide", 5, 3), named_rule("today", 2, 10), named_rule("again", 2, 10)]
  expect_output(twins, "rank - --max-paused 22", twins_ranking)
}

const grid_ranking = """
  Averages of 21 runs of 90 ticks, from seed 1.
  The sale of 2,000 shares begins at tick 12.

  rule   band / pause   fall  bad fall  price error  ticks paused  needless  verdict  standing
  none   -             9.94%    16.17%        1.03%          0.00      0.00  -        -
  grid   1% / 20       3.35%     3.82%        1.22%         48.52      7.38  mixed    -
  grid   1% / 10       3.77%     4.89%        0.99%         30.43      4.86  calms    option
  grid   2% / 20       3.88%     5.87%        1.34%         37.14      0.00  mixed    -
  grid   5% / 20       4.30%     5.08%        1.32%         17.14      0.00  mixed    -
  today  2% / 10       4.38%     6.06%        1.04%         22.86      0.00  calms    option
  grid   5% / 10       4.66%     5.57%        1.00%         10.00      0.00  calms    pick
  grid   1% / 3        5.21%     8.52%        0.92%         15.43      1.29  calms    beaten
  grid   2% / 3        6.01%    10.49%        0.93%         11.14      0.00  calms    beaten
  grid   5% / 3        7.19%    10.42%        1.01%          5.29      0.00  calms    option

  Pick: grid (5% / 10).
  On runs 22 to 42 it fails: mixed, fall 4.80%, ticks paused 8.57, needless 0.00.

  """

test "rank tries a grid, without the rule that the scenario has already" with scenarios {
  expect_output(fixtures.crash(), "rank - --bands 1,2,5 --pauses 3,10,20", grid_ranking)
}

const limited_ranking = """
  Averages of 21 runs of 90 ticks, from seed 1.
  The sale of 2,000 shares begins at tick 12.

  rule   band / pause   fall  bad fall  price error  ticks paused  needless  verdict  standing
  none   -             9.94%    16.17%        1.03%          0.00      0.00  -        -
  grid   1% / 10       3.77%     4.89%        0.99%         30.43      4.86  calms    over limit
  today  2% / 10       4.38%     6.06%        1.04%         22.86      0.00  calms    over limit
  grid   5% / 10       4.66%     5.57%        1.00%         10.00      0.00  calms    pick
  grid   1% / 3        5.21%     8.52%        0.92%         15.43      1.29  calms    over limit
  grid   5% / 3        7.19%    10.42%        1.01%          5.29      0.00  calms    option

  Pick: grid (5% / 10).
  On runs 22 to 42 it fails: mixed, fall 4.80%, ticks paused 8.57, needless 0.00.

  """

test "a rule that's over a limit neither beats another nor sets the best fall" with scenarios {
  expect_output(
    fixtures.crash(),
    "rank - --bands 1,5 --pauses 3,10 --max-paused 10 --max-needless 0",
    limited_ranking,
  )
}

const moving_ranking = """
  Averages of 9 runs of 90 ticks, from seed 1.
  The sale of 2,000 shares begins at tick 12.

  rule    band / pause       fall  bad fall  price error  ticks paused  needless  verdict       standing
  none    -                 9.78%    15.72%        1.41%          0.00      0.00  -             -
  moving  1% over 8 / 10    3.86%     5.71%        1.63%         34.44      5.56  mixed         -
  today   2.5% / 10         4.56%     6.21%        1.58%         30.00      1.78  mixed         -
  grid    2.5% over 8 / 10  4.76%     8.36%        1.50%         17.78      0.00  calms         pick
  grid    60% over 8 / 10   9.78%    15.72%        1.41%          0.00      0.00  never pauses  -

  Pick: grid (2.5% over 8 / 10).
  On runs 10 to 18 it holds: calms, fall 4.74%, ticks paused 17.78, needless 0.00.

  """

test "a window makes the grid's bands moving, and the quiet day has no good news" with scenarios {
  var rising = fixtures.crash()
  rising.runs = 9
  rising.fair_value = FairValue {
    volatility_percent: 0.2,
    news: [News { tick: 60, change_percent: 4 }],
  }

  rising.rules = [named_rule("today", 2.5, 10), named_rule("moving", 1, 10, window_ticks: 8)]
  expect_output(
    rising,
    "rank - --bands 2.5,1,2.5,60 --pauses 10 --window 8 --max-needless 3",
    moving_ranking,
  )
}

const bad_news_ranking = """
  Averages of 7 runs of 90 ticks, from seed 1.
  The sale of 400 shares begins at tick 12.
  Figures count from the bad news at tick 5.

  rule   band / pause    fall  bad fall  price error  ticks paused  needless  verdict    standing
  none   -             16.44%    17.54%        1.29%          0.00      0.00  -          -
  grid   1% / 10       15.74%    16.86%        2.67%         25.71      7.00  postpones  -
  today  2% / 10       16.01%    17.56%        2.61%         17.14      0.00  postpones  -
  grid   5% / 10       16.20%    17.72%        2.73%         10.00      0.00  postpones  -

  No rule calms the market within the limits.

  """

test "after bad news, no rule calms the market" with scenarios {
  var falling = fixtures.crash()
  falling.runs = 7
  falling.fair_value.news = [News { tick: 5, change_percent: -15 }]
  falling.seller.shares = 400
  expect_output(falling, "rank - --bands 1,5 --pauses 10", bad_news_ranking)
}

const lucky_ranking = """
  Averages of 5 runs of 90 ticks, from seed 8.
  The sale of 2,000 shares begins at tick 12.

  rule   band / pause   fall  bad fall  price error  ticks paused  needless  verdict          standing
  none   -             7.82%    16.96%        0.79%          0.00      0.00  -                -
  today  2% / 10       4.10%     5.96%        0.98%         22.00      0.00  postpones        -
  grid   2% / 3        5.11%    11.20%        0.86%         10.20      0.00  calms            pick
  grid   5% / 3        5.61%     9.49%        0.84%          3.00      0.00  no clear effect  -

  Pick: grid (2% / 3).
  On runs 6 to 10 it fails: no clear effect, fall 4.23%, ticks paused 9.60, needless 0.00.

  """

test "a lucky pick fails on the next runs" with scenarios {
  expect_output(fixtures.crash(), "rank - --bands 2,5 --pauses 3 --seed 8 --runs 5", lucky_ranking)
}

const line_break_ranking = """
  Averages of 7 runs of 90 ticks, from seed 1.
  The sale of 2,000 shares begins at tick 12.

  rule    band / pause   fall  bad fall  price error  ticks paused  needless  verdict  standing
  none    -             9.00%    16.17%        0.90%          0.00      0.00  -        -
  to\u{FFFD}day  2% / 10       4.10%     6.06%        0.97%         21.43      0.00  calms    pick

  Pick: to\u{FFFD}day (2% / 10).
  On runs 8 to 14 it holds: calms, fall 3.70%, ticks paused 22.86, needless 0.00.

  """

test "a line break in the pick's name doesn't start a line" with scenarios {
  chosen = Scenario { ..fixtures.crash(), runs: 7, rules: [named_rule("to\nday", 2, 10)] }
  expect_output(chosen, "rank -", line_break_ranking)
}

const single_run_ranking = """
  Averages of 1 run of 90 ticks, from seed 1.
  The sale of 2,000 shares begins at tick 12.

  rule   band / pause   fall  bad fall  price error  ticks paused  needless  verdict       standing
  none   -             4.42%     4.42%        0.50%          0.00      0.00  -             -
  today  2% / 10       3.36%     3.36%        0.94%         20.00      0.00  too few runs  -
  grid   5% / 3        4.42%     4.42%        0.50%          0.00      0.00  never pauses  -

  No rule calms the market within the limits.

  """

test "a single run is ranked, but gives no pick" with scenarios {
  expect_output(fixtures.crash(), "rank - --runs 1 --bands 5 --pauses 3", single_run_ranking)
}

// The cells of each line that's about the rule `name`.
fn rows_about(name: Str, text: Str) -> List<List<Text>> {
  text.lines().filter(line => line.starts_with("{name}  ")).map(line => {
    line.split_text("  ").filter(cell => not cell.is_empty()).map(cell => Text(cell.trim()))
  })
}

test "a rule's figures and verdict are compare's for it alone, whatever else is ranked" (
  seed: Int,
) {
  busy = Scenario { ..fixtures.busy(), seed }
  ranked = ranking_on(busy)
  for named in busy.rules {
    alone = Scenario { ..busy, rules: [named] }
    found = comparison.compare(alone)
    [prices, _, _, judged] = rows_about(named.name, report_on(alone)) else panic("four rows")
    row = rows_about(named.name, ranked)[0]
    expect row[2] == prices[2] and row[4] == prices[1]
    expect row[5] == mean(found.ruled[0].runs, run => F64(run.pauses.ticks)).to_fixed(2)
    expect judged[1].starts_with("{row[7]}: ")
  }
}
