// What `compare` prints when a rule pauses early, or there's little to compare.
import server/scenarios
import ./fixtures { named_rule }
import ./main { expect_output }
import ./scenario { News }

const early_pause_report = """
  Averages of 9 runs of 90 ticks, from seed 7.
  The sale of 1,000 shares begins at tick 20.

  rule   price error   fall  fall ticks  bid depth  thinnest  ask depth
  none         0.76%  4.95%           4        610        24        638
  brief        1.05%  3.60%           5        615        94        628
  long         2.40%  0.19%           0        852       202        623

  rule   band / pause  pauses  repeats  ticks paused  unsold
  none   -               0.00     0.00             0   0.00%
  brief  2% / 3          3.89     2.89            12   0.00%
  long   2% / 20         2.00     1.00            40   0.00%

  Price from open to close, ▁ 9,988 to █ 10,817. Paused: = mostly, - at times.
  fair value  ▁▁▁▁▁▁▁▁████████████████████████████████████████████████████
  none        ▁▁▁▁▁▁▁▁▁▁▂▃▄▅▅▄▂▃▅▇████████████████████████████████████████
  brief       ▁▁▁▁▁▁▁▁▁▁▁▂▃▄▃▃▂▁▂▄▅███████████████████████████████████████
                       ----========---     --
  long        ▁▁▁▁▁▁▁▁▁▁▁▂▂▂▂▂▂▂▂▂▂▂▂▃▃▄▄▅▅▅▅▅▅▅▅▅▆▆▇▇████████████████████
                       --============================--

  Against the same runs with no rule:
  brief  no clear effect: the fall is neither clearly smaller nor clearly later
  long   no clear effect: the fall is neither clearly smaller nor clearly later

  """

test "a rule that pauses before the sale shows its own fall, and isn't praised for starting lower"
    with scenarios {
  var rising = Scenario { ..fixtures.crash(), seed: 7, runs: 9 }
  rising.fair_value.news = [News { tick: 12, change_percent: 8 }]
  rising.seller.shares = 1000
  rising.seller.start_tick = 20
  rising.rules = [named_rule("brief", 2, 3), named_rule("long", 2, 20)]
  expect_output(rising, "compare -", early_pause_report)
}

const single_run_report = """
  Averages of 1 run of 90 ticks, from seed 3.
  The sale of 2,000 shares begins at tick 12.

  rule   price error    fall  fall ticks  bid depth  thinnest  ask depth
  none         1.16%  12.36%          11        583         0        592
  today        1.07%   2.20%           6        680         0        555
  far          1.16%  12.36%          11        583         0        592

  rule   band / pause  pauses  repeats  ticks paused  unsold
  none   -               0.00     0.00             0   0.00%
  today  2% / 10         2.00     1.00            20   0.00%
  far    50% / 10        0.00     0.00             0   0.00%

  Price from open to close, ▁ 8,782 to █ 10,149. Paused: = mostly, - at times.
  fair value  ████▇█████████████████████████████████████████████████▇█████
  none        ████████▇▇█▇▆▄▃▂▁███████████████████████████████████████████
  today       ████████▇▇█▇▆▆▆▆▆▆▆▆▇▇▇▇▇▇▇▇████████████████████████████████
                          =======  ======-
  far         ████████▇▇█▇▆▄▃▂▁███████████████████████████████████████████

  Against the same runs with no rule:
  today  too few runs: one run can't tell a rule's effect from chance
  far    never pauses: no price left its band

  """

test "a single run has its figures, but no rule is judged on it" with scenarios {
  rules = [named_rule("today", 2, 10), named_rule("far", 50, 10)]
  chosen = Scenario { ..fixtures.crash(), rules }
  expect_output(chosen, "compare - --runs 1 --seed 3", single_run_report)
}

const bare_report = """
  Averages of 3 runs of 1 tick, from seed 1.
  The sale of 0 shares begins at tick 0.

  rule  price error   fall  fall ticks  bid depth  thinnest  ask depth
  none        0.19%  0.00%           0        110       110         63

  rule  band / pause  pauses  repeats  ticks paused  unsold
  none  -               0.00     0.00             0   0.00%

  Price from open to close, ▁ 10,003 to █ 10,019. Paused: = mostly, - at times.
  fair value  ▁
  none        █

  The scenario has no rules to compare.

  """

test "one tick with no rules and no shares to sell still has a report" with scenarios {
  var bare = Scenario { ..fixtures.crash(), runs: 3, ticks: 1, rules: [] }
  bare.seller.shares = 0
  bare.seller.start_tick = 0
  expect_output(bare, "compare -", bare_report)
}
