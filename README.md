# Trading Pause Test Bench

`pausebench` is for exchange engineers who want to try a volatility rule before they propose it. A rule is a price band with a pause: if a trade would leave the band, trading stops for a while, and then reopens with an auction at one price.

You describe some traders, one large seller and your rules in a scenario. The program plays the same seeded sessions under each rule, and under none, and says whether each rule calms the market or only postpones the fall. It can also rank the rules by what they cost, and pick one. A verdict is about the traders that you described, so try a rule on several scenarios.

## Comparing rules
From the project's folder, build the program, save its example scenario, and compare that scenario's five rules:

    stet build -o tmp/pausebench
    tmp/pausebench example > tmp/crash.json
    tmp/pausebench compare tmp/crash.json

The last command prints this report:

    Averages of 200 runs of 600 ticks, from seed 1.
    The sale of 20,000 shares begins at tick 150.

    rule          price error    fall  fall ticks  bid depth  thinnest  ask depth
    none                2.21%  25.26%          58      3,949         2      4,315
    tight, brief        1.55%  15.40%          55      3,976        11      4,315
    tight, long         1.00%   5.00%          64      4,615        79      5,026
    wide, brief         2.03%  20.91%          56      3,930         5      4,284
    wide, long          1.18%   7.60%          48      4,269        36      4,562
    moving              1.10%   9.91%          57      4,161        21      4,464

    rule          band / pause     pauses  repeats  ticks paused  unsold
    none          -                  0.00     0.00             0   0.00%
    tight, brief  2% / 3             9.34     7.93            28   0.00%
    tight, long   2% / 40            2.94     1.89           118   0.00%
    wide, brief   7% / 3             4.28     2.77            13   0.00%
    wide, long    7% / 40            1.57     0.29            63   0.00%
    moving        3% over 30 / 20    2.08     0.92            42   0.00%

    Price from open to close, ▁ 7,707 to █ 10,007. Paused: = mostly, - at times.
    fair value    ████████████████████████████████████████████████████████████
    none          ██████████████████▇▄▁▁▂▆████████████████████████████████████
    tight, brief  ██████████████████▇▅▄▄▅▆████████████████████████████████████
                                  ---=-----
    tight, long   █████████████████████▇▇▇▇▇██████████████████████████████████
                                  -=============-
    wide, brief   ██████████████████▇▅▂▂▃▅▇███████████████████████████████████
                                    --- --
    wide, long    ██████████████████▇▆▆▆▆▇████████████████████████████████████
                                    -====---=--
    moving        ██████████████████▇▇▆▅▆▇████████████████████████████████████
                                    -====---

    Against the same runs with no rule:
    tight, brief  calms: the price falls less, and is no further from the fair value
    tight, long   calms: the price falls less, and is no further from the fair value
    wide, brief   calms: the price falls less, and is no further from the fair value
    wide, long    calms: the price falls less, and is no further from the fair value
    moving        calms: the price falls less, and is no further from the fair value

With no rule, the sale drives the price down by 25.26%, although the fair value, which is what a share is really worth, holds. A pause gives buyers time to arrive, so under "tight, long" the price falls by only 5.00%.

In scenarios/bad-news.json the fair value drops too, and the same rules only postpone the fall. `--seed` and `--runs` take the place of a scenario's own:

    tmp/pausebench compare scenarios/bad-news.json --seed 7 --runs 50

To try your own market, edit tmp/crash.json as [Scenarios](#scenarios) explains. Before you rely on a result, read [When a report can mislead](#when-a-report-can-mislead).

## The report
Each figure is an average over the runs. Pauses are counted over the whole session. The rest are counted from one starting tick, which is the same for every rule and for none. That's the start of the sale, or the earliest bad news if it comes before the sale, and then the heading says so:

    Figures count from the bad news at tick 70.

Bad news is any item of `news` with a negative `change_percent`, wherever it is in the list. News of zero or more never moves the start.

| Column | Meaning |
|-|-|
| price error | The average distance of the last price from the fair value. |
| fall, fall ticks | The drop from the starting price to the lowest trade, and how long nine tenths of it took. The starting price is the one with which the tick before the start ended, or the opening price for tick 0. |
| bid depth, ask depth, thinnest | The average shares waiting near the last price, and the bid depth at its lowest. |
| pauses, repeats, ticks paused | How often the market paused, how often that came soon after a reopening, and for how long in all. |
| unsold | How much of the sale was left at the close. |

The chart shows the average price from the open to the close, with `=` and `-` below it where the market was paused.

### Verdicts
A verdict pairs each run with the same run under no rule. Except for the price error, a change counts if its 95% confidence interval leaves out zero, and it's more than a tenth: of the figure under no rule, of the shares sold under no rule for unsold shares, or of the runs for a paused close. So shares that the seller never offers change no verdict. Two runs are enough for a verdict, but with fewer than about twenty, a real change can go unseen.

A rule that never pauses, or has only one run, isn't judged. Otherwise the first of these that fits applies.

1. **deepens:** the fall is larger.
2. **postpones:** more is left unsold, or the market more often closes paused when the fall isn't over.
3. **calms:** the fall is smaller. But it's **mixed** if the price error exceeds that under no rule by more than a tenth of it. That goes by the unrounded averages alone, with no confidence interval.
4. **postpones:** the fall takes longer, or it looks larger only because it began higher.
5. **no clear effect.**

A run's fall is over when both of these hold. Its paused close then doesn't count toward a verdict, though its unsold shares do, and the tables count every pause.
- After the first tick in which the fall's low is reached, and not counting that tick, more than `repeat_within_ticks` ticks in a row end with the market open.
- The fair value at the close isn't below that low.

A rule that pauses before the start has a starting price of its own, and the table shows its fall from there. So a fall counts as larger or smaller only if it still is when both runs are measured from the higher of their two prices. It began higher if those differ by more than a tenth of the fall under no rule.

## Ranking rules
    rank SCENARIO [--bands 1,2.5] [--pauses 5,40] [--window N]
                  [--max-paused N] [--max-needless N] [--seed N] [--runs N]

All five of the example's rules calm the market. `rank tmp/crash.json` shows what each one costs:

    rule          band / pause       fall  bad fall  price error  ticks paused  needless  verdict  standing
    none          -                25.26%    32.45%        2.21%          0.00      0.00  -        -
    tight, long   2% / 40           5.00%     6.43%        1.00%        117.80      0.40  calms    pick
    wide, long    7% / 40           7.60%    11.42%        1.18%         63.00      0.00  calms    option
    moving        3% over 30 / 20   9.91%    11.61%        1.10%         41.70      0.00  calms    option
    tight, brief  2% / 3           15.40%    19.88%        1.55%         28.02      0.03  calms    option
    wide, brief   7% / 3           20.91%    26.79%        2.03%         12.82      0.00  calms    option

    Pick: tight, long (2% / 40).
    On runs 201 to 400 it holds: calms, fall 4.99%, ticks paused 117.40, needless 0.20.

The candidates are the scenario's rules, and then each of `--bands` with each of `--pauses`, all named `grid`. Those two options need each other. `--window` needs both, and makes the grid's bands moving. A grid rule with the same band, pause and window as an earlier candidate is left out. This tries four more rules, and picks "moving", since "tight, long" is over the limit:

    tmp/pausebench rank tmp/crash.json --bands 1,4 --pauses 10,20 --max-paused 60

The table goes from the smallest fall, with ties as listed. The heading, fall, price error, ticks paused and verdict are as in `compare`.

| Column | Meaning |
|-|-|
| bad fall | The least fall that 95% or more of the runs don't exceed. With fewer than twenty runs, that's the worst. |
| needless | The average ticks paused on a quiet day, which is the same scenario and runs with no news, and a seller who has no shares. Its traders go by that day's own pauses. |

A rule is *eligible* if it calms, and its ticks paused and needless aren't above `--max-paused` and `--max-needless`. Those are whole numbers from 0, and there's no limit by default. Its standing is the first of these that fits.

1. **-:** it doesn't calm.
2. **over limit:** it isn't eligible.
3. **beaten:** another eligible rule is no larger in fall, ticks paused and needless, and smaller in one.
4. **pick:** it's the cheapest rule that's nearly the best.
5. **option.**

An eligible rule is nearly the best if its fall exceeds the smallest eligible fall by at most a tenth of the fall under no rule. Of those, the pick has the least ticks paused plus needless, then the smallest fall, and then is the first listed. All comparisons use unrounded averages.

The best of many may just be lucky. So after n runs, the pick is judged again on runs n + 1 to 2n, quiet day included. It `holds` if it's eligible there, and otherwise `fails`, but it stays the pick. With nothing eligible, the report ends "No rule calms the market within the limits.", and the exit code is still 0.

Each candidate plays both days, so it takes about twice as long as in `compare`.

## Replaying one run
`replay` prints one run as CSV, with a row for each tick:

    tmp/pausebench replay tmp/crash.json --rule moving --run 3

## Scenarios
A scenario is JSON, like [the example](scenarios/flash-crash.json). Time is in ticks from 0, and prices and cash are whole numbers of one unit, such as cents. A field is required unless a default is given here.

| Field | Meaning |
|-|-|
| `seed`, `runs` | Which sessions to play, and how many under each rule. The defaults are 1 and 100. |
| `ticks`, `opening_price` | A session's length, and where the price and the fair value start. |
| `fair_value` | `volatility_percent` is the standard deviation of its step each tick. `news` lists jumps, each a `tick` and a `change_percent`, and is empty by default. |
| `rules` | Each is a band with a pause. It has a `name`, and pauses for `pause_ticks` when a trade would be more than `band_percent` from the price of the opening or the last reopening. If it has `window_ticks`, the band follows the average price of that many ticks instead. |
| `seller` | From `start_tick`, it sells its `shares` at `shares_per_tick`, down to `reach_percent` below the last price. With `catches_up` (false by default), it adds whatever is behind schedule. |
| `depth_within_percent` | How near the last price an order has to be to count as depth. The default is 2. |
| `repeat_within_ticks` | How soon after a reopening a pause counts as a repeat. The market also has to stay open for longer than this before a fall is over. The default is 20. |

The other three fields are lists of populations, empty by default. A population has a `count` of traders, each with its own `cash` and `shares`, an `active_percent` chance of a turn in each tick, and orders of up to `order_shares`.

| Population | What a trader does on its turn |
|-|-|
| `market_makers` | Quotes both sides of the last price, about `spread_percent` apart, plus `widening` times the move over `lookback_ticks`. It stays within `max_position` shares of what it began with, and at that limit has moved its quotes by `skew_percent` to get back. |
| `trend_followers` | Buys after a rise, or sells after a fall, of more than about `threshold_percent` over `lookback_ticks`. Its limit is `reach_percent` past the last price. |
| `value_buyers` | Estimates the fair value to within `error_percent`. It bids `margin_percent` below that, and offers its shares as far above. No other trader has any sight of the fair value. |

A pause is announced, so it can change how often traders act. A population's `paused_active_percent` is each trader's chance of a turn in a tick that begins paused. It takes the same values as `active_percent`, from 0 to 100, may be higher or lower, and defaults to it. These buyers rarely look at the market, but come running in a pause:

    "active_percent": 2, "paused_active_percent": 10

- A tick begins paused if the market is still paused after any reopening at its start. `replay` shows those ticks as `paused`. The tick in which a pause begins goes by `active_percent`, and so does the tick of the reopening, so under a pause of one tick the field does nothing.
- A trader that gets no turn leaves its waiting orders where they are, and the auction can fill them. So a market maker at 0 doesn't withdraw its quotes.
- The seller acts in every tick, and has no such field.
- The comparison stays fair. Two rules have the same turns and luck in every tick that begins paused under both, or under neither.

The example takes a second or two. Time grows in step with ticks, runs and rules, and with the square of the traders: one of its sessions takes about 0.3 s with 1,700 traders, and 40 s with 17,000.

A scenario named `-` is read from standard input. The exit code is 1 for a bad scenario, 2 for a bad command line or an unreadable file, 3 if output was lost, and 102 if memory ran out.

## When a report can mislead
**Choose a small unit.** Limits are rounded to whole prices, so a price in dollars gives another market. With 50 runs, the example's fall under no rule is 24.47% at an `opening_price` of 10000, 45.49% at 100, and 0.60% at 40. Below 1000, the scenario still runs, and the heading of `compare` and `rank` ends with a warning:

    The opening price is only 40, so rounding may distort the figures.

Rounding doesn't stop at 1000, where that fall is 27.48%. To use a smaller unit, multiply `opening_price` and each `cash` by the same number.

**One small early item of bad news moves the start of the figures.** The averages then take in the quiet ticks before the sale, and the fall and its ticks are counted from that news. So a short delay may no longer count as postponing, and a rise in between hides that much of the sale's fall.

**Late bad news can hide the sale.** The fall goes to the session's lowest trade, so a deeper, later drop hides what a rule did for the sale. With news of -30% at tick 400, all five of the example's rules postpone, though they calm the sale as before.

**Verdicts on an unfinished sale can turn on the tick of the close.** If the average sold under no rule is less than nine tenths of the sale, the heading gives that average, rounded down:

    Under no rule, the seller sells only 2,018 of them.

Try a longer session, or give the seller a larger `reach_percent`.

## What's proved, and what's tested
`stet prove` checks the proofs, which hold for every input. `stet test --scripts` runs the tests, which try only some.

These are proved of the exchange, for any orders and any rule:
- The totals of shares and of cash never change. The trades that it reports, each paid for at its price, are all that happens to the accounts.
- An order enters the book whole, and keeps its limit, its place and its unfilled shares until it's filled, or its own trader withdraws or replaces it.
- Nothing trades during a pause, and a pause lasts as long as its rule says.
- No trade passes over an order with a better price, or with the same price and an earlier arrival. An open market never leaves a buyer and a seller waiting if they could trade, and its trades take the waiting order's price.
- A reopening trades at one price, and no price would have matched more shares. Of the prices that leave no better-priced order unfilled, it's the nearest to the last.
- Apart from a reopening, nothing trades outside the band, and the market pauses only when the next trade would.
- The band is centered on the price of the opening or the last reopening. A moving band then follows the average of the prices at which the latest ticks since then ended, rounded down.
- Nobody trades at a worse price than their limit, and no account goes below zero.

These are proved of a session:
- The fair value depends only on the scenario and the run's number, and not on the rule or the market.
- So do a tick's turns, their order and their luck, except that it matters whether that tick begins paused. Every turn that's drawn for the tick is taken.
- A trader has at most one turn in a tick. It has none if its chance in that tick is 0%, and exactly one at 100%. If every trader's chance is the same in a pause as outside one, a pause changes no turn.
- The exchange's clock keeps step with the session's ticks.
- Given the same tick, prices, fair value, account and luck, a trader decides the same under any rule, paused or not.
- Orders are placed and withdrawn only in turns. A turn withdraws all of that trader's waiting orders, and nobody else's. In a pause, the book then gets just the orders that the trader decided on.
- No trader sends an order that its account can't back.
- A run's quiet day has the same traders as its day of the sale, besides the seller. A tick that begins open on both days, or paused on both, has the same turns and luck. The fair value's steps come from the same random numbers and volatility.

These are proved of a run's figures, given the record of its ticks:
- The fall is measured from the sale or the earliest bad news, whichever comes first, whatever the rule. It goes from the starting price to the lowest of any tick from then on.
- The fall is found to be over exactly when the two conditions under [Verdicts](#verdicts) hold. Those look only at the run's lowest price. So after an earlier, deeper dip, the fall can count as over while a pause is still holding back the sale.

This is proved of a verdict, given the runs' figures:
- No rule calms if its average price error is more than a tenth above that under no rule, and no rule is mixed unless it is. The averages are worked out in floating point, and working them out is only tested.

These are proved of a ranking, given each rule's figures and whether it calms:
- There's a pick exactly when some rule is eligible. It's eligible itself, and no eligible rule beats it.
- The pick is the cheapest rule that's nearly the best, with ties settled as above. The line of a tenth is worked out in floating point.
- Each rule's standing is the first that fits.

The proofs say nothing of a run that stops with an error. Arithmetic is checked for overflow as it runs, and each order is checked against its account once more.

The rest is only tested:
- A session is set up as the scenario says: each trader's cash, shares, settings and chances, the seller's turn in every tick, and the news.
- A session shows each trader the right prices, sends all of its orders while the market is open, and records the right figures for each tick. Whole sessions are compared with one script of draws, played on a plain model of the exchange.
- `compare`, `rank` and `replay` give each rule the same runs, on the quiet day too, and a seed gives the same report each time.
- `rank` weighs and prints the figures and the verdict that `compare` finds for a rule, whatever else is listed.
- The quiet day has no news and nothing to sell, and its fair value differs only by the news.
- The grid, the bad fall, needless, the order of the ranking, and judging the pick again are as described above.
- `paused_active_percent` changes nothing in a run with no pause, and a turn that comes either way keeps its luck and its order.
- The random draws are spread as they should be, in a pause too, and each kind of trader decides as described.
- Scenarios and options are read correctly, and the other figures, the heading, the tables and the chart are right.
- Shares that the seller never offers change no verdict and no pick.
- The other verdicts and their confidence intervals are as described, and they count a paused close just when the fall isn't over. Only their last step is proved: "calms" needs a finding that the fall is smaller, and no finding that more is held back. A change that's small or uncertain isn't a finding, so a rule that calms can still leave more unsold. Its error can also be up to a tenth larger.
