# Reviews

## 2027-01-08, at 603235e
No bug found. Five known gaps can give a user a misleading answer or a long wait, and are listed below for the owner.

### What was tried
- 6,000 random scenarios with extreme prices, sizes, spans and percentages, through `compare` and `rank`. None panicked, hung or printed a figure that isn't a number. The only failure was the fair value leaving its range, as NOTES.md allows.
- 1,000 ordinary random scenarios, with the figures of `compare` and `rank`, needless and the verdicts worked out again from `replay`'s rows. All agreed, but for one price error of two million percent, which differed in its seventh digit since `replay` rounds the fair value. In those rows, no price or unsold share changed inside a pause. `paused_active_percent` changed nothing in a run with no pause, or with pauses of one tick.
- Bad, repeated, misspelled and misplaced fields, odd spellings of numbers and grid items, and rule names with control characters or wide letters. A sale in the first tick and near the close, an endless pause, a single run, and populations at 0% and 100% in a pause.

### For the owner to decide
Each of these follows README.md or NOTES.md. Each input is the example with the changes given, and `--runs 50` unless it says otherwise.

1. **An earlier dip lets a rule "calm" the sale by keeping the market shut.** Set the news to -8% at tick 50 and +9% at tick 200. Give the seller `shares` 200000, `start_tick` 570, `shares_per_tick` 4000 and `reach_percent` 5.
   - `rank` picks "wide, long", which "calms" a fall of 75.54% to 8.42%, and says that the pick holds. Yet all 50 runs close paused in the middle of the sale. With `ticks` 1200, the same rule falls 81.72% and "postpones". It also "postpones" without the news.
   - The dip at tick 50 is the rule's low, so the fall counts as over before the sale begins. The unsold shares, 95.28% against 90.87%, differ by less than a tenth of the sale.
   - Should a fall count as over while the seller still has shares to sell?
2. **With few runs, "calms" can say the opposite of the table.** Use the one rule 2% / 200, and `compare --seed 30 --runs 2`. The price error is 2.86% against 1.33% under no rule, and the verdict says that the price "is no further from the fair value". With seed 1 and 50 runs, the rule is "mixed". README.md warns that a change can go unseen, but an unseen harm earns the best verdict, and the report gives no warning. Should it?
3. **Low prices change the result, with no warning in the report or README.md.** The fall under no rule is 24.47% at an `opening_price` of 10000, 45.49% at 100, and 0.60% at 40, where no rule calms. Only NOTES.md mentions the rounding. Someone who writes a price in dollars would meet this. Should a price that's too coarse for the scenario's percentages be refused or flagged?
4. **A trivial early item of bad news hides the crash.** With news of +40% at tick 10, the fall under no rule is 20.76%, and all five rules calm. Add -0.01% at tick 0, and it's 0.29%, and none does. The owner has already decided this one, and README.md warns of it.
5. **A few thousand traders are slow if they all act in a pause.** Multiply the counts, the sale and its rate by 20, for 3,440 traders, and set every `paused_active_percent` to 100. `rank --runs 4` took 25 s on four cores, so the example's 200 runs would take about 20 minutes, with nothing printed meanwhile. Is that practical enough?

## 2027-01-08, at 9455127
A second look, at what the review above left out. No bug found. Four more gaps are listed below for the owner.

### What was tried
- The review above took `replay`'s rows on trust. This one played the sessions again on a separate model in Python, with its own random numbers and an auction that tries each limit in the book. It ran 200 runs of four scenarios, under each of the example's rules and under none. They included good and bad news, scarce cash, a seller who doesn't catch up, and raised and lowered chances in a pause. All 216 averages of prices, depth, unsold shares and pauses agreed within chance, the furthest by 2.5 standard errors.
- The example cut short at every byte, given twice, in UTF-16, with a byte order mark or CRLF, through links, and from a slow pipe. Odd file names, a folder, closed input and output, and reports piped back in. Each was read, or refused with the right exit code.
- The random streams of 400 seeds, with 400 runs each, had no number in common among their first draws. A report was the same on one core as on four, and so was an error when repeated.
- Rules that pause before the sale, in 18 scenarios with good news just before it. None won the pick by starting lower. Counting paused ticks moved the depth in the shipped scenarios by under 4%, for "tight, long".
- A session of 23,400 ticks, missing populations, very small and large reaches, and pauses that outlast the session.

### For the owner to decide
Each of these follows README.md or NOTES.md. Each input is the example with the changes given, and `--runs 50` unless it says otherwise.

1. **Shares that the seller never gets to offer turn "postpones" into "calms".** Set `ticks` to 580, and give the seller `catches_up` false and `shares` 100000.
   - "wide, long" "postpones", since it sells about 14,000 fewer shares than no rule does. With `shares` 1000000, `replay` shows the same prices, depth and shares sold in every tick of every run. Yet the rule now "calms", is the pick, and holds.
   - Those 14,000 shares are now under a tenth of the sale. The fall really was put off: 7.49% becomes 54.83% with `ticks` 3000, and the rule "postpones" again.
   - A large number is the only way to describe a seller who keeps selling. Unlike gap 1 above, this needs no news. Should the tenth be of the shares that are sold under no rule?
2. **If the sale outlasts the session, the pick depends on the tick of the close.** Use that seller, with `shares` 1000000, and the example's 200 runs.
   - `rank` picks "wide, long" with `ticks` 590 or 630, and says that it holds. With 600 or 610, no rule calms. With 50 runs, 600 picks "moving", which also holds.
   - At 590, 600, 610 and 630 ticks, "wide, long" closes paused in 112, 186, 200 and 88 runs. Most of those falls count as over, in the middle of the sale, so only 15, 31, 32 and 17 count against it, on either side of the line of a tenth. Should the report warn when the sale is unfinished under no rule?
3. **`rank` picks a rule without showing that the sale mostly never happened.** Remove the market makers and trend followers, set the value buyers' `margin_percent` to 4, and use 200 runs.
   - Under no rule, the seller sells nothing in 179 runs, since no bid is within its reach of the last price. `rank` shows a fall of 3.90%, says that all five rules calm, and that the pick holds.
   - Only `compare` shows that 89.91% is unsold. The warning of gap 2 would cover this.
4. **Later bad news hides what a rule did for the sale.** Add news of -30% at tick 400. All five rules "postpone", with falls of about 30%, though they calm the sale just as in the example. The fall goes to the session's lowest trade. README.md warns of early news, but not of late news. Should it?
