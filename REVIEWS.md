# Reviews

## 2027-01-08, at 603235e
No bug found. Five known gaps can give a user a misleading answer or a long wait, and are listed below for the owner.

### What was tried
- 6,000 random scenarios with extreme prices, sizes, spans and percentages, through `compare` and `rank`. None panicked, hung or printed a figure that isn't a number. The only failure was the fair value leaving its range, as NOTES.md allows.
- 1,000 ordinary random scenarios, with the figures of `compare` and `rank`, needless and the verdicts worked out again from `replay`'s rows. All agreed, but for one price error of two million percent, which differed in its seventh digit since `replay` rounds the fair value. In those rows, no price or unsold share changed inside a pause. `paused_active_percent` changed nothing in a run with no pause, or with pauses of one tick.
- Bad, repeated, misspelled and misplaced fields, odd spellings of numbers and grid items, and rule names with control characters or wide letters. A sale in the first tick and near the close, an endless pause, a single run, and populations at 0% and 100% in a pause.

### For the owner to decide
Each of these follows README.md or NOTES.md. Each input is the example with the changes given, and `--runs 50` unless it says otherwise.

1. **An earlier dip lets a rule "calm" the sale by keeping the market shut.** Set the news to -8% at tick 50 and +9% at tick 200. Give the seller `shares` 200000, `start_tick` 570, `shares_per_tick` 4000 and `reach_percent` 5.
   - `rank` picks "wide, long", which "calms" a fall of 75.54% to 8.42%, and says that the pick holds. Yet all 50 runs close paused in the middle of the sale. With `ticks` 1200, the same rule falls 81.72% and "postpones". It also "postpones" without the news.
   - The dip at tick 50 is the rule's low, so the fall counts as over before the sale begins. The unsold shares, 95.28% against 90.87%, differ by less than a tenth of the sale.
   - Should a fall count as over while the seller still has shares to sell?
2. **With few runs, "calms" can say the opposite of the table.** Use the one rule 2% / 200, and `compare --seed 30 --runs 2`. The price error is 2.86% against 1.33% under no rule, and the verdict says that the price "is no further from the fair value". With seed 1 and 50 runs, the rule is "mixed". README.md warns that a change can go unseen, but an unseen harm earns the best verdict, and the report gives no warning. Should it?
3. **Low prices change the result, with no warning in the report or README.md.** The fall under no rule is 24.47% at an `opening_price` of 10000, 45.49% at 100, and 0.60% at 40, where no rule calms. Only NOTES.md mentions the rounding. Someone who writes a price in dollars would meet this. Should a price that's too coarse for the scenario's percentages be refused or flagged?
4. **A trivial early item of bad news hides the crash.** With news of +40% at tick 10, the fall under no rule is 20.76%, and all five rules calm. Add -0.01% at tick 0, and it's 0.29%, and none does. The owner has already decided this one, and README.md warns of it.
5. **A few thousand traders are slow if they all act in a pause.** Multiply the counts, the sale and its rate by 20, for 3,440 traders, and set every `paused_active_percent` to 100. `rank --runs 4` took 25 s on four cores, so the example's 200 runs would take about 20 minutes, with nothing printed meanwhile. Is that practical enough?
