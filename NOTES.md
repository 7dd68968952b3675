# Notes

## Open questions
None.

## Rules that always hold
1. No share and no cash is ever made or lost, and only a trade moves any.
2. Nothing trades during a pause.
3. Nobody jumps the queue: waiting orders fill by price, and then by arrival. An order waits until it's filled or its own trader withdraws it.
4. The market reopens at one price, and no other price would have matched more shares.
5. Apart from a reopening, nothing trades outside the band. The market pauses instead, and for no other reason.
6. Nobody trades at a worse price than they named, or spends cash or shares that they don't have.
7. The comparison is fair: a seed gives every rule the same fair value and the same traders with the same luck, every time. A tick's turns depend on the rule only by whether that tick begins paused, and never by an earlier pause.
8. A paused close counts against a rule exactly when that run's fall isn't over.
9. Every rule, and no rule, is measured from the same tick, and no tick from the first bad news on is left out.
10. `rank` has a pick exactly when some rule is eligible. The pick is eligible itself, and no eligible rule beats it.
11. A rule's fall, price error, ticks paused and verdict in `rank` are what `compare` finds for it, whatever else is listed.
12. The quiet day has the same traders and random steps of the fair value as the day of the sale. It goes by its own pauses, and has the same turns and luck in every tick that begins paused on both days, or on neither.
13. A trader has at most one turn in a tick. In a tick that begins paused, a trader whose `paused_active_percent` is 0 gets none, and one at 100 gets exactly one, as the seller does.
14. `paused_active_percent` changes nothing in a run with no pause, or if it's left out or equal to `active_percent`.
15. Shares that the seller never offers, however many, change no verdict and no pick.
16. No rule calms if its average price error is more than a tenth above that under no rule, in the runs that judge the pick again too.

## Other rules
- Traders see no indicative auction price in a pause, only the last trade's price.
- Markets of up to a few thousand traders have to be practical. Larger ones may be slow.
- The trade that would leave the band doesn't happen, and what's left of its order waits for the auction. A trade exactly on the band's edge is allowed.
- A pause of n ticks that begins in tick t ends with an auction at the start of tick t + n. Orders can be placed and withdrawn meanwhile. There's no auction at the close, even if the market is paused.
- A pause only adds turns for a trader whose chance it raises, and only takes turns from one whose chance it lowers. The turns that would have come anyway keep their luck and their order, and the added ones fall at random among them.
- `paused_active_percent` can't be `null`, just as `active_percent` can't.
- The auction isn't limited by the band. Of the prices that match the most shares, it takes one that leaves no better-priced order unfilled, and of those the nearest to the last price.
- A reopening centers the band on the auction's price, or on the last price if nothing traded, and starts a moving average afresh. That average is rounded down.
- In continuous trading, a trade takes the price of the order that was waiting.
- A trader has at most one order on each side. On its turn it withdraws them and places new ones, which lose their place in the queue.
- There's no credit and no short selling. An order shrinks to what its account can back.
- A trader's limit is rounded to the nearest whole price, so low prices distort small percentages. A reach of 1% is nothing at a price of 40, and 2% at 51.
- The book starts empty, so a sale at the very start meets few bids.
- On each turn, a market maker's spread and a trend follower's threshold are drawn from half to one and a half times the scenario's figure.
- Paused ticks count toward price error and depth, and depth includes orders that are priced past the last price.
- A verdict's confidence interval is a little wide for some numbers of runs, up to 96.2% at 20 runs, and is never under 95%.
- Shares sold are compared exactly, so a rule that sells exactly a tenth less than no rule doesn't postpone for that.
- The heading's line on an unfinished sale comes straight after the sale's line. Exactly nine tenths sold, or a sale of no shares, gives no line. In `rank` it goes by the table's runs, and not those that judge the pick again.
- Price errors are compared as 64-bit floats, so one that's exactly a tenth above that under no rule may land on either side. If there's no error under no rule, any error is more than a tenth above it.
- Whether a fall is over goes by the exact fair value at the close, which `replay` rounds to two places. If the price never falls, its low is reached in the first tick that's measured.
- In `replay`, the state `pausing` marks the first tick of a pause, and `low` includes the price at which the tick began.
- The lowest price is 1. If the fair value rounds to less, or outgrows 64 bits, the command fails.
- A scenario is refused if it has an unknown field, a sale or news after the close, two rules with one name, a rule named `none`, or totals that don't fit in 64 bits.
- Percentages have at most two decimal places, and the volatility four.
- `rank` compares ticks paused and needless exactly, so costs that are equal always tie. It compares falls as 64-bit floats, so one that's exactly on the line of a tenth may land on either side.
- Only a grid rule is left out as a repeat. A scenario's own rules are all ranked, even if two are alike or one is named `grid`.
- `rank` also fails if the fair value leaves its range on the quiet day, or in the runs that judge the pick again.
- The items of `--bands` and `--pauses` have no spaces around them. A limit has to fit in 64 bits.
- The numbers of the runs that judge the pick again have no commas, as `replay --run` takes them.
