# Notes

## Open questions
None.

## Rules that always hold
1. No share and no cash is ever made or lost, and only a trade moves any.
2. Nothing trades during a pause.
3. Nobody jumps the queue: waiting orders fill by price, and then by arrival. An order waits until it's filled or its own trader withdraws it.
4. The market reopens at one price, and no other price would have matched more shares.
5. Apart from a reopening, nothing trades outside the band. The market pauses instead, and for no other reason.
6. Nobody trades at a worse price than they named, or spends cash or shares that they don't have. An order shrinks to what its account can back.
7. The comparison is fair. A seed gives every rule the same traders and the same fair value, every time, and the quiet day differs only by having no news and nothing to sell. Under any rule and on either day, a tick's turns and luck depend only on whether that tick begins paused there, and never on an earlier pause.
8. A trader has at most one turn in a tick: none if its chance in that tick is 0%, and exactly one at 100%, as the seller has. Its chance is `active_percent`, except in a tick that begins paused, where it's `paused_active_percent` if that's given. If the two are equal for everyone, a pause changes no turn.
9. Every rule, and no rule, is measured from the same tick, and no tick from the first bad news on is left out.
10. A paused close counts against a rule exactly when that run's fall isn't over.
11. Shares that the seller never offers, however many, change no verdict and no pick.
12. No rule calms if its average price error is more than a tenth above that under no rule, in the runs that judge the pick again too.
13. `rank` has a pick exactly when some rule is eligible. The pick is eligible itself, and no eligible rule beats it.
14. A rule's fall, price error, ticks paused and verdict in `rank` are what `compare` finds for it, whatever else is listed.

## Other rules
### The exchange
- The book starts empty, so a sale at the very start meets few bids.
- A trade exactly on the band's edge is allowed. What's left of an order that would trade outside it waits for the auction.
- A pause of n ticks that begins in tick t ends with an auction at the start of tick t + n. There's no auction at the close, even if the market is paused.
- If nothing trades in an auction, the band is centered on the last price.
- The lowest price is 1. If the fair value rounds to less, or outgrows 64 bits, the command fails. In `rank`, that goes for the quiet day and the runs that judge the pick again too.

### Traders
- A trader has at most one order on each side. The orders that it places on its turn go behind those that already wait at their price, even if they're the same as the ones it withdrew.
- A trader's limit is rounded to the nearest whole price. So a reach of 1% is nothing at a price of 40, and 2% at 51.
- On each turn, a market maker's spread and a trend follower's threshold are drawn from half to one and a half times the scenario's figure.
- Traders see no indicative auction price in a pause, only the last trade's price.
- A pause only adds turns for a trader whose chance it raises, and only takes turns from one whose chance it lowers. The added turns fall at random among the rest.
- Markets of up to a few thousand traders have to be practical. Larger ones may be slow.

### Figures and verdicts
- Paused ticks count toward price error and depth, and depth includes orders that are priced past the last price.
- Whether a fall is over goes by the exact fair value at the close, which `replay` rounds to two places. If the price never falls, its low is reached in the first tick that's measured.
- A verdict's confidence interval is a little wide for some numbers of runs, up to 96.2% at 20 runs, and is never under 95%.
- Shares sold are compared exactly, and so are ticks paused and needless in `rank`. So selling exactly a tenth less than no rule doesn't postpone, and costs that are equal always tie. Price errors and falls are compared as 64-bit floats, so one that's exactly on the line of a tenth may land on either side.
- If there's no price error under no rule, any error is more than a tenth above it.

### Input and output
- A scenario is refused if it has an unknown field, a sale or news after the close, two rules with one name, a rule named `none`, a `paused_active_percent` of `null`, or totals that don't fit in 64 bits.
- Percentages have at most two decimal places, and the volatility four.
- The items of `--bands` and `--pauses` have no spaces around them. A limit has to fit in 64 bits.
- A scenario's own rules are all ranked, even if two are alike or one is named `grid`.
- The heading's line on an unfinished sale comes straight after the sale's line, and a sale of no shares has none. In `rank` it goes by the table's runs, and not those that judge the pick again.
- The numbers of the runs that judge the pick again have no commas, as `replay --run` takes them.
- In `replay`, the state `pausing` marks the first tick of a pause, and `low` includes the price at which the tick began.
