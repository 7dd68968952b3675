# Notes

## Open questions
- The spec compares "price bands and pauses". This reads a rule as one band together with one pause. Should a band that only refuses trades, and never pauses, be a rule too?
- The spec doesn't say what tells a calmed market from a postponed fall. The bench compares each rule with the same sessions run under no rule.

## Rules that always hold
1. No share and no cash is ever made or lost.
2. Nothing trades during a pause.
3. Nobody jumps the queue: waiting orders fill by price, and then by arrival.
4. The market reopens at one price, and no other price would have matched more shares.
5. Apart from a reopening, nothing trades outside the band. The market pauses instead.
6. Nobody trades at a worse price than they named, or spends cash or shares that they don't have.
7. The comparison is fair: a seed gives every rule the same fair value and the same traders with the same luck, every time.
