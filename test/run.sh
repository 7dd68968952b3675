#!/bin/sh
# Runs the built program, $PROGRAM, on the two scenarios at full size.
set -e
. "$(dirname "$0")/helpers"

scenarios=$(dirname "$0")/../scenarios

expect_line() {
  grep -q -- "$2" "$1" || { echo "expected '$2' in:"; cat "$1"; exit 1; }
}

# When the fair value holds, a long pause gives buyers the time to arrive.
"$PROGRAM" compare "$scenarios/flash-crash.json" > crash
expect_line crash '^tight, long  *calms'

# README.md shows this whole report, indented.
sed -n '/^    Averages of/,/^    moving  *calms/{s/^    //;p;}' "$(dirname "$0")/../README.md" | diff - crash

# The pause still calms if the fair value drifts so much that the close is often paused.
change_field volatility_percent 0.03 0.3 < "$scenarios/flash-crash.json" |
  "$PROGRAM" compare - > drift
expect_line drift '^tight, long  *calms'

# When the fair value falls too, the same pause can only put the fall off.
"$PROGRAM" compare "$scenarios/bad-news.json" > news
expect_line news '^tight, long  *postpones'

# The same goes for a fall that's over before the sale begins.
change_field tick 150 70 < "$scenarios/bad-news.json" | "$PROGRAM" compare - > early
expect_line early '^none  *[0-9.]*%  16\.54% '
expect_line early '^tight, long  *postpones'

# A deeper, later drop hides what all five rules did for the sale, as README.md warns.
change_field news '\[\]' '[{"tick": 400, "change_percent": -30}]' < "$scenarios/flash-crash.json" |
  "$PROGRAM" compare - --runs 50 > late
[ "$(grep -c '  postpones: the fall still comes' late)" -eq 5 ]

# All five rules calm the example. These are the picks that README.md shows.
"$PROGRAM" rank "$scenarios/flash-crash.json" > ranked
expect_line ranked '^Pick: tight, long (2% / 40)\.$'
expect_line ranked '^On runs 201 to 400 it holds: calms, fall 4\.99%, '
"$PROGRAM" rank "$scenarios/flash-crash.json" --bands 1,4 --pauses 10,20 --max-paused 60 > limited
expect_line limited '^Pick: moving '

# However the runs are shared among the cores, a seed gives one report.
"$PROGRAM" example | "$PROGRAM" compare - > again
cmp crash again

# Output that can't be written is a failure, with an exit code of its own.
if [ -w /dev/full ]; then
  code=0
  "$PROGRAM" example > /dev/full 2> lost || code=$?
  [ "$code" -eq 3 ]
  expect_line lost 'output was lost'
fi
