#!/bin/sh
# Runs the built program, $PROGRAM, on a crowded market and on a long session.
set -e
. "$(dirname "$0")/helpers"

# This has ten times the example's traders.
"$PROGRAM" example | change_field count '\([0-9]*\)' '\10' > crowded.json
"$PROGRAM" compare crowded.json --runs 2 > report
grep -q '^Against the same runs' report

# Ten times the sale makes it pause, and then every one of them acts in every tick.
change_field active_percent '\([0-9]*\)' '\1, "paused_active_percent": 100' < crowded.json |
  change_field shares 20000 200000 | change_field shares_per_tick 400 4000 > announced.json
timeout 60 "$PROGRAM" replay announced.json --rule 'tight, long' > announced.csv
grep -q ',paused,' announced.csv

"$PROGRAM" example | change_field ticks 600 200000 > long.json
"$PROGRAM" replay long.json --rule moving > long.csv
[ "$(wc -l < long.csv)" -eq 200001 ]

# A fair value that follows a given path has news in every tick.
news=$(seq 0 399999 | awk '{ printf "%s{\"tick\": %d, \"change_percent\": %s}", $1 ? "," : "", $1, $1 % 2 ? "-0.01" : "0.01" }')
cat > path.json <<END
{
  "ticks": 400000, "opening_price": 10000, "rules": [],
  "fair_value": {"volatility_percent": 0, "news": [$news]},
  "seller": {"shares": 1, "start_tick": 0, "shares_per_tick": 1, "reach_percent": 1}
}
END
timeout 30 "$PROGRAM" replay path.json > path.csv
tail -n 1 path.csv | grep -q '^399999,9980.02,'

# Half of the largest sale is sold in each run, which adds up to more than 64 bits can hold.
cat > huge.json <<END
{
  "ticks": 3, "runs": 1000, "opening_price": 1, "fair_value": {"volatility_percent": 0},
  "value_buyers": [{
    "count": 1, "cash": $(((1 << 55) + 1)), "shares": 0, "active_percent": 100,
    "order_shares": $((1 << 56)), "margin_percent": 1, "error_percent": 0
  }],
  "seller": {
    "shares": $((1 << 56)), "start_tick": 1, "shares_per_tick": $((1 << 56)), "reach_percent": 1
  },
  "rules": [{"name": "a", "band_percent": 1, "pause_ticks": 1}]
}
END
for command in compare rank; do
  "$PROGRAM" $command huge.json > report
  grep -q '^Under no rule, the seller sells only 36,028,797,018,963,969 of them\.$' report
done
