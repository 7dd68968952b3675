#!/bin/sh
# Makes each list and each span of ticks in a scenario long, in a session that's long too. Each case
# takes a few seconds at most, and would take minutes if the time grew with the square of its size.
# The number of traders is left out, since README.md says that it does.
set -e

size=400000

# Prints a JSON list of $size copies of $1, with each @ replaced by the copy's position.
list_of() {
  awk -v size="$size" -v item="$1" 'BEGIN {
    count = split(item, pieces, "@")
    for (at = 0; at < size; at++) {
      printf "%s%s", at ? "," : "[", pieces[1]
      for (piece = 2; piece <= count; piece++) printf "%d%s", at, pieces[piece]
    }
    print "]"
  }'
}

# Takes the case's name, the ticks, the runs, the news, the rules and the trend followers.
expect_quick() {
  cat > case.json <<END
{
  "ticks": $2, "runs": $3, "opening_price": 10000, "rules": $5, "trend_followers": $6,
  "fair_value": {"volatility_percent": 0, "news": $4},
  "seller": {"shares": 1, "start_tick": 0, "shares_per_tick": 1, "reach_percent": 1}
}
END
  timeout 30 "$PROGRAM" compare case.json > report || { echo "failed or too slow: $1"; exit 1; }
}

followers() {
  printf '{"count": %d, "lookback_ticks": %d, "cash": 1, "shares": 1, "active_percent": 100, ' "$@"
  printf '"order_shares": 1, "threshold_percent": 1, "reach_percent": 1}'
}

rule='"band_percent": 1, "pause_ticks": 1'

expect_quick runs 1 $size [] "[{\"name\": \"a\", $rule}]" []
expect_quick window $size 1 [] "[{\"name\": \"a\", $rule, \"window_ticks\": $((size / 2))}]" []
expect_quick lookback $size 1 [] [] "[$(followers 1 $((size / 2)))]"
expect_quick populations $size 1 [] [] "$(list_of "$(followers 0 1)")"
expect_quick rules 1 1 [] "$(list_of "{\"name\": \"@\", $rule}")" []
expect_quick news $size 1 "$(list_of '{"tick": @, "change_percent": 0}')" [] []

# Takes the case's name, the rules and then rank's options. A rule with a narrow band and a pause of
# two or three ticks calms this market, so it has to be weighed against the others.
expect_quick_pick() {
  cat > case.json <<END
{
  "ticks": 5, "runs": 2, "opening_price": 100, "rules": $2,
  "fair_value": {"volatility_percent": 0, "news": [{"tick": 2, "change_percent": 10}]},
  "value_buyers": [{
    "count": 1, "cash": 1000, "shares": 0, "active_percent": 100,
    "order_shares": 10, "margin_percent": 10, "error_percent": 0
  }],
  "seller": {"shares": 10, "start_tick": 1, "shares_per_tick": 10, "reach_percent": 20}
}
END
  name=$1
  shift 2
  timeout 60 "$PROGRAM" rank case.json "$@" > report || { echo "failed or too slow: $name"; exit 1; }
  grep -q '^Pick: ' report
}

expect_quick_pick candidates "$(list_of '{"name": "@", "band_percent": 5, "pause_ticks": 2}')"
expect_quick_pick grid [] --bands "$(seq -s , 1 400)" --pauses "$(seq -s , 1 $((size / 400)))"
