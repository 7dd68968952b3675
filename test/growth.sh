#!/bin/sh
# Makes each list and each span of ticks in a scenario long, in a session that's long too. Each case
# takes about a second, and would take minutes if the time grew with the square of its size.
# The number of traders is left out, since README.md says that it does.
set -e

size=400000

# Prints a JSON list of $size copies of $1, with each @ replaced by the copy's position.
list_of() {
  awk -v size="$size" -v item="$1" 'BEGIN {
    count = split(item, pieces, "@")
    for (at = 0; at < size; at++) {
      printf "%s%s", at ? "," : "[", pieces[1]
      for (piece = 2; piece <= count; piece++) printf "%d%s", at, pieces[piece]
    }
    print "]"
  }'
}

# Takes the case's name, the ticks, the runs, the news, the rules and the trend followers.
expect_quick() {
  cat > case.json <<END
{
  "ticks": $2, "runs": $3, "opening_price": 10000, "rules": $5, "trend_followers": $6,
  "fair_value": {"volatility_percent": 0, "news": $4},
  "seller": {"shares": 1, "start_tick": 0, "shares_per_tick": 1, "reach_percent": 1}
}
END
  timeout 30 "$PROGRAM" compare case.json > report || { echo "failed or too slow: $1"; exit 1; }
}

followers() {
  printf '{"count": %d, "lookback_ticks": %d, "cash": 1, "shares": 1, "active_percent": 100, ' "$@"
  printf '"order_shares": 1, "threshold_percent": 1, "reach_percent": 1}'
}

rule='"band_percent": 1, "pause_ticks": 1'

expect_quick runs 1 $size [] "[{\"name\": \"a\", $rule}]" []
expect_quick window $size 1 [] "[{\"name\": \"a\", $rule, \"window_ticks\": $((size / 2))}]" []
expect_quick lookback $size 1 [] [] "[$(followers 1 $((size / 2)))]"
expect_quick populations $size 1 [] [] "$(list_of "$(followers 0 1)")"
expect_quick rules 1 1 [] "$(list_of "{\"name\": \"@\", $rule}")" []
expect_quick news $size 1 "$(list_of '{"tick": @, "change_percent": 0}')" [] []
