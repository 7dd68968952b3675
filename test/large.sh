#!/bin/sh
# Runs the built program, $PROGRAM, on a crowded market and on a long session.
set -e

# This has ten times the example's traders.
"$PROGRAM" example | sed 's/\("count": [0-9]*\)/\10/' > crowded.json
"$PROGRAM" compare crowded.json --runs 2 > report
grep -q '^Against the same runs' report

"$PROGRAM" example | sed 's/"ticks": 600/"ticks": 200000/' > long.json
"$PROGRAM" replay long.json --rule moving > long.csv
[ "$(wc -l < long.csv)" -eq 200001 ]
