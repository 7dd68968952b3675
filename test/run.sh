#!/bin/sh
# Runs the built program, $PROGRAM, on its own example at full size.
set -e

"$PROGRAM" example > crash.json
"$PROGRAM" compare crash.json > first

# However the runs are shared among the cores, a seed gives one report.
"$PROGRAM" compare - < crash.json > second
cmp first second
