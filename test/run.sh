#!/bin/sh
# Runs the built program, $PROGRAM, on README.md's example.
set -eu
examples=$(dirname "$0")/../examples

code=0
"$PROGRAM" "$examples/table.csv" < "$examples/jobs.txt" > out 2> err || code=$?
diff "$examples/orders.txt" out
test "$code" = 1
test "$(cat err)" = "renumber: 1 line flagged"

"$PROGRAM" --help | grep -q 'usage: renumber'
