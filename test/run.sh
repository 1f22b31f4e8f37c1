#!/bin/sh
# Runs the built program, $PROGRAM, on README.md's example.
set -eu
examples=$(dirname "$0")/../examples

code=0
"$PROGRAM" "$examples/table.csv" < "$examples/jobs.txt" > out 2> err || code=$?
diff "$examples/orders.txt" out
test "$code" = 1
test "$(cat err)" = "renumber: 1 line flagged"

"$PROGRAM" --help | grep -q 'usage: renumber'

# A new shelf list goes only to a free name, and one that can't be written leaves nothing behind.
exit_code_for() {
  echo BT-8 | "$PROGRAM" "$examples/table.csv" --new-shelf "$1" > out 2> err && echo 0 || echo $?
}

mkdir lists
ln -s nowhere lists/link
test "$(exit_code_for lists/link)" = 2
test ! -s out
test "$(exit_code_for lists)" = 2
test "$(exit_code_for lists/missing/next.txt)" = 3
test "$(exit_code_for lists/next.txt)" = 0
test "$(cat lists/next.txt)" = "9 x BT-8"
test "$(ls -A lists | tr '\n' ' ')" = "link next.txt "
