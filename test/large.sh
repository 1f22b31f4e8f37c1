#!/bin/sh
# Runs the built program, $PROGRAM, on a large table, many jobs, a large shelf and very long trails.
set -eu
headings=part,replaced_by,needs,first_serial,last_serial,pack,unsure,note

expect_count() {
  found=$(grep -c -- "$2" out || true)
  test "$found" = "$1" || { echo "expected $1 lines with '$2', but got $found"; exit 1; }
}

# 250,000 rows and 50,000 jobs. Early vehicles get a kit and bolts, and late ones two loose parts.
awk -v headings=$headings 'BEGIN {
  print headings; print "BOLT,,,,,10,,"
  for (i = 0; i < 50000; i++) {
    print "A" i ",B" i ",BOLT,,999,,,"; print "A" i ",C,,1000,,,,"
    print "B" i " + D" i ",K" i ",,,,,,"; print "K" i ",,,,,1,,"; print "D" i ",,,,,1,,"
  }
  print "C,,,,,1,,"
}' > wide.csv
awk 'BEGIN { for (i = 0; i < 50000; i++) print "job\nserial " 999 + i % 2 "\nA" i "\nD" i }' |
  "$PROGRAM" wide.csv > out
expect_count 25000 '^ORDER  1 x K'
expect_count 25000 '^ORDER  1 pack of BOLT  (10 a pack: 1 needed, 9 left over)'
expect_count 25000 '^ORDER  1 x C'
expect_count 100000 '^ORDER'

# The same jobs as one order, with a shelf list of 100,000 lines.
awk 'BEGIN { for (i = 0; i < 50000; i++) print "2 x K" i " # bin " i "\nA" i }' > shelf.txt
echo '3 x BOLT' >> shelf.txt
awk 'BEGIN { for (i = 0; i < 50000; i++) print "job\nserial " 999 + i % 2 "\nA" i "\nD" i }' |
  "$PROGRAM" wide.csv --shelf shelf.txt --new-shelf next.txt > out
expect_count 100000 '^NEED'
expect_count 1 '^TOTAL  50000 jobs$'
expect_count 25000 '^SHELF  1 x K[0-9]*  (1 left)$'
expect_count 1 '^ORDER  2500 packs of BOLT  (10 a pack: 24997 needed, 3 left over)$'
expect_count 1 '^ORDER  25000 x C$'
expect_count 25002 '^ORDER'
expect_count 0 '^LABEL'
mv next.txt out
expect_count 25000 '^1 x K[0-9]*  # bin'
expect_count 25000 '^2 x K[0-9]*  # bin'
expect_count 50000 '^1 x A'
expect_count 1 '^3 x BOLT$'

# One job with 100,000 lines.
awk 'BEGIN { print "serial 5"; for (i = 0; i < 50000; i++) print "A" i "\nD" i }' |
  "$PROGRAM" wide.csv > out
expect_count 50000 '^ORDER  1 x K'
expect_count 1 '^ORDER  5000 packs of BOLT'

# One job with 50,000 suspect lines, so that none of its 50,000 old parts can be ordered.
code=0
awk 'BEGIN { print "serial 5\nBOLT"; for (i = 0; i < 50000; i++) print "\njbo " i "\nA" i }' |
  "$PROGRAM" wide.csv > out 2> err || code=$?
test "$code" = 1
expect_count 50000 'may be a mistyped job line'
expect_count 100000 '^FLAG'
expect_count 1 '^ORDER'

# A kit of 200,000 parts doesn't slow the search for new numbers.
awk -v headings=$headings 'BEGIN {
  print headings; print "KIT,,,,,1,,"
  for (i = 1; i < 200000; i++) printf "A%d + ", i
  print "A0,KIT,,,,,,"
}' > kit.csv
echo KIT | "$PROGRAM" kit.csv --shelf shelf.txt > out
expect_count 0 '^LABEL'
expect_count 1 '^ORDER  1 x KIT$'

# 100,000 serials lack a separator, and each one's series has it in a later row.
awk -v headings=$headings 'BEGIN {
  print headings
  for (i = 100000; i < 200000; i++) print "A" i ",B,,FJ" i "500,,,,"
  for (i = 100000; i < 200000; i++) print "C" i ",B,,,FJ" i "-500,,,"
}' > series.csv
code=0
"$PROGRAM" series.csv < /dev/null 2> out || code=$?
test "$code" = 2
expect_count 100000 'needs a separator'

# A chain of 100,000 replacements, and then the same chain closed into a circle.
awk -v headings=$headings 'BEGIN {
  print headings; print "P100000,,,,,1,,"
  for (i = 0; i < 100000; i++) print "P" i ",P" i + 1 ",,,,,,"
}' > chain.csv
echo P0 | "$PROGRAM" chain.csv > out
expect_count 1 '^ORDER  1 x P100000$'
expect_count 100000 ' -> '

# Every number on the chain is on the shelf.
awk 'BEGIN { for (i = 0; i <= 100000; i++) print "P" i }' > shelf.txt
echo P100000 | "$PROGRAM" chain.csv --shelf shelf.txt > out
expect_count 100000 '^LABEL  1 x P[0-9]* as P100000$'
expect_count 1 '^SHELF  1 x P100000  (100000 left)$'

echo 'P100000,P0,,,,,,' >> chain.csv
code=0
echo P0 | "$PROGRAM" chain.csv > out 2> err || code=$?
test "$code" = 1
expect_count 0 '^ORDER'
expect_count 1 'round in a circle'

"$PROGRAM" chain.csv --shelf shelf.txt --new-shelf next.txt < /dev/null > out
expect_count 0 '^LABEL'
mv next.txt out
expect_count 100001 '^1 x P'
