#!/bin/sh
# Runs two million made-up reviews through the built program, $PROGRAM.
set -eu

sh "$(dirname "$0")/../examples/reviews.sh" 2000000 > reviews.csv
"$PROGRAM" reviews.csv --report > report
"$PROGRAM" reviews.csv -o chart.svg

# The pools have every answer, and every right one.
counted=$(awk '/^[0-9.]+%/ { at = ($2 == "to") ? 4 : 2; all += $at; right += $(at + 1) }
  END { print all, right }' report)
[ "$counted" = "2000000 $(grep -c right reviews.csv)" ]

# Only the long gaps are overconfident, from a little above 50%, as the reviews were made to be.
sed '/^Long gaps/,$d' report | grep -q '^No range is clearly overconfident$'
sed -n '/^Long gaps/,$p' report | grep -q '^Overconfident at 5[0-9.]*% to .*92\.[0-9]*%$'
grep -q 'class="overconfident"' chart.svg

# The chart doesn't grow with the number of answers.
[ "$(wc -c < chart.svg)" -lt 300000 ]

# Nor does it change if the rows are sorted by outcome.
{ head -n 1 reviews.csv; grep wrong reviews.csv; grep right reviews.csv; } | "$PROGRAM" | cmp - chart.svg
