#!/bin/sh
# Runs two million made-up reviews through the built program, $PROGRAM.
set -eu

sh "$(dirname "$0")/../examples/reviews.sh" 2000000 > reviews.csv
"$PROGRAM" reviews.csv --report > report
"$PROGRAM" reviews.csv -o chart.svg

# The pools have every answer, and every right one.
count_pools() {
  awk '/^[0-9.]+%/ { at = ($2 == "to") ? 4 : 2; all += $at; right += $(at + 1) }
    END { print all, right }' "$1"
}
counted=$(count_pools report)
[ "$counted" = "2000000 $(grep -c right reviews.csv)" ]

# Only the long gaps are overconfident, from a little above 50%, as the reviews were made to be.
sed '/^Long gaps/,$d' report | grep -q '^No range is clearly overconfident$'
sed -n '/^Long gaps/,$p' report | grep -q '^Overconfident at 5[0-9.]*% to .*92\.[0-9]*%$'
grep -q 'class="overconfident"' chart.svg

# The chart doesn't grow with the number of answers.
[ "$(wc -c < chart.svg)" -lt 300000 ]

# Nor does it change if the rows are sorted by outcome.
{ head -n 1 reviews.csv; grep wrong reviews.csv; grep right reviews.csv; } | "$PROGRAM" | cmp - chart.svg

# Saves the summary of a file of reviews as summary.csv. Its parts have to add up to its totals, and
# each row has to be what filtering the file by its ends gives.
expect_a_true_summary() {
  "$PROGRAM" "$1" --summary > summary.csv
  awk -F, '
    FNR == 1 { next }
    FILENAME == "summary.csv" {
      rows++; gaps[rows] = $1; from[rows] = $3 + 0; to[rows] = $4 + 0
      count[rows] = $5; right[rows] = $6; expected[rows] = $7; luck[rows] = $9
      if ($2 == "all") all += $5; else parts += $5
      next
    }
    {
      p = $1 + 0; gap = $3 < 7 ? "short" : "long"
      for (i = 1; i <= rows; i++) if (gaps[i] == gap && from[i] <= p && p <= to[i]) {
        count[i]--; right[i] -= $2 == "right"; sum[i] += p; variance[i] += p * (1 - p)
      }
    }
    END {
      for (i = 1; i <= rows; i++) {
        if (count[i] || right[i] || sprintf("%.1f", sum[i]) != expected[i]) exit 1
        if (sprintf("%.1f", 2 * sqrt(variance[i])) != luck[i]) exit 1
      }
      exit !(rows >= 5 && all == 2000000 && parts == all)
    }' summary.csv "$1"
}
expect_a_true_summary reviews.csv

# The bars of a zoomed chart add up to the answers in view.
"$PROGRAM" reviews.csv --zoom 0.895,0.905 -o zoomed.svg
in_bars=$(sed -n 's/.*class="bar".*%: \([0-9,]*\) answer.*/\1/p' zoomed.svg | tr -d , | awk '{ all += $1 } END { print all }')
[ "$in_bars" = "$(awk -F, 'NR > 1 && $1 >= 0.895 && $1 <= 0.905' reviews.csv | wc -l | tr -d ' ')" ]

# Joining small pools leaves fewer of them, with the same answers, ranges and summary.
"$PROGRAM" reviews.csv --report --min-pool 1000 > joined
[ "$(count_pools joined)" = "$counted" ]
[ "$(wc -l < joined)" -lt "$(wc -l < report)" ]
[ "$(grep -i overconfident joined)" = "$(grep -i overconfident report)" ]
"$PROGRAM" reviews.csv --summary --min-pool 1000 | cmp - summary.csv

# With unrounded predictions, each row's ends still select just its answers.
awk -F, -v OFS=, 'NR > 1 { $1 = sprintf("%.17g", $1 * 0.99999997) } 1' reviews.csv > unrounded.csv
expect_a_true_summary unrounded.csv
