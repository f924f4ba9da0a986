#!/bin/sh
# Prints COUNT made-up reviews as CSV, always the same ones. The predictions are honest for gaps
# under 7 days. After longer gaps, those above 50% promise more than learners deliver.
set -eu

awk -v count="${1:-20000}" '
  # The generator of Park and Miller, since rand() differs from one awk to the next.
  function uniform() { state = state * 48271 % 2147483647; return state / 2147483647 }

  BEGIN {
    state = 2027
    print "predicted,outcome,days"
    for (i = 0; i < count; i++) {
      days = 1 + int(40 * uniform() ^ 3)
      half_life = (1 + days) * (0.2 + 8 * uniform() ^ 2)
      predicted = 2 ^ (-days / half_life)
      truth = (days >= 7 && predicted > 0.5) ? 0.5 + 0.55 * (predicted - 0.5) : predicted
      printf "%.6f,%s,%d\n", predicted, (uniform() < truth ? "right" : "wrong"), days
    }
  }'
