# Are the predictions honest?

A command that charts predicted chances of remembering a word against what learners actually
recalled. It pools neighboring predictions until observed success rises from pool to pool, draws
that curve against the ideal diagonal with a seeded 95% band, and shades the ranges where the
predictions are overconfident. Short and long review gaps each get a panel.

![Honest predictions after short gaps, and overconfident ones after long gaps](examples/chart.svg)

## Running it

    stet build                                   # writes tmp/main
    examples/reviews.sh > tmp/reviews.csv        # 20,000 made-up reviews
    tmp/main tmp/reviews.csv -o tmp/chart.svg    # the chart above
    tmp/main tmp/reviews.csv --report --long-from 14 --seed 2

The input is a CSV file, or standard input. Its columns can be in any order, and others are ignored.

| Column | Holds |
|-|-|
| `predicted` | the predicted chance, from 0 to 1 |
| `outcome` | `right` or `wrong`, `1` or `0`, or `true` or `false` |
| `days` | the days since the last review, 0 or more, which may have a fraction |

| Option | Does |
|-|-|
| `-o`, `--out PATH` | saves the output instead of printing it |
| `--report` | lists the pools and the overconfident ranges as text, instead of drawing them |
| `--long-from DAYS` | sets where long gaps begin (7 by default) |
| `--seed N` | seeds the bands (1 by default) |

It exits with 1 for bad data, 2 for a bad option or an input that can't be opened, and 3 if it can't
write the output.

## Reading the chart

Each thick stroke is a pool. In a browser, hover over one for its counts. The band is meant to hold
the whole true curve in at least 19 studies of 20, supposing that answers are independent and that
true recall doesn't fall as predictions rise. Many answers from one learner aren't independent, and
make it too narrow. An unshaded range isn't shown to be honest, since it may just have few answers.
The band is drawn in level strips, at most half a percent wide, and shows nothing finer than that.
src/bounds.stet explains the method.

## What's proved and what's tested

Proved of the findings for each panel, from any reviews that were read:
- Identical predictions are in the same pool. Pools don't overlap, and each has the counts of exactly
  the answers in its range.
- The pool counts add up to the number of answers, and each answer is in the panel for its gap.
- The share of right answers rises from each pool to the next.
- A range is called overconfident only if every strip of the band that it touches is wholly below
  the diagonal, and every such strip is in one of those ranges.

Only tested:
- That the pools give the closest rising curve, and so that no more is pooled than has to be.
- That the band covers every prediction and holds the curve. That its strips are in order is checked
  on every run.
- The band's 95%, and that honest predictions are seldom shaded, both by simulated studies.
- That the same answers and seed give the same chart, in any order.
- Reading the CSV, and turning the findings into the SVG and the report.
