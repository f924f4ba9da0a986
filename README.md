# Are the predictions honest?

A command that charts predicted chances of remembering a word against what learners actually
recalled. It pools neighboring predictions until observed success rises from pool to pool, draws
that curve against the ideal diagonal with a seeded 95% band, and shades the ranges where the
predictions are overconfident. Short and long review gaps each get a panel.

![Honest predictions after short gaps, and overconfident ones after long gaps](examples/chart.svg)

## Running it

    stet build                                   # writes tmp/main
    examples/reviews.sh > tmp/reviews.csv        # 20,000 made-up reviews
    tmp/main tmp/reviews.csv -o tmp/chart.svg    # the chart above
    tmp/main tmp/reviews.csv --zoom 0.895,0.905 -o tmp/close.svg
    tmp/main tmp/reviews.csv --min-pool 30 -o tmp/joined.svg
    tmp/main tmp/reviews.csv --summary
    tmp/main tmp/reviews.csv --report --long-from 14 --seed 2

The input is a CSV file, or standard input. Its columns can be in any order, and others are ignored.

| Column | Holds |
|-|-|
| `predicted` | the predicted chance, from 0 to 1 |
| `outcome` | `right` or `wrong`, `1` or `0`, or `true` or `false` |
| `days` | the days since the last review, 0 or more, which may have a fraction |

| Option | Does |
|-|-|
| `-o`, `--out PATH` | saves the output instead of printing it |
| `--report` | lists the pools and the overconfident ranges as text, instead of drawing them |
| `--summary` | lists the size of each range as CSV, instead of drawing the chart |
| `--zoom FROM,TO` | charts just these predictions, including both ends (`0,1` by default). TO is at least 0.001 above FROM |
| `--min-pool N` | joins pools of fewer than N answers to their neighbors (1 by default, which joins none) |
| `--long-from DAYS` | sets where long gaps begin (7 by default) |
| `--seed N` | seeds the bands (1 by default) |

Give at most one of `--report`, `--summary` and `--zoom`. It exits with 1 for bad data, 2 for a bad
option or an input that can't be opened, and 3 if it can't write the output.

## Reading the chart

Each thick stroke is a pool. In a browser, hover over one for its counts. The band is meant to hold
the true recall at every prediction in the file, in at least 19 studies of 20. If true recall falls
somewhere as predictions rise, it holds the closest rising curve instead. It supposes that answers
are independent. Many answers from one learner aren't, and make it too narrow, as every chart's footnote
says.

Where a panel's neighboring predictions are more than 5 percentage points apart, the band between them
is pale, and the legend says "No predictions here". Its edges there are just straight lines from one
prediction to the next, and recall could be well outside them.

A range is found where the whole band is below the diagonal. Poor answers can drag the band down over
honest predictions below them, so the range's low end is then spared. Answers are *clearly short* if
the sum of their predictions exceeds the number right by more than two answers, and by more than two
standard deviations, where one is the square root of the sum of p × (1 − p). Of the range's first strip,
its first two together and so on, the longest that isn't clearly short is neither shaded nor named. That
may be the whole range, as with 0 of 2 at 100%. The pools, the curve and the band stay as they are.

A strip is *far short* if its own answers are short by more than four standard deviations, and by more
than ten answers. It counts toward the low end like any other, but is never spared. Neighboring shaded
strips make one range.

**A poor prediction stays unshaded if its band isn't below the diagonal,** however badly it did. So 0
of 300 at 95% isn't named beside 9,900 of 10,000 at 90%, since the two share a pool at 96%.

**Honest predictions are seldom blamed, but no rule can spare them every time.** Beside 0 of 8 at 99%,
0 of 2 at 81% is spared and 0 of 3 isn't, though that befalls an honest 81% about once in 150. Where
poor answers have dragged the band down over an honest prediction, bad luck makes it clearly short up
to about 1 time in 12.

Only the low end is spared, so an honest stretch between two poor ones may stay shaded. Sparing also
shrinks or removes some borderline ranges. An unshaded range isn't shown to be honest, since it may
just have few answers.

The band is drawn in level strips, at most half a percent wide. A prediction that has at least 100
answers, and at least one in 200 of its panel's, gets a strip to itself. Rarer poor predictions may
still hide, if good ones lie within half a percent above them. Very thin shading is widened where
there's room, and otherwise gets a red pointer above the plot. src/bounds.stet explains the method.

Under each plot, 50 bars of equal width count the answers in view, and those in overconfident ranges
are red. A prediction on a boundary is in the higher bar, but the last bar includes the view's top. A
bar with any answers is at least a pixel high. Below the bars are the panel's mean prediction, recall,
shortfall and luck, and its three ranges of greatest shortfall. Hover over a bar or a range for its
own figures.

`--zoom` changes only what's in view. The pools, the band, the ranges and the sizes still come from
all the answers, and each panel counts the ranges that lie wholly outside. Both panels share the
narrowest vertical axis between multiples of 5% that holds the ideal and every pool in view. So the
ideal needn't run from corner to corner.

## Joining small pools

A pool of one answer sends the curve to 0% or 100%. With `--min-pool N`, a pool is *small* if it has
fewer than N answers. The small pool with the lowest predictions is joined to the neighbor whose recall
is closer to its own, or to the lower one in an exact tie. That repeats while there's one to join.

**A join isn't made if it would take the curve out of the band,** or onto its edge. The pool then
takes its other neighbor if it can, and otherwise stays small. So 0 of 9 right at 70% isn't folded
into 900 of 1,000 at 90%, and even a huge N may leave several pools.

The curve, its tooltips, the number of pools, the report's rows and a zoom's vertical axis follow the
joined pools, and the chart gives N beside the seed. The band, the ranges, the sizes, the bars and the
summary don't change.

## How much each range matters

`--summary` has a row for each `overconfident` range, one for each `unshaded` stretch of answers
before, between or after them, and one for `all` of a panel. Spared answers are unshaded, and an empty
panel has no rows.

    gaps,part,from,to,answers,right,expected,shortfall,luck
    short,unshaded,0.5,0.5,100,90,50.0,-40.0,10.0
    short,overconfident,0.99,0.99,200,0,198.0,198.0,2.8
    short,all,0.5,0.99,300,90,248.0,158.0,10.4

| Column | Holds |
|-|-|
| `from`, `to` | the row's lowest and highest predictions before any rounding, each as the shortest decimal that reads back as the same 64-bit float |
| `answers`, `right` | its own answers, even where it cuts across a pool, and how many were right |
| `expected` | the sum of its predictions, to one decimal, with exact halves going up |
| `shortfall` | `expected` minus `right`, which is negative if learners did better than predicted |
| `luck` | two standard deviations, rounded like `expected` |

Filtering a panel's rows of your file by `from` and `to`, as 64-bit floats, selects exactly that row's
answers. Everything else uses predictions rounded to 15 decimal places, so `0.3`, `3e-1` and
`0.30000000000000004` count as identical.

These figures call nothing overconfident, even where a shortfall is more than its luck. And **a range
is picked for doing badly, so its shortfall tends to overstate** what it would cost on new answers.

## What's proved and what's tested

The proofs begin after the reviews and options are read, and stop before the findings become pixels or
text. They cover runs that finish, and don't rule out a crash. **They don't show that the band is the
right width.** One that ran from 0% to 100% and shaded nothing would pass them all.

Proved of each panel's pools:
- Each answer is in the panel for its gap, and the pool counts add up to the number of answers.
- Identical predictions are in the same pool. Pools don't overlap, and each counts exactly the answers
  in its range.
- The share of right answers rises from each pool to the next.
- Without `--min-pool`, no more is pooled than has to be: no pool can be cut in two so that its lower
  part does worse.
- `--min-pool` joins only whole neighboring pools, and keeps the first three rules. It joins none if
  none is small, and it changes neither the band nor the overconfident ranges.
- Joining keeps the curve inside the band. A pool stays small only if it has no neighbor that it can
  join without taking the curve out of the band, or onto its edge.

Proved of the band's strips and the shading:
- Every prediction is in one strip, which runs from a prediction to a prediction and is under half a
  percent wide. A prediction has a strip to itself if it has at least 100 answers, and at least one in
  200 of its panel's.
- A strip is in an overconfident range exactly when it's wholly below the diagonal and isn't spared.
  Ranges are made of whole strips, and neighboring overconfident strips share one.
- Sparing follows the rule under "Reading the chart" exactly. So every far short strip below the
  diagonal is in a range, and no strip is named unless three answers in or below it were wrong.
- A range's answers, taken together, did worse than predicted. So did those of its first strip, its
  first two together, and so on. A single prediction inside it may still have done well.
- Widening thin strips for the picture changes neither their heights nor which are shaded, at any
  zoom. Rounding a range for its label takes in no other strip.
- The pale stretches lie just between strips that are more than 5 points apart. They take in all of
  such a stretch that's in view, but for a margin beside each strip.

Proved of the figures:
- The summary's `overconfident` and `unshaded` rows are in rising order, and count each answer once.
  Each `overconfident` row is a range, and no `unshaded` row touches one.
- The answers, right, expected, shortfall and luck of each row, range and panel are those of exactly
  the answers from its lowest prediction to its highest, once those are rounded.
- Of the reviews that it's given, the search for a row's `from` and `to` finds the lowest and highest
  that round into the row. Filtering by them selects just those, if rounding keeps predictions in order.
- Each bar counts exactly the answers in its fiftieth of the view, and its red part counts those in
  overconfident ranges. The bars add up to the answers in view.
- The vertical axis is the narrowest between multiples of 5% that holds the ideal and the pools in
  view. That it's worked out from both panels' pools is only tested.
- The same reviews and options give the same findings, in whatever order the rows come.

Checked on every run, which stops rather than break them:
- The band holds the curve, and reaches above and below it unless it's at 100% or 0% on that side.
- So no prediction is called overconfident where the curve is on or above the diagonal, with or
  without `--min-pool`.

Only tested:
- How high and low the band goes. Tests compare its edges with exact binomial limits, and check that
  they never fall and leave enough room for luck, even where recall falls inside a strip.
- The band's 95%, and that honest predictions are seldom shaded. Those are tested by exact odds on
  small studies of two predictions, and by simulated studies of smooth, flat, steep, stepped and
  falling curves. The true rate varies a little with the seed.
- That poor predictions get shaded, even in a small cluster. Good neighbors on either side can still
  hide one, as "Reading the chart" says.
- Which pools `--min-pool` joins and in what order, and that it never joins two that are both large
  enough. Tests compare that with a slow model of the rule.
- That each stretch of unshaded answers is one row, and not several.
- That rounding keeps predictions in order, and that the search for `from` and `to` is given the right
  panel's reviews. So are the `all` row's ends. Tests filter unrounded files by what the summary prints.
- The mean prediction and recall, the order of the listed ranges, the ticks and the bars' heights.
- Cutting the picture off at the frame, and that a range in view is visible or pointed at.
- That each prediction in view keeps 5 pixels of plain band, and that the legend explains any pale
  stretch.
- Reading the CSV and the options, and writing the SVG, the report and the summary. Tests read the
  outputs back and compare them with the findings. That words don't overlap is tested only by the
  length of the lines under each plot.
