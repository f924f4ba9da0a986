# Are the predictions honest?

A language course schedules reviews by predicting the chance that a learner will remember each word.
This command compares those predictions with what learners actually recalled, and shows an analyst
where they are *overconfident*, which means that they promise more than learners deliver. It judges
reviews that came after a short gap apart from those that came after a long one.

## A first example

The input is a CSV file with a row for each answer. A row gives the predicted chance, whether the
answer was right, and the *gap*, which is the number of days since the word's last review.
[examples/small.csv](examples/small.csv) has these twelve answers.

```csv
predicted,outcome,days
0.6,right,1
0.6,wrong,2
0.9,right,1
0.9,right,2
0.9,right,3
0.9,right,5
0.9,right,10
0.9,wrong,14
0.9,wrong,21
0.9,right,21
0.9,wrong,30
0.9,wrong,45
```

Run these commands from the top of the project, to build the program and ask it for a report.

```sh
stet build
tmp/main examples/small.csv --report
```

It prints this.

```text
Short gaps: under 7 days
6 answers in 2 pools
No range is clearly overconfident

predicted  answers  right  recalled  95% band
60%              2      1       50%  0% to 100%
90%              4      4      100%  22.6% to 100%

Long gaps: 7 days or more
6 answers in 1 pool
Overconfident at 90%

predicted  answers  right  recalled  95% band
90%              6      2    33.33%  1.03% to 84.43%
```

Each row of a table is a *pool*, which is a group of answers with the same or neighboring predictions.
Its *recall* is the share of them that were right. The *95% band* says how low or high true recall
could be, once luck is allowed for.

**An analyst should conclude that 90% is too high a prediction after long gaps.** Learners recalled only
two of those six words, and even the top of the band is under 90%. After short gaps, each band includes
its prediction, so nothing is named. That doesn't show those predictions to be honest, since so few
answers leave the bands very wide.

## Running it

The program's main job is to draw its findings as an SVG chart. These commands make up 20,000 reviews
and chart them.

```sh
sh examples/reviews.sh > tmp/reviews.csv
tmp/main tmp/reviews.csv -o tmp/chart.svg
```

![Honest predictions after short gaps, and overconfident ones after long gaps](examples/chart.svg)

The program reads standard input if you name no file. It needs these three columns, in any order, and
ignores any others.

| Column | Holds |
|-|-|
| `predicted` | the predicted chance, from 0 to 1 |
| `outcome` | `right` or `wrong`, `1` or `0`, or `true` or `false` |
| `days` | the days since the last review, 0 or more, which may have a fraction |

| Option | Does |
|-|-|
| `-o`, `--out PATH` | saves the output instead of printing it |
| `--report` | lists the pools and the overconfident predictions as text, instead of drawing them |
| `--summary` | lists how far the answers fell short as CSV, instead of drawing the chart |
| `--zoom FROM,TO` | charts just these predictions, including both ends (`0,1` by default). TO is at least 0.001 above FROM |
| `--min-pool N` | joins pools of fewer than N answers to their neighbors (1 by default, which joins none) |
| `--long-from DAYS` | sets where long gaps begin (7 by default) |
| `--seed N` | seeds the random draws that measure luck for the bands (1 by default) |

Give at most one of `--report`, `--summary` and `--zoom`. The program exits with 1 for bad data, 2 for a
bad option or an input that can't be opened, and 3 if it can't write the output.

## Reading the chart

The chart has two *panels*, one for short gaps and one for long gaps. Each plots predictions across and
recall upward. Honest predictions would follow the dashed *diagonal*, which the legend calls the ideal.
In a browser, you can hover over a pool, a bar or the red shading to see its own figures.

**The curve** shows what learners recalled. Neighboring predictions are pooled until recall rises from
each pool to the next, and each pool is drawn as a thick stroke.

**The band** is the blue area around the curve. It is meant to hold the true recall at every prediction
in the file at once, in at least 19 studies of 20. It is made of level pieces called *strips*, and each
of those covers at most half a percentage point of predictions. A prediction gets a strip to itself if
it has at least 100 answers, and at least one in 200 of its panel's. Where neighboring predictions are
more than 5 points apart, the band between them is pale, and the legend says "No predictions here".
[src/bounds.stet](src/bounds.stet) explains how the band is worked out.

**The red shading** marks each overconfident *range*, which is a group of neighboring strips that lie
wholly below the diagonal. Some such strips are *spared*, or left unshaded, because it was other answers
that dragged them down. Very thin shading is widened where there's room, and otherwise gets a red
pointer above the plot.

**The bars** under each plot count the answers in view, and those in overconfident ranges are red. There
are 50 bars of equal width. A prediction on a boundary is in the higher bar, but the last bar includes
its top end. A bar with any answers is at least a pixel high.

**The figures** under the bars give the panel's mean prediction, recall, shortfall and luck, and its
three ranges of greatest shortfall. The *shortfall* is the sum of the predictions minus the number of
right answers, so it's negative if learners did better than predicted. *Luck* is two standard deviations
of the number right. One standard deviation is the square root of the sum of p × (1 − p), where p is
each answer's prediction.

## Zooming in

```sh
tmp/main tmp/reviews.csv --zoom 0.895,0.905 -o tmp/close.svg
```

`--zoom` changes only what's in view. The pools, the band, the ranges and the figures still come from
all the answers, and each panel counts the ranges that lie wholly outside. Both panels share the
narrowest vertical axis between multiples of 5% that holds the diagonal and every pool in view. So the
diagonal needn't run from corner to corner.

## How much each range matters

`--summary` prints a row for each `overconfident` range, one for each `unshaded` stretch of answers
before, between or after them, and one for `all` of a panel. Spared answers are unshaded, and an empty
panel has no rows. For the first example, `tmp/main examples/small.csv --summary` prints this.

```text
gaps,part,from,to,answers,right,expected,shortfall,luck
short,unshaded,0.6,0.9,6,5,4.8,-0.2,1.8
short,all,0.6,0.9,6,5,4.8,-0.2,1.8
long,overconfident,0.9,0.9,6,2,5.4,3.4,1.5
long,all,0.9,0.9,6,2,5.4,3.4,1.5
```

| Column | Holds |
|-|-|
| `from`, `to` | the row's lowest and highest predictions before any rounding, each as the shortest decimal that reads back as the same 64-bit float |
| `answers`, `right` | its own answers, even where it cuts across a pool, and how many were right |
| `expected` | the sum of its predictions, to one decimal, with exact halves going up |
| `shortfall` | `expected` minus `right` |
| `luck` | two standard deviations, rounded like `expected` |

Filtering a panel's rows of your file by `from` and `to`, as 64-bit floats, selects exactly that row's
answers.

## Joining small pools

```sh
tmp/main tmp/reviews.csv --min-pool 30 -o tmp/joined.svg
```

A pool of one answer sends the curve to 0% or 100%. With `--min-pool N`, a pool is *small* if it has
fewer than N answers. The small pool with the lowest predictions is joined to the neighbor whose recall
is closer to its own, or to the lower one in an exact tie. That repeats while there's one to join. A
join isn't made if it would take the curve out of the band, or onto its edge. The pool then takes its
other neighbor if it can, and otherwise stays small.

The curve, its tooltips, the number of pools, the report's rows and a zoom's vertical axis follow the
joined pools, and the chart gives N beside the seed. The band, the ranges, the figures, the bars and the
summary don't change.

## Which strips are spared

The band never falls as predictions rise, so poor answers can drag it down over honest predictions
below them. Sparing guards against that, by measuring shortfalls in two ways.

- Some answers are *clearly short* if their shortfall is more than two answers, and more than two
  standard deviations.
- A strip is *far short* if its own shortfall is more than ten answers, and more than four standard
  deviations.

Take an unbroken run of strips below the diagonal. Its *low ends* are its first strip, its first two
together, and so on. The longest low end that isn't clearly short is spared, so it's neither shaded nor
named. That may be the whole run, as with 0 of 2 right at 100%. A far short strip counts toward a low
end like any other, but is never spared. Sparing doesn't change the pools, the curve or the band.

## Limits

### The band
- **The proofs don't show that the band is the right width.** One that ran from 0% to 100% and shaded
  nothing would pass them all. Its 95% is only tested, and the true rate varies a little with the seed.
- **The band supposes that answers are independent.** Many answers from one learner aren't, and they
  make it too narrow, as every chart's footnote says. For example, 85 of 100 right at 90% isn't
  overconfident, but the same rows given twice are.
- If true recall falls somewhere as predictions rise, the band holds the closest rising curve instead.
- Where the band is pale, its edges are just straight lines from one prediction to the next, and recall
  could be well outside them.

### Poor predictions can go unshaded
- **Unshaded predictions aren't shown to be honest,** since they may just have few answers.
- A poor prediction stays unshaded if its band isn't below the diagonal, however badly it did. So 0 of
  300 at 95% isn't named beside 9,900 of 10,000 at 90%, since the two share a pool at 96%.
- A poor prediction that's too rare for a strip of its own may hide, if good ones lie within half a
  point above it.
- Sparing shrinks or removes some borderline ranges. Far short is judged a strip at a time, so poor
  answers that are spread thinly over many strips may still be spared.

### Honest predictions can be shaded
- **Honest predictions are seldom blamed, but no rule can spare them every time.** Beside 0 of 8 at 99%,
  0 of 2 at 81% is spared and 0 of 3 isn't, though that befalls an honest 81% about once in 150. Where
  poor answers have dragged the band down over an honest prediction, bad luck makes it clearly short up
  to about 1 time in 12.
- Only a low end is spared, so a good stretch between two poor ones may stay shaded. With 0 of 100 at
  70%, 90 of 100 at 80% and 0 of 200 at 90%, all of 70% to 90% is called overconfident.

### The figures
- **A range is picked for doing badly, so its shortfall tends to overstate** what it would cost on new
  answers.
- The figures call nothing overconfident, even where a shortfall is more than its luck.

### Small pools
- The band can keep a pool small. So 0 of 9 at 70% isn't folded into 900 of 1,000 at 90%, and even a
  huge `--min-pool` may leave several pools.
- Joins aren't undone, so a spike may stay where another order of joins would remove it. With 0 of 9 at
  50%, 9 of 10 at 80% and 1 of 1 at 90%, `--min-pool 10` joins the first two. The band then has no room
  for the third, and that one answer still sends the curve to 100%.

### The input
- Predictions are rounded to 15 decimal places everywhere but in the summary's `from` and `to`. So
  `0.3`, `3e-1` and `0.30000000000000004` count as identical.
- A quoted cell may span several lines, so an export that doesn't escape its quotes can lose answers
  with no warning. This file is valid CSV, and it counts as two answers, not four.

      predicted,outcome,days,word
      0.9,1,1,"
      0.1,0,1,b
      0.2,0,1,"
      0.2,0,1,c

## What's proved and what's tested

A rule that's proved holds for every input, while one that's tested has only been tried on some.
`stet prove --thorough` checks the proofs, and `stet test --thorough --scripts` runs the tests.

The proofs begin after the reviews and options are read, and stop before the findings become pixels or
text. They cover runs that finish, and don't rule out a crash. As "Limits" warns, they leave the band's
width to the tests.

### Proved of the pools
- Each answer is in the panel for its gap, and the pool counts add up to the number of answers.
- Identical predictions are in the same pool. Pools don't overlap, and each counts exactly the answers
  in its range.
- The share of right answers rises from each pool to the next.
- Without `--min-pool`, no more is pooled than has to be: no pool can be cut in two so that its lower
  part does worse.
- `--min-pool` joins only whole neighboring pools, and keeps the first three rules. It joins none if
  none is small, and it changes neither the band nor the overconfident ranges.
- Joining keeps the curve inside the band. A pool stays small only if it has no neighbor that it can
  join without taking the curve out of the band, or onto its edge.

### Proved of the strips and the shading
- Every prediction is in one strip, which runs from a prediction to a prediction and is under half a
  point wide. A prediction has a strip to itself if it has at least 100 answers, and at least one in
  200 of its panel's.
- A strip is in an overconfident range exactly when it's wholly below the diagonal and isn't spared.
  Ranges are made of whole strips, and neighboring overconfident strips share one.
- Sparing follows the rule under "Which strips are spared" exactly. So every far short strip below
  the diagonal is in a range, and no strip is named unless three answers in or below it were wrong.
- A range's answers, taken together, did worse than predicted. So did those of its first strip, its
  first two together, and so on. A single prediction inside it may still have done well.
- Widening thin strips for the picture changes neither their heights nor which are shaded, at any
  zoom, and each range has one stretch of shading that covers it.
- Rounding a range for its label takes in no other strip.
- The pale stretches lie just between strips that are more than 5 points apart. They take in all of
  such a stretch that's in view, but for a margin beside each strip.

### Proved of the figures
- The summary's `overconfident` and `unshaded` rows are in rising order, and count each answer once.
  Each `overconfident` row is a range, and no `unshaded` row touches one.
- The answers, right, expected, shortfall and luck of each row, range and panel are those of exactly
  the answers from its lowest prediction to its highest, once those are rounded.
- Of the reviews that it's given, the search for a row's `from` and `to` finds the lowest and highest
  that round into the row. Filtering by them selects just those, if rounding keeps predictions in order.
- Each bar counts exactly the answers in its fiftieth of the view, and its red part counts those in
  overconfident ranges. The bars add up to the answers in view.
- The vertical axis is the narrowest between multiples of 5% that holds the diagonal and the pools in
  view. That it's worked out from both panels' pools is only tested.
- The same reviews and options give the same findings, in whatever order the rows come.

### Checked on every run
The program stops rather than break these rules.
- The band holds the curve, and reaches above and below it unless it's at 100% or 0% on that side.
- So no prediction is called overconfident where the curve is on or above the diagonal, with or
  without `--min-pool`.

### Only tested
- Tests compare the band's edges with exact binomial limits. They check that the edges never fall, and
  that they leave enough room for luck, even where recall falls inside a strip.
- Tests check the band's 95%, and that honest predictions are seldom shaded. They use exact odds on
  small studies of two predictions, and simulated studies of smooth, flat, steep, stepped and falling
  curves.
- Tests check that poor predictions get shaded, even in a small cluster. "Limits" says when they don't.
- Tests compare which pools `--min-pool` joins, and in what order, with a slow model of the rule. That
  also checks that it never joins two that are both large enough.
- Tests check that each stretch of unshaded answers is one row of the summary, and not several.
- Tests filter unrounded files by the `from` and `to` that the summary prints. They check that rounding
  keeps predictions in order, that the search is given the right panel's reviews, and that the `all`
  row has the right ends.
- Tests check the mean prediction and recall, the order of the listed ranges, the axes' ticks and the
  bars' heights.
- Tests check that the picture is cut off at the plot's frame, and that a range in view is visible or
  pointed at.
- Tests check that each prediction in view keeps 5 pixels of band that isn't pale, and that the legend
  explains any pale stretch.
- Tests cover reading the CSV and the options. They also read the chart, the report and the summary
  back, and compare them with the findings. They check that words don't overlap only by the length of
  the lines under each plot.

## Finding your way in the code

[NOTES.md](NOTES.md) lists the rules that must always hold. The code is in src/, and each `.tests` file
there tests the module of the same name.

- main.stet is the command, and reviews.stet reads its input.
- calibration.stet works out the findings, and its `Panel.new` is the best place to start reading. It
  calls the modules pools, band, sparing, verdict and joining in turn. The code calls the pools `fit`
  before small ones are joined, and `shown` afterward.
- report.stet, summary.stet and chart.stet write the three outputs. The modules in drawing/ make the
  pieces of the chart.
- samples.tests and svg_reading.tests have no module, and hold the helpers that tests share.
