# Notes

README.md explains the terms that are used here.

## Rules that must always hold
1. Identical predictions always land in the same pool.
2. Every answer is counted once. The pools add up to the number of answers, and so do the summary's
   `overconfident` and `unshaded` rows. The bars add up to the answers in view.
3. The fitted curve never falls as predictions rise.
4. The band leaves room above and below the curve, unless the curve is at 100% or 0% on that side.
5. A range is called overconfident only when its whole band lies below the diagonal, and its own
   answers, taken together, did worse than predicted. Every strip that's wholly below the diagonal is
   in such a range unless it's spared, and a far short one is never spared.
6. Honest predictions are seldom called overconfident, whether for a few unlucky answers or for a few
   poor ones at a much higher prediction. README.md gives the limit.
7. The same answers and seed give the same chart, in whatever order the rows come.
8. The chart, the report and the summary name the same ranges, and the chart agrees with the summary's
   figures.
9. Filtering a panel's rows of the file by a summary row's `from` and `to`, as 64-bit floats, selects
   exactly that row's answers.
10. Zooming changes no finding. At any zoom, each range in view is shaded, and is visible or pointed at,
    and no other prediction is shaded.
11. `--min-pool` joins only whole neighboring pools, into one that has exactly their answers. It never
    adds, removes or moves an overconfident range.
12. The band is pale between neighboring predictions that are more than 5 points apart, with the same
    edges, and is plain to see at each prediction. The legend explains any pale stretch in view.

## Other rules that a user would notice

### Input and options
- One bad row fails the whole run, with its line number. So does a file with no answers. If only one
  kind of gap has none, its panel says so, and has no bars or figures.
- Column names and outcomes can be in any case. Spaces around a value are ignored, but a quoted cell
  can have none outside its quotes. Only the three columns that are used need names of their own.
- `--min-pool` is written as an integer that fits in 64 bits, like `--seed`. So `10.0` is refused.
- `--zoom 0,1` is refused beside `--summary` or `--report`, though it's the default.
- `--out` is written whole or not at all, and is refused if it's the input.

### Pools
- Each panel is pooled by itself, so the rules above hold for each, and one prediction may be in a
  pool of both.
- Neighbors that do exactly as well as each other share a pool.
- A small pool that the band kept from joining is tried again when a neighbor changes, and goes before
  any higher one.

### The band and the ranges
- Strips get thinner toward the ends of a cluster of predictions, so that few answers go unjudged.
- Only the answers from a strip's highest prediction upward can bring its top down, and only those
  from its lowest downward can bring its bottom up. So where predictions seldom tie, the band flares
  at the ends of a cluster, and its last few answers aren't shaded. The strip's other answers widen
  it where recall falls among them. A top is then raised to match any higher one on its left, and a
  bottom is lowered to match any lower one on its right.
- A strip is below the diagonal if its top is strictly below its lowest prediction, so a range may be
  part of a pool. Predictions that are too low aren't shaded.
- A range may span predictions that were never made. There the curve and the band are joined by
  straight lines, which decide nothing.
- A range's low end is spared once, in exact arithmetic. What's left isn't judged again, so it did
  worse than predicted, but may not be clearly short by itself.

### The picture and its labels
- A range or a pool is in view if any of it is, even just an end, or a part where no prediction was
  made. A pool on the frame keeps its whole thickness. The ranges that are wholly outside are named
  in the tooltip of the line that counts them.
- A range or a whole band with under 5 pixels in view is drawn 5 pixels wide, with the band and the
  curve stretched to match. The stretching stops at the plot's edge, halfway to the next strip, and
  before a shaded strip would meet the diagonal. Nothing is stretched into view from outside it.
  Shading that's still thinner gets a pointer, which the legend then explains. Close pointers merge.
- The 5 pixels of plain band that a prediction keeps come out of any pale stretch beside it. They're
  centered on it, except at an end of the band or the view. A pale stretch has its key in the legend
  even where a zoom leaves only a sliver of it, or leaves the band above or below the plot.
- Ticks are 1, 2 or 5 times a power of ten apart, so an axis may have none at its ends.
- A bar's red part is its share of the bar's height, however thin. If several bars are tallest, the
  first is labeled.
- Labels round to a hundredth of a percent, so two pools may show the same prediction, and a band
  that's just under the diagonal may seem in the report to touch it. An overconfident range's label
  has more places if rounding would take in a neighboring strip.
- A panel with more than two ranges, or two whose labels don't fit, gives their number in its
  heading, and the tooltips and the report name them.
- Ranges are ranked by their rounded shortfalls, so two that look tied are.
