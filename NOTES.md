# Notes

## Rules that must always hold
1. Identical predictions always land in the same pool.
2. Every answer is counted once: the pool counts add up to the number of answers.
3. The fitted curve never falls as predictions rise.
4. A range is called overconfident only when its whole band lies below the diagonal, and its own
   answers, taken together, did worse than predicted.
5. Honest predictions are seldom called overconfident, whether for a few unlucky answers or for a few
   poor ones at a much higher prediction. README.md gives the limit.
6. The same answers and seed give the same chart, in whatever order the rows come.
7. Every strip that's wholly below the diagonal is shaded where it's in view, unless it's spared as
   README.md says. A far short one is never spared. The chart, the report and the summary name the
   same ranges.
8. The band leaves room above and below the curve, unless the curve is at 100% or 0% on that side.
9. A panel's `overconfident` and `unshaded` rows count each answer exactly once. Filtering the panel's
   rows of the file by a row's `from` and `to`, as 64-bit floats, selects exactly that row's answers,
   and the chart agrees with its figures.
10. The bars add up to the answers in view.
11. Zooming changes no finding, and never shades a prediction that isn't overconfident. A range in
    view is always visible or pointed at.
12. Each pool shown is made of whole neighboring pools of the fit, and has exactly their answers.
13. `--min-pool` never adds, removes or moves an overconfident range. With N of 1 it changes nothing.
14. The band is pale between neighboring predictions that are more than 5 points apart, with the same
    edges, and is plain to see at each prediction. The legend explains any pale stretch in view.

## Other rules that a user would notice
- Labels round to a hundredth of a percent, so two pools may show the same prediction, and a band
  that's just under the diagonal may seem in the report to touch it. An overconfident range's label
  has more places if rounding would take in a neighboring strip.
- Each panel is pooled by itself, so the rules above hold for each, and one prediction may be in a
  pool of both.
- Neighbors that do exactly as well as each other share a pool.
- A small pool that the band kept from joining is tried again when a neighbor changes, and goes before
  any higher one. Joins aren't undone, so with a very large N a tiny pool may be left beside a wide
  one that it can no longer join.
- `--min-pool` is written as an integer that fits in 64 bits, like `--seed`. So `10.0` is refused.
- One bad row fails the whole run, with its line number. So does a file with no answers. If only one
  kind of gap has none, its panel says so.
- Column names and outcomes can be in any case. Spaces around a value are ignored, but a quoted cell
  can have none outside its quotes. Only the three columns that are used need names of their own.
- The band is made of strips that span at most half a percent of predictions. A strip is below the
  diagonal if its top is strictly below its lowest prediction, so a range may be part of a pool.
  Strips get thinner toward the ends of a cluster of predictions, so that few answers go unjudged.
- Only the answers from a strip's highest prediction upward can bring its top down, and only those
  from its lowest downward can bring its bottom up. So where predictions seldom tie, the band flares
  at the ends of a cluster, and its last few answers aren't shaded. The strip's other answers widen
  it where recall falls among them. A top is then raised to match any higher one on its left, and a
  bottom is lowered to match any lower one on its right.
- Overconfident strips with no other prediction between them make one range, which may span
  predictions that were never made. There the curve and the band are joined by straight lines, which
  decide nothing.
- A range's low end is spared once, in exact arithmetic. What's left isn't judged again, so it did
  worse than predicted, but may not be clearly short by itself. Far short is judged a strip at a time,
  so poor answers that are spread thinly over many strips may still be spared.
- A range or a whole band with under 5 pixels in view is drawn 5 pixels wide, with the band and the
  curve stretched to match. The stretching stops at the plot's edge, halfway to the next strip, and
  before a shaded strip would meet the diagonal. Nothing is stretched into view from outside it.
  Shading that's still thinner gets a pointer, which the legend then explains. Close pointers merge.
- Each prediction in view keeps 5 pixels of plain band, which come out of any pale stretch beside it.
  They're centered on it, except at an end of the band or the view. A pale stretch has its key in the
  legend even where a zoom leaves only a sliver of it, or leaves the band above or below the plot.
- A range or a pool is in view if any of it is, even just an end, or a part where no prediction was
  made. A pool on the frame keeps its whole thickness. The ranges that are wholly outside are named
  in the tooltip of the line that counts them.
- Ticks are 1, 2 or 5 times a power of ten apart, so an axis may have none at its ends.
- Ranges are ranked by their rounded shortfalls, so two that look tied are.
- A bar's red part is its share of the bar's height, however thin. If several bars are tallest, the
  first is labeled. A panel with no answers has no bars or sizes.
- `--zoom 0,1` is refused beside `--summary` or `--report`, though it's the default.
- A panel with more than two ranges, or two whose labels don't fit, gives their number in its
  heading, and the tooltips and the report name them.
- Predictions that are too low aren't shaded.
- `--out` is written whole or not at all, and is refused if it's the input.
