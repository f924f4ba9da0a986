import ./drawing/frames { pixels }
import ./joining { MinPool }
import ./pools { Chance, Fraction }
import ./reviews { Review }
import ./samples { Few, Tenths, findings_of, from_tenths, repeated }
import ./summary
import ./svg_reading {
  apart_from_pools, bar_counts, bar_heights, hair, last_number, pale_stretches, shapes, texts,
  tints,
}
import ./views

// Returns the SVG of the short gaps' panel and of the long gaps'.
fn panels(all: [Review], view: View = views.everything, min_pool: MinPool = 1) -> (Text, Text) {
  svg = draw(findings_of(all, min_pool), view)
  (short, long) = svg.cut_text(`<g class="long"`)
  (short, long else panic("there are always two panels"))
}

// The distance between neighboring predictions. A pixel is 0.0023.
table Spacing | distance: Fraction {
  least       | Fraction.units(1)
  subpixel    | 0.0001
  pixel       | 0.002
  percent     | 0.01
  twentieth   | 0.05
}

// The groups are on either side of `middle`, and those that would pass 0 or 1 are put there.
fn cluster(middle: Tenths, spacing: Spacing, groups: [(Tenths, Few, Few)]) -> List<Review> {
  groups.flat_map(((place, right, wrong)) => {
    predicted = from_tenths(middle) + spacing.distance * (place - 5)
    repeated(predicted.clamp(0, 1), right, right + wrong, 1.0)
  })
}

// How many steps a view's end is from a prediction.
type Place = Int where -6 <= it <= 6

fn is_at(corner: (F64, F64), x: F64, y: F64) -> Bool {
  (corner.0 - x).abs() <= hair and (corner.1 - y).abs() <= hair
}

// Reads the short gaps' picture back from its SVG, and compares it with the findings.
fn expect_a_true_picture(all: [Review], min_pool: MinPool = 1) {
  panel = findings_of(all, min_pool).short
  (svg, _) = panels(all, views.everything, min_pool)
  if all.is_empty() { return }

  // The outline runs along the top and back along the bottom, with two corners for each strip.
  outline = shapes(svg, `class="band"`)[0]
  expect outline.size == 4 * panel.band.size
  top = outline[..outline.size / 2]
  bottom = outline[outline.size / 2..].reversed()
  expect top.map(at => at.0).is_sorted()
  for i, strip in panel.band {
    expect -hair <= F64(strip.from) - top[2 * i].0 <= 2.5 / 440.0 + hair
    expect -hair <= top[2 * i + 1].0 - F64(strip.to) <= 2.5 / 440.0 + hair
    for at in [2 * i, 2 * i + 1] {
      expect is_at(top[at], bottom[at].0, F64(strip.high))
      expect is_at(bottom[at], top[at].0, F64(strip.low))
    }
  }

  // Each tint runs from a corner of the top to a corner, and none of those is above the diagonal.
  // So nor are the straight lines between them.
  expect tints(svg).size == panel.overconfident.size
  for i, (left, right) in tints(svg) {
    range = panel.overconfident[i]
    first = panel.band.count(strip => strip.to < range.from)
    end = panel.band.count(strip => strip.to <= range.to)
    edge = top[2 * first..2 * end]
    expect edge.all(at => at.1 <= at.0 + 1e-9)

    group = svg.split_text(`class="overconfident"`).list()[i + 1]
    shortfall = shapes(group, "<polygon")[0]
    expect shortfall.size == edge.size + 2 and shortfall[..edge.size] == edge
    expect is_at(shortfall[edge.size], right, edge[edge.size - 1].0)
    expect is_at(shortfall[edge.size + 1], left, edge[0].0)
    expect right - left >= 5.0 / 440.0 - hair or group.contains(`class="pointer"`)
  }

  // Each end of a pool is drawn at its height, within its strip, and at the strip's end if that's
  // where it is. So the curve can't leave the band.
  curve = shapes(svg, `class="curve"`)[0]
  expect curve.size == 2 * panel.shown.size
  expect curve.map(at => at.0).is_sorted() and curve.map(at => at.1).is_sorted()
  for i, pool in panel.shown {
    var left = F64(pool.from), right = F64(pool.to)
    for at, strip in panel.band {
      if strip.from == pool.from { left = top[2 * at].0 }
      if strip.to == pool.to { right = top[2 * at + 1].0 }
    }

    share = F64(pool.right) / F64(pool.count)
    expect is_at(curve[2 * i], left, share) and is_at(curve[2 * i + 1], right, share)
  }
}

// --- The curve and the band ---

test "each gap has its own curve, and only the overconfident one is shaded" {
  (short, long) = panels(
    repeated(0.5, 50, 100, 1.0)
      + repeated(0.75, 75, 100, 1.0)
      + repeated(0.5, 25, 100, 9.0)
      + repeated(0.75, 25, 100, 9.0)
  )
  expect shapes(short, `class="curve"`) == [[(0.5, 0.5), (0.5, 0.5), (0.75, 0.75), (0.75, 0.75)]]
  expect shapes(long, `class="curve"`) == [[(0.5, 0.25), (0.75, 0.25)]]
  expect long.contains("Predicted 50% to 75%, recalled 25% (50 of 200)")
  expect not short.contains(`class="overconfident"`)
  expect long.contains(`<rect x="220.00" y="0.00" width="110.00" height="440.00"`)
}

test "as drawn, the curve never falls, and the band is below the diagonal wherever it's shaded" (
  groups: List<(Tenths, Few, Few)>,
) {
  all = groups.flat_map(((tenths, right, wrong)) => {
    repeated(from_tenths(tenths), right, right + wrong, 1.0)
  })

  // These two give the panel a curve to read, even if the groups have no answers.
  (svg, _) = panels(all + repeated(0, 0, 1, 1.0) + repeated(1, 1, 1, 1.0))
  curve = shapes(svg, `class="curve"`)[0]
  expect curve.map(at => at.0).is_sorted() and curve.map(at => at.1).is_sorted()
  for (left, right) in tints(svg) {
    outline = shapes(svg, `class="band"`)[0].filter(at => left - hair <= at.0 <= right + hair)
    expect not outline.is_empty()
    expect outline.all(at => at.1 <= at.0 + 1e-9)  // A hair's gap rounds to none in pixels.
  }
}

test "the picture shows the findings, however thin the band and however close the neighbors" (
  middle: Tenths,
  spacing: Spacing,
  groups: List<(Tenths, Few, Few)>,
) {
  expect_a_true_picture(cluster(middle, spacing, groups))
}

test "the picture shows the findings for every mix of three poor, fair and perfect neighbors" {
  scores: List<(Few, Few)> = [(0, 0), (0, 30), (15, 15), (30, 0)]
  spacing = each(Spacing.all)
  middle = each(0, 5, 9, 10)
  for mix in 0..64 {
    groups: List<(Tenths, Few, Few)> = List.filled_by(3, i => {
      (right, wrong) = scores[(mix >> (2 * i)) & 3]
      (Tenths(4 + i), right, wrong)
    })

    expect_a_true_picture(cluster(middle, spacing, groups))
  }
}

type Least = Int where 2 <= it <= 100

test "small pools are drawn joined, and the band, the shading, the sizes and the bars don't change" (
  middle: Tenths,
  spacing: Spacing,
  groups: List<(Tenths, Few, Few)>,
  least: Least,
) {
  all = cluster(middle, spacing, groups)
  expect_a_true_picture(all, least)

  (joined, _) = panels(all, views.everything, least)
  expect joined.count(`class="pool"`) == findings_of(all, least).short.shown.size
  expect apart_from_pools(joined) == apart_from_pools(panels(all).0)
}

// --- Shading ---

test "a lone prediction's band and shading can be seen, and an empty panel says so" {
  (short, long) = panels(repeated(0.5, 0, 20, 1.0))
  expect short.count(`<rect x="217.50" y="0.00" width="5.00"`) == 1
  expect shapes(short, "<polygon").map(corners => corners.map(at => pixels(at.0 * 440.0)).join(" "))
    == ["217.50 222.50 222.50 217.50", "217.50 222.50 222.50 217.50"]
  expect not short.contains(`class="pointer"`) and not short.contains("Points at")
  expect long.contains("No answers") and not long.contains(`class="curve"`)
}

test "a thin band keeps each strip's height, and its shading stops short of an honest neighbor" {
  all = repeated(0.9, 50, 100, 1.0) + repeated(0.91, 91, 100, 1.0)
  expect_a_true_picture(all)
  expect panels(all).0.contains(`<rect x="393.50" y="0.00" width="4.70"`)
  expect_a_true_picture(all + repeated(0, 0, 1, 1.0) + repeated(1, 1, 1, 1.0))
}

test "shading isn't widened to where the diagonal is under the band" {
  all = repeated(0.5, 4880, 10_000, 1.0)
  expect_a_true_picture(all)
  [(left, _)] = tints(panels(all).0) else panic("expected one tint")
  expect (left - F64(findings_of(all).short.band[0].high)).abs() <= hair
}

test "shading that the plot's edge cuts short gets a pointer" {
  all = repeated(1, 0, 100, 1.0)
  expect_a_true_picture(all)
  expect panels(all).0.contains(`<path class="pointer" d="M438.75,-1 `)

  // The legend explains it, whichever panel it's in.
  expect panels(repeated(1, 0, 100, each(1.0, 9.0))).0.contains(">Points at an overconfident range")
}

test "what's spared is neither shaded nor named, though its band is below the diagonal" {
  all = repeated(each(0.5, 0.988), 99, 100, 1.0) + repeated(0.99, 0, 200, 1.0)
  expect_a_true_picture(all)
  (svg, _) = panels(all)
  spared = findings_of(all).short.band[0]
  [(left, _)] = tints(svg) else panic("expected one tint")
  expect spared.high < spared.from and left > max(F64(spared.to), 0.98)
  expect svg.count(">Overconfident at 99%<") == 1
  expect svg.count("<title>Overconfident at 99%: 200 answers, shortfall 198.0<") == 1
  expect svg.contains(">Overconfident: band and answers are below the ideal<")
}

// --- Pale stretches of the band ---

const pale_label = ">No predictions here<"

// How many pixels across the plot each prediction is.
fn places_of(predictions: [Chance], view: View) -> List<F64> {
  predictions.map(p => F64(p - view.from) / F64(view.to - view.from) * 440.0)
}

// Returns the stretches between neighboring predictions that are far apart, in pixels.
fn empty_stretches(predictions: [Chance], view: View) -> List<(F64, F64)> {
  places = places_of(predictions, view)
  var empty = List<(F64, F64)>()
  for i in 1..predictions.size {
    if predictions[i] - predictions[i - 1] > 0.05 { empty.push((places[i - 1], places[i])) }
  }

  empty
}

// A hair, in pixels.
const slack = hair * 440.0

// Compares a panel's pale stretches with its own predictions.
fn expect_true_pale_stretches(svg: Str, gap: Gap, predictions: [Chance], view: View) {
  pale = pale_stretches(svg, gap)
  places = places_of(predictions, view)
  empty = empty_stretches(predictions, view)

  // Only the long stretches with no prediction are pale, and all but 5 pixels at each end are.
  for (left, right) in pale {
    expect empty.any(((from, to)) => from - slack <= left and right <= to + slack)
  }

  for (from, to) in empty {
    start = max(from + 5.0, 0.0)
    end = min(to - 5.0, 440.0)
    expect start >= end - slack
      or pale.any(((left, right)) => left - slack <= start and end <= right + slack)
  }

  // Each prediction in view has 5 pixels of plain band, unless no pale stretch cuts that short.
  for i, predicted in predictions {
    if pale.is_empty() or not (view.from <= predicted <= view.to) { continue }
    outline = shapes(svg, `class="band"`)[0].map(at => at.0 * 440.0)
    var start = max(outline[0], 0.0), end = min(outline[outline.size / 2], 440.0)
    for (left, right) in pale {
      if right < places[i] { start = max(start, right) } else { end = min(end, left) }
    }

    expect start - slack <= places[i] <= end + slack and end - start >= 5.0 - 2.0 * slack
  }
}

fn is_anything_pale(svg: Str, gap: Gap, predictions: [Chance], view: View) -> Bool {
  empty = empty_stretches(predictions, view)

  // At the frame, a pale stretch may be thinner than the SVG's hundredth of a pixel.
  has_sliver = svg.contains("<clipPath id=\"plain{Int(gap)}\">")
    and empty.any(((from, to)) => 0.0 < min(to, 440.0) - max(from, 0.0) <= 5.0 + slack)
  not pale_stretches(svg, gap).is_empty() or has_sliver
}

// The distance from one prediction to the next.
table Stride | distance: Fraction {
  least      | Fraction.units(1)
  pixel      | 0.002
  at_limit   | 0.05
  over_limit | 0.05 + Fraction.units(1)
  long       | 0.3
}

// Each group is a stride above the one before, and those that would pass 1 are put there.
fn strung_out(start: Tenths, groups: [(Stride, Few, Few)], days: F64) -> List<Review> {
  var all = List<Review>(), predicted = from_tenths(start)
  for (stride, right, wrong) in groups {
    all.append(repeated(predicted.clamp(0, 1), right, right + wrong + 1, days))
    predicted += stride.distance
  }

  all
}

fn predictions_of(all: [Review]) -> List<Chance> {
  var predictions = all.map(review => review.answer.predicted).sorted()
  predictions.dedup()
  predictions
}

test "the band is pale from 25% to 95%, but not from 20% to 25% or at 95% itself" {
  all = repeated(0.2, 40, 200, 1.0) + repeated(0.25, 50, 200, 1.0) + repeated(0.95, 190, 200, 1.0)
  (svg, _) = panels(all)
  expect pale_stretches(svg) == [(112.5, 413.0)] and svg.contains(pale_label)
  expect_a_true_picture(all)

  (between, _) = panels(all, View { from: 0.3, to: 0.9 })
  expect pale_stretches(between) == [(0.0, 440.0)] and between.contains(pale_label)

  (beside, _) = panels(all, each(View { from: 0, to: 0.25 }, View { from: 0.95, to: 1 }))
  expect pale_stretches(beside).is_empty() and not beside.contains(pale_label)
}

test "a pale stretch that's too thin to draw still has its key" {
  all = repeated(0.1, 0, 1, 1.0) + repeated(0.4, 0, 1, 1.0)
  view = View { from: 0.099011363636364, to: 0.100011363636364 }
  (svg, _) = panels(all, view)
  expect pale_stretches(svg).is_empty() and svg.contains(pale_label)
  expect_true_pale_stretches(svg, :short, [0.1, 0.4], view)
  expect is_anything_pale(svg, :short, [0.1, 0.4], view)
}

test "at any zoom, the band is pale just between far neighbors, and the legend then says why" (
  start: Tenths,
  short_groups: [(Stride, Few, Few); 5],
  long_groups: [(Stride, Few, Few); 2],
  edge_at: Few,
  nudge: Place,
) {
  set_time_limit(120s)
  short = strung_out(start, short_groups, 1.0)
  long = strung_out(start, long_groups, 9.0)
  edges = predictions_of(short + long)
  var zooms: List<View> = [views.everything]
  widths: List<Fraction> = [0.001, 0.4]
  for across in widths {
    edge = edges[edge_at % edges.size] + Fraction.units(nudge * across.units / 440)
    for left in [edge, edge - across] {
      from = left.clamp(0, 1 - across)
      zooms.push(View { from, to: from + across })
    }
  }

  for view in zooms {
    (first, second) = panels(short + long, view)
    expect_true_pale_stretches(first, :short, predictions_of(short), view)
    expect_true_pale_stretches(second, :long, predictions_of(long), view)
    is_short_pale = is_anything_pale(first, :short, predictions_of(short), view)
    is_long_pale = is_anything_pale(second, :long, predictions_of(long), view)
    expect first.contains(pale_label) == (is_short_pale or is_long_pale)
  }
}

// --- Words and bars ---

test "a range's label isn't rounded onto an honest neighbor" {
  cases: List<(Chance, Chance, Str)> = [
    (0.99999, 1, "99.999%"),
    (0.899999999999999, 0.9, "89.9999999999999%"),
    (0.89999, 0.91, "90%"),
  ]
  (poor, honest, label) = each(cases)
  (svg, _) = panels(repeated(poor, 50, 100, 1.0) + repeated(honest, 100, 100, 1.0))
  expect svg.count(">Overconfident at {label}<") == 1
  expect svg.count("<title>Overconfident at {label}: 100 answers, shortfall ") == 1
}

test "a heading counts the ranges if they're many or long, and each tooltip names its own" {
  scores: List<(Chance, Size)> = [
    (0.2, 100),
    (0.21, 250),
    (0.5, 400),
    (0.51, 550),
    (0.8, 700),
    (0.81, 850),
  ]
  all = scores.flat_map(((predicted, right)) => repeated(predicted, right, 1000, 1.0))
  expect_a_true_picture(all)
  (svg, _) = panels(all)
  expect svg.contains(">Overconfident in the 3 shaded ranges<")
  expect panels(all, View { from: 0.6, to: 1 }).0.contains(">Overconfident in 3 ranges<")
  expect svg.split_text("<title>Overconfident at ").list()[1..].map(rest => rest.cut('<').0) == [
    "20%: 1,000 answers, shortfall 100.0",
    "50%: 1,000 answers, shortfall 100.0",
    "80%: 1,000 answers, shortfall 100.0",
  ]

  (wordy, _) = panels(
    repeated(0.412345678901234, 100, 1000, 1.0)
      + repeated(0.499999999999999, 100, 1000, 1.0)
      + repeated(0.5, 550, 1000, 1.0)
      + repeated(0.899999999999999, 700, 1000, 1.0)
      + repeated(0.9, 950, 1000, 1.0)
  )
  expect wordy.contains(">Overconfident in the 2 shaded ranges<")
}

test "each panel gives its own sizes" {
  (short, long) = panels(
    repeated(0.5, 90, 100, 1.0) + repeated(0.99, 0, 200, 1.0) + repeated(0.5, 6000, 9000, 9.0)
  )
  expect texts(short, `class="caption"`) == [
    "300 of 300 answers in view",
    "All answers together",
    "Mean prediction 82.67%, recall 30%",
    "Shortfall 158.0, give or take 10.4 for luck",
    "The overconfident range",
    "99%: 200 answers, shortfall 198.0",
  ]
  expect texts(long, `class="caption"`) == [
    "9,000 of 9,000 answers in view",
    "All answers together",
    "Mean prediction 50%, recall 66.67%",
    "Shortfall -1,500.0, give or take 94.9 for luck",
  ]
}

test "every chart says what its band supposes, above its bottom edge" {
  all = repeated(0.9, each(0, 85), 100, each(1.0, 9.0))
  svg = draw(findings_of(all, each(1, 200)), each(views.everything, View { from: 0, to: 0.5 }))
  (before, after) = svg.cut_text(
    ">The band supposes independent answers. Many answers from one learner make it too narrow.<"
  )
  expect after is not none

  top = last_number(before, "translate(80 ", ')') + last_number(before, `<text y="`, '"')
  expect top + 10 <= last_number(before, `viewBox="0 0 1100 `, '"')
}

test "bars are in proportion, but one answer is a pixel high, and the tallest is labeled" {
  (short, long) = panels(
    repeated(0, 0, 1, 1.0)
      + repeated(0.5, 1000, 2000, 1.0)
      + repeated(0.98, 600, 1000, 1.0)
      + repeated(1, 200, 200, 1.0)
  )
  var expected = List.filled(50, (0.0, 0.0))
  expected[0] = (1.0, 0.0)
  expected[25] = (50.0, 0.0)
  expected[49] = (30.0, 25.0)
  expect bar_heights(short) == expected
  expect short.contains(
    `class="bar" transform="translate(220.50 0)"><title>Predicted 50% to under 52%: 2,000 answers, 0 in `
  )
  expect short.contains(">Predicted 98% to 100%: 1,200 answers, 1,000 in overconfident ranges<")
  expect texts(short, `class="tallest" x="228.80"`) == ["2,000 answers"]
  expect bar_heights(long).is_empty()
}

// --- Zooming ---

// Reads the short gaps' zoomed picture back, and compares it with the answers and the summary.
fn expect_a_true_zoom(all: [Review], view: View) {
  if all.is_empty() { return }
  findings = findings_of(all)
  ranges = findings.short.overconfident
  (svg, _) = panels(all, view)
  across = F64(view.to - view.from)

  // Each range in view has its tint, and no tint reaches a prediction outside its range.
  seen = ranges.filter(range => range.from <= view.to and view.from <= range.to)
  predictions = all.map(review => review.answer.predicted).filter(p => view.from <= p <= view.to)
  expect tints(svg).size == seen.size
  for i, (left, right) in tints(svg) {
    start = F64(max(seen[i].from, view.from) - view.from) / across
    end = F64(min(seen[i].to, view.to) - view.from) / across
    expect 0.0 <= left and -hair <= start - left <= 2.5 / 440.0 + hair
    expect right <= 1.0 + hair and -hair <= right - end <= 2.5 / 440.0 + hair
    group = svg.split_text(`class="overconfident"`).list()[i + 1]
    expect right - left >= 5.0 / 440.0 - hair or group.contains(`class="pointer"`)
    for predicted in predictions.filter(p => p < seen[i].from or p > seen[i].to) {
      expect not (left + hair < F64(predicted - view.from) / across < right - hair)
    }
  }

  expect svg.contains(">Points at") == svg.contains(`class="pointer"`)
  blamed = predictions.count(p => ranges.any(range => range.from <= p <= range.to))
  expect bar_counts(svg).sum(bar => bar.0) == predictions.size
  expect bar_counts(svg).sum(bar => bar.1) == blamed

  lines = texts(svg, `class="caption"`)
  outside = ranges.size - seen.size
  expect lines[0].replace(",", "").starts_with("{predictions.size} of {all.size} answer")
  expect lines[1].starts_with(
    if outside > 0 { "{outside} overconfident range" } else { "All answers" }
  )
  expect lines[1 + Int(outside > 0)..] == texts(panels(all).0, `class="caption"`)[1..]

  for row in summary.write(findings).lines()[1..] {
    [_, name, _, _, count, _, _, short, luck] = row.split(',').list() else panic("nine cells")
    if name == "all" {
      expect svg.contains(">Shortfall {short.with_commas()}, give or take {luck} for luck<")
    } else if name == "overconfident" {
      expect svg
        .replace(",", "")
        .replace("answers", "answer")
        .contains("%: {count} answer shortfall {short}")
    }
  }
}

test "both panels share the axes, and a pool in either one lowers the vertical axis" {
  all = repeated(0.9, 90, 100, 1.0) + repeated(0.9, 62, 100, 9.0) + repeated(0.1, 10, 100, 9.0)
  (short, long) = panels(all, View { from: 0.895, to: 0.905 })
  for svg in [short, long] {
    expect texts(svg, `class="across"`) == ["89.5%", "90%", "90.5%"]
    expect texts(svg, `class="up"`) == ["60%", "65%", "70%", "75%", "80%", "85%", "90%", "95%"]
    expect svg.contains(`class="across" x="220.00" y="458" text-anchor="middle">90%<`)
    expect svg.contains(`class="up" x="-8" y="66.86" text-anchor="end">90%<`)
    expect svg.contains(`class="ideal" d="M0.00,69.14 L440.00,56.57"`)
  }

  expect short.contains(`class="pool" d="M220.00,62.86 220.00,62.86"`)
  expect long.count(`class="pool"`) == 1
  expect tints(long) == [(217.5 / 440.0, 222.5 / 440.0)]
}

test "the band, the curve and the shading are clipped to the frame" {
  (svg, _) =
    panels(repeated(0.5, 0, 99, 1.0) + repeated(0.9, 0, 99, 1.0), View { from: 0.6, to: 0.7 })
  expect svg.contains(`<clipPath id="frame"><rect width="440" height="440"/></clipPath>`)
  expect svg.count(`clip-path="url(#frame)"><polygon `) == 2 and svg.count("<polygon") == 2
  expect svg.contains(`stroke-width="1.25" clip-path="url(#frame)"/>`)
  expect svg.contains(`class="pool" d="M0.00,440.00 440.00,440.00"`)
  expect tints(svg) == [(0.0, 1.0)]

  // The range is in view, though none of its answers is.
  expect texts(svg, `class="caption"`)[..2] == ["0 of 198 answers in view", "All answers together"]
  expect bar_heights(svg) == List.filled(50, (0.0, 0.0)) and not svg.contains(`class="tallest"`)
}

test "a range that only touches the view is widened and pointed at, and one just outside isn't drawn" {
  all = repeated(0.5, 0, 100, 1.0) + repeated(0.9, 0, 100, 1.0)
  (above, _) = panels(all, View { from: 0.9, to: 1 })
  expect above.contains(`<rect x="0.00" y="0.00" width="2.50"`)
  expect above.contains(`class="pointer" d="M1.25,-1 `) and above.contains(">Points at")
  (below, _) = panels(all, View { from: 0.4, to: 0.5 })
  expect below.contains(`<rect x="437.50" y="0.00" width="2.50"`)
  expect below.contains(`class="pointer" d="M438.75,-1 `)

  (outside, _) = panels(
    all,
    each(View { from: 0.900000000000001, to: 1 }, View { from: 0.4, to: 0.499999999999999 }),
  )
  expect tints(outside).is_empty() and not outside.contains("Points at")
  expect outside.contains(">1 overconfident range wholly outside the view<")
  expect outside.contains("<title>Overconfident at 50% to 90%: 200 answers, shortfall 140.0<")
}

test "a zoomed picture shows the findings, wherever the view's ends fall among the predictions" (
  middle: Tenths,
  spacing: Spacing,
  groups: List<(Tenths, Few, Few)>,
  place: Place,
) {
  edge = from_tenths(middle) + spacing.distance * place
  widths: List<Fraction> = [0.001, 0.03, 0.4]
  for across in widths {
    for start in [edge, edge - across] {
      from = start.clamp(0, 1 - across)
      expect_a_true_zoom(cluster(middle, spacing, groups), View { from, to: from + across })
    }
  }
}
