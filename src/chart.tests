import ./band { Sampling }
import ./pools { Answer, Fraction }
import ./reviews { Review }

fn repeated(predicted: Chance, right: Size, count: Size, days: F64) -> List<Review> {
  List.filled_by(count, i => Review { answer: Answer { predicted, is_right: i < right }, days })
}

// Returns the SVG of the short gaps' panel and of the long gaps'.
fn panels(all: [Review]) -> (Text, Text) {
  svg = draw(Calibration(all, 7.0, Sampling { seed: 1, redraws: 400 }))
  (short, long) = svg.cut_text(`<g class="long"`)
  (short, long else panic("there are always two panels"))
}

// Returns the points of each shape that starts with `opening`, as shares of the plot's axes.
fn shapes(svg: Str, opening: Str) -> List<List<(F64, F64)>> {
  svg.split_text(opening).list()[1..].map(rest => {
    points = rest.cut_text(`points="`).1 else panic("the shape has points")
    points.cut('"').0.split(' ').map(pair => {
      [x, y] = pair.split(',').filter_map(number => number.to_float()) else panic("not a point")
      (x / 440.0, 1.0 - y / 440.0)
    })
  })
}

test "each gap has its own curve, and only the overconfident one is shaded" {
  (short, long) = panels(
    repeated(0.5, 50, 100, 1.0)
      + repeated(0.75, 75, 100, 1.0)
      + repeated(0.5, 25, 100, 9.0)
      + repeated(0.75, 25, 100, 9.0)
  )
  expect shapes(short, `class="curve"`) == [[(0.5, 0.5), (0.5, 0.5), (0.75, 0.75), (0.75, 0.75)]]
  expect shapes(long, `class="curve"`) == [[(0.5, 0.25), (0.75, 0.25)]]
  expect long.contains("Predicted 50% to 75%, recalled 25% (50 of 200)")
  expect not short.contains(`class="overconfident"`)
  expect long.contains(`<rect x="220.00" y="0.00" width="110.00" height="440.00"`)
}

test "a lone prediction's band and shading can be seen, and an empty panel says so" {
  (short, long) = panels(repeated(0.5, 0, 20, 1.0))
  expect short.count(`<rect x="217.50"`) == 3 and short.count(` width="5.00"`) == 3
  expect long.contains("No answers") and not long.contains(`class="curve"`)
}

type Tenths = Int where 0 <= it <= 10
type Few = Int where 0 <= it <= 30

test "as drawn, the curve never falls, and the band is below the diagonal wherever it's shaded" (
  groups: List<(Tenths, Few, Few)>,
) {
  all = groups.flat_map(((tenths, right, wrong)) => {
    repeated(Fraction.units(tenths * 100_000_000_000_000), right, right + wrong, 1.0)
  })

  // These two keep the band wide enough to be a polygon.
  (svg, _) = panels(all + repeated(0, 0, 1, 1.0) + repeated(1, 1, 1, 1.0))
  curve = shapes(svg, `class="curve"`)[0]
  expect curve.map(at => at.0).is_sorted() and curve.map(at => at.1).is_sorted()
  for tint in svg.split_text(`<g opacity="0.1"><rect `).list()[1..] {
    [left, _, across, ..] =
      tint.split('"').filter_map(number => number.to_float()) else panic("not a rectangle")
    outline =
      shapes(svg, `class="band"`)[0].filter(at => -0.01 <= at.0 * 440.0 - left <= across + 0.01)
    expect not outline.is_empty()
    expect outline.all(at => at.1 <= at.0 + 1e-9)  // A hair's gap rounds to none in pixels.
  }
}
