// Reads shapes and words back from a chart's SVG, for its tests. The sizes are written out here,
// and not taken from the code that draws, so that a slip there can't change both.
import ./gaps { Gap }

// The SVG rounds to a hundredth of a pixel. A tint's right edge is the sum of two such numbers.
pub const hair = 0.0101 / 440.0

// Returns the text that follows each tag that starts with `opening`.
pub fn texts(svg: Str, opening: Str) -> List<Text> {
  svg.split_text(opening)
    .list()[1..]
    .map(rest => { "{(rest.cut('>').1 else panic("the tag ends")).cut('<').0}" })
}

// Returns the number between the last `opening` and the `closing` after it.
pub fn last_number(svg: Str, opening: Str, closing: u8) -> Int {
  rest = svg.split_text(opening).last() else panic("a split has a part")
  rest.bytes.cut(closing).0.to_int() else panic("not a number")
}

// Returns the points of each shape that starts with `opening`, as shares of the plot's axes.
pub fn shapes(svg: Str, opening: Str) -> List<List<(F64, F64)>> {
  svg.split_text(opening).list()[1..].map(rest => {
    points = rest.cut_text(`points="`).1 else panic("the shape has points")
    points.cut('"').0.split(' ').map(pair => {
      [x, y] = pair.split(',').filter_map(number => number.to_float()) else panic("not a point")
      (x / 440.0, 1.0 - y / 440.0)
    })
  })
}

// Returns the left and right edges of each tint, as shares of the axis.
pub fn tints(svg: Str) -> List<(F64, F64)> {
  svg.split_text(`<g opacity="0.1"><rect `).list()[1..].map(tint => {
    [left, _, across, ..] =
      tint.split('"').filter_map(number => number.to_float()) else panic("not a rectangle")
    (left / 440.0, (left + across) / 440.0)
  })
}

// Returns the stretches of a panel's plot where its band is drawn pale, in pixels. A pale band has
// a plain copy over it, with the same outline, which is clipped to some boxes.
pub fn pale_stretches(svg: Str, gap: Gap = :short) -> List<(F64, F64)> {
  some(rest) = svg.cut_text(`class="band"`).1 else return []
  group = rest.cut_text("</g>").0
  if not group.contains(`fill-opacity="0.3"`) { return [] }
  outlines = shapes(group, "<polygon")
  some(clip) = svg.cut_text("<clipPath id=\"plain{Int(gap)}\">").1 else {
    expect outlines.size == 1
    return [(0.0, 440.0)]
  }

  expect outlines.size == 2 and outlines[0] == outlines[1]
  expect group.ends_with(" clip-path=\"url(#plain{Int(gap)})\"/>")
  var stretches = List<(F64, F64)>(), start = 0.0
  for box in clip.cut_text("</clipPath>").0.split_text("<rect").list()[1..] {
    [left, across, tall] =
      box.split('"').filter_map(number => number.to_float()) else panic("not a box")
    expect tall == 440.0
    if left > start { stretches.push((start, left)) }
    start = (left + across).round_to(2)
  }

  if start < 440.0 { stretches.push((start, 440.0)) }
  stretches
}

// Returns the height of each bar and of its red part. Both stand on the baseline.
pub fn bar_heights(svg: Str) -> List<(F64, F64)> {
  svg.split_text(`class="bar"`).list()[1..].map(bar => {
    [_, _, _, _, top, _, tall, red_top, _, red] = bar.cut_text("</g>").0
        .split('"')
        .filter_map(number => number.to_float())
      else panic("a bar has three boxes")
    expect top == -tall and red_top == -red
    (tall, red)
  })
}

// Returns the number of answers in each bar, and in its red part.
pub fn bar_counts(svg: Str) -> List<(Int, Int)> {
  svg.split_text(`class="bar"`).list()[1..].map(bar => {
    [count, red] = bar.cut('/').0.replace(",", "").words().filter_map(word => word.to_int())
      else panic("a bar's tooltip has two counts")
    (count, red)
  })
}

// Returns the lines that joining small pools has no reason to change.
pub fn apart_from_pools(svg: Str) -> List<Str> {
  marks = [`class="curve"`, `class="pool"`, `<text y="-33"`, "Seed 1<"]
  svg.lines().filter(line => not marks.any(mark => line.contains(mark)))
}
