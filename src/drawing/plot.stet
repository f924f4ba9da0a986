// Draws a panel's findings: its headline, and then the shading, the band, the ideal and the curve.
import markup
import ../band { Strip }
import ../calibration { Panel }
import ../captions
import ../figures { Figures }
import ../gaps { Gap }
import ../layout { Layout }
import ../pools { Pool }
import ../verdict { Range }
import ../views { View }
import ../wording
import ./frames { Frame, pixels, plot_size }
import ./style {
  band_color, band_opacity, curve_color, faint_ink, ideal_dashes, line_stroke, pale_opacity,
  pool_stroke, warning_color,
}

fn top_edge(strips: [Strip], frame: Frame) -> Text {
  strips.map(strip => frame.step(strip.from, strip.to, strip.high)).join(" ")
}

// Shading that had no room to be widened may be too thin to see.
pub fn needs_pointer(shade: Range, view: View) -> Bool {
  view.cut(shade.from, shade.to) is some(seen) and seen.to - seen.from < layout.thinnest(view)
}

// Tints the shade, and fills the space between the band's top and the diagonal more strongly.
fn shading(tooltip: Str, shade: Range, strips: [Strip], frame: Frame) -> Html {
  Range { from, to } = shade
  seen = frame.across.cut(from, to) else return ""
  left = frame.x_of(seen.from)
  right = frame.x_of(seen.to)
  inside = strips.filter(strip => from <= strip.from <= to)
  pointer: Html = if needs_pointer(shade, frame.across) {
    """
      <path class="pointer" d="M{pixels((left + right) / 2.0)},-1 l-4,-7 h8 z"/>
      """
  } else {
    ""
  }

  """
    <g class="overconfident" fill="{warning_color}"><title>{tooltip}</title>
    <g opacity="0.1"><rect x="{pixels(left)}" y="0.00" width="{pixels(right - left)}" height="{pixels(F64(plot_size))}"/></g>
    <g opacity="0.4" clip-path="url(#frame)"><polygon points="{top_edge(inside, frame)} {frame.point(to, to)} {frame.point(from, from)}"/></g>
    {pointer}</g>
    """
}

fn outline(strips: [Strip], frame: Frame) -> Text {
  bottom_edge =
    strips.reversed().map(strip => frame.step(strip.to, strip.from, strip.low)).join(" ")
  "{top_edge(strips, frame)} {bottom_edge}"
}

// Returns a box over each part of the plot that's outside the pale stretches.
fn plain_boxes(pale: [Range], frame: Frame) -> List<Html> {
  starts = [frame.across.from] + pale.map(stretch => stretch.to)
  ends = pale.map(stretch => stretch.from) + [frame.across.to]
  var boxes = List<Html>()
  for at, start in starts {
    if start == ends[at] { continue }
    left = frame.x_of(start)
    boxes.push("""
      <rect x="{pixels(left)}" width="{pixels(frame.x_of(ends[at]) - left)}" height="{plot_size}"/>
      """)
  }

  boxes
}

// If any of the band is pale, all of it is drawn so, under a plain copy that's clipped to the rest.
// So the two have the same edges, and no seam.
fn band_shape(drawn: Layout, gap: Gap, frame: Frame) -> Html {
  points = outline(drawn.band, frame)
  if drawn.pale.is_empty() {
    return """
      <polygon points="{points}"/>
      """
  }

  pale: Html = """
    <polygon points="{points}" fill-opacity="{pale_opacity}"/>
    """
  boxes = plain_boxes(drawn.pale, frame)
  if boxes.is_empty() { return pale }
  """
    {pale}
    <clipPath id="plain{Int(gap)}">{boxes}</clipPath>
    <polygon points="{points}" clip-path="url(#plain{Int(gap)})"/>
    """
}

fn diagonal(frame: Frame) -> Html {
  View { from, to } = frame.across
  """
    <path class="ideal" d="M{frame.point(from, from)} L{frame.point(to, to)}" stroke="{faint_ink}" stroke-width="{line_stroke}" stroke-dasharray="{ideal_dashes}"/>
    """
}

// A mark is shortened and not clipped, since clipping would all but hide one in a corner.
fn pool_mark(pool: Pool, frame: Frame) -> Html {
  seen = frame.across.cut(pool.from, pool.to) else return ""
  counts = "{pool.right.with_commas()} of {pool.count.with_commas()}"
  """
    <path class="pool" d="M{frame.step(seen.from, seen.to, pool.recalled())}"><title>Predicted {wording.range(pool.from, pool.to)}, recalled {wording.percent(pool.recalled())} ({counts})</title></path>

    """
}

// A pool that ends where a strip does is stretched with it, so the curve stays inside the band.
fn curve_step(pool: Pool, strips: [Strip], drawn: [Strip], frame: Frame) -> Text {
  Range { from, to } = layout.as_drawn(Range { from: pool.from, to: pool.to }, strips, drawn)
  frame.step(from, to, pool.recalled())
}

fn fitted_curve(panel: Panel, drawn: [Strip], frame: Frame) -> Html {
  points = panel.shown.map(pool => curve_step(pool, panel.band, drawn, frame)).join(" ")
  """
    <g fill="none" stroke="{curve_color}" stroke-linecap="round" stroke-linejoin="round">
    <polyline class="curve" points="{points}" stroke-width="{line_stroke}" clip-path="url(#frame)"/>
    <g stroke-width="{pixels(pool_stroke)}">{panel.shown.map(pool => pool_mark(pool, frame))}</g>
    </g>
    """
}

// `ranges` and `drawn.shaded` line up, since each has an item for each of the panel's overconfident
// ranges, in order. `figures.of_ranges` and `Layout.new` claim that.
pub fn draw(panel: Panel, gap: Gap, drawn: Layout, ranges: [Figures], frame: Frame) -> Html {
  if panel.shown.is_empty() { return diagonal(frame) }
  color = if panel.overconfident.is_empty() { faint_ink } else { warning_color }
  shades = List.filled_by(drawn.shaded.size, at => {
    shading(captions.range_tooltip(ranges[at], panel.band), drawn.shaded[at], drawn.band, frame)
  })

  """
    <text y="-14" fill="{color}">{captions.headline(panel, frame.across)}</text>
    {shades}
    <g class="band" fill="{band_color}" opacity="{band_opacity}" clip-path="url(#frame)">{band_shape(drawn, gap, frame)}</g>
    {diagonal(frame)}
    {fitted_curve(panel, drawn.band, frame)}
    """
}
