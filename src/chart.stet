// Draws the findings as SVG, with a panel for short gaps beside one for long gaps.
import markup
import ./axes
import ./band { Strip }
import ./bars { Bar }
import ./calibration { Calibration, Gap, Panel }
import ./captions { Line }
import ./drawing/frames { Frame, pixels, plot_size }
import ./drawing/style {
  band_color, band_opacity, bar_color, curve_color, faint_ink, grid_color, ideal_dashes, ink,
  line_stroke, pale_opacity, pool_stroke, warning_color,
}
import ./figures { Figures }
import ./layout { Layout }
import ./pools { Pool }
import ./verdict { Range }
import ./views { View }
import ./wording

const title = "Are the predictions honest?"
const width = 1100
const plot_top = 204
const bars_top = plot_size + 68
const bars_height = 50
const captions_top = bars_top + bars_height + 4
const line_height = 20
const heading_gap = 10

table plot_left(gap: Gap) -> Int {
  :short => 80
  :long  => 620
}

fn top_edge(strips: [Strip], frame: Frame) -> Text {
  strips.map(strip => frame.step(strip.from, strip.to, strip.high)).join(" ")
}

fn grid(frame: Frame) -> Html {
  var lines = List<Html>()
  for tick in axes.ticks(frame.across) {
    x = pixels(frame.x_of(tick))
    lines.push("""
      <path d="M{x},0 V{plot_size}" stroke="{grid_color}"/>
      <text class="across" x="{x}" y="{plot_size + 18}" text-anchor="middle">{wording.percent(tick)}</text>

      """)
  }

  for tick in axes.ticks(frame.up) {
    y = frame.y_of(tick)
    lines.push("""
      <path d="M0,{pixels(y)} H{plot_size}" stroke="{grid_color}"/>
      <text class="up" x="-8" y="{pixels(y + 4.0)}" text-anchor="end">{wording.percent(tick)}</text>

      """)
  }

  """
    <rect width="{plot_size}" height="{plot_size}" fill="none" stroke="{grid_color}"/>
    <g font-size="12" fill="{faint_ink}">{lines}</g>
    <text x="{plot_size / 2}" y="{plot_size + 40}" text-anchor="middle">Predicted chance of remembering</text>
    <text transform="translate(-48 {plot_size / 2}) rotate(-90)" text-anchor="middle">Actually recalled</text>
    """
}

// Shading that had no room to be widened may be too thin to see.
fn needs_pointer(shade: Range, view: View) -> Bool {
  view.cut(shade.from, shade.to) is some(seen) and seen.to - seen.from < layout.thinnest(view)
}

// Tints the shade, and fills the space between the band's top and the diagonal more strongly.
fn shading(tooltip: Str, shade: Range, strips: [Strip], frame: Frame) -> Html {
  Range { from, to } = shade
  seen = frame.across.cut(from, to) else return ""
  left = frame.x_of(seen.from)
  right = frame.x_of(seen.to)
  inside = strips.filter(strip => from <= strip.from <= to)
  pointer: Html = if needs_pointer(shade, frame.across) {
    """
      <path class="pointer" d="M{pixels((left + right) / 2.0)},-1 l-4,-7 h8 z"/>
      """
  } else {
    ""
  }

  """
    <g class="overconfident" fill="{warning_color}"><title>{tooltip}</title>
    <g opacity="0.1"><rect x="{pixels(left)}" y="0.00" width="{pixels(right - left)}" height="{pixels(F64(plot_size))}"/></g>
    <g opacity="0.4" clip-path="url(#frame)"><polygon points="{top_edge(inside, frame)} {frame.point(to, to)} {frame.point(from, from)}"/></g>
    {pointer}</g>
    """
}

fn outline(strips: [Strip], frame: Frame) -> Text {
  bottom_edge =
    strips.reversed().map(strip => frame.step(strip.to, strip.from, strip.low)).join(" ")
  "{top_edge(strips, frame)} {bottom_edge}"
}

// Returns a box over each part of the plot that's outside the pale stretches.
fn plain_boxes(pale: [Range], frame: Frame) -> List<Html> {
  starts = [frame.across.from] + pale.map(stretch => stretch.to)
  ends = pale.map(stretch => stretch.from) + [frame.across.to]
  var boxes = List<Html>()
  for at, start in starts {
    if start == ends[at] { continue }
    left = frame.x_of(start)
    boxes.push("""
      <rect x="{pixels(left)}" width="{pixels(frame.x_of(ends[at]) - left)}" height="{plot_size}"/>
      """)
  }

  boxes
}

// If any of the band is pale, all of it is drawn so, under a plain copy that's clipped to the rest.
// So the two have the same edges, and no seam.
fn band_shape(drawn: Layout, gap: Gap, frame: Frame) -> Html {
  points = outline(drawn.band, frame)
  if drawn.pale.is_empty() {
    return """
      <polygon points="{points}"/>
      """
  }

  pale: Html = """
    <polygon points="{points}" fill-opacity="{pale_opacity}"/>
    """
  boxes = plain_boxes(drawn.pale, frame)
  if boxes.is_empty() { return pale }
  """
    {pale}
    <clipPath id="plain{Int(gap)}">{boxes}</clipPath>
    <polygon points="{points}" clip-path="url(#plain{Int(gap)})"/>
    """
}

// A mark is shortened and not clipped, since clipping would all but hide one in a corner.
fn pool_mark(pool: Pool, frame: Frame) -> Html {
  seen = frame.across.cut(pool.from, pool.to) else return ""
  counts = "{pool.right.with_commas()} of {pool.count.with_commas()}"
  """
    <path class="pool" d="M{frame.step(seen.from, seen.to, pool.recalled())}"><title>Predicted {wording.range(pool.from, pool.to)}, recalled {wording.percent(pool.recalled())} ({counts})</title></path>

    """
}

// A pool that ends where a strip does is stretched with it, so the curve stays inside the band.
fn curve_step(pool: Pool, strips: [Strip], drawn: [Strip], frame: Frame) -> Text {
  from =
    strips.find_where(strip => strip.from == pool.from).map(at => drawn[at].from) else pool.from
  to = strips.find_where(strip => strip.to == pool.to).map(at => drawn[at].to) else pool.to
  frame.step(from, to, pool.recalled())
}

fn fitted_curve(panel: Panel, drawn: [Strip], frame: Frame) -> Html {
  points = panel.pools.map(pool => curve_step(pool, panel.band, drawn, frame)).join(" ")
  """
    <g fill="none" stroke="{curve_color}" stroke-linecap="round" stroke-linejoin="round">
    <polyline class="curve" points="{points}" stroke-width="{line_stroke}" clip-path="url(#frame)"/>
    <g stroke-width="{pixels(pool_stroke)}">{panel.pools.map(pool => pool_mark(pool, frame))}</g>
    </g>
    """
}

fn diagonal(frame: Frame) -> Html {
  View { from, to } = frame.across
  """
    <path class="ideal" d="M{frame.point(from, from)} L{frame.point(to, to)}" stroke="{faint_ink}" stroke-width="{line_stroke}" stroke-dasharray="{ideal_dashes}"/>
    """
}

// One range always fits. The report and the tooltips list every range, however many there are.
fn headline(panel: Panel, view: View) -> Text {
  count = panel.overconfident.size
  listed = wording.verdict(panel)
  if count <= 2 and listed.size <= captions.longest_line { return listed }
  are_in_view = panel.overconfident.all(range => view.meets(range.from, range.to))
  if are_in_view {
    "Overconfident in the {count} shaded ranges"
  } else {
    "Overconfident in {count} ranges"
  }
}

fn results(panel: Panel, gap: Gap, ranges: [Figures], frame: Frame) -> Html {
  if panel.pools.is_empty() { return diagonal(frame) }
  color = if panel.overconfident.is_empty() { faint_ink } else { warning_color }
  drawn = Layout(panel, frame.across)
  shades = List.filled_by(drawn.shaded.size, at => {
    shading(captions.range_tooltip(ranges[at], panel.band), drawn.shaded[at], drawn.band, frame)
  })

  """
    <text y="-14" fill="{color}">{headline(panel, frame.across)}</text>
    {shades}
    <g class="band" fill="{band_color}" opacity="{band_opacity}" clip-path="url(#frame)">{band_shape(drawn, gap, frame)}</g>
    {diagonal(frame)}
    {fitted_curve(panel, drawn.band, frame)}
    """
}

const bar_width = F64(plot_size) / F64(bars.bar_count)

// The clear box behind a bar lets even a low one show its tooltip.
fn bar_shape(bar: Bar, at: Size, tallest: Size) -> Html {
  tall = if bar.count == 0 { 0.0 } else { max(F64(bars_height * bar.count) / F64(tallest), 1.0) }
  red = if bar.count == 0 { 0.0 } else { tall * F64(bar.overconfident) / F64(bar.count) }
  across = pixels(bar_width - 1.0)
  """
    <g class="bar" transform="translate({pixels(bar_width * F64(at) + 0.5)} 0)"><title>{captions.bar_tooltip(bar, at + 1 == bars.bar_count)}</title>
    <rect y="{-bars_height}" width="{across}" height="{bars_height}" fill-opacity="0"/>
    <rect y="{pixels(0.0 - tall)}" width="{across}" height="{pixels(tall)}" fill="{bar_color}"/>
    <rect y="{pixels(0.0 - red)}" width="{across}" height="{pixels(red)}" fill="{warning_color}"/></g>

    """
}

// The label runs from above its bar toward the middle, so it stays within the plot's width.
fn tallest_label(at: Size, count: Size) -> Html {
  if count == 0 { return "" }
  (side, anchor) = if at < bars.bar_count / 2 { (at, "start") } else { (at + 1, "end") }
  """
    <text class="tallest" x="{pixels(bar_width * F64(side))}" y="{-bars_height - 5}" text-anchor="{anchor}" font-size="12">{wording.counted(count, "answer")}</text>
    """
}

fn histogram(panel: Panel, counts: [Bar]) -> Html {
  if panel.answers.is_empty() { return "" }
  tallest = counts.find_max_by(bar => bar.count) else panic("there are always bars")
  most = counts[tallest].count
  """
    <g transform="translate(0 {bars_top + bars_height})">
    {List.filled_by(counts.size, at => bar_shape(counts[at], at, most))}
    <path d="M0,0.5 H{plot_size}" stroke="{grid_color}"/>
    {tallest_label(tallest, most)}
    </g>
    """
}

// Some SVG, and how far down it reaches.
data Block { svg: Html, bottom: Int }

fn sizes(panel: Panel, ranges: [Figures], counts: [Bar], view: View) -> List<Line> {
  all = figures.of_all(panel) else return []
  [captions.in_view(counts, all)]
    + captions.out_of_view(ranges, panel.band, view)
    + captions.totals(all)
    + captions.greatest(ranges, panel.band)
}

fn caption_block(lines: [Line]) -> Block {
  var texts = List<Html>(), y = captions_top
  for line in lines {
    y += if line.tone is :heading { line_height + heading_gap } else { line_height }
    weight = if line.tone is :heading { "bold" } else { "normal" }
    color = if line.tone is :warning { warning_color } else { ink }
    tooltip: Html = if line.tooltip is some(text) { "<title>{text}</title>" } else { "" }
    texts.push("""
      <g>{tooltip}<text class="caption" y="{y}" font-weight="{weight}" fill="{color}">{line.text}</text></g>

      """)
  }

  Block { svg: "{texts}", bottom: y }
}

fn plot(findings: Calibration, gap: Gap, frame: Frame) -> Block {
  panel = findings.panel(gap)
  ranges = figures.of_ranges(panel)
  counts = bars.across(panel, frame.across)
  below = caption_block(sizes(panel, ranges, counts, frame.across))
  svg: Html = """
    <g class="{gap.name}" transform="translate({plot_left(gap)} {plot_top})">
    <text y="-54" font-size="18" font-weight="bold">{wording.heading(gap, findings.long_from)}</text>
    <text y="-33" fill="{faint_ink}">{wording.totals(panel)}</text>
    {grid(frame)}
    {results(panel, gap, ranges, frame)}
    {histogram(panel, counts)}
    {below.svg}</g>
    """
  Block { svg, bottom: plot_top + below.bottom }
}

fn pointer_key(layouts: [Layout], view: View) -> Html {
  if not layouts.any(drawn => drawn.shaded.any(shade => needs_pointer(shade, view))) { return "" }
  """
    <path d="M554,28 l-4,-7 h8 z" fill="{warning_color}"/>
    <text x="576" y="28">Points at an overconfident range that's too thin to see well</text>
    """
}

fn pale_key(layouts: [Layout]) -> Html {
  if layouts.all(drawn => drawn.pale.is_empty()) { return "" }
  """
    <rect x="292" y="41" width="28" height="14" fill="{band_color}" opacity="{band_opacity}" fill-opacity="{pale_opacity}"/>
    <text x="328" y="52">No predictions here</text>
    """
}

fn settings(findings: Calibration) -> Text {
  seed = "Seed {findings.sampling.seed}"
  if findings.min_pool == 1 { return seed }
  "Pools under {findings.min_pool} answers are joined where possible. {seed}"
}

fn legend(findings: Calibration, view: View) -> Html {
  layouts = [Layout(findings.short, view), Layout(findings.long, view)]
  """
    <g transform="translate({plot_left(:short)} 74)" font-size="13">
    <path d="M2,0 h24" stroke="{curve_color}" stroke-width="{pixels(pool_stroke)}" stroke-linecap="round"/>
    <text x="36" y="4">Recall in each pool</text>
    <path d="M190,0 h28" stroke="{faint_ink}" stroke-width="{line_stroke}" stroke-dasharray="{ideal_dashes}"/>
    <text x="226" y="4">Ideal</text>
    <rect x="292" y="-7" width="28" height="14" fill="{band_color}" opacity="{band_opacity}"/>
    <text x="328" y="4">95% band for the whole curve</text>
    <rect x="540" y="-7" width="28" height="14" fill="{warning_color}" opacity="0.45"/>
    <text x="576" y="4">Overconfident: band and answers are below the ideal</text>
    <rect y="17" width="28" height="14" fill="{bar_color}"/>
    <text x="36" y="28">Bars count the answers</text>
    <rect x="292" y="17" width="28" height="14" fill="{warning_color}"/>
    <text x="328" y="28">Those in overconfident ranges</text>
    {pointer_key(layouts, view)}{pale_key(layouts)}</g>
    <text x="{plot_left(:long) + plot_size}" y="44" font-size="12" text-anchor="end" fill="{faint_ink}">{settings(findings)}</text>
    """
}

fn footnote(top: Int) -> Block {
  svg: Html = """
    <g transform="translate({plot_left(:short)} {top})" font-size="13" fill="{faint_ink}">
    <text y="36">Shortfall is how many fewer answers were right than predicted, and is negative if more were. Luck is two standard deviations.</text>
    <text y="54">A range is picked for doing badly, so its shortfall tends to overstate.</text>
    <text y="72">The band supposes independent answers. Many answers from one learner make it too narrow.</text>
    </g>
    """
  Block { svg, bottom: top + 72 }
}

pub fn draw(findings: Calibration, view: View) -> Text {
  frame = Frame {
    across: view,
    up: axes.vertical(view, findings.short.pools + findings.long.pools),
  }

  short = plot(findings, :short, frame)
  long = plot(findings, :long, frame)
  note = footnote(max(short.bottom, long.bottom))
  height = note.bottom + 26
  picture: Html = """
    <svg xmlns="http://www.w3.org/2000/svg" width="{width}" height="{height}" viewBox="0 0 {width} {height}" role="img" font-family="Helvetica, Arial, sans-serif" font-size="14" fill="{ink}">
    <title>{title}</title>
    <clipPath id="frame"><rect width="{plot_size}" height="{plot_size}"/></clipPath>
    <rect width="{width}" height="{height}" fill="white"/>
    <text x="{plot_left(:short)}" y="44" font-size="26" font-weight="bold">{title}</text>
    {legend(findings, view)}
    {short.svg}
    {long.svg}
    {note.svg}
    </svg>

    """
  picture.xml()
}
