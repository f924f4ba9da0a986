// Draws the findings as SVG, with a panel for short gaps beside one for long gaps.
import markup
import ./axes
import ./bars { Bar }
import ./calibration { Calibration, Gap, Panel }
import ./captions { Line }
import ./drawing/frames { Frame, pixels, plot_size }
import ./drawing/grid
import ./drawing/plot
import ./drawing/style {
  band_color, band_opacity, bar_color, curve_color, faint_ink, grid_color, ideal_dashes, ink,
  line_stroke, pale_opacity, pool_stroke, warning_color,
}
import ./figures { Figures }
import ./layout { Layout }
import ./views { View }
import ./wording

const title = "Are the predictions honest?"
const width = 1100
const plot_top = 204
const bars_top = plot_size + 68
const bars_height = 50
const captions_top = bars_top + bars_height + 4
const line_height = 20
const heading_gap = 10

table plot_left(gap: Gap) -> Int {
  :short => 80
  :long  => 620
}

const bar_width = F64(plot_size) / F64(bars.bar_count)

// The clear box behind a bar lets even a low one show its tooltip.
fn bar_shape(bar: Bar, at: Size, tallest: Size) -> Html {
  tall = if bar.count == 0 { 0.0 } else { max(F64(bars_height * bar.count) / F64(tallest), 1.0) }
  red = if bar.count == 0 { 0.0 } else { tall * F64(bar.overconfident) / F64(bar.count) }
  across = pixels(bar_width - 1.0)
  """
    <g class="bar" transform="translate({pixels(bar_width * F64(at) + 0.5)} 0)"><title>{captions.bar_tooltip(bar, at + 1 == bars.bar_count)}</title>
    <rect y="{-bars_height}" width="{across}" height="{bars_height}" fill-opacity="0"/>
    <rect y="{pixels(0.0 - tall)}" width="{across}" height="{pixels(tall)}" fill="{bar_color}"/>
    <rect y="{pixels(0.0 - red)}" width="{across}" height="{pixels(red)}" fill="{warning_color}"/></g>

    """
}

// The label runs from above its bar toward the middle, so it stays within the plot's width.
fn tallest_label(at: Size, count: Size) -> Html {
  if count == 0 { return "" }
  (side, anchor) = if at < bars.bar_count / 2 { (at, "start") } else { (at + 1, "end") }
  """
    <text class="tallest" x="{pixels(bar_width * F64(side))}" y="{-bars_height - 5}" text-anchor="{anchor}" font-size="12">{wording.counted(count, "answer")}</text>
    """
}

fn histogram(panel: Panel, counts: [Bar]) -> Html {
  if panel.answers.is_empty() { return "" }
  tallest = counts.find_max_by(bar => bar.count) else panic("there are always bars")
  most = counts[tallest].count
  """
    <g transform="translate(0 {bars_top + bars_height})">
    {List.filled_by(counts.size, at => bar_shape(counts[at], at, most))}
    <path d="M0,0.5 H{plot_size}" stroke="{grid_color}"/>
    {tallest_label(tallest, most)}
    </g>
    """
}

// Some SVG, and how far down it reaches.
data Block { svg: Html, bottom: Int }

fn sizes(panel: Panel, ranges: [Figures], counts: [Bar], view: View) -> List<Line> {
  all = figures.of_all(panel) else return []
  [captions.in_view(counts, all)]
    + captions.out_of_view(ranges, panel.band, view)
    + captions.totals(all)
    + captions.greatest(ranges, panel.band)
}

fn caption_block(lines: [Line]) -> Block {
  var texts = List<Html>(), y = captions_top
  for line in lines {
    y += if line.tone is :heading { line_height + heading_gap } else { line_height }
    weight = if line.tone is :heading { "bold" } else { "normal" }
    color = if line.tone is :warning { warning_color } else { ink }
    tooltip: Html = if line.tooltip is some(text) { "<title>{text}</title>" } else { "" }
    texts.push("""
      <g>{tooltip}<text class="caption" y="{y}" font-weight="{weight}" fill="{color}">{line.text}</text></g>

      """)
  }

  Block { svg: "{texts}", bottom: y }
}

fn panel_block(findings: Calibration, gap: Gap, frame: Frame) -> Block {
  panel = findings.panel(gap)
  ranges = figures.of_ranges(panel)
  counts = bars.across(panel, frame.across)
  below = caption_block(sizes(panel, ranges, counts, frame.across))
  svg: Html = """
    <g class="{gap.name}" transform="translate({plot_left(gap)} {plot_top})">
    <text y="-54" font-size="18" font-weight="bold">{wording.heading(gap, findings.long_from)}</text>
    <text y="-33" fill="{faint_ink}">{wording.totals(panel)}</text>
    {grid.draw(frame)}
    {plot.draw(panel, gap, ranges, frame)}
    {histogram(panel, counts)}
    {below.svg}</g>
    """
  Block { svg, bottom: plot_top + below.bottom }
}

fn pointer_key(layouts: [Layout], view: View) -> Html {
  if not layouts.any(drawn => drawn.shaded.any(shade => plot.needs_pointer(shade, view))) {
    return ""
  }

  """
    <path d="M554,28 l-4,-7 h8 z" fill="{warning_color}"/>
    <text x="576" y="28">Points at an overconfident range that's too thin to see well</text>
    """
}

fn pale_key(layouts: [Layout]) -> Html {
  if layouts.all(drawn => drawn.pale.is_empty()) { return "" }
  """
    <rect x="292" y="41" width="28" height="14" fill="{band_color}" opacity="{band_opacity}" fill-opacity="{pale_opacity}"/>
    <text x="328" y="52">No predictions here</text>
    """
}

fn settings(findings: Calibration) -> Text {
  seed = "Seed {findings.sampling.seed}"
  if findings.min_pool == 1 { return seed }
  "Pools under {findings.min_pool} answers are joined where possible. {seed}"
}

fn legend(findings: Calibration, view: View) -> Html {
  layouts = [Layout(findings.short, view), Layout(findings.long, view)]
  """
    <g transform="translate({plot_left(:short)} 74)" font-size="13">
    <path d="M2,0 h24" stroke="{curve_color}" stroke-width="{pixels(pool_stroke)}" stroke-linecap="round"/>
    <text x="36" y="4">Recall in each pool</text>
    <path d="M190,0 h28" stroke="{faint_ink}" stroke-width="{line_stroke}" stroke-dasharray="{ideal_dashes}"/>
    <text x="226" y="4">Ideal</text>
    <rect x="292" y="-7" width="28" height="14" fill="{band_color}" opacity="{band_opacity}"/>
    <text x="328" y="4">95% band for the whole curve</text>
    <rect x="540" y="-7" width="28" height="14" fill="{warning_color}" opacity="0.45"/>
    <text x="576" y="4">Overconfident: band and answers are below the ideal</text>
    <rect y="17" width="28" height="14" fill="{bar_color}"/>
    <text x="36" y="28">Bars count the answers</text>
    <rect x="292" y="17" width="28" height="14" fill="{warning_color}"/>
    <text x="328" y="28">Those in overconfident ranges</text>
    {pointer_key(layouts, view)}{pale_key(layouts)}</g>
    <text x="{plot_left(:long) + plot_size}" y="44" font-size="12" text-anchor="end" fill="{faint_ink}">{settings(findings)}</text>
    """
}

fn footnote(top: Int) -> Block {
  svg: Html = """
    <g transform="translate({plot_left(:short)} {top})" font-size="13" fill="{faint_ink}">
    <text y="36">Shortfall is how many fewer answers were right than predicted, and is negative if more were. Luck is two standard deviations.</text>
    <text y="54">A range is picked for doing badly, so its shortfall tends to overstate.</text>
    <text y="72">The band supposes independent answers. Many answers from one learner make it too narrow.</text>
    </g>
    """
  Block { svg, bottom: top + 72 }
}

pub fn draw(findings: Calibration, view: View) -> Text {
  frame = Frame {
    across: view,
    up: axes.vertical(view, findings.short.pools + findings.long.pools),
  }

  short = panel_block(findings, :short, frame)
  long = panel_block(findings, :long, frame)
  note = footnote(max(short.bottom, long.bottom))
  height = note.bottom + 26
  picture: Html = """
    <svg xmlns="http://www.w3.org/2000/svg" width="{width}" height="{height}" viewBox="0 0 {width} {height}" role="img" font-family="Helvetica, Arial, sans-serif" font-size="14" fill="{ink}">
    <title>{title}</title>
    <clipPath id="frame"><rect width="{plot_size}" height="{plot_size}"/></clipPath>
    <rect width="{width}" height="{height}" fill="white"/>
    <text x="{plot_left(:short)}" y="44" font-size="26" font-weight="bold">{title}</text>
    {legend(findings, view)}
    {short.svg}
    {long.svg}
    {note.svg}
    </svg>

    """
  picture.xml()
}
