// Draws the bars under a plot.
import markup
import ../bars { Bar }
import ../calibration { Panel }
import ../captions
import ../wording
import ./frames { pixels, plot_size }
import ./style { bar_color, grid_color, warning_color }

const bars_top = plot_size + 68
const bars_height = 50
pub const baseline = bars_top + bars_height

const bar_width = F64(plot_size) / F64(bars.bar_count)

// The clear box behind a bar lets even a low one show its tooltip.
fn bar_shape(bar: Bar, at: Size, tallest: Size) -> Html {
  tall = if bar.count == 0 { 0.0 } else { max(F64(bars_height * bar.count) / F64(tallest), 1.0) }
  red = if bar.count == 0 { 0.0 } else { tall * F64(bar.overconfident) / F64(bar.count) }
  across = pixels(bar_width - 1.0)
  """
    <g class="bar" transform="translate({pixels(bar_width * F64(at) + 0.5)} 0)"><title>{captions.bar_tooltip(bar, at + 1 == bars.bar_count)}</title>
    <rect y="{-bars_height}" width="{across}" height="{bars_height}" fill-opacity="0"/>
    <rect y="{pixels(0.0 - tall)}" width="{across}" height="{pixels(tall)}" fill="{bar_color}"/>
    <rect y="{pixels(0.0 - red)}" width="{across}" height="{pixels(red)}" fill="{warning_color}"/></g>

    """
}

// The label runs from above its bar toward the middle, so it stays within the plot's width.
fn tallest_label(at: Size, count: Size) -> Html {
  if count == 0 { return "" }
  (side, anchor) = if at < bars.bar_count / 2 { (at, "start") } else { (at + 1, "end") }
  """
    <text class="tallest" x="{pixels(bar_width * F64(side))}" y="{-bars_height - 5}" text-anchor="{anchor}" font-size="12">{wording.counted(count, "answer")}</text>
    """
}

pub fn draw(panel: Panel, counts: [Bar]) -> Html {
  if panel.answers.is_empty() { return "" }
  tallest = counts.find_max_by(bar => bar.count) else panic("there are always bars")
  most = counts[tallest].count
  """
    <g transform="translate(0 {baseline})">
    {List.filled_by(counts.size, at => bar_shape(counts[at], at, most))}
    <path d="M0,0.5 H{plot_size}" stroke="{grid_color}"/>
    {tallest_label(tallest, most)}
    </g>
    """
}
