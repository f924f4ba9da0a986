// Draws the key to the chart's marks. Pointers and pale stretches get one only if a plot has them.
import markup
import ../layout { Layout }
import ../views { View }
import ./frames { pixels }
import ./plot
import ./style {
  band_color, band_opacity, bar_color, curve_color, faint_ink, ideal_dashes, line_stroke,
  pale_opacity, pool_stroke, warning_color,
}

fn pointer_key(layouts: [Layout], view: View) -> Html {
  if not layouts.any(drawn => drawn.shaded.any(shade => plot.needs_pointer(shade, view))) {
    return ""
  }

  """
    <path d="M554,28 l-4,-7 h8 z" fill="{warning_color}"/>
    <text x="576" y="28">Points at an overconfident range that's too thin to see well</text>
    """
}

fn pale_key(layouts: [Layout]) -> Html {
  if layouts.all(drawn => drawn.pale.is_empty()) { return "" }
  """
    <rect x="292" y="41" width="28" height="14" fill="{band_color}" opacity="{band_opacity}" fill-opacity="{pale_opacity}"/>
    <text x="328" y="52">No predictions here</text>
    """
}

pub fn draw(left: Int, layouts: [Layout], view: View) -> Html {
  """
    <g transform="translate({left} 74)" font-size="13">
    <path d="M2,0 h24" stroke="{curve_color}" stroke-width="{pixels(pool_stroke)}" stroke-linecap="round"/>
    <text x="36" y="4">Recall in each pool</text>
    <path d="M190,0 h28" stroke="{faint_ink}" stroke-width="{line_stroke}" stroke-dasharray="{ideal_dashes}"/>
    <text x="226" y="4">Ideal</text>
    <rect x="292" y="-7" width="28" height="14" fill="{band_color}" opacity="{band_opacity}"/>
    <text x="328" y="4">95% band for the whole curve</text>
    <rect x="540" y="-7" width="28" height="14" fill="{warning_color}" opacity="0.45"/>
    <text x="576" y="4">Overconfident: band and answers are below the ideal</text>
    <rect y="17" width="28" height="14" fill="{bar_color}"/>
    <text x="36" y="28">Bars count the answers</text>
    <rect x="292" y="17" width="28" height="14" fill="{warning_color}"/>
    <text x="328" y="28">Those in overconfident ranges</text>
    {pointer_key(layouts, view)}{pale_key(layouts)}</g>
    """
}
