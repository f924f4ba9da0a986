// Draws a plot's axes, with their grid lines and labels.
import markup
import ../axes
import ../wording
import ./frames { Frame, pixels, plot_size }
import ./style { faint_ink, grid_color }

pub fn draw(frame: Frame) -> Html {
  var lines = List<Html>()
  for tick in axes.ticks(frame.across) {
    x = pixels(frame.x_of(tick))
    lines.push("""
      <path d="M{x},0 V{plot_size}" stroke="{grid_color}"/>
      <text class="across" x="{x}" y="{plot_size + 18}" text-anchor="middle">{wording.percent(tick)}</text>

      """)
  }

  for tick in axes.ticks(frame.up) {
    y = frame.y_of(tick)
    lines.push("""
      <path d="M0,{pixels(y)} H{plot_size}" stroke="{grid_color}"/>
      <text class="up" x="-8" y="{pixels(y + 4.0)}" text-anchor="end">{wording.percent(tick)}</text>

      """)
  }

  """
    <rect width="{plot_size}" height="{plot_size}" fill="none" stroke="{grid_color}"/>
    <g font-size="12" fill="{faint_ink}">{lines}</g>
    <text x="{plot_size / 2}" y="{plot_size + 40}" text-anchor="middle">Predicted chance of remembering</text>
    <text transform="translate(-48 {plot_size / 2}) rotate(-90)" text-anchor="middle">Actually recalled</text>
    """
}
