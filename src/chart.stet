// Draws the findings as SVG, with a panel for short gaps beside one for long gaps. This module
// puts the page together, from the pieces that those in drawing/ make.
import markup
import ./axes
import ./bars
import ./calibration { Calibration }
import ./captions
import ./drawing/frames { Frame, plot_size }
import ./drawing/grid
import ./drawing/histogram
import ./drawing/legend
import ./drawing/notes { Block }
import ./drawing/plot
import ./drawing/style { faint_ink, ink }
import ./figures
import ./gaps { Gap }
import ./layout { Layout }
import ./views { View }
import ./wording

const title = "Are the predictions honest?"
const width = 1100
const plot_top = 204

table plot_left(gap: Gap) -> Int {
  :short => 80
  :long  => 620
}

fn panel_block(findings: Calibration, gap: Gap, drawn: Layout, frame: Frame) -> Block {
  panel = findings.panel(gap)
  ranges = figures.of_ranges(panel)
  counts = bars.across(panel, frame.across)
  below = notes.under_bars(captions.sizes(panel, ranges, counts, frame.across))
  svg: Html = """
    <g class="{gap.name}" transform="translate({plot_left(gap)} {plot_top})">
    <text y="-54" font-size="18" font-weight="bold">{wording.heading(gap, findings.long_from)}</text>
    <text y="-33" fill="{faint_ink}">{wording.totals(panel)}</text>
    {grid.draw(frame)}
    {plot.draw(panel, gap, drawn, ranges, frame)}
    {histogram.draw(panel, counts)}
    {below.svg}</g>
    """
  Block { svg, bottom: plot_top + below.bottom }
}

fn settings(findings: Calibration) -> Text {
  seed = "Seed {findings.sampling.seed}"
  if findings.min_pool == 1 { return seed }
  "Pools under {findings.min_pool} answers are joined where possible. {seed}"
}

pub fn draw(findings: Calibration, view: View) -> Text {
  frame = Frame {
    across: view,
    up: axes.vertical(view, findings.short.shown + findings.long.shown),
  }

  short_layout = Layout(findings.short, view)
  long_layout = Layout(findings.long, view)
  short = panel_block(findings, :short, short_layout, frame)
  long = panel_block(findings, :long, long_layout, frame)
  note = notes.footnote(plot_left(:short), max(short.bottom, long.bottom))
  height = note.bottom + 26
  picture: Html = """
    <svg xmlns="http://www.w3.org/2000/svg" width="{width}" height="{height}" viewBox="0 0 {width} {height}" role="img" font-family="Helvetica, Arial, sans-serif" font-size="14" fill="{ink}">
    <title>{title}</title>
    <clipPath id="frame"><rect width="{plot_size}" height="{plot_size}"/></clipPath>
    <rect width="{width}" height="{height}" fill="white"/>
    <text x="{plot_left(:short)}" y="44" font-size="26" font-weight="bold">{title}</text>
    {legend.draw(plot_left(:short), [short_layout, long_layout], view)}
    <text x="{plot_left(:long) + plot_size}" y="44" font-size="12" text-anchor="end" fill="{faint_ink}">{settings(findings)}</text>
    {short.svg}
    {long.svg}
    {note.svg}
    </svg>

    """
  picture.xml()
}
