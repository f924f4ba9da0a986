// Draws the lines of text at the bottom of the chart, which decide how tall it is.
import markup
import ../captions { Line }
import ./histogram
import ./style { faint_ink, ink, warning_color }

const captions_top = histogram.baseline + 4
const line_height = 20
const heading_gap = 10

// Some SVG, and how far down it reaches.
pub data Block { svg: Html, bottom: Int }

pub fn under_bars(lines: [Line]) -> Block {
  var texts = List<Html>(), y = captions_top
  for line in lines {
    y += if line.tone is :heading { line_height + heading_gap } else { line_height }
    weight = if line.tone is :heading { "bold" } else { "normal" }
    color = if line.tone is :warning { warning_color } else { ink }
    tooltip: Html = if line.tooltip is some(text) { "<title>{text}</title>" } else { "" }
    texts.push("""
      <g>{tooltip}<text class="caption" y="{y}" font-weight="{weight}" fill="{color}">{line.text}</text></g>

      """)
  }

  Block { svg: "{texts}", bottom: y }
}

pub fn footnote(left: Int, top: Int) -> Block {
  svg: Html = """
    <g transform="translate({left} {top})" font-size="13" fill="{faint_ink}">
    <text y="36">Shortfall is how many fewer answers were right than predicted, and is negative if more were. Luck is two standard deviations.</text>
    <text y="54">A range is picked for doing badly, so its shortfall tends to overstate.</text>
    <text y="72">The band supposes independent answers. Many answers from one learner make it too narrow.</text>
    </g>
    """
  Block { svg, bottom: top + 72 }
}
