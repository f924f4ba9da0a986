// Writes the size of each part of each panel as CSV.
import ./calibration { Calibration, Gap, Panel }
import ./ends { Ends }
import ./figures { Figures }
import ./reviews { Review, Unrounded }

const header = "gaps,part,from,to,answers,right,expected,shortfall,luck\n"

// A file may give a prediction as -0.
fn in_full(chance: Unrounded) -> Text { chance.abs().without_exponent() }

fn row(gap: Gap, name: Str, span: Ends, size: Figures) -> Text {
  "{gap.name},{name},{in_full(span.from)},{in_full(span.to)},"
    + "{size.count},{size.right},{size.expected()},{size.shortfall()},{size.luck}\n"
}

// `own` has the panel's reviews.
fn rows(gap: Gap, panel: Panel, own: [Review]) -> Text {
  all = figures.of_all(panel) else return ""
  parts = figures.parts(panel)
  spans = ends.of_ranges(parts.map(part => part.figures.range), own)
    .map(span => span else panic("a part has answers"))
  lines = List.filled_by(parts.size, at => {
    name = if parts[at].is_overconfident { "overconfident" } else { "unshaded" }
    row(gap, name, spans[at], parts[at].figures)
  })

  lines.join("") + row(gap, "all", Ends { from: spans[0].from, to: spans[spans.size - 1].to }, all)
}

// `all` has the reviews that the findings came from.
pub fn write(findings: Calibration, all: [Review]) -> Text {
  panels = Gap.all.map(gap => {
    rows(gap, findings.panel(gap), all.filter(review => findings.gap_of(review) == gap))
  })

  header + panels.join("")
}
