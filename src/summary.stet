// Writes the size of each part of each panel as CSV.
import ./calibration { Calibration }
import ./ends { Ends }
import ./figures { Figures }
import ./gaps { Gap }
import ./reviews { Unrounded }

const header = "gaps,part,from,to,answers,right,expected,shortfall,luck\n"

// A file may give a prediction as -0.
fn in_full(chance: Unrounded) -> Text { chance.abs().without_exponent() }

fn row(gap: Gap, name: Str, span: Ends, size: Figures) -> Text {
  "{gap.name},{name},{in_full(span.from)},{in_full(span.to)},"
    + "{size.count},{size.right},{size.expected()},{size.shortfall()},{size.luck}\n"
}

fn rows(findings: Calibration, gap: Gap) -> Text {
  panel = findings.panel(gap)
  total = figures.of_all(panel) else return ""
  parts = figures.parts(panel)
  spans = findings.unrounded_ends(gap, parts.map(part => part.figures.range))
    .map(span => span else panic("a part has answers"))
  lines = List.filled_by(parts.size, at => {
    name = if parts[at].is_overconfident { "overconfident" } else { "unshaded" }
    row(gap, name, spans[at], parts[at].figures)
  })

  whole_span = Ends { from: spans[0].from, to: spans[spans.size - 1].to }
  lines.join("") + row(gap, "all", whole_span, total)
}

pub fn write(findings: Calibration) -> Text {
  header + Gap.all.map(gap => rows(findings, gap)).join("")
}
