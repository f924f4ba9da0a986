// Writes the size of each part of each panel as CSV.
import ./calibration { Calibration, Gap, Panel }
import ./figures { Figures }
import ./pools { Chance }

const header = "gaps,part,from,to,answers,right,expected,shortfall,luck\n"

fn in_full(chance: Chance) -> Text { chance.text().without_trailing_zeros() }

fn row(gap: Gap, name: Str, size: Figures) -> Text {
  "{gap.name},{name},{in_full(size.range.from)},{in_full(size.range.to)},"
    + "{size.count},{size.right},{size.expected()},{size.shortfall()},{size.luck}\n"
}

fn rows(gap: Gap, panel: Panel) -> Text {
  all = figures.of_all(panel) else return ""
  parts = figures.parts(panel).map(part => {
    row(gap, if part.is_overconfident { "overconfident" } else { "unshaded" }, part.figures)
  })

  parts.join("") + row(gap, "all", all)
}

pub fn write(findings: Calibration) -> Text {
  header + Gap.all.map(gap => rows(gap, findings.panel(gap))).join("")
}
