// Writes the findings as plain text.
import unicode
import ./calibration { Calibration, Gap, Panel }
import ./wording

fn pool_table(panel: Panel) -> Text {
  var rows: List<List<Text>> = [["predicted", "answers", "right", "recalled"]]
  for pool in panel.pools {
    predicted = wording.range(pool.from, pool.to)
    rows.push([predicted, "{pool.count}", "{pool.right}", wording.percent(pool.recalled())])
  }

  unicode.format_table(rows, [:left, :right, :right, :right])
}

fn section(findings: Calibration, gap: Gap) -> Text {
  panel = findings.panel(gap)
  top = "{wording.heading(gap, findings.long_from)}\n{wording.totals(panel)}\n"
  if panel.pools.is_empty() { return top }
  "{top}\n{pool_table(panel)}"
}

pub fn write(findings: Calibration) -> Text {
  Gap.all.map(gap => section(findings, gap)).join("\n")
}
