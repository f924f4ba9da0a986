// Writes the findings as plain text.
import unicode
import ./calibration { Calibration, Panel }
import ./gaps { Gap }
import ./pools { Pool }
import ./wording

// The band varies across a pool, so this gives its lowest and highest points there.
fn band_over(pool: Pool, panel: Panel) -> Text {
  strips = panel.band.filter(strip => strip.from <= pool.to and pool.from <= strip.to)
  wording.range(strips[0].low, strips[strips.size - 1].high)
}

fn pool_table(panel: Panel) -> Text {
  var rows: List<List<Text>> = [["predicted", "answers", "right", "recalled", "95% band"]]
  for pool in panel.shown {
    predicted = wording.range(pool.from, pool.to)
    recalled = wording.percent(pool.recalled())
    rows.push([predicted, "{pool.count}", "{pool.right}", recalled, band_over(pool, panel)])
  }

  unicode.format_table(rows, [:left, :right, :right, :right])
}

fn section(findings: Calibration, gap: Gap) -> Text {
  panel = findings.panel(gap)
  top = "{wording.heading(gap, findings.long_from)}\n{wording.totals(panel)}\n"
  if panel.shown.is_empty() { return top }
  "{top}{wording.verdict(panel)}\n\n{pool_table(panel)}"
}

pub fn write(findings: Calibration) -> Text {
  Gap.all.map(gap => section(findings, gap)).join("\n")
}
