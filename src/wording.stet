// The phrases that the chart and the report share.
import ./band { Strip }
import ./calibration { Panel }
import ./gaps { Gap }
import ./pools { Chance }
import ./reviews { Days }
import ./verdict as verdicts { Range }

pub fn exact_percent(chance: Chance) -> Text { "{(chance * 100).text().without_trailing_zeros()}%" }

// Rounds to a hundredth of a percent, which is finer than anyone reads a chart.
pub fn percent(chance: Chance) -> Text {
  exact_percent(chance.round(4, :half_up) else panic("a chance is at most 1"))
}

fn between(from: Str, to: Str) -> Text {
  if from == to { from } else { "{from} to {to}" }
}

pub fn range(from: Chance, to: Chance) -> Text { between(percent(from), percent(to)) }

pub fn overconfident_range(found: Range, strips: [Strip]) -> Text {
  label = found.rounded(strips)
  between(exact_percent(label.from), exact_percent(label.to))
}

pub fn heading(gap: Gap, long_from: Days) -> Text {
  days = if long_from == 1.0 { "1 day" } else { "{long_from} days" }
  match gap {
    :short => "Short gaps: under {days}"
    :long => "Long gaps: {days} or more"
  }
}

pub fn counted(count: Int, noun: Str) -> Text {
  "{count.with_commas()} {noun}{if count == 1 { "" } else { "s" }}"
}

pub fn totals(panel: Panel) -> Text {
  if panel.shown.is_empty() { return "No answers" }
  "{counted(panel.answer_count(), "answer")} in {counted(panel.shown.size, "pool")}"
}

// Finding no range doesn't show that the predictions are honest, since the band may just be wide.
pub fn verdict(panel: Panel) -> Text {
  if panel.overconfident.is_empty() { return "No range is clearly overconfident" }
  labels = panel.overconfident.map(found => overconfident_range(found, panel.band))
  "Overconfident at {labels.join(", ")}"
}

expect percent(0) == "0%" and percent(1) == "100%" and percent(0.123456) == "12.35%"
expect range(0.1, 0.995) == "10% to 99.5%" and range(0.5, 0.500001) == "50%"
expect heading(:long, 1.0) == "Long gaps: 1 day or more"
expect counted(1, "pool") == "1 pool" and counted(1200, "pool") == "1,200 pools"
