// Words each plot's headline, and the sizes that the chart gives under it and in its tooltips.
import ./band { Strip }
import ./bars { Bar }
import ./calibration { Panel }
import ./figures { Amount, Figures }
import ./views { View }
import ./wording

// This many characters fit across a plot.
pub const longest_line = 60

const most_listed = 3

pub type Tone = heading | plain | warning
pub data Line { text: Text, tone: Tone = :plain, tooltip: Text? = none }

// One range always fits. The report and the tooltips list every range, however many there are.
pub fn headline(panel: Panel, view: View) -> Text {
  count = panel.overconfident.size
  listed = wording.verdict(panel)
  if count <= 2 and listed.size <= longest_line { return listed }
  are_in_view = panel.overconfident.all(range => view.meets(range.from, range.to))
  if are_in_view {
    "Overconfident in the {count} shaded ranges"
  } else {
    "Overconfident in {count} ranges"
  }
}

fn amount(value: Amount) -> Text { value.text().with_commas() }

fn size_of(range: Figures) -> Text {
  "{wording.counted(range.count, "answer")}, shortfall {amount(range.shortfall())}"
}

pub fn range_tooltip(range: Figures, strips: [Strip]) -> Text {
  "Overconfident at {wording.overconfident_range(range.range, strips)}: {size_of(range)}"
}

pub fn bar_tooltip(bar: Bar, is_last: Bool) -> Text {
  top = "{if is_last { "" } else { "under " }}{wording.exact_percent(bar.to)}"
  "Predicted {wording.exact_percent(bar.from)} to {top}: {wording.counted(bar.count, "answer")}, "
    + "{bar.overconfident.with_commas()} in overconfident ranges"
}

fn in_view(counts: [Bar], all: Figures) -> Line {
  seen = counts.sum(bar => bar.count)
  Line { text: "{seen.with_commas()} of {wording.counted(all.count, "answer")} in view" }
}

// These ranges have no shading to hover over, so this line's tooltip names them.
fn out_of_view(ranges: [Figures], strips: [Strip], view: View) -> List<Line> {
  outside = ranges.filter(size => not view.meets(size.range.from, size.range.to))
  if outside.is_empty() { return [] }
  text = "{wording.counted(outside.size, "overconfident range")} wholly outside the view"
  tooltip = outside.map(range => range_tooltip(range, strips)).join("\n")
  [Line { text, tone: :warning, tooltip }]
}

fn totals(all: Figures) -> List<Line> {
  mean = wording.percent(all.mean_prediction())
  [
    Line { text: "All answers together", tone: :heading },
    Line { text: "Mean prediction {mean}, recall {wording.percent(all.recall())}" },
    Line { text: "Shortfall {amount(all.shortfall())}, give or take {amount(all.luck)} for luck" },
  ]
}

fn range_lines(range: Figures, strips: [Strip]) -> List<Line> {
  label = "{wording.overconfident_range(range.range, strips)}:"
  joined = "{label} {size_of(range)}"
  texts: List<Text> = if joined.size <= longest_line { [joined] } else { [label, size_of(range)] }
  texts.map(text => Line { text, tone: :warning })
}

// `ranges` is in rising order, and the sort keeps that order in a tie.
fn greatest(ranges: [Figures], strips: [Strip]) -> List<Line> {
  text = match ranges.size {
    0 => return []
    1 => "The overconfident range"
    count if count <= most_listed => "Overconfident ranges, greatest shortfall first"
    else => "The {most_listed} ranges of greatest shortfall, out of {ranges.size}"
  }

  ranked = ranges.sorted_by(range => -range.shortfall().units)
  [Line { text, tone: :heading }]
    + ranked.first_items(most_listed).flat_map(range => range_lines(range, strips))
}

// Returns all the lines that go under a plot.
pub fn sizes(panel: Panel, ranges: [Figures], counts: [Bar], view: View) -> List<Line> {
  all = figures.of_all(panel) else return []
  [in_view(counts, all)]
    + out_of_view(ranges, panel.band, view)
    + totals(all)
    + greatest(ranges, panel.band)
}
