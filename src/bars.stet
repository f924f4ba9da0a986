// Counts the answers in view, in bars of equal width.
import ./calibration { Panel }
import ./pools { Chance, Fraction }
import ./verdict { Range }
import ./views { View }

pub const bar_count = 50

// The answers from `from` to just under `to`. The last bar includes `to`.
pub data Bar { from: Chance, to: Chance, count: Size, overconfident: Size }

// The lowest prediction that's on or above the boundary where a bar begins.
fn edge(view: View, at: Size) -> Chance {
  require at <= bar_count

  view.from + Fraction.units((view.width().units * at).ceil_div(bar_count))
}

// `ranges` is in rising order.
fn is_in_any(predicted: Chance, ranges: [Range]) -> Bool {
  at = ranges.partition_point(range => range.to < predicted)
  at < ranges.size and ranges[at].from <= predicted
}

fn bar_at(at: Size, panel: Panel, view: View) -> Bar {
  require at < bar_count

  from = edge(view, at)
  to = edge(view, at + 1)
  last = if at + 1 == bar_count { to } else { to - Fraction.units(1) }
  start = panel.answers.partition_point(answer => answer.predicted < from)
  end = panel.answers.partition_point(answer => answer.predicted <= last)
  own = panel.answers[start..end]
  overconfident = own.count(answer => is_in_any(answer.predicted, panel.overconfident))
  Bar { from, to, count: own.size, overconfident }
}

pub fn across(panel: Panel, view: View) -> List<Bar> {
  List.filled_by(bar_count, at => bar_at(at, panel, view))
}
