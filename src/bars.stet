// Counts the answers in view, in bars of equal width.
import ./calibration { Panel }
import ./pools { Answer, Chance, Fraction }
import ./sorted_answers
import ./verdict { Range }
import ./views { View }

pub const bar_count = 50

// The answers from `from` to just under `to`. The last bar includes `to`.
pub data Bar { from: Chance, to: Chance, count: Size, overconfident: Size }

// The lowest prediction that's on or above the boundary where a bar begins.
fn edge(view: View, at: Size) -> Chance {
  require at <= bar_count

  view.from + Fraction.units((view.width().units * at).ceil_div(bar_count))
}

fn is_in_any(predicted: Chance, ranges: [Range]) -> Bool {
  proved require verdict.are_in_order(ranges)
  claim result == ranges.any(range => range.from <= predicted <= range.to)

  at = ranges.partition_point(range => range.to < predicted)
  at < ranges.size and ranges[at].from <= predicted
}

// The prediction is from `at` fiftieths of the way across the view to just under one more.
spec fn is_in_bar(predicted: Chance, at: Int, view: View) -> Bool {
  width = view.to.units - view.from.units
  at * width <= (predicted.units - view.from.units) * 50 < (at + 1) * width
    or (at == 49 and predicted == view.to)
}

spec fn Bar.is_true_to(self, at: Int, panel: Panel, view: View) -> Bool {
  @count == panel.answers.count(answer => is_in_bar(answer.predicted, at, view))
    and @overconfident == panel.answers.count(answer => {
      is_in_bar(answer.predicted, at, view)
        and panel.overconfident.any(range => range.from <= answer.predicted <= range.to)
    })
}

fn bar_at(at: Size, panel: Panel, view: View) -> Bar {
  require at < bar_count
  claim result.is_true_to(at, panel, view)

  proof verdict.ranges_are_in_order(panel.overconfident, panel.band)
  from = edge(view, at)
  to = edge(view, at + 1)
  last = if at + 1 == bar_count { to } else { to - Fraction.units(1) }

  // Settling the arithmetic first keeps this proof quick.
  prove every predicted: Chance {
    is_in_bar(predicted, at, view) == (from <= predicted <= last)
  }

  own = sorted_answers.within(panel.answers, from, last)
  overconfident = own.count(answer => is_in_any(answer.predicted, panel.overconfident))
  Bar { from, to, count: own.size, overconfident }
}

// The number of answers in view that are less than `end` fiftieths of the way across, or at 50,
// all the way.
spec fn count_before(end: Int, answers: [Answer], view: View) -> Int {
  answers.count(answer => {
    view.from <= answer.predicted <= view.to
      and (end == 50
        or (answer.predicted.units - view.from.units) * 50
          < end * (view.to.units - view.from.units))
  })
}

proof fn a_bar_adds_its_own(at: Int, answers: [Answer], view: View) {
  require 0 <= at < 50
  claim count_before(at + 1, answers, view)
    == count_before(at, answers, view)
      + answers.count(answer => is_in_bar(answer.predicted, at, view))
}

pub fn across(panel: Panel, view: View) -> List<Bar> {
  claim result.size == 50
  claim every at, bar in result { bar.is_true_to(at, panel, view) }
  claim result.sum(bar => bar.count) == pools.count_in(panel.answers, view.from, view.to)

  var found = List<Bar>()
  for at in 0..bar_count {
    invariant found.sum(bar => bar.count) == count_before(at, panel.answers, view)

    proof a_bar_adds_its_own(at, panel.answers, view)
    found.push(bar_at(at, panel, view))
  }

  found
}
