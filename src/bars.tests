import ./samples { Few, findings_of, repeated }

type Boundary = Int where -1 <= it <= 51
type Nudge = Int where -1 <= it <= 1

// The last one's boundaries fall between the predictions that can be written.
const some_views: List<View> = [
  views.everything,
  View { from: 0.8, to: 1 },
  View { from: 0.899, to: 0.9 },
  View { from: 0.333333333333333, to: 0.77777777777777 },
]

test "each answer is in the bar that division gives, even on or beside a boundary" (
  groups: List<(Boundary, Nudge, Few, Few)>,
) {
  view = each(some_views)
  width = (view.to - view.from).units
  all = groups.flat_map(((boundary, nudge, right, wrong)) => {
    predicted = Fraction.units(view.from.units + width * boundary / 50 + nudge).clamp(0, 1)
    repeated(predicted, right, right + wrong)
  })

  panel = findings_of(all).short
  var expected = List.filled(50, (0, 0))
  for review in all {
    predicted = review.answer.predicted
    if predicted < view.from or predicted > view.to { continue }
    edit counts = expected[min((predicted - view.from).units * 50 / width, 49)]
    counts.0 += 1
    counts.1 += panel.overconfident.count(range => range.from <= predicted <= range.to)
  }

  expect across(panel, view).map(bar => (Int(bar.count), Int(bar.overconfident))) == expected
}
