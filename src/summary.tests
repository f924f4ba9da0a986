import ./pools { Answer }
import ./reviews { Review }
import ./samples {
  Few, Twentieths, findings_of, from_thousandths, from_twentieths, in_thousandths, repeated,
}

type Offset = Int where 0 <= it <= 2

fn tenths_text(tenths: Int) -> Text {
  "{if tenths < 0 { "-" } else { "" }}{tenths.abs() / 10}.{tenths.abs() % 10}"
}

// The predictions have to be whole thousandths.
fn plain_row(name: Str, own: [Answer]) -> Text {
  predictions = own.map(answer => in_thousandths(answer.predicted)).sorted()
  right = own.count(answer => answer.is_right)
  expected = (predictions.sum() + 50) / 100

  // Luck passes `luck` and a half tenths when one standard deviation passes half of that.
  variance = predictions.sum(p => p * (1000 - p))
  var luck = 0
  while (50 * luck + 25).pow(2) <= variance { luck += 1 }

  ends = [predictions[0], predictions[own.size - 1]].map(p => "{F64(p) / 1000.0}")
  amounts = [expected, expected - 10 * right, luck].map(tenths_text)
  "short,{name},{ends.join(",")},{own.size},{right},{amounts.join(",")}"
}

test "the summary's rows are what a plain walk through the sorted answers gives" (
  groups: List<(Twentieths, Offset, Few, Few)>,
) {
  all = groups.flat_map(((twentieths, offset, right, wrong)) => {
    repeated(max(from_twentieths(twentieths) - from_thousandths(offset), 0), right, right + wrong)
  })

  findings = findings_of(all)
  ranges = findings.short.overconfident
  answers = all.map(review => review.answer).sorted_by(answer => answer.predicted)
  placed = answers.map(answer => {
    (ranges.find_where(range => range.from <= answer.predicted <= range.to) else -1, answer)
  })

  var expected = List<Text>()
  for run in placed.chunks_by(pair => pair.0) {
    name = if run[0].0 >= 0 { "overconfident" } else { "unshaded" }
    expected.push(plain_row(name, run.map(pair => pair.1)))
  }

  if not all.is_empty() { expected.push(plain_row("all", answers)) }
  expect write(findings).lines()[1..].map(line => "{line}") == expected
}

test "expected and luck round exact halves up, and the least bit less down" {
  // The four answers from 0.125 to 0.375 have a variance of 49/64, so their luck is exactly 1.75.
  cases: List<(List<Review>, Str)> = [
    (repeated(0.05, 0, 1), "0.05,0.05,1,0,0.1,0.1,0.4"),
    (repeated(0.049999999999999, 0, 1), "0.049999999999999,0.049999999999999,1,0,0.0,0.0,0.4"),
    (repeated(0.95, 1, 1), "0.95,0.95,1,1,1.0,0.0,0.4"),
    (repeated(0.949999999999999, 1, 1), "0.949999999999999,0.949999999999999,1,1,0.9,-0.1,0.4"),
    (
      repeated(0.125, 0, 1) + repeated(0.25, 0, 1) + repeated(0.375, 0, 2),
      "0.125,0.375,4,0,1.1,1.1,1.8",
    ),
    (
      repeated(0.124999999999999, 0, 1) + repeated(0.25, 0, 1) + repeated(0.375, 0, 2),
      "0.124999999999999,0.375,4,0,1.1,1.1,1.7",
    ),
  ]
  (all, cells) = each(cases)
  expect write(findings_of(all)).ends_with("\nshort,all,{cells}\n")
}
