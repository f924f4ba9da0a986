import ./pools { Fraction }
import ./samples { Few, from_tenths, from_thousandths, in_thousandths, quick_sampling, tie }

type PositiveTenths = Int where 1 <= it <= 10
type Offset = Int where 0 <= it <= 3

// Each group is a few thousandths under a tenth. With so many answers at 0, groups may share
// strips.
fn answers_of(groups: [(PositiveTenths, Offset, Few, Few)]) -> List<Answer> {
  var answers = tie(0, 0, 3000)
  for (tenths, offset, right, wrong) in groups {
    answers.append(tie(from_tenths(tenths) - from_thousandths(offset), right, right + wrong))
  }

  in_order(answers)
}

// Whether the strips' answers are short by more than so many standard deviations, and more than so
// many answers. The predictions have to be whole thousandths.
fn are_plainly_short(strips: [Strip], answers: [Answer], deviations: F64, least: Int) -> Bool {
  own = answers.filter(answer => strips[0].from <= answer.predicted <= strips[strips.size - 1].to)
  predictions = own.map(answer => in_thousandths(answer.predicted))
  excess = predictions.sum() - 1000 * own.count(answer => answer.is_right)
  deviation = F64(predictions.sum(p => p * (1000 - p))).sqrt()
  excess > 1000 * least and F64(excess) > deviations * deviation
}

fn expect_the_sparing_rule(answers: [Answer]) {
  panel = Panel(answers, quick_sampling())
  var expected = List<Range>()
  for run in panel.band.split_where(strip => strip.high >= strip.from) {
    var low_end = run.size
    while low_end > 0 and are_plainly_short(run[..low_end], answers, 2.0, 2) { low_end -= 1 }
    spared = run[..low_end].filter(strip => not are_plainly_short([strip], answers, 4.0, 10))
    for shaded in run.split_where(strip => spared.has(strip)) {
      if shaded.is_empty() { continue }
      expected.push(Range { from: shaded[0].from, to: shaded[shaded.size - 1].to })
    }
  }

  expect panel.overconfident == expected
}

test "each run of strips below the diagonal is named, less what's spared of its low end" (
  groups: [(PositiveTenths, Offset, Few, Few); 20],
) {
  expect_the_sparing_rule(answers_of(groups))
}

test "sparing follows its rule for every mix of poor and good groups that a failure drags down" {
  set_time_limit(120s)
  scores: List<(Few, Few)> = [(0, 1), (0, 18), (0, 30), (30, 0)]
  for mix in 0..256 {
    groups: List<(PositiveTenths, Offset, Few, Few)> = List.filled_by(4, i => {
      (right, wrong) = scores[(mix >> (2 * i)) & 3]
      (PositiveTenths(4 + i), 0, right, wrong)
    })

    failure = tie(1, 0, 300)
    expect_the_sparing_rule(answers_of(groups) + failure)
  }
}

test "a whole range is spared if its answers aren't clearly short" {
  // Only the first three have enough wrong answers above them to bring the band down.
  answers = List.filled_by(15, i => Answer { predicted: 0.5 + Fraction.units(i), is_right: false })
  panel = Panel(answers, Sampling { seed: 1 })
  expect panel.band.any(strip => strip.high < strip.from) and panel.overconfident.is_empty()
}
