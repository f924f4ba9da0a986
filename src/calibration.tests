import ./pools { Chance, Fraction }

type Few = Int where 0 <= it <= 30
type Tenths = Int where 1 <= it <= 10
type Offset = Int where 0 <= it <= 3

const thousandth = 1_000_000_000_000

// Each group is a few thousandths under a tenth. With so many answers at 0, groups may share
// strips.
fn answers_of(groups: [(Tenths, Offset, Few, Few)]) -> List<Answer> {
  var answers = List.filled(3000, Answer { predicted: 0, is_right: false })
  for (tenths, offset, right, wrong) in groups {
    predicted = Fraction.units((100 * tenths - offset) * thousandth)
    for i in 0..right + wrong { answers.push(Answer { predicted, is_right: i < right }) }
  }

  in_order(answers)
}

// The predictions have to be whole thousandths.
fn is_plainly_short(answers: [Answer], from: Chance, to: Chance) -> Bool {
  own = answers.filter(answer => from <= answer.predicted <= to)
  predictions = own.map(answer => answer.predicted.units / thousandth)
  excess = predictions.sum() - 1000 * own.count(answer => answer.is_right)
  F64(excess) > 2.0 * F64(predictions.sum(p => p * (1000 - p))).sqrt()
}

test "each run of strips below the diagonal is named, less its longest low end that isn't short" (
  groups: [(Tenths, Offset, Few, Few); 20],
) {
  answers = answers_of(groups)
  panel = Panel(answers, Sampling { seed: 1, redraws: 400 })
  var expected = List<Range>()
  for run in panel.band.split_where(strip => strip.high >= strip.from) {
    var spared = run.size
    while spared > 0 and is_plainly_short(answers, run[0].from, run[spared - 1].to) { spared -= 1 }
    if spared < run.size {
      expected.push(Range { from: run[spared].from, to: run[run.size - 1].to })
    }
  }

  expect panel.overconfident == expected
}

test "a whole range goes if its answers aren't clearly short" {
  // Only the first three have enough wrong answers above them to bring the band down.
  answers = List.filled_by(15, i => Answer { predicted: 0.5 + Fraction.units(i), is_right: false })
  panel = Panel(answers, Sampling { seed: 1 })
  expect panel.band.any(strip => strip.high < strip.from) and panel.overconfident.is_empty()
}
