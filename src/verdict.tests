import random
import ./band { Sampling }
import ./calibration { Calibration }
import ./pools { Answer, Fraction }
import ./samples { from_millionths, from_thousandths, reviews_of, tie }

fn strip(from: Chance, to: Chance, high: Chance) -> Strip {
  Strip { from, to, low: 0, fitted: 0, high }
}

test "a band that touches or crosses the diagonal isn't below it" {
  expect overconfident([strip(0.5, 0.6, each(0.5, 0.55, 0.6, 1))]).is_empty()
  expect overconfident([strip(0.5, 0.6, 0.499999999999999)]) == [Range { from: 0.5, to: 0.6 }]
}

test "neighboring overconfident strips share a range, and a doubtful strip keeps ranges apart" {
  strips = [strip(0.3, 0.3, 0.2), strip(0.4, 0.5, 0.3), strip(0.6, 0.6, 0.7), strip(1, 1, 0.9)]
  expect overconfident(strips) == [Range { from: 0.3, to: 0.5 }, Range { from: 1, to: 1 }]
}

fn judge(answers: [Answer]) -> List<Range> {
  Calibration(reviews_of(answers), 7.0, Sampling { seed: 1, redraws: 1000 }).short.overconfident
}

fn all_wrong(predicted: Chance, count: Size) -> List<Answer> { tie(predicted, 0, count) }

test "a few wrong answers don't make a prediction overconfident, but many do" {
  expect judge(all_wrong(0.9, 1)).is_empty()
  expect judge(all_wrong(0.5, 4)).is_empty()
  expect judge(all_wrong(0.5, 8)) == [Range { from: 0.5, to: 0.5 }]
}

test "a prediction of 0 is never too high, and one of 1 is refuted by three wrong answers" {
  expect judge(all_wrong(0, 1000)).is_empty()
  expect judge(all_wrong(1, each(1, 2))).is_empty()
  expect judge(all_wrong(1, 3)) == [Range { from: 1, to: 1 }]
  expect judge([Answer { predicted: 1, is_right: true }]).is_empty()
}

// Predictions are spread evenly over 0 to 1, and the true chance stops rising at `best`
// thousandths.
fn study(edit rng: random.Rng, count: Size, best: Int) -> List<Answer> {
  List.filled_by(count, _ => {
    thousandths = rng.between(0, 1000)
    is_right = rng.below(1000) < min(thousandths, best)
    Answer { predicted: from_thousandths(thousandths), is_right }
  })
}

test "honest predictions are called overconfident in at most 1 study of 40" {
  set_time_limit(120s)
  count = each(10, 100, 2000)
  var rng = random.new(count), alarms = 0
  for _ in 0..80 {
    if not judge(study(edit rng, count, 1000)).is_empty() { alarms += 1 }
  }

  expect alarms <= 2
}

// A scheduler that aims at one rate of recall makes predictions like these, which never tie.
fn crowded_study(edit rng: random.Rng, true_chance: F64) -> List<Answer> {
  List.filled_by(2000, i => Answer {
    predicted: 0.9 + Fraction.units(i),
    is_right: rng.chance(true_chance),
  })
}

test "crowded predictions get no more false alarms, and are still found when they're too high" {
  set_time_limit(120s)
  var rng = random.new(1), alarms = 0
  for _ in 0..400 {
    if not judge(crowded_study(edit rng, 0.9)).is_empty() { alarms += 1 }
  }

  expect alarms <= 10
  expect not judge(crowded_study(edit rng, 0.85)).is_empty()
}

test "predictions that run ahead of what learners can do are found, and only those" {
  var rng = random.new(1)
  [range] = judge(study(edit rng, 10_000, 600)) else panic("expected one range")
  expect 0.6 < range.from < 0.7 and range.to > 0.98
}

test "a few wrong answers at a high prediction don't get honest lower ones blamed" {
  expect judge(tie(0.8, 8000, 10_000) + all_wrong(0.99, 5)) == [Range { from: 0.99, to: 0.99 }]

  // A model that's honest, but for a fallback of 100% on a few words.
  var rng = random.new(1)
  ranges = judge(study(edit rng, 20_000, 1000) + tie(1, 9, 30))
  expect not ranges.is_empty() and ranges.all(range => range.from > 0.97)
}

test "one answer just above a thousand poor ones doesn't hide them" {
  answers = tie(0.4, 24_000, 60_000) + tie(0.98, 500, 1000)
  expect judge(answers) == [Range { from: 0.98, to: 0.98 }]
  expect judge(answers + tie(0.981, 1, 1)) == [Range { from: 0.98, to: 0.98 }]
}

type HighThousandths = Int where 700 <= it <= 980

// The distance between one group of a cluster and the next.
table Spacing | distance: Fraction {
  least       | Fraction.units(1)
  fine        | from_millionths(1)
  coarse      | from_millionths(100)
}

// The groups are tied, and have from 1 to 1,024 answers each.
type Doublings = Int where 0 <= it <= 10

test "a cluster of poor answers is shaded, whatever its shape and however small its share" (
  start: HighThousandths,
  spacing: Spacing,
  groups: [Doublings; 12],
  has_honest_above: Bool,
) {
  set_time_limit(120s)
  var cluster = List<Answer>()
  for i, doublings in groups {
    predicted = from_thousandths(start) + spacing.distance * i
    cluster.append(all_wrong(predicted, 1 << doublings))
  }

  above = if has_honest_above { tie(0.99, 990, 1000) } else { [] }
  ranges = judge(tie(0, 0, 50 * cluster.size) + cluster + above)

  // The last few have too few answers above them to say.
  unshaded =
    cluster.count(answer => not ranges.any(range => range.from <= answer.predicted <= range.to))
  expect unshaded <= 30
}

test "a thousand poor answers at 100% don't get thousands of honest ones blamed" {
  var rng = random.new(1)
  [range] =
    judge(study(edit rng, 20_000, 1000) + tie(1, 300, 1000)) else panic("expected one range")
  expect range == Range { from: 1, to: 1 }
}

test "exactly two standard deviations isn't clearly short, and the least bit more is" {
  // In floats, a hundred 0.1s or 0.9s don't add up to a whole number.
  cases: List<(Chance, Size, Size)> = [
    (0.1, 4, 100),
    (0.8, 72, 100),
    (0.9, 84, 100),
    (0.9, 35_880, 40_000),
  ]
  (predicted, right, count) = each(cases)
  poor = all_wrong(0.99, count)
  expect judge(tie(predicted, right, count) + poor) == [Range { from: 0.99, to: 0.99 }]
  higher = predicted + Fraction.units(1)
  expect judge(tie(higher, right, count) + poor) == [Range { from: higher, to: 0.99 }]
}

test "the one poor prediction among two hundred is named, and its neighbors aren't" {
  set_time_limit(120s)
  var answers = List<Answer>()
  for thousandths in 800..1000 {
    right = if thousandths == 900 { 400 } else { thousandths }
    answers.append(tie(from_thousandths(thousandths), right, 1000))
  }

  expect judge(answers) == [Range { from: 0.9, to: 0.9 }]
}

// These odds are added up over every outcome, so luck can't pass or fail the test. The worst is
// three wrong answers where just under one was expected, which happens up to 8 times in 100.
test "a few honest answers just under a failure are blamed in at most 1 study of 12" {
  set_time_limit(120s)
  thousandths = each(500, 810, 900, 950, 990)
  predicted = from_thousandths(thousandths)
  chance = F64(predicted)
  for count in 1..=20 {
    var blamed = 0.0, odds = (1.0 - chance).powi(count)
    for right in 0..=count {
      ranges = judge(tie(predicted, right, count) + all_wrong(0.999, 100))
      if ranges[0].from == predicted { blamed += odds }
      odds *= F64(count - right) / F64(right + 1) * chance / (1.0 - chance)
    }

    expect blamed <= 1.0 / 12.0
  }
}
