import random
import ./samples {
  Few, MiddleThousandths, band_of, by_rising_prediction, fit_of, from_millionths, from_tenths,
  from_thousandths, from_twentieths, quick_sampling, tie,
}

fn answers_of(rows: [(MiddleThousandths, Bool)]) -> List<Answer> {
  rows.map(row => Answer { predicted: from_thousandths(row.0), is_right: row.1 })
}

test "each prediction has one strip, which holds its pool's height" (
  rows: List<(MiddleThousandths, Bool)>,
) {
  answers = answers_of(rows)
  band = band_of(answers, 1)
  for pool in fit_of(answers) {
    for answer in answers.filter(answer => pool.from <= answer.predicted <= pool.to) {
      [strip] = band.filter(strip => strip.from <= answer.predicted <= strip.to)
        else panic("a prediction isn't in exactly one strip")
      expect strip.low <= pool.recalled() <= strip.fitted
      if strip.to <= pool.to { expect strip.fitted == pool.recalled() }
    }
  }

  expect band.map(strip => strip.low).is_sorted() and band.map(strip => strip.high).is_sorted()
}

test "the outcomes don't decide where strips are cut" (rows: List<(MiddleThousandths, Bool)>) {
  all_right = answers_of(rows.map(row => (row.0, true)))
  expect band_of(answers_of(rows), 1).map(strip => (strip.from, strip.to))
    == band_of(all_right, 1).map(strip => (strip.from, strip.to))
}

test "the seed decides the band, and the order of the rows doesn't" {
  answers = answers_of([(490, true), (500, false), (500, true), (510, true), (505, false)])
  expect band_of(answers.reversed(), 1) == band_of(answers, 1)
  expect band_of(answers, 2) != band_of(answers, 1)
}

test "both edges of a lone prediction's band are just outside the exact binomial limits" {
  answers = List.filled_by(100, i => Answer { predicted: 0.9, is_right: i < 80 })
  [strip] = around(pools.fit(answers), answers, Sampling { seed: 1 }) else panic("one strip")
  expect 0.7002 < strip.low < 0.7082 and 0.8733 < strip.high < 0.8813
}

test "the band holds the whole true curve in 19 of 20 studies" {
  set_time_limit(120s)
  var rng = random.new(7), misses = 0
  for study in 0..200 {
    // The true chance is the square of the prediction.
    answers = List.filled_by(1000, _ => {
      twentieths = rng.between(0, 20)
      is_right = rng.below(400) < twentieths * twentieths
      Answer { predicted: from_twentieths(twentieths), is_right }
    })

    holds = band_of(answers, study).all(strip => {
      truth = strip.from.mul(strip.from, :half_even) else panic("it's at most 1")
      strip.low <= truth <= strip.high
    })

    if not holds { misses += 1 }
  }

  expect misses <= 10
}

// Rising true curves that strain the band in different ways.
type Shape = flat_and_crowded | steep_and_crowded | step_in_a_strip | stairs | rare_outcomes

// Draws a prediction, in millionths.
fn Shape.draw(self, edit rng: random.Rng) -> Int {
  match self {
    :flat_and_crowded | :steep_and_crowded => rng.between(900_000, 901_000)
    :step_in_a_strip => if rng.chance(0.97) { 300_000 } else { 900_000 + 4000 * rng.below(2) }
    :stairs => rng.between(400_000, 600_000)
    :rare_outcomes => rng.between(0, 20_000) + 980_000 * rng.below(2)
  }
}

fn Shape.truth(self, predicted: Chance) -> F64 {
  match self {
    :flat_and_crowded => 0.5
    :steep_and_crowded => F64(predicted - 0.9) * 1000.0
    :step_in_a_strip => if predicted == 0.904 { 0.904 } else { 0.3 }
    :stairs => if predicted < 0.4525 { 0.02 } else if predicted < 0.5525 { 0.5 } else { 0.98 }
    :rare_outcomes => F64(predicted)
  }
}

test "the band holds flat, steep and stepped curves in 19 of 20 studies, even in crowded strips" {
  set_time_limit(120s)
  shape = each(Shape.all)
  var rng = random.new(7), misses = 0
  for study in 0..200 {
    answers = List.filled_by(2000, _ => {
      predicted = from_millionths(shape.draw(edit rng))
      Answer { predicted, is_right: rng.chance(shape.truth(predicted)) }
    })

    holds = band_of(answers, study).all(strip => {
      F64(strip.low) <= shape.truth(strip.from) and shape.truth(strip.to) <= F64(strip.high)
    })

    if not holds { misses += 1 }
  }

  expect misses <= 10
}

test "a strip that a poor and an honest prediction share holds the truth of both" {
  answers = tie(0.3, 6000, 20_000) + tie(0.9, 52, 100) + tie(0.904, 89, 100)
  [_, shared] = band_of(answers, 1) else panic("expected two strips")
  expect shared.from == 0.9 and shared.to == 0.904
  expect 0.35 < shared.low < 0.5 and 0.904 < shared.high < 0.96
}

fn plain_tally(answers: [Answer], counts: fn(Chance) -> Bool) -> Tally {
  Tally {
    right: answers.count(answer => counts(answer.predicted) and answer.is_right),
    wrong: answers.count(answer => counts(answer.predicted) and not answer.is_right),
  }
}

test "each edge is the limit from the answers in its strip and beyond that end" (
  rows: List<(MiddleThousandths, Bool)>,
  seed: Int,
) {
  // With this many other answers, the rows share strips.
  answers = answers_of(rows) + tie(0.1, 40, 400) + tie(0.9, 200, 400)
  band = band_of(answers, seed)
  upward = List.filled_by(band.size, i => {
    plain_tally(answers, at => band[i].to <= at and band[i + 1..].all(later => at < later.to))
  })

  downward = List.filled_by(band.size, i => {
    plain_tally(answers, at => at <= band[i].from and band[..i].all(earlier => earlier.from < at))
  })

  cuts = List.filled_by(band.size, i => {
    Strip { from, to, .. } = band[i]
    var inside = answers.map(answer => answer.predicted).filter(at => from <= at <= to).sorted()
    inside.dedup()
    ties = inside.map(predicted => plain_tally(answers, at => at == predicted))
    Slice { from, to, upward: upward[i], downward: downward[i], ties }
  })

  expect band.map(strip => strip.high) == ceiling_of(cuts, quick_sampling(seed))
  expect band.map(strip => strip.low) == floor_of(cuts, quick_sampling(seed))
}

// The exact chance of getting `right` of `count` right.
fn binomial(right: Int, count: Int, chance: F64) -> F64 {
  var ways = 1.0
  for k in 0..right { ways *= F64(count - k) / F64(k + 1) }
  ways * chance.powi(right) * (1.0 - chance).powi(count - right)
}

// These odds are added up over every outcome, so luck can't pass or fail the test. An honest
// prediction is only called overconfident if the top misses.
test "with few answers, each edge misses any true curve in at most 1 study of 40" {
  set_time_limit(120s)
  (first, second) = each((1, 1), (2, 3), (1, 20), (20, 1), (8, 8), (25, 25))
  var studies = List<(Int, Int, Band)>()
  for a in 0..=first {
    for b in 0..=second {
      answers = tie(0.4, a, first) + tie(0.6, b, second)
      studies.push((a, b, around(pools.fit(answers), answers, Sampling { seed: 1, redraws: 2000 })))
    }
  }

  for upper in 0..=25 {
    for lower in 0..=upper {
      truths = [F64(lower) / 25.0, F64(upper) / 25.0]
      var over = 0.0, under = 0.0
      for (a, b, band) in studies {
        odds = binomial(a, first, truths[0]) * binomial(b, second, truths[1])
        if [0, 1].any(i => truths[i] > F64(band[i].high)) { over += odds }
        if [0, 1].any(i => truths[i] < F64(band[i].low)) { under += odds }
      }

      expect over <= 0.025 and under <= 0.025
    }
  }
}

// No pool is known better than if all the panel's answers were in it.
test "however the answers rise and fall, both edges leave room for luck" (scores: [(Few, Few); 6]) {
  var answers = List<Answer>()
  for i, (right, wrong) in scores {
    answers.append(tie(from_tenths(2 * i), right, right + wrong))
  }

  count = answers.size
  fit = fit_of(answers)
  for strip in band_of(answers, 1) {
    pool = fit.first_where(pool => strip.to <= pool.to) else panic("a strip has a pool")
    var as_few = 0.0, as_many = 0.0
    for right in 0..=count {
      lead = right * pool.count - pool.right * count
      if lead <= 0 { as_few += binomial(right, count, F64(strip.high)) }
      if lead >= 0 { as_many += binomial(right, count, F64(strip.low)) }
    }

    expect strip.high == 1 or as_few <= 0.025
    expect strip.low == 0 or as_many <= 0.025
  }
}

test "where true recall falls, the band holds the closest rising curve in 19 of 20 studies" {
  set_time_limit(120s)
  faults = each(1, 3, 20)
  var rng = random.new(faults), misses = 0
  for study in 0..200 {
    // The truth is in percent. It's as predicted, but for a few places where it's anything at all.
    var truths = List.filled_by(21, i => 5 * i)
    for _ in 0..faults { truths[rng.below(21)] = rng.between(0, 100) }

    var expected = List<Answer>(), answers = List<Answer>()
    for i, truth in truths {
      predicted = from_twentieths(i)
      hundreds = rng.between(1, 4)
      expected.append(tie(predicted, hundreds * truth, hundreds * 100))
      for _ in 0..hundreds * 100 {
        answers.push(Answer { predicted, is_right: rng.below(100) < truth })
      }
    }

    closest = fit_of(expected)
    holds =
      band_of(answers, study).all(strip => strip.low <= height_at(strip.to, closest) <= strip.high)
    if not holds { misses += 1 }
  }

  expect misses <= 10
}

test "both edges stay near the many answers of a cluster, though a stray one is beside them" {
  (ties, size) = each((1, 1000), (10, 100), (1000, 1))
  stray: Chance = each(0.9001, 0.9049)
  var cluster = List<Answer>()
  for i in 0..ties * size {
    predicted = 0.902 + from_millionths(i / size)
    cluster.push(Answer { predicted, is_right: i % 2 == 0 })
  }

  band = band_of(tie(0.1, 6000, 60_000) + tie(stray, 1, 1) + cluster, 1)
  near = band.filter(strip => 0.25 < strip.low and strip.high < 0.75)
  covered = cluster.count(answer => near.any(strip => strip.from <= answer.predicted <= strip.to))
  expect covered >= 700
}

test "a prediction gets a strip to itself just when it has 100 answers and one in 200" {
  (count, total, is_alone) = each(
    (100, 20_000, true),
    (99, 19_000, false),
    (100, 20_001, false),
    (300, 60_000, true),
    (299, 60_000, false),
  )
  place = each(0..5)
  var answers = List<Answer>()
  for i in 0..5 {
    answers.append(tie(0.9 + Fraction.units(i), 20, if i == place { count } else { 60 }))
  }

  // With this many answers close on both sides, nothing else would part the five.
  answers.append(tie(0.899, 5000, 9000))
  band = band_of(answers + tie(0.904, 5000, total - answers.size), 1)
  predicted = 0.9 + Fraction.units(place)
  expect band.any(strip => strip.from == predicted and strip.to == predicted) == is_alone
}

test "ninety answers whose recall falls inside one strip get a band as wide as ninety deserve" {
  answers = tie(0.3, 3000, 10_000) + tie(0.8, 48, 60) + tie(0.801, 0, 30)
  [_, shared] = band_of(answers, 1) else panic("expected two strips")
  expect 0.38 < shared.low <= 0.43 and 0.63 <= shared.high < 0.68
}

// Whether so few successes are 1.96 standard deviations under what this chance would give.
fn are_too_few(successes: Int, count: Int, chance: F64) -> Bool {
  F64(count) * chance - F64(successes) >= 1.96 * (F64(count) * chance * (1.0 - chance)).sqrt()
}

test "however recall falls inside strips, some run from each prediction justifies each edge" (
  scores: [(Few, Few); 12],
) {
  // With this many other answers, the groups share strips.
  var answers = tie(0.1, 2000, 20_000)
  for i, (right, wrong) in scores {
    answers.append(tie(0.8 + from_thousandths(i), right, right + wrong))
  }

  ties = pools.by_prediction(by_rising_prediction(answers))
  band = band_of(answers, 1)
  for at, own in ties {
    strip = band.first_where(strip => own.to <= strip.to) else panic("a prediction has a strip")
    upward = List.filled_by(ties.size - at, i => ties[at..at + i + 1])
    downward = List.filled_by(at + 1, i => ties[i..at + 1])
    expect upward.any(
      run => are_too_few(run.sum(t => t.right), run.sum(t => t.count), F64(strip.high))
    )
    expect downward.any(run => {
      are_too_few(run.sum(t => t.count - t.right), run.sum(t => t.count), F64(1 - strip.low))
    })
  }
}

test "where true recall falls inside a strip, it holds the closest rising curve 19 times in 20" {
  set_time_limit(120s)

  truths = each([80, 80, 5], [50, 100, 10], [10, 90, 20], [100, 10, 55])  // in percent
  others = tie(0.3, 5000, 10_000)
  predictions = List.filled_by(3, i => 0.8 + Fraction.units(i))
  closest = fit_of(others + [0, 1, 2].flat_map(i => tie(predictions[i], truths[i] * 40 / 100, 40)))
  var rng = random.new(1), misses = 0
  for study in 0..200 {
    answers = others + List.filled_by(120, i => {
      Answer { predicted: predictions[i / 40], is_right: rng.below(100) < truths[i / 40] }
    })

    [_, shared] = band_of(answers, study) else panic("expected two strips")
    if not predictions.all(at => shared.low <= height_at(at, closest) <= shared.high) {
      misses += 1
    }
  }

  expect misses <= 10
}
