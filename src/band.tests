import random

fn band_of(answers: [Answer], seed: Int) -> Band {
  around(pools.fit(answers), answers, Sampling { seed, redraws: 400 })
}

// Several of these fall in one slice, and the range spans a few slices.
type Thousandths = Int where 490 <= it <= 512

fn answers_of(rows: [(Thousandths, Bool)]) -> List<Answer> {
  rows.map(row => Answer { predicted: Fraction.units(row.0 * 1_000_000_000_000), is_right: row.1 })
}

test "each prediction has one strip, which holds its pool's height" (
  rows: List<(Thousandths, Bool)>,
) {
  answers = answers_of(rows)
  band = band_of(answers, 1)
  for pool in pools.fit(answers) {
    for answer in answers.filter(answer => pool.from <= answer.predicted <= pool.to) {
      [strip] = band.filter(strip => strip.from <= answer.predicted <= strip.to)
        else panic("a prediction isn't in exactly one strip")
      expect strip.low <= pool.recalled() <= strip.fitted
      if strip.to <= pool.to { expect strip.fitted == pool.recalled() }
    }
  }

  expect band.map(strip => strip.low).is_sorted() and band.map(strip => strip.high).is_sorted()
}

test "the outcomes don't decide where strips are cut" (rows: List<(Thousandths, Bool)>) {
  all_right = answers_of(rows.map(row => (row.0, true)))
  expect band_of(answers_of(rows), 1).map(strip => (strip.from, strip.to))
    == band_of(all_right, 1).map(strip => (strip.from, strip.to))
}

test "the seed decides the band, and the order of the rows doesn't" {
  answers = answers_of([(490, true), (500, false), (500, true), (510, true), (505, false)])
  expect band_of(answers.reversed(), 1) == band_of(answers, 1)
  expect band_of(answers, 2) != band_of(answers, 1)
}

test "both edges of a lone prediction's band are just outside the exact binomial limits" {
  answers = List.filled_by(100, i => Answer { predicted: 0.9, is_right: i < 80 })
  [strip] = around(pools.fit(answers), answers, Sampling { seed: 1 }) else panic("one strip")
  expect 0.7002 < strip.low < 0.7082 and 0.8733 < strip.high < 0.8813
}

test "the band holds the whole true curve in 19 of 20 studies" {
  set_time_limit(120s)
  var rng = random.new(7), misses = 0
  for study in 0..200 {
    // The true chance is the square of the prediction.
    answers = List.filled_by(1000, _ => {
      twentieths = rng.between(0, 20)
      is_right = rng.below(400) < twentieths * twentieths
      Answer { predicted: Fraction.units(twentieths * 50_000_000_000_000), is_right }
    })

    holds = band_of(answers, study).all(strip => {
      truth = strip.from.mul(strip.from, :half_even) else panic("it's at most 1")
      strip.low <= truth <= strip.high
    })

    if not holds { misses += 1 }
  }

  expect misses <= 10
}
