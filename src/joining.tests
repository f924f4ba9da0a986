import ./pools { Answer }
import ./samples { Few, band_of, from_hundredths, tie }

// Each score is the number right and the number of answers, at 1%, 2% and so on.
fn answers_of(scores: [(Int, Int)]) -> List<Answer> {
  var answers = List<Answer>()
  for at, (right, count) in scores { answers.append(tie(from_hundredths(at + 1), right, count)) }

  answers
}

fn scores_of(fit: [Pool]) -> List<(Int, Int)> {
  fit.map(pool => (Int(pool.right), Int(pool.count)))
}

fn without_band(scores: [(Int, Int)], least: MinPool) -> List<(Int, Int)> {
  scores_of(join_small(pools.fit(answers_of(scores)), least, []))
}

fn within_band(scores: [(Int, Int)], least: MinPool) -> List<(Int, Int)> {
  answers = answers_of(scores)
  scores_of(join_small(pools.fit(answers), least, band_of(answers)))
}

test "a pool of just the least size isn't small, and one with no neighbor stays" {
  expect without_band([(1, 5), (4, 5)], 5) == [(1, 5), (4, 5)]
  expect without_band([(1, 5), (4, 5)], 6) == [(5, 10)]
  expect without_band([(1, 5)], Int.max_value()) == [(1, 5)]
  expect without_band([], 5).is_empty()
}

test "a small pool joins the lower neighbor in a tie, which is judged on exact recalls" {
  expect without_band([(1, 6), (1, 3), (3, 6)], 4) == [(2, 9), (3, 6)]
  expect without_band([(3, 6), (2, 3), (5, 6)], 4) == [(5, 9), (5, 6)]

  // These two tie, and then the higher one is closer by less than a chance's last place.
  low = Pool { from: 0, to: 0, right: 10_000_000, count: 40_000_001 }
  high = Pool { from: 1, to: 1, right: 30_000_001, count: 40_000_001 }
  middle = Pool { from: 0.5, to: 0.5, right: 1, count: 2 }
  expect is_nearer_below(low, middle, high)
  expect not is_nearer_below(low, middle, Pool { ..high, right: 30_000_004, count: 40_000_005 })
}

test "a pool isn't joined where the curve would leave the band, above or below" {
  expect within_band([(0, 9), (900, 1000)], 10) == [(0, 9), (900, 1000)]
  expect within_band([(100, 1000), (9, 9)], 10) == [(100, 1000), (9, 9)]
}

test "a pool isn't joined where the curve would touch the band's edge" {
  fit = pools.fit(answers_of([(0, 1), (3, 3)]))
  strip = Strip {
    from: 0.01,
    to: 0.02,
    low: 0.749999999999999,
    fitted: 0.75,
    high: 0.750000000000001,
  }

  expect join_small(fit, 2, [strip]).size == 1
  expect join_small(fit, 2, [each(Strip { ..strip, low: 0.75 }, Strip { ..strip, high: 0.75 })])
    == fit
}

test "a small pool takes the farther neighbor if it can't join the closer one" {
  scores = [(40, 100), (9, 15), (7500, 10_000)]
  fit = pools.fit(answers_of(scores))
  strip = Strip { from: 0.02, to: 0.02, low: 0.3, fitted: 0.6, high: 0.7 }
  expect without_band(scores, 20) == [(40, 100), (7509, 10_015)]
  expect scores_of(join_small(fit, 20, [strip])) == [(49, 115), (7500, 10_000)]
}

test "a small pool that had to stay is joined once its neighbor has changed" {
  fit = pools.fit(answers_of([(0, 4), (2, 4), (60, 100)]))
  strip = Strip { from: 0.02, to: 0.02, low: 0.3, fitted: 0.5, high: 0.7 }
  expect join_small(fit[..2], 5, [strip]) == fit[..2]
  expect scores_of(join_small(fit, 5, [strip])) == [(62, 108)]
}

// The slow model follows "Joining small pools" in README.md, and starts from the lowest pool after
// every join.
fn model_pool(low: Pool, high: Pool) -> Pool {
  Pool { from: low.from, to: high.to, count: low.count + high.count, right: low.right + high.right }
}

fn is_inside(pool: Pool, strips: [Strip]) -> Bool {
  strips
    .filter(strip => max(strip.from, pool.from) <= min(strip.to, pool.to))
    .all(strip => strip.low < pool.recalled() < strip.high)
}

// Returns the position of the lower pool of the next pair to join.
fn model_pair(fit: [Pool], least: Int, strips: [Strip]) -> Int? {
  for at, pool in fit {
    if pool.count >= least { continue }
    pairs = [at - 1, at].filter(first => {
      0 <= first < fit.size - 1 and is_inside(model_pool(fit[first], fit[first + 1]), strips)
    })

    if pairs.size == 1 { return pairs[0] }
    if pairs.size == 2 {
      scale = fit[at - 1].count * pool.count * fit[at + 1].count
      recalls = fit[at - 1..at + 2].map(near => near.right * scale / near.count)
      return if (recalls[0] - recalls[1]).abs() <= (recalls[2] - recalls[1]).abs() {
        at - 1
      } else {
        at
      }
    }
  }

  none
}

fn model(fit: [Pool], least: Int, strips: [Strip]) -> List<Pool> {
  var shown = copy fit
  while model_pair(shown, least, strips) is some(at) {
    shown[at] = model_pool(shown[at], shown[at + 1])
    _ = shown.remove(at + 1)
  }

  shown
}

type Weight = Int where 0 <= it <= 2

test "the joins are the model's, with the band and without, for every least size" (
  groups: [(Few, Few, Weight); 8],
) {
  scores = groups
    .map(((right, wrong, weight)) => (right / 3.pow(weight), (right + wrong) / 3.pow(weight)))
    .filter(score => score.1 > 0)
    .sorted_by(score => F64(score.0) / F64(score.1))
  answers = answers_of(scores)
  fit = pools.fit(answers)
  strips = band_of(answers)
  for least in 1..=answers.size + 1 {
    expect join_small(fit, least, []) == model(fit, least, [])
    expect join_small(fit, least, strips) == model(fit, least, strips)
  }
}
