import ./samples { Tenths, fit_of, from_tenths }

fn pool(from: Chance, to: Chance, right: Size, count: Size) -> Pool {
  Pool { from, to, count, right }
}

fn right(predicted: Chance) -> Answer { Answer { predicted, is_right: true } }
fn wrong(predicted: Chance) -> Answer { Answer { predicted, is_right: false } }

test "no answers make no pools" { expect fit_of([]).is_empty() }

test "a tie stays together, though splitting it would give a rising curve" {
  expect fit_of([wrong(0.5), right(0.5)]) == [pool(0.5, 0.5, 1, 2)]
}

test "neighbors that do equally well share a pool" {
  expect fit_of([right(0.9), wrong(0.1), right(0.8), wrong(0.2)])
    == [pool(0.1, 0.2, 0, 2), pool(0.8, 0.9, 2, 2)]
}

test "one late fall can undo several earlier pools" {
  answers = [wrong(0), right(0), right(0.5), wrong(1), wrong(1), wrong(1)]
  expect fit_of(answers) == [pool(0, 1, 2, 6)]
}

// The textbook formula for the closest rising curve, which pools nothing: at a prediction, it's the
// greatest over all starts of the least over all ends of the share that's right in between.
fn model_curve(rows: [(Tenths, Bool)], at: Tenths) -> F64 {
  var greatest = 0.0
  for start in 0..=at {
    var least = 1.0
    for end in at..=10 {
      inside = rows.filter(row => start <= row.0 <= end)
      least = min(least, F64(inside.count(row => row.1)) / F64(inside.size))
    }

    greatest = max(greatest, least)
  }

  greatest
}

fn expect_the_model(rows: [(Tenths, Bool)]) {
  pools = fit_of(rows.map(row => Answer { predicted: from_tenths(row.0), is_right: row.1 }))
  expect pools.sum(pool => pool.count) == rows.size
  for (tenths, _) in rows {
    [home] = pools.filter(pool => pool.from <= from_tenths(tenths) <= pool.to)
      else panic("a prediction isn't in exactly one pool")
    expect F64(home.right) / F64(home.count) == model_curve(rows, tenths)
  }
}

test "the pools give the closest rising curve" (rows: List<(Tenths, Bool)>) {
  expect_the_model(rows)
}

test "the pools give the closest rising curve for every outcome of ten answers with some ties" {
  predictions: List<Tenths> = [7, 0, 3, 3, 10, 5, 7, 7, 1, 9]
  for outcomes in 0..1024 {
    expect_the_model(List.filled_by(10, i => (predictions[i], ((outcomes >> i) & 1) == 1)))
  }
}
