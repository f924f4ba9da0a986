test "a total weight has the mean and the variance of its count" {
  count = each(1, 2, 30, 1_000_000)
  var rng = random.new(1)
  errors = List.filled_by(40_000, _ => total_weight(edit rng, count) - F64(count))
  expect (errors.sum() / 40_000.0).abs() < 0.02 * F64(count).sqrt()
  expect (errors.sum(error => error * error) / 40_000.0 / F64(count) - 1.0).abs() < 0.05
}

type Weight = Int where 0 <= it <= 5

// The textbook formula, as in pools.tests. Whole weights keep the floats exact.
fn model_height(slices: [Block], at: Int, extra: F64) -> F64 {
  var greatest = 0.0
  for start in 0..=at {
    var least = 1.0
    for end in at..slices.size {
      right = slices[start..end + 1].sum(slice => slice.right) + extra
      least = min(least, right / (right + slices[start..end + 1].sum(slice => slice.wrong)))
    }

    greatest = max(greatest, least)
  }

  greatest
}

test "the shared fits give what a whole refit at each slice would" (
  weights: List<(Weight, Weight)>,
  extra: Weight,
) {
  slices = weights
    .filter(pair => pair.0 + pair.1 > 0)
    .map(pair => Block { right: F64(pair.0), wrong: F64(pair.1), slices: 1 })
  expect lifted_curve(slices, F64(extra))
    == List.filled_by(slices.size, at => model_height(slices, at, F64(extra)))
}

test "a curve that passes the line anywhere is a miss" {
  curves: List<List<F64>> = [[0.1, 0.9], [0.4, 0.6], [0.3, 0.7], [0.2, 0.8]]
  expect envelope(curves, 1) == [0.4, 0.9]
  expect envelope(curves, 2) == [0.3, 0.8]
}

test "a lone slice gets the Clopper-Pearson limit" {
  (right, wrong, limit) = each((0, 1, 0.975), (0, 10, 0.3085), (5, 5, 0.8129), (80, 20, 0.8733))
  expect (ceiling([Tally { right, wrong }], 1, 20_000)[0] - limit).abs() < 0.007
}

expect ceiling([Tally { right: 9, wrong: 0 }], 1, 100) == [1.0]
expect ceiling([], 1, 100).is_empty()
