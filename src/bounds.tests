// Each slice has one prediction.
fn ceiling_of(tallies: [Tally]) -> List<F64> {
  ceiling(tallies.map(beyond => Evidence { beyond }), 1.96)
}

fn lone_ceiling(right: Size, wrong: Size) -> F64 { ceiling_of([Tally { right, wrong }])[0] }

// The exact chance of getting at most `right` of `count` right.
fn binomial_tail(right: Int, count: Int, chance: F64) -> F64 {
  var ways = 1.0, total = 0.0
  for k in 0..=right {
    total += ways * chance.powi(k) * (1.0 - chance).powi(count - k)
    ways *= F64(count - k) / F64(k + 1)
  }

  total
}

test "a lone slice's ceiling is never below the exact binomial limit" {
  for count in 1..=80 {
    for right in 0..count {
      expect binomial_tail(right, count, lone_ceiling(right, count - right)) <= 0.025
    }

    expect lone_ceiling(count, 0) == 1.0
  }
}

test "a lone slice's ceiling isn't far above the exact binomial limit" {
  (right, wrong, limit) = each((0, 100, 0.0362), (50, 50, 0.6017), (80, 20, 0.8733))
  expect limit < lone_ceiling(right, wrong) < limit + 0.008
}

test "a slice is bounded by the runs that start there, but never below an earlier slice" {
  good = Tally { right: 90, wrong: 10 }
  poor = Tally { right: 10, wrong: 90 }
  expect ceiling_of([good, poor]) == [lone_ceiling(100, 100), lone_ceiling(100, 100)]
  expect ceiling_of([poor, good]) == [lone_ceiling(10, 90), lone_ceiling(90, 10)]
  expect ceiling_of([poor, poor]) == [lone_ceiling(20, 180), lone_ceiling(10, 90)]
  expect ceiling_of([]).is_empty()
}

test "a lone slice gets the usual 1.96 standard deviations, and more slices get more" {
  tally = Tally { right: 5, wrong: 5 }
  expect (allowance([tally], 1, 40_000) - 1.96).abs() < 0.04

  // With 55 runs, it's below what 55 separate tests would need, which is 3.32.
  expect 2.9 < allowance(List.filled(10, tally), 1, 40_000) < 3.32
}

type Count = Int where 1 <= it <= 1000

test "the search for the worst run skips none that matters" (sizes: List<Count>, seed: Int) {
  counts = sizes.map(size => F64(size))
  var rng = random.new(seed), same_rng = random.new(seed), worst = 0.0
  errors = counts.map(count => same_rng.normal() * count.sqrt())
  for end in 1..=counts.size {
    for start in 0..end {
      worst = max(worst, errors[start..end].sum() / counts[start..end].sum().sqrt())
    }
  }

  expect (worst_luck(counts, edit rng) - worst).abs() < 1e-9
}

test "no seed allows for less bad luck than a lone slice needs" {
  for seed in 0..20 {
    expect allowance([Tally { right: 5, wrong: 5 }], seed, 10_000) >= 1.96
  }
}

type Few = Int where 0 <= it <= 30

test "each height is the greatest, up to its slice, of the least limit of the runs from there" (
  scores: [(Few, Few); 8],
) {
  tallies = scores.filter(score => score != (0, 0)).map(((right, wrong)) => Tally { right, wrong })
  var greatest = 0.0
  for start, height in ceiling_of(tallies) {
    var least = 1.0
    for end in start + 1..=tallies.size {
      run = tallies[start..end]
      least = min(least, lone_ceiling(run.sum(tally => tally.right), run.sum(tally => tally.wrong)))
    }

    greatest = max(greatest, least)
    expect (height - greatest).abs() < 1e-12
  }
}

test "where slices have several predictions, each height allows for the runs from any of them" (
  scores: [[(Few, Few); 5]; 4],
) {
  groups = scores
    .map(group => group
      .filter(score => score != (0, 0))
      .map(((right, wrong)) => Tally { right, wrong }))
    .filter(group => not group.is_empty())
  slices = groups.map(group => Evidence { beyond: group[0], inside: group[1..] })
  var greatest = 0.0
  for start, height in ceiling(slices, 1.96) {
    for taken in 1..=groups[start].size {
      var least = 1.0
      for end in start + 1..=slices.size {
        run = groups[start][..taken] + slices[start + 1..end].map(slice => slice.beyond)
        least =
          min(least, lone_ceiling(run.sum(tally => tally.right), run.sum(tally => tally.wrong)))
      }

      greatest = max(greatest, least)
    }

    expect (height - greatest).abs() < 1e-12
  }
}
