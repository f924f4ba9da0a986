import ./samples { Few, MiddleThousandths, findings_of, from_thousandths, repeated }

test "each pool's row has its counts, and the band's extremes over its predictions" (
  groups: List<(MiddleThousandths, Few, Few)>,
) {
  // With this many other answers, the groups share strips.
  all = repeated(0.1, 200, 2000) + groups.flat_map(((thousandths, right, wrong)) => {
    repeated(from_thousandths(thousandths), right, right + wrong)
  })

  panel = findings_of(all).short
  rows = pool_table(panel).lines()[1..]
  expect rows.size == panel.shown.size
  for i, pool in panel.shown {
    own = all
      .map(review => review.answer)
      .filter(answer => pool.from <= answer.predicted <= pool.to)
    strips =
      panel.band.filter(strip => own.any(answer => strip.from <= answer.predicted <= strip.to))
    low = strips.map(strip => strip.low).min() else panic("a pool has a strip")
    high = strips.map(strip => strip.high).max() else panic("a pool has a strip")
    cells = rows[i].split_text("  ").filter(cell => not cell.is_blank()).map(cell => cell.trim())
    expect cells[1] == "{own.size}" and cells[2] == "{own.count(answer => answer.is_right)}"
    expect cells[4] == wording.range(low, high)
  }
}
