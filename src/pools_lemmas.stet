// The reasons why the claims in pools.stet hold.
part of pools

proof fn a_tie_cannot_split(tie: Pool, answers: [Answer]) {
  require tie.from == tie.to, is_true_to(tie, answers)
  claim cannot_split(tie, answers)
}

// If a/b is at most c/d, and that's at most e/f, then a/b is at most e/f.
proof fn shares_chain(a: Int, b: Int, c: Int, d: Int, e: Int, f: Int) {
  require b >= 0, d > 0, f >= 0
  require a * d <= c * b, c * f <= e * d
  claim a * f <= e * b
}

// The counts of a range are those of its two parts, if no answer lies between them.
proof fn parts_add_up(answers: [Answer], from: Chance, end: Chance, start: Chance, to: Chance) {
  require from <= end < start <= to
  require every answer in answers { not (end < answer.predicted < start) }
  claim count_in(answers, from, to) == count_in(answers, from, end) + count_in(answers, start, to)
  claim right_in(answers, from, to) == right_in(answers, from, end) + right_in(answers, start, to)
}

proof fn a_gap_adds_nothing(answers: [Answer], from: Chance, end: Chance, to: Chance) {
  require end <= to
  require every answer in answers { not (end < answer.predicted <= to) }
  claim count_in(answers, from, to) == count_in(answers, from, end)
  claim right_in(answers, from, to) == right_in(answers, from, end)
}

proof fn joining_a_fall_cannot_split(low: Pool, high: Pool, both: Pool, answers: [Answer]) {
  require low.to < high.from
  require every answer in answers { not (low.to < answer.predicted < high.from) }
  require is_true_to(low, answers), is_true_to(high, answers)
  require cannot_split(low, answers), cannot_split(high, answers)
  require high.right * low.count <= low.right * high.count
  require both.from == low.from, both.to == high.to
  require both.count == low.count + high.count, both.right == low.right + high.right
  claim cannot_split(both, answers)

  prove every cut: Chance {
    if both.from <= cut <= both.to {
      both.right * count_in(answers, both.from, cut)
        <= right_in(answers, both.from, cut) * both.count
    }
  } by {
    if cut < high.from {
      // What's below the cut does as well as `low`, and so as well as `high`.
      if cut > low.to { a_gap_adds_nothing(answers, low.from, low.to, cut) }
    } else {
      // What's above the cut does no better than `high`, and so no better than `low`.
      count = high.count - count_in(answers, high.from, cut)
      right = high.right - right_in(answers, high.from, cut)
      parts_add_up(answers, low.from, low.to, high.from, cut)
      shares_chain(right, count, high.right, high.count, low.right, low.count)
    }
  }
}

spec fn is_join_of(both: Pool, low: Pool, high: Pool) -> Bool {
  both.from == low.from
    and both.to == high.to
    and both.count == low.count + high.count
    and both.right == low.right + high.right
}

proof fn joining_divides(
  before: [Pool],
  low: Pool,
  high: Pool,
  after: [Pool],
  both: Pool,
  answers: [Answer],
) {
  require divides(before + [low, high] + after, answers), is_join_of(both, low, high)
  claim divides(before + [both] + after, answers)

  parts_add_up(answers, low.from, low.to, high.from, high.to)
}

// A joined pool's recall is between those of its parts.
proof fn joining_rises(before: [Pool], low: Pool, high: Pool, after: [Pool], both: Pool) {
  require rises(before + [low, high] + after), is_join_of(both, low, high)
  claim rises(before + [both] + after)

  if before.last() is some(last) { prove last.right * low.count < low.right * last.count }

  if after.first() is some(next) { prove both.right * next.count < next.right * both.count }
}

pub proof fn joining_stands_for(
  fit: [Pool],
  before: [Pool],
  low: Pool,
  high: Pool,
  after: [Pool],
  both: Pool,
) {
  require stands_for(before + [low, high] + after, fit), is_join_of(both, low, high)
  claim stands_for(before + [both] + after, fit)

  if rises(fit) { joining_rises(before, low, high, after, both) }
  prove every answers: [Answer] {
    if divides(fit, answers) { divides(before + [both] + after, answers) }
  } by {
    if divides(fit, answers) { joining_divides(before, low, high, after, both, answers) }
  }
}

proof fn rounding_keeps_order(low: Pool, high: Pool) {
  require low.right * high.count <= high.right * low.count
  claim low.recalled() <= high.recalled()

  shares_chain(low.right, low.count, high.right, high.count, high.recalled().units, whole)
}

pub proof fn a_rising_curve_never_falls(pools: [Pool]) {
  require rises(pools)
  claim never_falls(pools)

  prove every i in 1..pools.size { pools[i - 1].recalled() <= pools[i].recalled() } by {
    rounding_keeps_order(pools[i - 1], pools[i])
  }
}

proof fn a_run_adds_up(pools: [Pool], answers: [Answer], start: Int, end: Int) {
  require divides(pools, answers), 0 <= start < end <= pools.size
  decreases end - start
  claim pools[start..end].sum(pool => pool.count)
    == count_in(answers, pools[start].from, pools[end - 1].to)
  claim pools[start..end].sum(pool => pool.right)
    == right_in(answers, pools[start].from, pools[end - 1].to)

  if start + 1 < end {
    a_run_adds_up(pools, answers, start, end - 1)
    parts_add_up(
      answers,
      pools[start].from,
      pools[end - 2].to,
      pools[end - 1].from,
      pools[end - 1].to,
    )
  }
}

// If a range of units takes in a run of pools and touches no other, they have the same counts.
pub proof fn a_run_has_its_range(
  pools: [Pool],
  answers: [Answer],
  start: Int,
  end: Int,
  low: Int,
  high: Int,
) {
  require divides(pools, answers), 0 <= start < end <= pools.size
  require low <= pools[start].from.units, start == 0 or pools[start - 1].to.units < low
  require pools[end - 1].to.units <= high, end == pools.size or high < pools[end].from.units
  claim pools[start..end].sum(pool => pool.count)
    == answers.count(answer => low <= answer.predicted.units <= high)
  claim pools[start..end].sum(pool => pool.right)
    == answers.count(answer => low <= answer.predicted.units <= high and answer.is_right)

  a_run_adds_up(pools, answers, start, end)
  prove every answer in answers {
    (low <= answer.predicted.units <= high)
      == (pools[start].from <= answer.predicted <= pools[end - 1].to)
  }
}
