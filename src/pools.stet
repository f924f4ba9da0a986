// Pools neighboring predictions until observed success rises from each pool to the next. This is
// isotonic regression, by the pool-adjacent-violators algorithm, in exact arithmetic.
import ./sorted_answers { are_sorted }

part pools_lemmas

// Fifteen places are as many as a spreadsheet or a float holds reliably.
pub type Fraction = Decimal(15)
pub type Chance = Fraction where 0 <= it <= 1
pub const whole = 1_000_000_000_000_000  // The number of a Fraction's units in 1.

pub data Answer { predicted: Chance, is_right: Bool }

// The answers whose predictions run from `from` to `to`, including both.
pub data Pool { from: Chance, to: Chance, count: Size, right: Size }
  where from <= to, count >= 1, right <= count

// The share of answers that were right, which is the height of the fitted curve. It's rounded up,
// so that rounding can't make a prediction look overconfident.
pub fn Pool.recalled(self) -> Chance {
  claim never panics
  claim (result.units - 1) * @count < @right * whole <= result.units * @count

  Fraction.units(Int((i128(@right) * whole + @count - 1) / @count))
}

// Whether a smaller share of this pool's answers is right than of the other's.
fn Pool.does_worse_than(self, other: Pool) -> Bool {
  i128(@right) * other.count < i128(other.right) * @count
}

pub fn Pool.joined(self, next: Pool) -> Pool {
  Pool { from: @from, to: next.to, count: @count + next.count, right: @right + next.right }
}

spec fn holds(pool: Pool, answer: Answer) -> Bool { pool.from <= answer.predicted <= pool.to }

// The number of answers whose predictions run from `from` to `to`, and of right ones among those.
pub spec fn count_in(answers: [Answer], from: Chance, to: Chance) -> Int {
  answers.count(answer => from <= answer.predicted <= to)
}

pub spec fn right_in(answers: [Answer], from: Chance, to: Chance) -> Int {
  answers.count(answer => from <= answer.predicted <= to and answer.is_right)
}

pub spec fn was_predicted(chance: Chance, answers: [Answer]) -> Bool {
  answers.any(answer => answer.predicted == chance)
}

// The pool runs from a prediction to a prediction. Its counts are those of all the answers in that
// range, so it leaves out none of a tie.
spec fn is_true_to(pool: Pool, answers: [Answer]) -> Bool {
  was_predicted(pool.from, answers)
    and was_predicted(pool.to, answers)
    and pool.count == count_in(answers, pool.from, pool.to)
    and pool.right == right_in(answers, pool.from, pool.to)
}

pub spec fn are_in_order(pools: [Pool]) -> Bool {
  every j in 0..pools.size {
    every i in 0..j { pools[i].to < pools[j].from }
  }
}

// Each answer is counted in the one pool whose range has its prediction.
pub spec fn divides(pools: [Pool], answers: [Answer]) -> Bool {
  are_in_order(pools)
    and pools.sum(pool => pool.count) == answers.size
    and (every pool in pools { is_true_to(pool, answers) })
    and (every answer in answers {
      any pool in pools { holds(pool, answer) }
    })
}

// The share of right answers rises from each pool to the next.
pub spec fn rises(pools: [Pool]) -> Bool {
  every i in 1..pools.size {
    pools[i - 1].right * pools[i].count < pools[i].right * pools[i - 1].count
  }
}

// The pools that are shown count the same answers as the fit's, and rise if those do.
pub spec fn stands_for(shown: [Pool], fit: [Pool]) -> Bool {
  (if rises(fit) { rises(shown) }) and every answers: [Answer] {
    if divides(fit, answers) { divides(shown, answers) }
  }
}

// The heights that are shown never fall, from a pool to any later one, though they're rounded.
pub spec fn never_falls(pools: [Pool]) -> Bool {
  every j in 0..pools.size {
    every i in 0..j { pools[i].recalled() <= pools[j].recalled() }
  }
}

// Wherever the pool were cut, its lower part would do at least as well as the whole. So success
// wouldn't rise from that part to the rest.
spec fn cannot_split(pool: Pool, answers: [Answer]) -> Bool {
  every cut: Chance {
    if pool.from <= cut <= pool.to {
      pool.right * count_in(answers, pool.from, cut)
        <= right_in(answers, pool.from, cut) * pool.count
    }
  }
}

// No more is pooled than has to be.
pub spec fn are_finest(pools: [Pool], answers: [Answer]) -> Bool {
  every pool in pools { cannot_split(pool, answers) }
}

// Returns a pool for each distinct prediction, in order.
pub fn by_prediction(answers: [Answer]) -> List<Pool> {
  proved require are_sorted(answers)
  claim divides(result, answers)
  claim every tie in result { tie.from == tie.to }

  var pools = List<Pool>()
  for at, answer in answers {
    invariant divides(pools, answers[..at])
    invariant every pool in pools { pool.from == pool.to }
    invariant if at > 0 {
      pools.size > 0 and pools[pools.size - 1].to == answers[at - 1].predicted
    }

    invariant if at == 0 { pools.size == 0 }

    right = if answer.is_right { 1 } else { 0 }
    var pool = Pool { from: answer.predicted, to: answer.predicted, count: 1, right }
    if pools.last() is some(last) and last.to == answer.predicted {
      pool = last.joined(pool)
      _ = pools.pop()
    }

    pools.push(pool)
  }

  pools
}

// Returns the fit: the steps of the fitted curve, in order, before any small ones are joined.
pub fn fit(answers: [Answer]) -> List<Pool> {
  proved require are_sorted(answers)
  claim divides(result, answers)
  claim rises(result) and never_falls(result)
  claim are_finest(result, answers)

  ties = by_prediction(answers)
  var pools = List<Pool>()
  for at, next in ties {
    invariant divides(pools + ties[at..], answers)
    invariant rises(pools)
    invariant are_finest(pools, answers)

    proof a_tie_cannot_split(next, answers)
    var pool = next
    while pools.last() is some(last) and not last.does_worse_than(pool) {
      invariant divides(pools + [pool] + ties[at + 1..], answers)
      invariant rises(pools)
      invariant are_finest(pools, answers)
      invariant cannot_split(pool, answers)

      spec all = pools + [pool] + ties[at + 1..]
      prove all[pools.size - 1] == last and all[pools.size] == pool
      prove every answer in answers { not (last.to < answer.predicted < pool.from) }
      proof parts_add_up(answers, last.from, last.to, pool.from, pool.to)
      proof joining_a_fall_cannot_split(last, pool, last.joined(pool), answers)
      pool = last.joined(pool)
      _ = pools.pop()
    }

    pools.push(pool)
  }

  proof a_rising_curve_never_falls(pools)
  pools
}
