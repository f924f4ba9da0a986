// Measures how far some answers fell short of their own predictions. It's all in whole units, since
// rounding would decide the answers that are short by exactly two standard deviations.
import big { Integer }
import ./pools { Answer, Chance, whole }
import ./sorted_answers { are_sorted }

// How far the sum of the predictions from `from` to `to` exceeds the number right, in units.
pub spec fn between(answers: [Answer], from: Chance, to: Chance) -> Int {
  answers.sum(answer => {
    if from <= answer.predicted <= to {
      answer.predicted.units - Int(answer.is_right) * whole
    } else {
      0
    }
  })
}

// The sum of p × (1 − p) over those predictions, in units squared.
pub spec fn variance_between(answers: [Answer], from: Chance, to: Chance) -> Int {
  answers.sum(answer => {
    if from <= answer.predicted <= to {
      answer.predicted.units * (whole - answer.predicted.units)
    } else {
      0
    }
  })
}

// The answers from `from` to `to` are short by more than two standard deviations, and by more than
// two answers.
pub spec fn is_clear_between(answers: [Answer], from: Chance, to: Chance) -> Bool {
  excess = between(answers, from, to)
  excess > 2 * whole and excess * excess > 4 * variance_between(answers, from, to)
}

// They're short by more than four standard deviations, and by more than ten answers.
pub spec fn is_far_between(answers: [Answer], from: Chance, to: Chance) -> Bool {
  excess = between(answers, from, to)
  excess > 10 * whole and excess * excess > 16 * variance_between(answers, from, to)
}

pub spec fn wrong_up_to(answers: [Answer], to: Chance) -> Int {
  answers.count(answer => answer.predicted <= to and not answer.is_right)
}

// These have room for at least 680 million answers.
pub data Shortfall { excess: i128 = 0, variance: i128 = 0 }

// Adds the answers from `from` to `to`.
pub fn Shortfall.add(edit self, answers: [Answer], from: Chance, to: Chance) {
  proved require are_sorted(answers)
  claim @excess == old @excess + between(answers, from, to)
  claim @variance == old @variance + variance_between(answers, from, to)

  for answer in sorted_answers.within(answers, from, to) {
    predicted = i128(answer.predicted.units)
    @excess += if answer.is_right { predicted - whole } else { predicted }
    @variance += predicted * (whole - predicted)
  }
}

// Whether it's more than so many standard deviations, and more than so many answers.
fn Shortfall.exceeds(self, deviations: Size, answers: Size) -> Bool {
  claim result
    == (@excess > answers * whole and @excess * @excess > deviations * deviations * @variance)

  excess = Integer.from_i128(@excess)
  limit = Integer.from_i128(@variance).mul_int(deviations * deviations)
  @excess > answers * whole and excess.mul(excess).compare(limit) > 0
}

pub fn Shortfall.is_clear(self) -> Bool { @exceeds(deviations: 2, answers: 2) }
pub fn Shortfall.is_far(self) -> Bool { @exceeds(deviations: 4, answers: 10) }

pub spec fn Shortfall.is_of(self, answers: [Answer], from: Chance, to: Chance) -> Bool {
  @excess == between(answers, from, to) and @variance == variance_between(answers, from, to)
}

// The sums from `from` to `to` are those up to `end` plus those from `start`.
pub spec fn adds_up(
  answers: [Answer],
  from: Chance,
  end: Chance,
  start: Chance,
  to: Chance,
) -> Bool {
  between(answers, from, to) == between(answers, from, end) + between(answers, start, to)
    and variance_between(answers, from, to)
      == variance_between(answers, from, end) + variance_between(answers, start, to)
}

pub proof fn parts_add_up(answers: [Answer], from: Chance, end: Chance, start: Chance, to: Chance) {
  require from <= end < start <= to
  require every answer in answers { not (end < answer.predicted < start) }
  claim adds_up(answers, from, end, start, to)
}

// The whole has at least its low part's variance. So if only the whole is clearly short, it has
// more excess than that part.
pub proof fn the_rest_is_short(
  answers: [Answer],
  from: Chance,
  end: Chance,
  start: Chance,
  to: Chance,
) {
  require adds_up(answers, from, end, start, to)
  require is_clear_between(answers, from, to), not is_clear_between(answers, from, end)
  claim between(answers, start, to) > 0

  prove variance_between(answers, start, to) >= 0
}

pub proof fn takes_wrong_answers(answers: [Answer], from: Chance, to: Chance) {
  claim between(answers, from, to) <= wrong_up_to(answers, to) * whole
}
