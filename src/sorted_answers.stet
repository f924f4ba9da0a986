// A panel's answers are sorted by prediction just once, and all that follows relies on that order.
import ./pools { Answer, Chance }

pub spec fn are_sorted(answers: [Answer]) -> Bool {
  every j in 0..answers.size {
    every i in 0..j { answers[i].predicted <= answers[j].predicted }
  }
}

// Only identical answers tie in this order, so it keeps no trace of the order of the rows.
pub fn in_order(answers: [Answer]) -> List<Answer> {
  answers.sorted_by(answer => answer.predicted.units * 2 + Int(answer.is_right))
}

// Returns the start and end of the answers whose predictions run from `from` to `to`, including
// both.
pub fn positions(answers: [Answer], from: Chance, to: Chance) -> (Size, Size) {
  proved require are_sorted(answers)
  claim every at, answer in answers { (at < result.0) == (answer.predicted < from) }
  claim every at, answer in answers { (at < result.1) == (answer.predicted <= to) }

  start = answers.partition_point(answer => answer.predicted < from)
  end = answers.partition_point(answer => answer.predicted <= to)
  (start, end)
}

// Returns those answers.
pub fn within(answers: [Answer], from: Chance, to: Chance) -> [Answer] {
  proved require are_sorted(answers)

  (start, end) = positions(answers, from, to)
  answers[start..end]
}

pub proof fn order_is_forgotten(a: [Answer], b: [Answer]) {
  require is_permutation(a, b)
  claim in_order(a) == in_order(b)
}
