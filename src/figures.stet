// Sizes up a panel's answers, as a whole and in parts. These figures decide nothing.
import ./calibration { Panel }
import ./pools { Answer, Chance, Fraction, whole }
import ./shortfall { Shortfall }
import ./sorted_answers { are_sorted }
import ./verdict { Range }

// A number of answers that needn't be whole.
pub type Amount = Decimal(1)

// The figures for the answers whose predictions are in `range`.
pub data Figures {
  range: Range,
  count: Size,
  right: Size,
  predicted: i128,  // the sum of the predictions, in units
  luck: Amount,     // two standard deviations
}

const tenth = whole / 10

// Rounds the sum of the predictions, with exact halves going up.
pub fn Figures.expected(self) -> Amount {
  claim (2 * result.units - 1) * whole <= 20 * @predicted < (2 * result.units + 1) * whole

  Amount.units(Int((@predicted + tenth / 2).floor_div(tenth)))
}

pub fn Figures.shortfall(self) -> Amount {
  claim result.units == @expected().units - 10 * @right

  @expected() - Amount(@right)
}

// These two round down, so that rounding them again for a label is as good as rounding just once.
pub fn Figures.mean_prediction(self) -> Chance { Fraction.units(Int(@predicted / @count)) }
pub fn Figures.recall(self) -> Chance { Fraction.units(Int(i128(@right) * whole / @count)) }

// In tenths, 2 × √variance is at least half a tenth under `luck`, and less than half a tenth over.
spec fn is_luck(luck: Amount, variance: Int) -> Bool {
  low = max(2 * luck.units - 1, 0)
  high = 2 * luck.units + 1
  luck >= 0 and low * low * whole * whole <= 1600 * variance < high * high * whole * whole
}

// Two standard deviations are √variance / (whole / 40) twentieths of an answer. Rounding that down
// loses nothing that rounding to tenths needs, so exact halves go up.
fn luck_of(variance: i128) -> Amount {
  require variance >= 0
  claim is_luck(result, variance)

  twentieths = Int(variance / (i128(whole / 40) * (whole / 40))).isqrt()
  Amount.units((twentieths + 1) / 2)
}

spec fn predicted_in(answers: [Answer], from: Chance, to: Chance) -> Int {
  answers.sum(answer => if from <= answer.predicted <= to { answer.predicted.units } else { 0 })
}

// Filtering the answers by the range gives these figures.
spec fn Figures.are_of(self, answers: [Answer]) -> Bool {
  @count == pools.count_in(answers, @range.from, @range.to)
    and @right == pools.right_in(answers, @range.from, @range.to)
    and @predicted == predicted_in(answers, @range.from, @range.to)
    and is_luck(@luck, shortfall.variance_between(answers, @range.from, @range.to))
}

proof fn excess_is_a_difference(answers: [Answer], from: Chance, to: Chance) {
  claim shortfall.between(answers, from, to)
    == predicted_in(answers, from, to) - pools.right_in(answers, from, to) * whole
}

// If a range has just the answers from `start` up to `end`, it has their counts.
proof fn a_run_has_its_counts(answers: [Answer], start: Int, end: Int, range: Range) {
  require 0 <= start <= end <= answers.size
  require every at, answer in answers {
    (start <= at < end) == (range.from <= answer.predicted <= range.to)
  }

  claim pools.count_in(answers, range.from, range.to) == end - start
  claim pools.right_in(answers, range.from, range.to)
    == answers[start..end].count(answer => answer.is_right)

  prove answers == answers[..start] + answers[start..end] + answers[end..]
  prove pools.right_in(answers[..start], range.from, range.to) == 0
}

fn Figures.new(answers: [Answer], range: Range) -> Figures {
  proved require are_sorted(answers)
  claim result.range == range and result.are_of(answers)

  proof excess_is_a_difference(answers, range.from, range.to)
  (start, end) = sorted_answers.positions(answers, range.from, range.to)
  proof a_run_has_its_counts(answers, start, end, range)
  right = answers[start..end].count(answer => answer.is_right)
  var sums = Shortfall {}
  sums.add(answers, range.from, range.to)
  Figures {
    range,
    count: end - start,
    right,
    predicted: sums.excess + i128(right) * whole,
    luck: luck_of(sums.variance),
  }
}

// The range from the prediction at `start` to the one just before `end`.
fn spanning(answers: [Answer], start: Int, end: Int) -> Range {
  Range { from: answers[start].predicted, to: answers[end - 1].predicted }
}

spec fn is_tight(range: Range, answers: [Answer]) -> Bool {
  pools.was_predicted(range.from, answers) and pools.was_predicted(range.to, answers)
}

// Returns none if the panel is empty.
pub fn of_all(panel: Panel) -> Figures? {
  claim (result is none) == panel.answers.is_empty()
  claim if result is some(all) {
    all.are_of(panel.answers)
      and all.count == panel.answers.size
      and is_tight(all.range, panel.answers)
  }

  if panel.answers.is_empty() { return none }
  Figures(panel.answers, spanning(panel.answers, 0, panel.answers.size))
}

pub fn of_ranges(panel: Panel) -> List<Figures> {
  claim result.size == panel.overconfident.size
  claim every at, size in result {
    size.range == panel.overconfident[at] and size.are_of(panel.answers)
  }

  panel.overconfident.map(range => Figures(panel.answers, range))
}

pub data Part { is_overconfident: Bool, figures: Figures }

spec fn are_in_order(parts: [Part]) -> Bool {
  every j in 0..parts.size {
    every i in 0..j { parts[i].figures.range.to < parts[j].figures.range.from }
  }
}

// An overconfident part is one of the panel's ranges, and any other part touches none of them.
spec fn Part.is_true_to(self, panel: Panel) -> Bool {
  own = @figures.range
  @figures.are_of(panel.answers)
    and is_tight(own, panel.answers)
    and if @is_overconfident {
      panel.overconfident.has(own)
    } else {
      every range in panel.overconfident { range.to < own.from or own.to < range.from }
    }
}

// Returns each overconfident range, and each stretch of answers around them, in rising order.
pub fn parts(panel: Panel) -> List<Part> {
  claim every part in result { part.is_true_to(panel) }

  // No answer is counted twice or left out.
  claim are_in_order(result)
  claim result.sum(part => part.figures.count) == panel.answers.size

  answers = panel.answers
  var found = List<Part>(), done = 0
  proof verdict.ranges_are_in_order(panel.overconfident, panel.band)
  for at, range in panel.overconfident {
    // The parts so far have just the first `done` answers, which end with the last range's.
    invariant 0 <= done <= answers.size and found.sum(part => part.figures.count) == done
    invariant if at == 0 {
      done == 0 and found.size == 0
    } else {
      last = panel.overconfident[at - 1].to
      (every part in found { part.figures.range.to <= last })
        and (every i, answer in answers { (i < done) == (answer.predicted <= last) })
    }

    (start, end) = sorted_answers.positions(answers, range.from, range.to)
    if done < start {
      stretch = spanning(answers, done, start)
      proof a_run_has_its_counts(answers, done, start, stretch)
      found.push(Part { is_overconfident: false, figures: Figures(answers, stretch) })
    }

    found.push(Part { is_overconfident: true, figures: Figures(answers, range) })
    proof a_run_has_its_counts(answers, start, end, range)
    done = end
  }

  if done < answers.size {
    stretch = spanning(answers, done, answers.size)
    proof a_run_has_its_counts(answers, done, answers.size, stretch)
    found.push(Part { is_overconfident: false, figures: Figures(answers, stretch) })
  }

  found
}
