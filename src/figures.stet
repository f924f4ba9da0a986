// Sizes up a panel's answers, as a whole and in parts. These figures decide nothing.
import ./calibration { Panel }
import ./pools { Answer, Chance, Fraction, whole }
import ./shortfall { Shortfall }
import ./verdict { Range }

// A number of answers that needn't be whole.
pub type Amount = Decimal(1)

// The figures for the answers whose predictions are in `range`.
pub data Figures {
  range: Range,
  count: Size,
  right: Size,
  predicted: i128,  // the sum of the predictions, in units
  luck: Amount,     // two standard deviations
}

const tenth = whole / 10

// Rounds the sum of the predictions, with exact halves going up.
pub fn Figures.expected(self) -> Amount {
  Amount.units(Int((@predicted + tenth / 2).floor_div(tenth)))
}

pub fn Figures.shortfall(self) -> Amount { @expected() - Amount(@right) }

// These two round down, so that rounding them again for a label is as good as rounding just once.
pub fn Figures.mean_prediction(self) -> Chance { Fraction.units(Int(@predicted / @count)) }
pub fn Figures.recall(self) -> Chance { Fraction.units(Int(i128(@right) * whole / @count)) }

// Two standard deviations are √variance / (whole / 40) twentieths of an answer. Rounding that down
// loses nothing that rounding to tenths needs, so exact halves go up.
fn luck_of(variance: i128) -> Amount {
  twentieths = Int(variance / (i128(whole / 40) * (whole / 40))).isqrt()
  Amount.units((twentieths + 1) / 2)
}

fn Figures.new(answers: [Answer], range: Range) -> Figures {
  proved require shortfall.are_sorted(answers)

  start = answers.partition_point(answer => answer.predicted < range.from)
  end = answers.partition_point(answer => answer.predicted <= range.to)
  right = answers[start..end].count(answer => answer.is_right)
  var sums = Shortfall {}
  sums.add(answers, range.from, range.to)
  Figures {
    range,
    count: end - start,
    right,
    predicted: sums.excess + i128(right) * whole,
    luck: luck_of(sums.variance),
  }
}

// The range from the prediction at `start` to the one just before `end`.
fn spanning(answers: [Answer], start: Int, end: Int) -> Range {
  Range { from: answers[start].predicted, to: answers[end - 1].predicted }
}

// Returns none if the panel is empty.
pub fn of_all(panel: Panel) -> Figures? {
  if panel.answers.is_empty() { return none }
  Figures(panel.answers, spanning(panel.answers, 0, panel.answers.size))
}

pub fn of_ranges(panel: Panel) -> List<Figures> {
  panel.overconfident.map(range => Figures(panel.answers, range))
}

pub data Part { is_overconfident: Bool, figures: Figures }

// Returns each overconfident range, and each stretch of answers around them, in rising order.
pub fn parts(panel: Panel) -> List<Part> {
  answers = panel.answers
  var found = List<Part>(), done = 0
  for range in panel.overconfident {
    start = answers.partition_point(answer => answer.predicted < range.from)
    if done < start {
      stretch = spanning(answers, done, start)
      found.push(Part { is_overconfident: false, figures: Figures(answers, stretch) })
    }

    found.push(Part { is_overconfident: true, figures: Figures(answers, range) })
    done = answers.partition_point(answer => answer.predicted <= range.to)
  }

  if done < answers.size {
    stretch = spanning(answers, done, answers.size)
    found.push(Part { is_overconfident: false, figures: Figures(answers, stretch) })
  }

  found
}
