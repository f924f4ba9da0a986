// Cuts the predictions into thin slices, and counts the answers that bound the true curve in each.
import ./bounds { Tally }
import ./pools { Answer, Chance, Fraction, Pool }

// A slice spans at most half a percent, which is as fine as a chart can show. Where predictions are
// crowded, it also ends once it has a fiftieth of the answers. So there are at most 251 slices.
const slice_width: Fraction = 0.005
const crowded_slices = 50

// The true curve may climb within a slice. So only the answers at `to` or above can show how high
// it gets there, and only those at `from` or below can show how low.
pub data Slice {
  from: Chance,
  to: Chance,
  upward: Tally,    // the answers at `to` and above, short of the next slice's `to`
  downward: Tally,  // the answers at `from` and below, short of the previous slice's `from`
} where from <= to

// The positions of a slice's first and last ties.
data Span { first: Size, last: Size } where first <= last

fn are_close(low: Chance, high: Chance) -> Bool {
  low.units / slice_width.units == high.units / slice_width.units
}

// The cuts must not depend on the outcomes, as the ends of pools do. The first pool ends where bad
// luck ran out, so a band on that pool alone would often call honest predictions overconfident.
fn spans_of(ties: [Pool], answer_count: Size) -> List<Span> {
  var spans = List<Span>(), held = 0
  for at, tie in ties {
    if edit spans.last() is some(span)
        and are_close(ties[span.first].from, tie.to)
        and held * crowded_slices < answer_count {
      span.last = at
      held += tie.count
    } else {
      spans.push(Span { first: at, last: at })
      held = tie.count
    }
  }

  spans
}

fn tally_of(ties: [Pool]) -> Tally {
  right = ties.sum(tie => tie.right)
  Tally { right, wrong: ties.sum(tie => tie.count) - right }
}

pub fn cut(answers: [Answer]) -> List<Slice> {
  ties = pools.by_prediction(answers)
  spans = spans_of(ties, answers.size)
  List.filled_by(spans.size, at => {
    Span { first, last } = spans[at]
    start = if at == 0 { 0 } else { spans[at - 1].first + 1 }
    end = if at + 1 == spans.size { ties.size } else { spans[at + 1].last }
    Slice {
      from: ties[first].from,
      to: ties[last].to,
      upward: tally_of(ties[last..end]),
      downward: tally_of(ties[start..first + 1]),
    }
  })
}
