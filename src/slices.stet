// Cuts the predictions into thin slices, and counts the answers that bound the true curve in each.
import ./bounds { Tally }
import ./pools { Answer, Chance, Fraction, Pool }
import ./sorted_answers { are_sorted }

// A slice spans at most half a percent, which is as fine as a chart can show. Where predictions are
// crowded, it also ends once it has a fiftieth of the answers.
const slice_width: Fraction = 0.005
const crowded_slices = 50

// A prediction with this many answers, and one in this many of its panel's, gets a slice to itself.
// Otherwise a poor one could hide behind the honest ones just above it.
const common_count = 100
const common_one_in = 200

// A slice's own answers can't narrow its band, but for those at its ends. So it may leave
// out only this many for each nearby one that can, and slices get thinner toward the ends of
// a cluster. Their number grows with the logarithm of the cluster's size.
const left_out_per_witness = 2

// The true curve may climb within a slice. So only the answers at `to` or above can show how high
// it gets there, and only those at `from` or below can show how low. It may also fall, so the
// slice's other answers can widen those limits.
pub data Slice {
  from: Chance,
  to: Chance,
  upward: Tally,      // the answers at `to` and above, short of the next slice's `to`
  downward: Tally,    // the answers at `from` and below, short of the previous slice's `from`
  ties: List<Tally>,  // the answers at each prediction from `from` to `to`
} where from <= to

// The positions of a slice's first and last ties.
data Span { first: Size, last: Size } where first <= last

// The spans are in order, and take in each of the first `count` positions.
spec fn fill(spans: [Span], count: Int) -> Bool {
  (every span in spans { span.last < count })
    and (every i in 1..spans.size { spans[i - 1].last < spans[i].first })
    and (every at in 0..count { is_spanned(at, spans) })
}

spec fn is_spanned(at: Int, spans: [Span]) -> Bool {
  any span in spans { span.first <= at <= span.last }
}

fn are_close(low: Chance, high: Chance) -> Bool {
  low.units / slice_width.units == high.units / slice_width.units
}

fn is_common(tie: Pool, total: Size) -> Bool {
  tie.count >= common_count and tie.count >= total.ceil_div(common_one_in)
}

spec fn is_lone_or_rare(span: Span, ties: [Pool], total: Size) -> Bool {
  every at, tie in ties {
    if span.first < span.last and span.first <= at <= span.last { not is_common(tie, total) }
  }
}

// Whether enough answers lie near both ends of a slice, to bound the curve for those inside it.
// `predictions` is in order, and the slice holds those from `start` up to `end`.
fn has_witnesses(predictions: [Chance], start: Int, end: Int, first: Pool, last: Pool) -> Bool {
  above = (end - start - last.count).ceil_div(left_out_per_witness)
  below = (end - start - first.count).ceil_div(left_out_per_witness)
  some(furthest_above) = predictions.get(end - last.count + above - 1) else return false
  some(furthest_below) = predictions.get(start + first.count - below) else return false
  furthest_above - last.to < slice_width and first.from - furthest_below < slice_width
}

// The cuts must not depend on the outcomes, as the ends of pools do. The first pool ends where bad
// luck ran out, so a band on that pool alone would often call honest predictions overconfident.
fn spans_of(ties: [Pool], predictions: [Chance]) -> List<Span> {
  proved require every tie in ties { tie.from == tie.to }
  claim fill(result, ties.size)
  claim every span in result { is_lone_or_rare(span, ties, predictions.size) }
  claim every span in result { are_close(ties[span.first].from, ties[span.last].to) }

  var spans = List<Span>(), start = 0, end = 0
  for at, tie in ties {
    invariant fill(spans, at)
    invariant every span in spans { is_lone_or_rare(span, ties, predictions.size) }
    invariant every span in spans { are_close(ties[span.first].from, ties[span.last].to) }

    if edit spans.last() is some(span)
        and are_close(ties[span.first].from, tie.to)
        and not is_common(ties[span.last], predictions.size)
        and not is_common(tie, predictions.size)
        and (end - start) * crowded_slices < predictions.size
        and has_witnesses(predictions, start, end + tie.count, ties[span.first], tie) {
      span.last = at
    } else {
      spans.push(Span { first: at, last: at })
      start = end
    }

    end += tie.count
  }

  spans
}

fn tally_of(ties: [Pool]) -> Tally {
  right = ties.sum(tie => tie.right)
  Tally { right, wrong: ties.sum(tie => tie.count) - right }
}

fn slice_at(at: Size, spans: [Span], ties: [Pool]) -> Slice {
  Span { first, last } = spans[at]
  start = if at == 0 { 0 } else { spans[at - 1].first + 1 }
  end = if at + 1 == spans.size { ties.size } else { spans[at + 1].last }
  Slice {
    from: ties[first].from,
    to: ties[last].to,
    upward: tally_of(ties[last..end]),
    downward: tally_of(ties[start..first + 1]),
    ties: ties[first..last + 1].map(tie => Tally {
      right: tie.right,
      wrong: tie.count - tie.right,
    }),
  }
}

// The tally counts the answers from `low` units to `high` units, including both.
spec fn is_tally_of(tally: Tally, answers: [Answer], low: Int, high: Int) -> Bool {
  tally.right + tally.wrong == answers.count(answer => low <= answer.predicted.units <= high)
    and tally.right
      == answers.count(answer => low <= answer.predicted.units <= high and answer.is_right)
}

// The highest prediction in this slice's upward tally, and the lowest in its downward one, in
// units.
spec fn highest(at: Int, slices: [Slice]) -> Int {
  if slices.get(at + 1) is some(next) { next.to.units - 1 } else { pools.whole }
}

spec fn lowest(at: Int, slices: [Slice]) -> Int {
  if slices.get(at - 1) is some(previous) { previous.from.units + 1 } else { 0 }
}

spec fn is_counted(at: Int, slices: [Slice], answers: [Answer]) -> Bool {
  slices.get(at) is some(slice)
    and is_tally_of(slice.upward, answers, slice.to.units, highest(at, slices))
    and is_tally_of(slice.downward, answers, lowest(at, slices), slice.from.units)
}

// If the range has several predictions, each has under 100 answers, or under one in 200 of them
// all.
pub spec fn hides_none(from: Chance, to: Chance, answers: [Answer]) -> Bool {
  every answer in answers {
    count = pools.count_in(answers, answer.predicted, answer.predicted)
    if from < to and from <= answer.predicted <= to { count < 100 or count * 200 < answers.size }
  }
}

pub fn cut(answers: [Answer]) -> List<Slice> {
  proved require are_sorted(answers)
  claim every i in 1..result.size { result[i - 1].to < result[i].from }
  claim every answer in answers {
    any slice in result { slice.from <= answer.predicted <= slice.to }
  }

  claim every slice in result {
    pools.was_predicted(slice.from, answers)
      and pools.was_predicted(slice.to, answers)
      and slice.to - slice.from < 0.005
  }

  claim every slice in result { hides_none(slice.from, slice.to, answers) }
  claim every at in 0..result.size { is_counted(at, result, answers) }

  ties = pools.by_prediction(answers)
  spans = spans_of(ties, answers.map(answer => answer.predicted))
  slices = List.filled_by(spans.size, at => slice_at(at, spans, ties))
  prove every i, tie in ties {
    any slice in slices { slice.from <= tie.from <= slice.to }
  } by {
    prove is_spanned(i, spans)
    if spans.find_where(span => span.first <= i <= span.last) is some(at) {
      prove slices[at].from <= tie.from <= slices[at].to
    }
  }

  prove every at in 0..slices.size { is_counted(at, slices, answers) } by {
    first = spans[at].first
    last = spans[at].last
    start = if at == 0 { 0 } else { spans[at - 1].first + 1 }
    end = if at + 1 == spans.size { ties.size } else { spans[at + 1].last }
    pools.a_run_has_its_range(ties, answers, last, end, slices[at].to.units, highest(at, slices))
    pools.a_run_has_its_range(
      ties,
      answers,
      start,
      first + 1,
      lowest(at, slices),
      slices[at].from.units,
    )
  }

  slices
}
