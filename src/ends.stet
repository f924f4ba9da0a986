// Finds where ranges begin and end before any rounding, so that they select the same rows in the
// analyst's own file.
import ./reviews { Review, Unrounded }
import ./verdict { Range }

pub data Ends { from: Unrounded, to: Unrounded }

spec fn is_in(review: Review, range: Range) -> Bool {
  range.from <= review.answer.predicted <= range.to
}

// These are the lowest and highest of the predictions that round into the range, if any does.
spec fn are_ends_of(found: Ends?, range: Range, all: [Review]) -> Bool {
  match found {
    none => every review in all { not is_in(review, range) }
    some(ends) => (any review in all { is_in(review, range) and review.unrounded == ends.from })
      and (any review in all { is_in(review, range) and review.unrounded == ends.to })
      and (every review in all {
        if is_in(review, range) { ends.from <= review.unrounded <= ends.to }
      })
  }
}

spec fn are_rounded_in_order(all: [Review]) -> Bool {
  every a in all {
    every b in all {
      if a.unrounded <= b.unrounded { a.answer.predicted <= b.answer.predicted }
    }
  }
}

pub fn of_ranges(ranges: [Range], all: [Review]) -> List<Ends?> {
  proved require verdict.are_in_order(ranges)
  claim result.size == ranges.size
  claim every at, range in ranges { are_ends_of(result[at], range, all) }

  // Filtering by the ends selects just the range's answers, so long as rounding kept their order.
  claim if are_rounded_in_order(all) {
    every at, range in ranges {
      every review in all {
        is_in(review, range)
          == (result[at] is some(ends) and ends.from <= review.unrounded <= ends.to)
      }
    }
  }

  var found: List<Ends?> = List.filled(ranges.size, none)
  for review in all {
    at = ranges.partition_point(range => range.to < review.answer.predicted)
    if at == ranges.size or review.answer.predicted < ranges[at].from { continue }
    own = review.unrounded
    ends = found[at] else Ends { from: own, to: own }
    found[at] = Ends { from: min(ends.from, own), to: max(ends.to, own) }
  }

  found
}
