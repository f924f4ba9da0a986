// Decides where the predictions are overconfident.
import ./band { Band, Strip }
import ./pools { Chance }

// The predictions from `from` to `to`, including both.
pub data Range { from: Chance, to: Chance } where from <= to

// The diagonal is lowest at a strip's left end, so that's where the band's top has to clear it.
pub fn is_below_diagonal(strip: Strip) -> Bool { strip.high < strip.from }

pub fn is_blamed(strip: Strip) -> Bool { is_below_diagonal(strip) and not strip.is_spared }

// The range begins where a strip begins and ends where one ends, so it never runs past the band.
spec fn ends_on_strips(range: Range, strips: [Strip]) -> Bool {
  strips.any(strip => strip.from == range.from) and strips.any(strip => strip.to == range.to)
}

// Each range runs from a strip to a strip, and all that it touches are wholly below the diagonal
// and not spared.
pub spec fn is_justified(ranges: [Range], strips: [Strip]) -> Bool {
  every range in ranges {
    ends_on_strips(range, strips) and every strip in strips {
      if strip.from <= range.to and range.from <= strip.to {
        strip.high < strip.from and not strip.is_spared
      }
    }
  }
}

// The ranges are in order, and only a strip that reaches the diagonal or is spared keeps two of
// them apart.
pub spec fn are_longest(ranges: [Range], strips: [Strip]) -> Bool {
  every i in 1..ranges.size {
    any strip in strips {
      ranges[i - 1].to < strip.from
        and strip.to < ranges[i].from
        and (strip.high >= strip.from or strip.is_spared)
    }
  }
}

pub spec fn are_in_order(ranges: [Range]) -> Bool {
  every j in 0..ranges.size {
    every i in 0..j { ranges[i].to < ranges[j].from }
  }
}

pub proof fn ranges_are_in_order(ranges: [Range], strips: [Strip]) {
  require are_longest(ranges, strips)
  claim are_in_order(ranges)
}

// No range begins just after a strip that's blamed.
pub spec fn begin_runs(ranges: [Range], strips: [Strip]) -> Bool {
  every range in ranges {
    every at in 1..strips.size {
      if strips[at].from == range.from { not is_blamed(strips[at - 1]) }
    }
  }
}

// Every strip that's wholly below the diagonal is in one of the ranges, unless it's spared.
pub spec fn is_complete(ranges: [Range], strips: [Strip]) -> Bool {
  every strip in strips {
    if strip.high < strip.from and not strip.is_spared {
      any range in ranges { range.from <= strip.from and strip.to <= range.to }
    }
  }
}

// Returns the longest ranges over which the whole band is below the diagonal and not spared, in
// order.
pub fn overconfident(strips: Band) -> List<Range> {
  claim is_justified(result, strips)
  claim is_complete(result, strips)
  claim are_longest(result, strips)
  claim begin_runs(result, strips)

  // Nobody is told that a prediction is too high where the curve shows that it was met.
  claim every range in result {
    every strip in strips {
      every predicted: Chance {
        if range.from <= predicted <= range.to and strip.from <= predicted <= strip.to {
          strip.fitted < predicted
        }
      }
    }
  }

  var ranges = List<Range>()
  for at, strip in strips {
    invariant if at > 0 and is_blamed(strips[at - 1]) {
      ranges.size > 0 and ranges[ranges.size - 1].to == strips[at - 1].to
    }

    invariant are_longest(ranges, strips)
    invariant if at == 0 { ranges.size == 0 }
    invariant if at > 0 and ranges.size > 0 and not is_blamed(strips[at - 1]) {
      ranges[ranges.size - 1].to < strips[at - 1].from
    }

    if not is_blamed(strip) { continue }
    if at > 0 and is_blamed(strips[at - 1]) {
      ranges[ranges.size - 1].to = strip.to
    } else {
      ranges.push(Range { from: strip.from, to: strip.to })
    }
  }

  ranges
}

fn Range.touches(self, strip: Strip) -> Bool { strip.from <= @to and @from <= strip.to }

// Rounds a range for its label, to a hundredth of a percent, or to as many more places as keep it
// clear of its neighbors. Otherwise a poor 99.999% would be blamed on a perfect 100%.
pub fn Range.rounded(self, strips: [Strip]) -> Range {
  claim every strip in strips {
    if strip.from <= result.to and result.from <= strip.to {
      strip.from <= @to and @from <= strip.to
    }
  }

  claim (result.from - @from).abs() <= 0.00005 and (result.to - @to).abs() <= 0.00005

  for places in 4..15 {
    from = @from.round(places, :half_up) else panic("a chance is at most 1")
    to = @to.round(places, :half_up) else panic("a chance is at most 1")
    label = Range { from, to }
    if strips.all(strip => @touches(strip) or not label.touches(strip)) { return label }
  }

  self
}
