// The reasons why sparing is fair, and why what it leaves did worse than predicted.
part of sparing

spec fn are_passable_ends(ends: [Bool], strips: [Strip], answers: [Answer]) -> Bool {
  ends.size <= strips.size and every last in 0..ends.size {
    (strips[last].high < strips[last].from or not ends[last]) and every first in 0..last + 1 {
      if is_low_end(first, last, strips) {
        ends[last] == not shortfall.is_clear_between(answers, strips[first].from, strips[last].to)
      }
    }
  }
}

proof fn strips_are_in_order(strips: Band) {
  claim every j in 0..strips.size {
    every i in 0..j { strips[i].to < strips[j].from }
  }
}

// The sums over some strips are those before `middle` plus those from there on.
proof fn strips_add_up(strips: Band, answers: [Answer], first: Int, middle: Int, last: Int) {
  require band.covers(strips, answers), 0 <= first < middle <= last < strips.size
  claim shortfall.adds_up(
    answers,
    strips[first].from,
    strips[middle - 1].to,
    strips[middle].from,
    strips[last].to,
  )

  strips_are_in_order(strips)
  shortfall.parts_add_up(
    answers,
    strips[first].from,
    strips[middle - 1].to,
    strips[middle].from,
    strips[last].to,
  )
}

spec fn start_of_run(at: Int, strips: [Strip]) -> Int {
  claim if 0 <= at < strips.size and strips[at].high < strips[at].from {
    is_low_end(result, at, strips)
  }

  if 0 < at < strips.size and strips[at - 1].high < strips[at - 1].from {
    start_of_run(at - 1, strips)
  } else {
    at
  }
}

// The strips from `start` to `last` are blamed, and the one before them isn't.
proof fn blamed_strips_did_worse(strips: Band, answers: [Answer], start: Int, last: Int) {
  require band.covers(strips, answers), is_fair(strips, answers)
  require 0 <= start <= last < strips.size
  require start == 0 or not verdict.is_blamed(strips[start - 1])
  require every at in start..last + 1 { verdict.is_blamed(strips[at]) }
  claim shortfall.between(answers, strips[start].from, strips[last].to) > 0

  first = start_of_run(start, strips)
  prove is_low_end(first, last, strips)
  if first < start {
    strips_add_up(strips, answers, first, start, last)
    shortfall.the_rest_is_short(
      answers,
      strips[first].from,
      strips[start - 1].to,
      strips[start].from,
      strips[last].to,
    )
  }
}

pub proof fn ranges_did_worse(ranges: [Range], strips: Band, answers: [Answer]) {
  require band.covers(strips, answers), is_fair(strips, answers)
  require verdict.is_justified(ranges, strips), verdict.begin_runs(ranges, strips)
  claim every range in ranges {
    every strip in strips {
      if range.from <= strip.to <= range.to { shortfall.between(answers, range.from, strip.to) > 0 }
    }
  }

  strips_are_in_order(strips)
  prove every range in ranges {
    every last, strip in strips {
      if range.from <= strip.to <= range.to { shortfall.between(answers, range.from, strip.to) > 0 }
    }
  } by {
    if range.from <= strip.to <= range.to
        and strips.find_where(other => other.from == range.from) is some(start) {
      blamed_strips_did_worse(strips, answers, start, last)
    }
  }
}

pub proof fn is_fair_in_any_order(strips: [Strip], a: [Answer], b: [Answer]) {
  require is_fair(strips, a), is_permutation(a, b)
  claim is_fair(strips, b)
}
