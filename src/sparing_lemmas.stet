// The reasons why sparing is fair, and why what it leaves did worse than predicted.
part of sparing

proof fn working_down_finds_the_excused(
  excused: [Bool],
  ends: [Bool],
  strips: [Strip],
  answers: [Answer],
  first: Int,
  at: Int,
) {
  require are_passable_ends(ends, strips, answers), follow_from_ends(excused, ends, strips)
  require is_low_end(first, at, strips)
  claim excused[at] == is_excused(first, at, strips, answers)
  decreases strips.size - at

  if is_low_end(first, at + 1, strips) {
    working_down_finds_the_excused(excused, ends, strips, answers, first, at + 1)
  }
}

proof fn sparing_the_excused_is_fair(
  strips: [Strip],
  excused: [Bool],
  ends: [Bool],
  answers: [Answer],
) {
  require are_passable_ends(ends, strips, answers), follow_from_ends(excused, ends, strips)
  require every at, strip in strips {
    strip.is_spared == (excused[at] and not shortfall.is_far_between(answers, strip.from, strip.to))
  }

  claim is_fair(strips, answers)

  prove every first in 0..strips.size {
    every at in first..strips.size {
      if is_low_end(first, at, strips) { excused[at] == is_excused(first, at, strips, answers) }
    }
  } by {
    if is_low_end(first, at, strips) {
      working_down_finds_the_excused(excused, ends, strips, answers, first, at)
    }
  }
}

// The sums over some strips are those before `middle` plus those from there on.
proof fn strips_add_up(strips: Band, answers: [Answer], first: Int, middle: Int, last: Int) {
  require band.covers(strips, answers), 0 <= first < middle <= last < strips.size
  claim shortfall.adds_up(
    answers,
    strips[first].from,
    strips[middle - 1].to,
    strips[middle].from,
    strips[last].to,
  )

  band.strips_are_in_order(strips)
  shortfall.parts_add_up(
    answers,
    strips[first].from,
    strips[middle - 1].to,
    strips[middle].from,
    strips[last].to,
  )
}

spec fn start_of_run(at: Int, strips: [Strip]) -> Int {
  claim if 0 <= at < strips.size and strips[at].high < strips[at].from {
    is_low_end(result, at, strips)
  }

  if 0 < at < strips.size and strips[at - 1].high < strips[at - 1].from {
    start_of_run(at - 1, strips)
  } else {
    at
  }
}

// The strips from `start` to `last` are blamed. Any that are excused must be far short, so they did
// worse. The rest follow the longest low end that isn't clearly short, so they did too.
proof fn blamed_strips_did_worse(
  strips: Band,
  answers: [Answer],
  first: Int,
  start: Int,
  last: Int,
) {
  require band.covers(strips, answers), is_fair(strips, answers)
  require first <= start <= last, is_low_end(first, last, strips)
  require start == first or is_excused(first, start - 1, strips, answers)
  require every at in start..last + 1 { not strips[at].is_spared }
  claim shortfall.between(answers, strips[start].from, strips[last].to) > 0

  prove is_low_end(first, start, strips)

  if is_excused(first, start, strips, answers) {
    if start < last {
      blamed_strips_did_worse(strips, answers, first, start + 1, last)
      strips_add_up(strips, answers, start, start + 1, last)
    }
  } else if first < start {
    strips_add_up(strips, answers, first, start, last)
    shortfall.the_rest_is_short(
      answers,
      strips[first].from,
      strips[start - 1].to,
      strips[start].from,
      strips[last].to,
    )
  }
}

pub proof fn ranges_did_worse(ranges: [Range], strips: Band, answers: [Answer]) {
  require band.covers(strips, answers), is_fair(strips, answers)
  require verdict.is_justified(ranges, strips), verdict.begin_runs(ranges, strips)
  claim every range in ranges {
    every strip in strips {
      if range.from <= strip.to <= range.to { shortfall.between(answers, range.from, strip.to) > 0 }
    }
  }

  band.strips_are_in_order(strips)
  prove every range in ranges {
    every last, strip in strips {
      if range.from <= strip.to <= range.to { shortfall.between(answers, range.from, strip.to) > 0 }
    }
  } by {
    if range.from <= strip.to <= range.to
        and strips.find_where(other => other.from == range.from) is some(start) {
      blamed_strips_did_worse(strips, answers, start_of_run(start, strips), start, last)
    }
  }
}

// What sparing leaves has three wrong answers in or below it, and it leaves all that's far short.
pub proof fn blame_is_earned(strips: Band, answers: [Answer]) {
  require is_fair(strips, answers)
  claim every strip in strips {
    if verdict.is_blamed(strip) { shortfall.wrong_up_to(answers, strip.to) >= 3 }
  }

  claim every strip in strips {
    if shortfall.is_far_between(answers, strip.from, strip.to) { not strip.is_spared }
  }

  prove every at, strip in strips {
    if strip.high < strip.from {
      if strip.is_spared {
        not shortfall.is_far_between(answers, strip.from, strip.to)
      } else {
        shortfall.wrong_up_to(answers, strip.to) >= 3
      }
    }
  } by {
    if strip.high < strip.from {
      first = start_of_run(at, strips)
      shortfall.takes_wrong_answers(answers, strips[first].from, strip.to)
      shortfall.takes_wrong_answers(answers, strip.from, strip.to)
    }
  }
}

pub proof fn is_fair_in_any_order(strips: [Strip], a: [Answer], b: [Answer]) {
  require is_fair(strips, a), is_permutation(a, b)
  claim is_fair(strips, b)
}
