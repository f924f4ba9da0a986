// Spares the low end of a range, where the band was only dragged under the diagonal by poor answers
// at higher predictions.
//
// - A run is a longest stretch of neighboring strips that are all below the diagonal.
// - A low end is a run's first strip, or its first two together, and so on.
// - A low end is passable if its answers, taken together, aren't clearly short.
// - A strip is excused if it's in a passable low end, and so in its run's longest one.
// - A strip is spared if it's excused, unless its own answers are far short.
import ./band { Band, Strip }
import ./pools { Answer }
import ./shortfall { Shortfall }
import ./sorted_answers { are_sorted }
import ./verdict { Range }

part sparing_lemmas

// A run of strips below the diagonal begins at `first`, and goes on at least to `last`.
spec fn is_low_end(first: Int, last: Int, strips: [Strip]) -> Bool {
  0 <= first <= last < strips.size
    and (first == 0 or strips[first - 1].high >= strips[first - 1].from)
    and (every at in first..last + 1 { strips[at].high < strips[at].from })
}

// Some low end that begins at `first` and takes in `at` is passable.
spec fn is_excused(first: Int, at: Int, strips: [Strip], answers: [Answer]) -> Bool {
  any last in at..strips.size {
    is_low_end(first, last, strips)
      and not shortfall.is_clear_between(answers, strips[first].from, strips[last].to)
  }
}

// A strip is spared just if a low end excuses it, and its own answers aren't far short.
pub spec fn is_fair(strips: [Strip], answers: [Answer]) -> Bool {
  (every strip in strips { strip.high < strip.from or not strip.is_spared })
    and (every first in 0..strips.size {
      every at in first..strips.size {
        if is_low_end(first, at, strips) {
          strips[at].is_spared
            == (is_excused(first, at, strips, answers)
              and not shortfall.is_far_between(answers, strips[at].from, strips[at].to))
        }
      }
    })
}

// `ends` says of each strip so far whether a passable low end stops there.
spec fn are_passable_ends(ends: [Bool], strips: [Strip], answers: [Answer]) -> Bool {
  ends.size <= strips.size and every last in 0..ends.size {
    (strips[last].high < strips[last].from or not ends[last]) and every first in 0..last + 1 {
      if is_low_end(first, last, strips) {
        ends[last] == not shortfall.is_clear_between(answers, strips[first].from, strips[last].to)
      }
    }
  }
}

// A strip is excused if a passable low end stops there, or if its run goes on to an excused strip.
spec fn follow_from_ends(excused: [Bool], ends: [Bool], strips: [Strip]) -> Bool {
  ends.size == strips.size
    and excused.size == strips.size + 1
    and not excused[strips.size]
    and every i in 0..strips.size {
      excused[i] == (ends[i] or (excused[i + 1] and strips[i].high < strips[i].from))
    }
}

// Says of each strip whether it's the last of a passable low end.
fn passable_ends(strips: Band, answers: [Answer]) -> List<Bool> {
  proved require are_sorted(answers) and band.covers(strips, answers)
  claim result.size == strips.size
  claim are_passable_ends(result, strips, answers)

  var ends = List<Bool>(), total = Shortfall {}
  spec var first = 0
  for at, strip in strips {
    // The strips so far are judged, and `total` has the answers of the run that began at `first`.
    invariant ends.size == at and are_passable_ends(ends, strips, answers)
    invariant if first == at {
      total == Shortfall {} and (at == 0 or strips[at - 1].high >= strips[at - 1].from)
    } else {
      is_low_end(first, at - 1, strips)
        and total.is_of(answers, strips[first].from, strips[at - 1].to)
    }

    if verdict.is_below_diagonal(strip) {
      total.add(answers, strip.from, strip.to)
      prove total.is_of(answers, strips[first].from, strip.to) by {
        if first < at { strips_add_up(strips, answers, first, at, at) }
      }

      ends.push(not total.is_clear())
    } else {
      total = Shortfall {}
      spec first = at + 1
      ends.push(false)
    }
  }

  ends
}

// Says of each strip whether it's excused. A passable low end excuses all the strips before its
// last one too, so this works down each run from the top. It starts from an extra false, past the
// band.
fn excused_strips(strips: Band, ends: [Bool]) -> List<Bool> {
  proved require ends.size == strips.size
  claim follow_from_ends(result, ends, strips)

  var excused = List.filled(strips.size + 1, false)
  for at in reverse 0..strips.size {
    excused[at] = ends[at] or (excused[at + 1] and verdict.is_below_diagonal(strips[at]))
  }

  excused
}

fn is_far_short(strip: Strip, answers: [Answer]) -> Bool {
  proved require are_sorted(answers)
  claim result == shortfall.is_far_between(answers, strip.from, strip.to)

  var own = Shortfall {}
  own.add(answers, strip.from, strip.to)
  own.is_far()
}

// Spares each run's longest passable low end, but for its far short strips. Otherwise many honest
// answers could cover for a few that failed.
pub fn spare(strips: Band, answers: [Answer]) -> Band {
  proved require are_sorted(answers) and band.covers(strips, answers)
  claim is_fair(result, answers)
  claim result.size == strips.size
  claim every at, strip in result { strip == Strip { ..strips[at], is_spared: strip.is_spared } }

  ends = passable_ends(strips, answers)
  excused = excused_strips(strips, ends)
  spared = List.filled_by(strips.size, at => {
    Strip { ..strips[at], is_spared: excused[at] and not is_far_short(strips[at], answers) }
  })

  proof sparing_the_excused_is_fair(spared, excused, ends, answers)
  spared
}
