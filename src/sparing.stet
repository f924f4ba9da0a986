// Spares the low end of a range, where the band was only dragged under the diagonal by poor answers
// at higher predictions.
import ./band { Band, Strip }
import ./pools { Answer }
import ./shortfall { Shortfall }
import ./sorted_answers { are_sorted }
import ./verdict { Range }

part sparing_lemmas

// A run of strips below the diagonal begins at `first`, and goes on at least to `last`.
spec fn is_low_end(first: Int, last: Int, strips: [Strip]) -> Bool {
  0 <= first <= last < strips.size
    and (first == 0 or strips[first - 1].high >= strips[first - 1].from)
    and (every at in first..last + 1 { strips[at].high < strips[at].from })
}

// Some low end that begins at `first` and takes in `at` isn't clearly short.
spec fn is_excused(first: Int, at: Int, strips: [Strip], answers: [Answer]) -> Bool {
  any last in at..strips.size {
    is_low_end(first, last, strips)
      and not shortfall.is_clear_between(answers, strips[first].from, strips[last].to)
  }
}

// A strip is spared just if a low end excuses it, and its own answers aren't far short.
pub spec fn is_fair(strips: [Strip], answers: [Answer]) -> Bool {
  (every strip in strips { strip.high < strip.from or not strip.is_spared })
    and (every first in 0..strips.size {
      every at in first..strips.size {
        if is_low_end(first, at, strips) {
          strips[at].is_spared
            == (is_excused(first, at, strips, answers)
              and not shortfall.is_far_between(answers, strips[at].from, strips[at].to))
        }
      }
    })
}

// Says of each strip whether it closes a low end that isn't clearly short.
fn passable_ends(strips: Band, answers: [Answer]) -> List<Bool> {
  proved require are_sorted(answers) and band.covers(strips, answers)
  claim result.size == strips.size
  claim are_passable_ends(result, strips, answers)

  var ends = List<Bool>(), total = Shortfall {}
  spec var first = 0
  for at, strip in strips {
    // The strips so far are judged, and `total` has the answers of the run that began at `first`.
    invariant ends.size == at and are_passable_ends(ends, strips, answers)
    invariant if first == at {
      total == Shortfall {} and (at == 0 or strips[at - 1].high >= strips[at - 1].from)
    } else {
      is_low_end(first, at - 1, strips)
        and total.is_of(answers, strips[first].from, strips[at - 1].to)
    }

    if verdict.is_below_diagonal(strip) {
      total.add(answers, strip.from, strip.to)
      prove total.is_of(answers, strips[first].from, strip.to) by {
        if first < at { strips_add_up(strips, answers, first, at, at) }
      }

      ends.push(not total.is_clear())
    } else {
      total = Shortfall {}
      spec first = at + 1
      ends.push(false)
    }
  }

  ends
}

fn is_far_short(strip: Strip, answers: [Answer]) -> Bool {
  proved require are_sorted(answers)
  claim result == shortfall.is_far_between(answers, strip.from, strip.to)

  var own = Shortfall {}
  own.add(answers, strip.from, strip.to)
  own.is_far()
}

// In each run of strips below the diagonal, spares the longest low end that isn't clearly short,
// but for its far short strips. Otherwise many honest answers could cover for a few that failed.
pub fn spare(strips: Band, answers: [Answer]) -> Band {
  proved require are_sorted(answers) and band.covers(strips, answers)
  claim is_fair(result, answers)
  claim result.size == strips.size
  claim every at, strip in result { strip == Strip { ..strips[at], is_spared: strip.is_spared } }

  ends = passable_ends(strips, answers)
  var marks = List.filled(strips.size + 1, false)
  for at in reverse 0..strips.size {
    invariant not marks[strips.size]
    invariant every i in at..strips.size {
      marks[i] == (ends[i] or (marks[i + 1] and strips[i].high < strips[i].from))
    }

    marks[at] = ends[at] or (marks[at + 1] and verdict.is_below_diagonal(strips[at]))
  }

  spared = List.filled_by(strips.size, at => {
    Strip { ..strips[at], is_spared: marks[at] and not is_far_short(strips[at], answers) }
  })

  proof marking_is_fair(spared, marks, ends, answers)
  spared
}
