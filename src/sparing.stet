// Spares the low end of a range, where the band was only dragged under the diagonal by poor answers
// at higher predictions.
import ./band { Band, Strip }
import ./pools { Answer }
import ./shortfall { Shortfall }
import ./verdict

// In each run of strips below the diagonal, marks the longest low end that isn't clearly short.
pub fn spare(strips: Band, answers: [Answer]) -> Band {
  proved require shortfall.are_sorted(answers)

  var marks = List.filled(strips.size, false), first = 0, total = Shortfall {}
  for at, strip in strips {
    if verdict.is_below_diagonal(strip) {
      total.add(answers, strip.from, strip.to)
      if not total.is_clear() { marks[first..at + 1].fill(true) }
    } else {
      first = at + 1
      total = Shortfall {}
    }
  }

  List.filled_by(strips.size, at => Strip { ..strips[at], is_spared: marks[at] })
}
