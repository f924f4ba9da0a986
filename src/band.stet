// The uncertainty band around the fitted curve.
import ./pools { Answer, Chance, Fraction, Pool }
import ./redraw { Tally }

// The band runs from `low` to `high` over the predictions `from` to `to`, where the fitted curve
// is at `fitted`.
pub data Strip { from: Chance, to: Chance, low: Chance, fitted: Chance, high: Chance }
  where from <= to, low <= fitted <= high

pub type Band = List<Strip> where every i in 1..it.size { it[i - 1].to < it[i].from }

// The band's edges are among the most extreme redraws, so they take many to settle.
pub data Sampling { seed: Int, redraws: Size = 10_000 } where redraws >= 1

// A slice has the predictions of one pool that are in the same half of a percent. That's as fine
// as a chart can show, and a redraw of the slices costs about the same for any number of answers.
const slice_width: Fraction = 0.005

data Slice { from: Chance, to: Chance, fitted: Chance, tally: Tally }

fn slice_up(answers: [Answer], curve: [Pool]) -> List<Slice> {
  ties = pools.by_prediction(answers)
  runs = ties.chunks_by(tie => (home_of(tie, curve), tie.from.units / slice_width.units))
  runs.map(run => Slice {
    from: run[0].from,
    to: run[run.size - 1].to,
    fitted: curve[home_of(run[0], curve)].recalled(),
    tally: Tally { right: run.sum(tie => tie.right), wrong: run.sum(tie => tie.count - tie.right) },
  })
}

fn home_of(tie: Pool, curve: [Pool]) -> Int { curve.partition_point(pool => pool.to < tie.from) }

fn ceiling_of(tallies: [Tally], sampling: Sampling) -> List<Chance> {
  redraw.ceiling(tallies, sampling.seed, sampling.redraws).map(height => {
    Fraction.from_float(height, :ceiling) else panic("a height is from 0 to 1")
  })
}

// The floor of remembering is the ceiling of forgetting, which rises as predictions fall.
fn floor_of(tallies: [Tally], sampling: Sampling) -> List<Chance> {
  mirrored = tallies.reversed().map(tally => Tally { right: tally.wrong, wrong: tally.right })
  ceiling_of(mirrored, sampling).reversed().map(forgotten => 1 - forgotten)
}

// `curve` is the fit of `answers`.
pub fn around(curve: [Pool], answers: [Answer], sampling: Sampling) -> Band {
  slices = slice_up(answers, curve)
  tallies = slices.map(slice => slice.tally)
  lows = floor_of(tallies, sampling)
  highs = ceiling_of(tallies, sampling)

  // Nothing makes the redraws surround the curve, so the band is widened if they happen not to.
  List.filled_by(slices.size, i => {
    Slice { from, to, fitted, .. } = slices[i]
    Strip { from, to, low: min(lows[i], fitted), fitted, high: max(highs[i], fitted) }
  })
}
