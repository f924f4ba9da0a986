// The uncertainty band around the fitted curve.
import ./bounds { Tally }
import ./pools { Answer, Chance, Fraction, Pool }

// The band runs from `low` to `high` over the predictions `from` to `to`, where the fitted curve
// reaches `fitted`.
pub data Strip { from: Chance, to: Chance, low: Chance, fitted: Chance, high: Chance }
  where from <= to, low <= fitted <= high

pub type Band = List<Strip> where every i in 1..it.size { it[i - 1].to < it[i].from }

// With this many redraws, the seed changes the band's width by 1% or so.
pub data Sampling { seed: Int, redraws: Size = 10_000 } where redraws >= 1

// A slice spans at most half a percent, which is as fine as a chart can show. Where predictions are
// crowded, it also ends once it has a fiftieth of the answers. So there are at most 251 slices.
const slice_width: Fraction = 0.005
const crowded_slices = 50

data Slice { from: Chance, to: Chance, tally: Tally }

// The cuts must not depend on the outcomes, as the ends of pools do. The first pool ends where bad
// luck ran out, so a band on that pool alone would often call honest predictions overconfident.
fn slice_up(answers: [Answer]) -> List<Slice> {
  var slices = List<Slice>()
  for tie in pools.by_prediction(answers) {
    tally = Tally { right: tie.right, wrong: tie.count - tie.right }
    if edit slices.last() is some(last) and last.has_room_for(tie.from, answers.size) {
      last.to = tie.to
      last.tally.right += tally.right
      last.tally.wrong += tally.wrong
    } else {
      slices.push(Slice { from: tie.from, to: tie.to, tally })
    }
  }

  slices
}

fn Slice.has_room_for(self, predicted: Chance, answer_count: Size) -> Bool {
  @from.units / slice_width.units == predicted.units / slice_width.units
    and (@tally.right + @tally.wrong) * crowded_slices < answer_count
}

// `predicted` is one of the predictions that the curve was fitted to.
fn height_at(predicted: Chance, curve: [Pool]) -> Chance {
  curve[curve.partition_point(pool => pool.to < predicted)].recalled()
}

fn ceiling_of(tallies: [Tally], allowed: F64) -> List<Chance> {
  bounds.ceiling(tallies, allowed).map(height => {
    Fraction.from_float(height, :ceiling) else panic("a height is from 0 to 1")
  })
}

// The floor of remembering is the ceiling of forgetting, which rises as predictions fall.
fn floor_of(tallies: [Tally], allowed: F64) -> List<Chance> {
  mirrored = tallies.reversed().map(tally => Tally { right: tally.wrong, wrong: tally.right })
  ceiling_of(mirrored, allowed).reversed().map(forgotten => 1 - forgotten)
}

// `curve` is the fit of `answers`.
pub fn around(curve: [Pool], answers: [Answer], sampling: Sampling) -> Band {
  slices = slice_up(answers)
  tallies = slices.map(slice => slice.tally)
  allowed = bounds.allowance(tallies, sampling.seed, sampling.redraws)
  lows = floor_of(tallies, allowed)
  highs = ceiling_of(tallies, allowed)

  // The band is widened where it wouldn't hold the fitted curve. That happens where the curve
  // climbs within a slice, or where learners do clearly worse at higher predictions.
  List.filled_by(slices.size, i => {
    Slice { from, to, .. } = slices[i]
    fitted = height_at(to, curve)
    Strip {
      from,
      to,
      low: min(lows[i], height_at(from, curve)),
      fitted,
      high: max(highs[i], fitted),
    }
  })
}
