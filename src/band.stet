// The uncertainty band around the fitted curve.
import ./bounds { Evidence, Tally }
import ./pools { Answer, Chance, Fraction, Pool }
import ./slices { Slice }
import ./sorted_answers { are_sorted }

// The band runs from `low` to `high` over the predictions `from` to `to`, where the fitted curve
// reaches `fitted`. A strip that's spared isn't shaded, though it's below the diagonal.
pub data Strip {
  from: Chance,
  to: Chance,
  low: Chance,
  fitted: Chance,
  high: Chance,
  is_spared: Bool = false,
} where from <= to, low <= fitted <= high

pub type Band = List<Strip> where every i in 1..it.size { it[i - 1].to < it[i].from }

// With this many redraws, the seed changes the band's width by 1% or so.
pub data Sampling { seed: Int, redraws: Size = 10_000 } where redraws >= 1

// `predicted` is one of the predictions that the curve was fitted to.
fn height_at(predicted: Chance, fit: [Pool]) -> Chance {
  proved require pools.are_in_order(fit)
  claim every pool in fit {
    if pool.from <= predicted <= pool.to { result == pool.recalled() }
  }

  fit[fit.partition_point(pool => pool.to < predicted)].recalled()
}

fn heights_of(evidence: [Evidence], allowed: F64) -> List<Chance> {
  bounds.ceiling(evidence, allowed).map(height => {
    Fraction.from_float(height, :ceiling) else panic("a height is from 0 to 1")
  })
}

fn flipped(tally: Tally) -> Tally { Tally { right: tally.wrong, wrong: tally.right } }

fn ceiling_of(cuts: [Slice], sampling: Sampling) -> List<Chance> {
  allowed = bounds.allowance(cuts.map(slice => slice.upward), sampling.seed, sampling.redraws)
  evidence = cuts.map(slice => Evidence {
    beyond: slice.upward,
    inside: slice.ties[..slice.ties.size - 1].reversed(),
  })

  heights_of(evidence, allowed)
}

// The floor of remembering is the ceiling of forgetting, which rises as predictions fall.
fn floor_of(cuts: [Slice], sampling: Sampling) -> List<Chance> {
  allowed = bounds.allowance(cuts.map(slice => slice.downward), sampling.seed, sampling.redraws)
  var mirrored = cuts.map(slice => Evidence {
    beyond: flipped(slice.downward),
    inside: slice.ties[1..].map(flipped),
  })

  mirrored.reverse()
  heights_of(mirrored, allowed).reversed().map(forgotten => 1 - forgotten)
}

// Each prediction is in a strip. Each strip is thin, and runs from a prediction to a prediction.
pub spec fn covers(strips: [Strip], answers: [Answer]) -> Bool {
  (every answer in answers {
    any strip in strips { strip.from <= answer.predicted <= strip.to }
  })
    and (every strip in strips {
      pools.was_predicted(strip.from, answers)
        and pools.was_predicted(strip.to, answers)
        and strip.to - strip.from < 0.005
    })
}

// A prediction with at least 100 answers, and at least one in 200 of them all, shares no strip.
pub spec fn isolates_common(strips: [Strip], answers: [Answer]) -> Bool {
  every strip in strips { slices.hides_none(strip.from, strip.to, answers) }
}

// Each strip holds the height of every pool that it meets, and `fitted` is the last of those.
pub spec fn holds_curve(strips: [Strip], fit: [Pool]) -> Bool {
  every strip in strips {
    every pool in fit {
      if pool.from <= strip.to and strip.from <= pool.to {
        strip.low <= pool.recalled() <= strip.fitted
          and if strip.to <= pool.to { strip.fitted == pool.recalled() }
      }
    }
  }
}

// Each strip reaches above and below every pool that it meets, unless both are at 100% or 0%.
// `curve` may be the fit or the pools that are shown.
pub spec fn leaves_room(strips: [Strip], curve: [Pool]) -> Bool {
  every strip in strips {
    every pool in curve {
      if pool.from <= strip.to and strip.from <= pool.to {
        (strip.low < pool.recalled() or strip.low == 0)
          and (pool.recalled() < strip.high or strip.high == 1)
      }
    }
  }
}

// Whether the band would leave that room around this pool.
pub fn has_room_for(strips: [Strip], pool: Pool) -> Bool {
  claim result == leaves_room(strips, [pool])

  height = pool.recalled()
  strips.all(strip => {
    strip.to < pool.from
      or pool.to < strip.from
      or ((strip.low < height or strip.low == 0) and (height < strip.high or strip.high == 1))
  })
}

// The curve enters the strip at the height `start`.
fn has_room(strip: Strip, start: Chance) -> Bool {
  (strip.low < start or strip.low == 0) and (strip.fitted < strip.high or strip.high == 1)
}

pub fn around(fit: [Pool], answers: [Answer], sampling: Sampling) -> Band {
  proved require are_sorted(answers)
  proved require pools.divides(fit, answers) and pools.never_falls(fit)
  claim covers(result, answers)
  claim isolates_common(result, answers)
  claim holds_curve(result, fit)
  claim leaves_room(result, fit)

  cuts = slices.cut(answers)
  lows = floor_of(cuts, sampling)
  highs = ceiling_of(cuts, sampling)
  List.filled_by(cuts.size, i => {
    Slice { from, to, .. } = cuts[i]
    strip = Strip { from, to, low: lows[i], fitted: height_at(to, fit), high: highs[i] }

    // Every run from a pool's first prediction does as well as the pool, so its limit is higher.
    // Moving an edge onto the curve here would only hide a bug in the limits.
    if not has_room(strip, height_at(from, fit)) { panic("the limits leave room around the curve") }

    strip
  })
}

pub proof fn strips_are_in_order(strips: Band) {
  claim every j in 0..strips.size {
    every i in 0..j { strips[i].to < strips[j].from }
  }
}
