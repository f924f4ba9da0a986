// Works out all that the chart and the report show.
import ./band { Band, Sampling }
import ./pools { Answer, Pool }
import ./reviews { Days, Review }
import ./verdict { Range }

pub type Gap = short | long

// The findings for one kind of review gap.
pub type Panel {
  pub readonly pools: List<Pool>,
  pub readonly band: Band,
  pub readonly overconfident: List<Range>,
}
  claim pools.rises(@pools)
  claim pools.never_falls(@pools)
  claim band.holds_curve(@band, @pools)
  claim verdict.is_justified(@overconfident, @band)
  claim verdict.is_complete(@overconfident, @band)
  claim verdict.are_longest(@overconfident, @band)

pub type Calibration {
  pub readonly long_from: Days,
  pub readonly sampling: Sampling,
  pub readonly short: Panel,
  pub readonly long: Panel,
}

// These are the findings for exactly these answers.
spec fn Panel.describes(self, answers: [Answer]) -> Bool {
  pools.divides(@pools, answers)
    and pools.are_finest(@pools, answers)
    and band.covers(@band, answers)
}

fn Panel.new(answers: [Answer], sampling: Sampling) -> Panel {
  claim result.describes(answers)

  // No prediction is called overconfident if the learners in its pool did as well as it said.
  claim every answer in answers {
    every pool in result.pools {
      if pool.from <= answer.predicted <= pool.to
          and result.overconfident.any(range => range.from <= answer.predicted <= range.to) {
        pool.recalled() < answer.predicted
      }
    }
  }

  curve = pools.fit(answers)
  proof pools.a_rising_curve_never_falls(curve)
  strips = band.around(curve, answers, sampling)
  Panel { pools: curve, band: strips, overconfident: verdict.overconfident(strips) }
}

pub fn Panel.answer_count(self) -> Int { @pools.sum(pool => pool.count) }

proof fn sides_add_up(all: [Review], long_from: Days) {
  claim all.count(review => review.days < long_from) + all.count(review => review.days >= long_from)
    == all.size
}

pub fn Calibration.new(all: [Review], long_from: Days, sampling: Sampling) -> Calibration {
  claim result.short.describes(
    all.filter(review => review.days < long_from).map(review => review.answer)
  )
  claim result.long.describes(
    all.filter(review => review.days >= long_from).map(review => review.answer)
  )
  claim result.short.answer_count() + result.long.answer_count() == all.size

  short = all.filter(review => review.days < long_from).map(review => review.answer)
  long = all.filter(review => review.days >= long_from).map(review => review.answer)
  prove short.size + long.size == all.size by { sides_add_up(all, long_from) }
  Calibration { long_from, sampling, short: Panel(short, sampling), long: Panel(long, sampling) }
}

pub fn Calibration.panel(self, gap: Gap) -> read Panel {
  match gap {
    :short => @short
    :long => @long
  }
}
