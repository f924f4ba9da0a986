// Works out all that the chart and the report show.
import ./pools { Answer, Pool }
import ./reviews { Days, Review }

pub type Gap = short | long

// The findings for one kind of review gap.
pub type Panel { pub readonly pools: List<Pool> }
  claim pools.rises(@pools)

pub type Calibration {
  pub readonly long_from: Days,
  pub readonly short: Panel,
  pub readonly long: Panel,
}

fn Panel.new(answers: [Answer]) -> Panel {
  claim pools.divides(result.pools, answers)

  Panel { pools: pools.fit(answers) }
}

pub fn Panel.answer_count(self) -> Int { @pools.sum(pool => pool.count) }

pub fn Calibration.new(all: [Review], long_from: Days) -> Calibration {
  claim pools.divides(
    result.short.pools,
    all.filter(review => review.days < long_from).map(review => review.answer),
  )
  claim pools.divides(
    result.long.pools,
    all.filter(review => review.days >= long_from).map(review => review.answer),
  )
  claim result.short.answer_count() + result.long.answer_count() == all.size

  short = all.filter(review => review.days < long_from).map(review => review.answer)
  long = all.filter(review => review.days >= long_from).map(review => review.answer)
  prove short.size + long.size == all.size
  Calibration { long_from, short: Panel(short), long: Panel(long) }
}

pub fn Calibration.panel(self, gap: Gap) -> read Panel {
  match gap {
    :short => @short
    :long => @long
  }
}
