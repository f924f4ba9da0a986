// Works out all that the chart, the report and the summary show. `Panel.new` has the main steps.
import ./band { Band, Sampling, Strip }
import ./ends { Ends }
import ./gaps { ByGap, Gap }
import ./joining { MinPool }
import ./pools { Answer, Pool }
import ./reviews { Days, Review }
import ./shortfall
import ./sorted_answers { are_sorted, in_order }
import ./sparing
import ./verdict { Range }

part calibration_lemmas

// The findings for one kind of review gap.
pub type Panel {
  pub readonly answers: List<Answer>,
  pub readonly fit: List<Pool>,    // The band and the ranges come from these.
  pub readonly shown: List<Pool>,  // These are the fit's pools, with small ones joined.
  pub readonly band: Band,
  pub readonly overconfident: List<Range>,
}
  claim are_sorted(@answers)
  claim pools.rises(@fit) and pools.rises(@shown)
  claim pools.never_falls(@fit) and pools.never_falls(@shown)
  claim joining.are_made_of(@shown, @fit)
  claim band.covers(@band, @answers)
  claim band.holds_curve(@band, @fit)
  claim band.leaves_room(@band, @fit) and band.leaves_room(@band, @shown)
  claim verdict.is_justified(@overconfident, @band)
  claim verdict.is_complete(@overconfident, @band)
  claim verdict.are_longest(@overconfident, @band)

pub type Calibration {
  pub readonly long_from: Days,
  pub readonly sampling: Sampling,
  pub readonly min_pool: MinPool,
  pub readonly short: Panel,
  pub readonly long: Panel,

  // Only `unrounded_ends` reads these, since no output may depend on the order of the rows.
  by_gap: ByGap,
}

fn Panel.new(take answers: List<Answer>, sampling: Sampling, min_pool: MinPool = 1) -> Panel {
  proved require are_sorted(answers)
  claim result.answers == answers and result.describes(answers)
  claim result.is_joined_to(min_pool)
  claim blames_none_that_was_met(result.overconfident, result.fit, answers)
  claim blames_none_that_was_met(result.overconfident, result.shown, answers)
  claim result.blames_only_shortfalls()
  claim result.blames_none_for_a_few()
  claim result.blames_all_far_short()

  fit = pools.fit(answers)
  strips = sparing.spare(band.around(fit, answers, sampling), answers)
  overconfident = verdict.overconfident(strips)
  shown = joining.join_small(fit, min_pool, strips)

  proof sparing.ranges_did_worse(overconfident, strips, answers)
  proof sparing.blame_is_earned(strips, answers)
  proof pools.a_rising_curve_never_falls(shown)
  proof a_curve_in_the_band_is_not_blamed(overconfident, shown, strips, answers)
  Panel { answers, fit, shown, band: strips, overconfident }
}

pub fn Panel.answer_count(self) -> Int { @shown.sum(pool => pool.count) }

pub fn Calibration.new(
  take all: List<Review>,
  long_from: Days,
  sampling: Sampling,
  min_pool: MinPool = 1,
) -> Calibration {
  claim result.short.describes(short_answers(all, long_from))
  claim result.long.describes(long_answers(all, long_from))
  claim is_permutation(result.short.answers, short_answers(all, long_from))
  claim is_permutation(result.long.answers, long_answers(all, long_from))
  claim result.short.answer_count() + result.long.answer_count() == all.size
  claim result.short.is_joined_to(min_pool) and result.long.is_joined_to(min_pool)

  spec given = all
  by_gap = gaps.split(all, long_from)
  short = in_order(by_gap.short.map(review => review.answer))
  long = in_order(by_gap.long.map(review => review.answer))
  prove short.size + long.size == given.size by { sides_add_up(given, long_from) }
  findings = Calibration {
    long_from,
    sampling,
    min_pool,
    short: Panel(short, sampling, min_pool),
    long: Panel(long, sampling, min_pool),
    by_gap,
  }

  proof describes_any_order(findings.short, findings.short.answers, short_answers(given, long_from))
  proof describes_any_order(findings.long, findings.long.answers, long_answers(given, long_from))
  findings
}

pub fn Calibration.panel(self, gap: Gap) -> read Panel {
  match gap {
    :short => @short
    :long => @long
  }
}

// Returns the lowest and highest of a panel's predictions in each range, as the file gave them.
pub fn Calibration.unrounded_ends(self, gap: Gap, ranges: [Range]) -> List<Ends?> {
  proved require verdict.are_in_order(ranges)

  ends.of_ranges(ranges, @by_gap.get(gap))
}

// --- The terms that the claims use ---

// These are the findings for exactly these answers.
spec fn Panel.describes(self, answers: [Answer]) -> Bool {
  pools.divides(@shown, answers)
    and pools.divides(@fit, answers)
    and pools.are_finest(@fit, answers)
    and band.covers(@band, answers)
    and band.isolates_common(@band, answers)
    and sparing.is_fair(@band, answers)
}

// A pool stays small only where the band has no room for a join. If none was small, none is joined.
spec fn Panel.is_joined_to(self, min_pool: Int) -> Bool {
  joining.are_settled(@shown, min_pool, @band)
    and if @fit.all(pool => pool.count >= min_pool) { @shown == @fit }
}

// No prediction is called overconfident if the learners in its pool did as well as it said. `curve`
// may be the fit or the pools that are shown.
spec fn blames_none_that_was_met(ranges: [Range], curve: [Pool], answers: [Answer]) -> Bool {
  every answer in answers {
    every pool in curve {
      if pool.from <= answer.predicted <= pool.to
          and ranges.any(range => range.from <= answer.predicted <= range.to) {
        pool.recalled() < answer.predicted
      }
    }
  }
}

// A range's own answers did worse than predicted. So did those of its first strip, its first two
// and so on, so a poor high end can't get an honest low end blamed.
spec fn Panel.blames_only_shortfalls(self) -> Bool {
  every range in @overconfident {
    every strip in @band {
      if range.from <= strip.to <= range.to {
        shortfall.between(@answers, range.from, strip.to) > 0
      }
    }
  }
}

// However poor the answers higher up, no strip is named without three wrong ones in or below it.
spec fn Panel.blames_none_for_a_few(self) -> Bool {
  every range in @overconfident {
    every strip in @band {
      if range.from <= strip.to <= range.to { shortfall.wrong_up_to(@answers, strip.to) >= 3 }
    }
  }
}

// A strip below the diagonal that plainly failed is named, however well its neighbors did.
spec fn Panel.blames_all_far_short(self) -> Bool {
  every strip in @band {
    if strip.high < strip.from and shortfall.is_far_between(@answers, strip.from, strip.to) {
      any range in @overconfident { range.from <= strip.from and strip.to <= range.to }
    }
  }
}

spec fn short_answers(all: [Review], long_from: Days) -> [Answer] {
  all.filter(review => review.days < long_from).map(review => review.answer)
}

spec fn long_answers(all: [Review], long_from: Days) -> [Answer] {
  all.filter(review => review.days >= long_from).map(review => review.answer)
}

spec fn Panel.has_findings_of(self, other: Panel) -> Bool {
  @answers == other.answers
    and @fit == other.fit
    and @band == other.band
    and @overconfident == other.overconfident
}

// --- Claims that compare two runs ---

// Everything is the same, but for the private list of the rows themselves.
pub proof fn rows_can_come_in_any_order(
  a: [Review],
  b: [Review],
  long_from: Days,
  sampling: Sampling,
  min_pool: MinPool,
) {
  require is_permutation(a, b)
  claim if Calibration(a, long_from, sampling, min_pool) returns first {
    if Calibration(b, long_from, sampling, min_pool) returns second {
      identical(first, Calibration { ..second, by_gap: first.by_gap })
    }
  }

  sorted_answers.order_is_forgotten(short_answers(a, long_from), short_answers(b, long_from))
  sorted_answers.order_is_forgotten(long_answers(a, long_from), long_answers(b, long_from))
}

pub proof fn joining_changes_only_the_pools(
  all: [Review],
  long_from: Days,
  sampling: Sampling,
  min_pool: MinPool,
) {
  claim if Calibration(all, long_from, sampling, 1) returns plain {
    if Calibration(all, long_from, sampling, min_pool) returns joined {
      joined.short.has_findings_of(plain.short) and joined.long.has_findings_of(plain.long)
    }
  }
}
