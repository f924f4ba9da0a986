// The reasons why the claims in calibration.stet hold.
part of calibration

proof fn a_curve_in_the_band_is_not_blamed(
  ranges: [Range],
  curve: [Pool],
  strips: [Strip],
  answers: [Answer],
) {
  require band.covers(strips, answers), band.leaves_room(strips, curve)
  require verdict.is_justified(ranges, strips)
  claim blames_none_that_was_met(ranges, curve, answers)
}

proof fn sides_add_up(all: [Review], long_from: Days) {
  claim all.count(review => review.days < long_from) + all.count(review => review.days >= long_from)
    == all.size
}

proof fn describes_any_order(panel: Panel, a: [Answer], b: [Answer]) {
  require panel.describes(a), is_permutation(a, b)
  claim panel.describes(b)

  sparing.is_fair_in_any_order(panel.band, a, b)
}
