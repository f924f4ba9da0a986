// Decides how wide the band and the shading are drawn. A single prediction has no width, but has to
// be seen. So thin strips are stretched sideways, and the shading is stretched with them.
import ./band { Band, Strip }
import ./calibration { Panel }
import ./drawing/frames { plot_size }
import ./pools { Chance, Fraction }
import ./verdict { Range }
import ./views { View }

// Anything thinner than this is hard to see.
const thinnest_pixels = 5

// That width as a span of predictions. It's an even number of units, so that it halves exactly.
pub fn thinnest(view: View) -> Fraction {
  half = view.width().units * thinnest_pixels / (2 * plot_size)
  Fraction.units(half * 2)
}

// The band is pale between neighboring predictions that are further apart than this.
const widest_plain: Fraction = 0.05

// The band as it's drawn, a shaded range for each overconfident one, and the stretches in view
// where the band is pale.
pub type Layout {
  pub readonly band: Band,
  pub readonly shaded: List<Range>,
  pub readonly pale: List<Range>,
}
  claim verdict.is_justified(@shaded, @band)
  claim verdict.is_complete(@shaded, @band)
  claim verdict.are_longest(@shaded, @band)

// The drawn strip may be a little wider, but has the same heights and the same verdict.
spec fn is_faithful(drawn: Strip, strip: Strip, view: View) -> Bool {
  0 <= (strip.from - drawn.from) * 2 <= thinnest(view)
    and 0 <= (drawn.to - strip.to) * 2 <= thinnest(view)
    and drawn.low == strip.low
    and drawn.high == strip.high
    and (drawn.high < drawn.from) == (strip.high < strip.from)
    and drawn.is_spared == strip.is_spared
}

// How much to add on each side, so that the strip's range, or else the whole band, can be seen.
// A strip that's out of view gets nothing, so that it stays out.
fn wanted_margin(panel: Panel, at: Size, view: View) -> Fraction {
  require at < panel.band.size
  claim 0 <= result * 2 <= thinnest(view)

  strips = panel.band
  if not view.meets(strips[at].from, strips[at].to) { return 0 }
  (from, to) = match panel.overconfident.first_where(
    range => range.from <= strips[at].from <= range.to
  ) {
    some(range) => (range.from, range.to)
    none => (strips[0].from, strips[strips.size - 1].to)
  }

  width = min(to, view.to) - max(from, view.from)
  Fraction.units(max(thinnest(view) - width, 0).units.ceil_div(2))
}

fn halfway(left: Strip, right: Strip) -> Chance { Fraction.units((left.to + right.from).units / 2) }

fn just_above(chance: Chance) -> Fraction { chance + Fraction.units(1) }

// Stops at 0 and 1, halfway to a neighbor, and before the strip would meet the diagonal.
fn stretched(strips: Band, at: Size, margin: Fraction) -> Strip {
  strip = strips[at]
  var from = max(strip.from - margin, 0), to = min(strip.to + margin, 1)
  if at > 0 { from = max(from, just_above(halfway(strips[at - 1], strip))) }
  if at + 1 < strips.size { to = min(to, halfway(strip, strips[at + 1])) }
  if verdict.is_below_diagonal(strip) { from = max(from, just_above(strip.high)) }
  Strip { ..strip, from, to }
}

// Where a range ends with a strip, that end is stretched with it.
pub fn as_drawn(range: Range, strips: [Strip], drawn: [Strip]) -> Range {
  first = strips.find_where(strip => strip.from == range.from)
  last = strips.find_where(strip => strip.to == range.to)
  Range {
    from: first.map(at => drawn[at].from) else range.from,
    to: last.map(at => drawn[at].to) else range.to,
  }
}

// The part in view of the stretch between two predictions, less enough to show the band at each of
// them. That's on both sides of a prediction, or all on one if it's at an end of what's `seen`.
fn clear_of(left: Chance, right: Chance, seen: Range, view: View) -> Range? {
  room = thinnest(view)
  half = Fraction.units(room.units / 2)
  from = if left < view.from { view.from } else { max(left + half, seen.from + room) }
  to = if right > view.to { view.to } else { min(right - half, seen.to - room) }
  if from >= to { return none }
  Range { from, to }
}

// Each pale stretch is in view, between two strips that are over 5 points apart, and at least half
// of the thinnest width from either one that's in view.
spec fn are_between_far(pale: [Range], strips: [Strip], view: View) -> Bool {
  every stretch in pale {
    view.from <= stretch.from and stretch.to <= view.to and any at in 1..strips.size {
      left = strips[at - 1].to
      right = strips[at].from
      right - left > 0.05
        and (left < view.from or (stretch.from - left) * 2 >= thinnest(view))
        and (right > view.to or (right - stretch.to) * 2 >= thinnest(view))
    }
  }
}

// All that's in view between two such strips is pale, but for the thinnest width beside each.
spec fn fill_the_far(pale: [Range], strips: [Strip], view: View) -> Bool {
  every at in 1..strips.size { is_filled(strips[at - 1].to, strips[at].from, pale, view) }
}

spec fn is_filled(left: Chance, right: Chance, pale: [Range], view: View) -> Bool {
  from = max(left + thinnest(view), view.from)
  to = min(right - thinnest(view), view.to)
  if right - left > 0.05 and from < to {
    any stretch in pale { stretch.from <= from and to <= stretch.to }
  }
}

// Strips are thin, so predictions that are far apart are always in different ones.
fn pale_stretches(strips: Band, drawn: Band, view: View) -> List<Range> {
  proved require drawn.size == strips.size
  proved require every at, strip in strips { is_faithful(drawn[at], strip, view) }
  claim are_between_far(result, strips, view)
  claim fill_the_far(result, strips, view)

  if drawn.is_empty() { return [] }
  seen = view.cut(drawn[0].from, drawn[drawn.size - 1].to) else return []
  var pale = List<Range>()
  for at in 1..strips.size {
    (left, right) = (strips[at - 1].to, strips[at].from)
    if right - left > widest_plain and clear_of(left, right, seen, view) is some(stretch) {
      pale.push(stretch)
    }
  }

  pale
}

pub fn Layout.new(panel: Panel, view: View) -> Layout {
  claim never panics
  claim result.band.size == panel.band.size
  claim every at, strip in panel.band { is_faithful(result.band[at], strip, view) }

  // The shades line up with the panel's ranges, so a position finds the same one in both.
  claim result.shaded.size == panel.overconfident.size
  claim every at, range in panel.overconfident {
    result.shaded[at].from <= range.from and range.to <= result.shaded[at].to
  }

  // Nobody sees shading over a prediction that the findings don't call overconfident.
  claim every shade in result.shaded {
    every strip in panel.band {
      if strip.from <= shade.to and shade.from <= strip.to {
        strip.high < strip.from and not strip.is_spared
      }
    }
  }

  // No view takes the shading away from a strip that's overconfident.
  claim every strip in panel.band {
    if strip.high < strip.from and not strip.is_spared {
      any shade in result.shaded { shade.from <= strip.from and strip.to <= shade.to }
    }
  }

  // The band is pale wherever no prediction is near, and never at one.
  claim are_between_far(result.pale, panel.band, view)
    and fill_the_far(result.pale, panel.band, view)

  drawn: Band =
    List.filled_by(panel.band.size, at => stretched(panel.band, at, wanted_margin(panel, at, view)))
  shaded = panel.overconfident.map(range => as_drawn(range, panel.band, drawn))
  proof band.strips_are_in_order(panel.band)
  proof band.strips_are_in_order(drawn)
  prove every i, range in panel.overconfident {
    every at, strip in panel.band {
      if drawn[at].from <= shaded[i].to and shaded[i].from <= drawn[at].to {
        strip.from <= range.to and range.from <= strip.to
      }
    }
  }

  Layout { band: drawn, shaded, pale: pale_stretches(panel.band, drawn, view) }
}
