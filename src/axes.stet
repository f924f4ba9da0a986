// Chooses the vertical axis for a view, and the ticks of both axes.
import ./pools { Chance, Fraction, Pool }
import ./views { View }

const notch: Fraction = 0.05

// An axis from `low` to `high` holds the ideal, and the height of each pool that's in view.
spec fn holds(low: Fraction, high: Fraction, view: View, shown: [Pool]) -> Bool {
  low <= view.from and view.to <= high and every pool in shown {
    if pool.from <= view.to and view.from <= pool.to { low <= pool.recalled() <= high }
  }
}

// The narrowest axis between multiples of 5% that does.
pub fn vertical(view: View, shown: [Pool]) -> View {
  claim result.from % 0.05 == 0 and result.to % 0.05 == 0
  claim holds(result.from, result.to, view, shown)
  claim not holds(result.from + 0.05, result.to, view, shown)
  claim not holds(result.from, result.to - 0.05, view, shown)

  var low = view.from, high = view.to
  for pool in shown {
    if view.meets(pool.from, pool.to) {
      low = min(low, pool.recalled())
      high = max(high, pool.recalled())
    }
  }

  View { from: low - low % notch, to: Fraction.units(high.units.round_up(notch.units)) }
}

const round_steps: List<Chance> = [0.0002, 0.0005, 0.001, 0.002, 0.005, 0.01, 0.02, 0.05, 0.1, 0.2]

// Takes the finest step that leaves room for the labels, but prefers one that labels both ends.
fn step_for(view: View) -> Chance {
  fitting = round_steps.filter(step => step * 2 <= view.width() <= step * 8)
  fitting.first_where(step => view.from % step == 0 and view.to % step == 0) else fitting[0]
}

pub fn ticks(view: View) -> List<Chance> {
  step = step_for(view)
  first = view.from.units.ceil_div(step.units)
  last = view.to.units / step.units
  List.filled_by(last - first + 1, at => step * (first + at))
}
