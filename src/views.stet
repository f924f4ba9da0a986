// The part of an axis that a plot shows.
import ./pools { Chance, Fraction }
import ./verdict { Range }

// The chances from `from` to `to`, including both.
pub data View { from: Chance, to: Chance } where to - from >= 0.001

pub const everything = View { from: 0, to: 1 }

pub fn View.width(self) -> Fraction { @to - @from }

// Whether any of the chances from `from` to `to` is in view.
pub fn View.meets(self, from: Chance, to: Chance) -> Bool { from <= @to and @from <= to }

// The part of a range that's in view.
pub fn View.cut(self, from: Chance, to: Chance) -> Range? {
  require from <= to

  if not @meets(from, to) { return none }
  Range { from: max(from, @from), to: min(to, @to) }
}
