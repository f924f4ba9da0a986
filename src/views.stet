// The part of an axis that a plot shows.
import ./pools { Chance, Fraction }

// The chances from `from` to `to`, including both.
pub data View { from: Chance, to: Chance } where to - from >= 0.001

pub const everything = View { from: 0, to: 1 }

pub fn View.width(self) -> Fraction { @to - @from }

// Whether any of the chances from `from` to `to` is in view.
pub fn View.meets(self, from: Chance, to: Chance) -> Bool { from <= @to and @from <= to }
