// The part of an axis that a plot shows.
import ./pools { Chance, Fraction }
import ./reviews
import ./verdict { Range }

const narrowest: Fraction = 0.001

// The chances from `from` to `to`, including both.
pub data View { from: Chance, to: Chance } where to - from >= narrowest

pub View is Shown {
  fn text(self) -> Text { "{@from},{@to}" }
}

pub View is FromText {
  misfit = "must be FROM,TO: two chances from 0 to 1, with TO at least 0.001 above FROM"

  fn read(text: Str) -> View? {
    (first, second) = text.cut(',')
    from = try reviews.parse_chance(first.trim())
    to = try reviews.parse_chance((try second).trim())
    if to - from < narrowest { return none }
    View { from, to }
  }
}

pub const everything = View { from: 0, to: 1 }

pub fn View.width(self) -> Fraction { @to - @from }

// Whether any of the chances from `from` to `to` is in view.
pub fn View.meets(self, from: Chance, to: Chance) -> Bool { from <= @to and @from <= to }

// The part of a range that's in view.
pub fn View.cut(self, from: Chance, to: Chance) -> Range? {
  require from <= to

  if not @meets(from, to) { return none }
  Range { from: max(from, @from), to: min(to, @to) }
}
