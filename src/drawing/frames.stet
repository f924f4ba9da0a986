// Turns chances into the pixels of a plot.
import ../pools { Chance }
import ../views { View }

pub const plot_size = 440  // Each plot is a square, and has its own coordinates from its top left.

// The axes that both plots share.
pub data Frame { across: View, up: View }

pub fn pixels(length: F64) -> Text { length.to_fixed(2) }

// How many pixels a chance is from the start of its axis. It may be beyond either end.
fn along(axis: View, chance: Chance) -> F64 {
  F64(chance - axis.from) / F64(axis.width()) * F64(plot_size)
}

pub fn Frame.x_of(self, predicted: Chance) -> F64 { along(@across, predicted) }

pub fn Frame.y_of(self, recalled: Chance) -> F64 { F64(plot_size) - along(@up, recalled) }

pub fn Frame.point(self, predicted: Chance, recalled: Chance) -> Text {
  "{pixels(@x_of(predicted))},{pixels(@y_of(recalled))}"
}

// The points of a level line. A list of these makes a line with steps.
pub fn Frame.step(self, from: Chance, to: Chance, level: Chance) -> Text {
  "{@point(from, level)} {@point(to, level)}"
}
