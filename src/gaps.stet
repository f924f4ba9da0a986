// Splits the reviews by how long it had been since the word's last review.
import ./reviews { Days, Review }

pub type Gap = short | long

// Each list is in the order of the file's rows.
pub data ByGap { short: List<Review>, long: List<Review> }

pub fn ByGap.get(self, gap: Gap) -> [Review] {
  match gap {
    :short => @short
    :long => @long
  }
}

fn is_short(review: Review, long_from: Days) -> Bool { review.days < long_from }

pub fn split(take all: List<Review>, long_from: Days) -> ByGap {
  claim identical(result.short, all.filter(review => review.days < long_from))
  claim identical(result.long, all.filter(review => review.days >= long_from))

  // The short ones stay in the list that was given, which saves copying them.
  long = all.filter(review => not is_short(review, long_from))
  var short = all
  short.retain(review => is_short(review, long_from))
  short.shrink_to_fit()
  ByGap { short, long }
}
