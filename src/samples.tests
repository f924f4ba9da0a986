// Makes up answers and their findings for the tests of every module.
import ./band { Band, Sampling }
import ./calibration { Calibration }
import ./joining { MinPool }
import ./pools { Answer, Chance, Fraction, Pool, whole }
import ./reviews { Days, Review }

// A number of right or wrong answers.
pub type Few = Int where 0 <= it <= 30

// With so few predictions, generated answers often tie.
pub type Tenths = Int where 0 <= it <= 10
pub type Twentieths = Int where 0 <= it <= 20

// Several of these fall in one strip, and the range spans a few strips.
pub type MiddleThousandths = Int where 490 <= it <= 512

pub fn from_tenths(count: Int) -> Fraction { Fraction.units(count * (whole / 10)) }
pub fn from_twentieths(count: Int) -> Fraction { Fraction.units(count * (whole / 20)) }
pub fn from_hundredths(count: Int) -> Fraction { Fraction.units(count * (whole / 100)) }
pub fn from_thousandths(count: Int) -> Fraction { Fraction.units(count * (whole / 1000)) }
pub fn from_millionths(count: Int) -> Fraction { Fraction.units(count * (whole / 1_000_000)) }

// Rounds down.
pub fn in_thousandths(chance: Chance) -> Int { chance.units / (whole / 1000) }

// Returns `count` answers with the same prediction, of which the first `right` are right.
pub fn tie(predicted: Chance, right: Size, count: Size) -> List<Answer> {
  List.filled_by(count, i => Answer { predicted, is_right: i < right })
}

pub fn reviews_of(answers: [Answer], days: Days = 1.0) -> List<Review> {
  answers.map(answer => Review { answer, unrounded: F64(answer.predicted), days })
}

// Returns a tie as reviews, whose gap is short by default.
pub fn repeated(predicted: Chance, right: Size, count: Size, days: Days = 1.0) -> List<Review> {
  reviews_of(tie(predicted, right, count), days)
}

// This has far fewer redraws than the command makes, so that a test can find hundreds of bands.
pub fn quick_sampling(seed: Int = 1) -> Sampling { Sampling { seed, redraws: 400 } }

// Pools and bands need sorted answers. Unlike the command, this leaves the right and wrong answers
// of a tie as they came, so that tests try every order that's allowed.
pub fn by_rising_prediction(answers: [Answer]) -> List<Answer> {
  answers.sorted_by(answer => answer.predicted)
}

pub fn fit_of(answers: [Answer]) -> List<Pool> { pools.fit(by_rising_prediction(answers)) }

pub fn band_of(answers: [Answer], seed: Int = 1) -> Band {
  sorted = by_rising_prediction(answers)
  band.around(pools.fit(sorted), sorted, quick_sampling(seed))
}

pub fn findings_of(all: [Review], min_pool: MinPool = 1) -> Calibration {
  Calibration(all, 7.0, quick_sampling(), min_pool)
}
