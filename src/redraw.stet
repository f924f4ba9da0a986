// Finds how high the true curve could be, by refitting it many times with random weights on the
// answers. This is the Bayesian bootstrap, with two changes that keep it from being too sure:
//
// - The height at each slice is fitted as if that slice had one more right answer. Without that,
//   three wrong answers out of three would give a ceiling of 0. With it, a lone slice gets the
//   exact binomial (Clopper-Pearson) limit.
// - The ceiling has to hold at all slices at once, and not just at each by itself.
import parallel
import random { Rng }

// The answers in one slice of the predictions.
pub data Tally { right: Size, wrong: Size } where right + wrong >= 1

// One redraw in this many may pass the ceiling. With a floor too, that leaves 95% inside.
const redraws_per_miss = 40

// A run of neighboring slices that a redraw has pooled.
data Block { right: F64, wrong: F64, slices: Size }

fn Block.share(self) -> F64 { @right / (@right + @wrong) }

fn Block.does_better_than(self, other: Block) -> Bool {
  @right * other.wrong > other.right * @wrong
}

fn Block.absorb(edit self, other: Block) {
  @right += other.right
  @wrong += other.wrong
  @slices += other.slices
}

// The total weight of `count` answers, each of which has an exponential weight with mean 1. That's
// a gamma distribution, which Marsaglia and Tsang's method samples in constant time.
fn total_weight(edit rng: Rng, count: Size) -> F64 {
  if count == 0 { return 0.0 }
  shape = F64(count) - 1.0 / 3.0
  spread = 1.0 / (9.0 * shape).sqrt()
  loop {
    x = rng.normal()
    cube = (1.0 + spread * x).powi(3)
    if cube > 0.0 and rng.float().ln() < x * x / 2.0 + shape * (1.0 - cube + cube.ln()) {
      return shape * cube
    }
  }
}

// Returns the fitted height at each slice, when that slice alone gets `extra` more right weight.
// Neighbors can be pooled in any order, so the fits to each side of a slice are shared among all.
fn lifted_curve(slices: [Block], extra: F64) -> List<F64> {
  // ending[i] is the last block of the fit of slices[..=i].
  var ending = copy slices
  for i in 0..slices.size {
    while ending[i].slices <= i and ending[i - ending[i].slices].does_better_than(ending[i]) {
      ending[i].absorb(ending[i - ending[i].slices])
    }
  }

  // starting[i] is the first block of the fit of slices[i..].
  var starting = copy slices
  for i in reverse 0..slices.size {
    while starting.get(i + starting[i].slices) is some(next)
        and starting[i].does_better_than(next) {
      starting[i].absorb(next)
    }
  }

  List.filled_by(slices.size, i => {
    var block = Block { ..slices[i], right: slices[i].right + extra }
    var before = i - 1, after = i + 1
    loop {
      if ending.get(before) is some(left) and left.does_better_than(block) {
        block.absorb(left)
        before -= left.slices
      } else if starting.get(after) is some(right) and block.does_better_than(right) {
        block.absorb(right)
        after += right.slices
      } else {
        return block.share()
      }
    }
  })
}

fn redrawn_curve(tallies: [Tally], edit rng: Rng) -> List<F64> {
  slices = tallies.map(tally => Block {
    right: total_weight(edit rng, tally.right),
    wrong: total_weight(edit rng, tally.wrong),
    slices: 1,
  })

  lifted_curve(slices, total_weight(edit rng, 1))
}

// Returns the lowest line that at most `misses` of the curves pass anywhere, among those that have
// the same rank among the curves at every slice.
fn envelope(curves: [List<F64>], misses: Size) -> List<F64> {
  require misses < curves.size

  highest = parallel.filled_by(curves[0].size, i => {
    copy curves.map(curve => curve[i]).sorted_by(height => -height)[..misses + 1]
  })

  lines = List.filled_by(misses + 1, rank => highest.map(heights => heights[rank]))
  passes = lines.partition_point(line => curves.count(curve => goes_above(curve, line)) <= misses)
  lines[passes - 1]  // No curve passes the first line, which is the highest at every slice.
}

fn goes_above(curve: [F64], line: [F64]) -> Bool {
  for i, height in curve {
    if height > line[i] { return true }
  }

  false
}

// Returns a height from 0 to 1 for each slice, which the true curve is unlikely to pass.
pub fn ceiling(tallies: [Tally], seed: Int, redraws: Size) -> List<F64> {
  require redraws >= 1

  // Each redraw has its own generator, so the number of cores doesn't change the result.
  curves = parallel.filled_by(redraws, index => {
    var rng = random.stream(seed, index)
    redrawn_curve(tallies, edit rng)
  })

  envelope(curves, redraws / redraws_per_miss)
}
