// Finds how high the true curve could be, given the answers in each slice of the predictions.
//
// A rising curve is no higher at a slice than its average over any run of slices that starts there.
// So each such run's binomial limit is a ceiling for the slice, and the lowest of them is kept.
// Some run is always unlucky, so seeded redraws measure how much bad luck to allow for.
// Dimitriadis, Dümbgen, Henzi, Puke and Ziegel (2023) make their band from runs too.
//
// True recall may also fall, and then the fit estimates the closest rising curve. Each level part
// of that curve is still under the limits of the runs from its first prediction, which may be
// anywhere in a slice. So a slice's ceiling is the highest that any start in it or before it gives,
// and a run that starts later says nothing of a slice.
//
// Bootstrapping the fit would give a narrower band, but one that's too sure where the curve is
// flat.
import parallel
import random { Rng }

pub data Tally { right: Size, wrong: Size } where right + wrong >= 1

// The answers that bound the curve in one slice. `beyond` has those from its last prediction up to
// the next slice's last. `inside` has those at each of its other predictions, from last to first.
pub data Evidence { beyond: Tally, inside: List<Tally> = [] }

// One redraw in this many may be unluckier than is allowed for. With a floor as well as a ceiling,
// that leaves 95% inside.
const redraws_per_miss = 40

// A lone run needs this many standard deviations, so redraws that ask for fewer were just lucky.
const least_allowance = 1.96

// Gives each slice the random error of its number of answers, and returns the greatest error of
// any run, in standard deviations.
fn worst_luck(counts: [F64], edit rng: Rng) -> F64 {
  errors = counts.map(count => rng.normal() * count.sqrt())
  var worst_squared = 0.0
  for start in 0..counts.size {
    var error = 0.0, count = 0.0
    for i in start..counts.size {
      error += errors[i]
      count += counts[i]
      if error < 0.0 { break }  // Any longer run would be worse without this part.
      if error * error > worst_squared * count { worst_squared = error * error / count }
    }
  }

  worst_squared.sqrt()
}

// Returns how many standard deviations to allow for, so that the limits of all runs hold at once.
pub fn allowance(tallies: [Tally], seed: Int, redraws: Size) -> F64 {
  require redraws >= 1

  counts = tallies.map(tally => F64(tally.right + tally.wrong))

  // Each redraw has its own generator, so the number of cores doesn't change the result.
  lucks = parallel.filled_by(redraws, index => {
    var rng = random.stream(seed, index)
    worst_luck(counts, edit rng)
  })

  max(lucks.sorted_by(luck => -luck)[redraws / redraws_per_miss], least_allowance)
}

// Whether this few right answers would take more bad luck than is allowed, at this true chance.
// It's the likelihood ratio with one wrong answer counted as right, which never overstates the
// evidence, however few the answers are (Zubkov and Serov, 2013).
fn rules_out(run: Tally, chance: F64, allowed: F64) -> Bool {
  count = F64(run.right + run.wrong)
  right = F64(run.right + 1)
  wrong = count - right
  if right >= chance * count { return false }
  ratio = right * (right / count / chance).ln() + wrong * (wrong / count / (1.0 - chance)).ln()
  2.0 * ratio > allowed * allowed
}

// Returns the lowest chance that the run rules out, or `limit` if that's lower.
fn tightened(run: Tally, limit: F64, allowed: F64) -> F64 {
  if not rules_out(run, limit, allowed) { return limit }
  var low = 0.0, high = 1.0
  for _ in 0..50 {
    middle = (low + high) / 2.0
    if rules_out(run, middle, allowed) { high = middle } else { low = middle }
  }

  min(high, limit)
}

// The first slice alone, then the first two together, and so on.
fn runs_of(tallies: [Tally]) -> List<Tally> {
  var runs = List<Tally>(), right = 0, wrong = 0
  for tally in tallies {
    right += tally.right
    wrong += tally.wrong
    runs.push(Tally { right, wrong })
  }

  runs
}

// The answers that a run gains by starting before its slice's last prediction.
data Lead { right: Size = 0, wrong: Size = 0 }

fn Lead.before(self, run: Tally) -> Tally {
  Tally { right: @right + run.right, wrong: @wrong + run.wrong }
}

// Leaves out the starts that a neighbor is sure to beat, by dropping only wrong answers or gaining
// only right ones.
fn leads_of(inside: [Tally]) -> List<Lead> {
  var lead = Lead {}
  var leads: List<Lead> = [lead]
  for at, tie in inside {
    lead.right += tie.right
    lead.wrong += tie.wrong
    if tie.right > 0 and (at + 1 == inside.size or inside[at + 1].wrong > 0) { leads.push(lead) }
  }

  // The order changes no height. But in a random one, few leads beat all those before them, and
  // only those few need their limits found.
  var rng = random.new(0)
  rng.shuffle(edit leads)
  leads
}

// Finds the lowest limit of the runs after each lead, and returns the highest of those and `least`.
fn raised(least: F64, leads: [Lead], runs: [Tally], allowed: F64) -> F64 {
  var height = least
  var tightest = runs[0]  // The run that settled one lead usually settles the next.
  for lead in leads {
    // Finding a limit is slow, and isn't needed where it would be under the height so far.
    if rules_out(lead.before(tightest), height, allowed) { continue }
    if runs.first_where(run => rules_out(lead.before(run), height, allowed)) is some(run) {
      tightest = run
      continue
    }

    var limit = tightened(lead.before(tightest), 1.0, allowed)
    for run in runs {
      lower = tightened(lead.before(run), limit, allowed)
      if lower < limit { tightest = run }
      limit = lower
    }

    height = max(height, limit)
  }

  height
}

// Returns a height from 0 to 1 for each slice, which the true curve is unlikely to pass.
pub fn ceiling(slices: [Evidence], allowed: F64) -> List<F64> {
  tallies = slices.map(slice => slice.beyond)
  var heights = List<F64>(), height = 0.0
  for start, slice in slices {
    height = raised(height, leads_of(slice.inside), runs_of(tallies[start..]), allowed)
    heights.push(height)
  }

  heights
}
