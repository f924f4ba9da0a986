// Joins small pools to their neighbors, so that a few answers don't make a spike in the curve.
import ./band { Strip }
import ./pools { Pool }

// A pool with fewer answers than this is small.
pub type MinPool = Int where it >= 1

// The band isn't redrawn for a joined pool, so it may not hold it. That pool would show a recall
// that the band rules out, and could be above the diagonal where the chart is shaded.
fn can_join(low: Pool, high: Pool, strips: [Strip]) -> Bool {
  band.has_room_for(strips, low.joined(high))
}

// Whether the pool's recall is at least as close to the lower neighbor's as to the higher one's.
fn is_nearer_below(low: Pool, pool: Pool, high: Pool) -> Bool {
  rise_from = i128(pool.right) * low.count - i128(low.right) * pool.count
  rise_to = i128(high.right) * pool.count - i128(pool.right) * high.count
  rise_from * high.count <= rise_to * low.count
}

type Move = join_below | join_above | pass

// The pools before `below` have no join left to make. If `below` is small, it couldn't join this
// pool before, but it goes first now that this one may have changed.
fn next_move(below: Pool?, pool: Pool, above: Pool?, least: MinPool, strips: [Strip]) -> Move {
  wants_above = pool.count < least and above is some(high) and can_join(pool, high, strips)
  if below is some(low) and min(low.count, pool.count) < least and can_join(low, pool, strips) {
    if low.count < least or not wants_above { return :join_below }
    if above is some(high) and is_nearer_below(low, pool, high) { return :join_below }
  }

  if wants_above { :join_above } else { :pass }
}

// Each pool begins where one of the fit's begins, and ends where one ends.
pub spec fn are_made_of(shown: [Pool], fit: [Pool]) -> Bool {
  every pool in shown {
    fit.any(first => first.from == pool.from) and fit.any(last => last.to == pool.to)
  }
}

// If either pool is small, then one pool with all their answers wouldn't have room in the band.
spec fn stay_apart(low: Pool, high: Pool, least: Int, strips: [Strip]) -> Bool {
  if low.count < least or high.count < least { not band.leaves_room(strips, [low.joined(high)]) }
}

pub spec fn are_settled(shown: [Pool], least: Int, strips: [Strip]) -> Bool {
  every i in 1..shown.size { stay_apart(shown[i - 1], shown[i], least, strips) }
}

// Keeps joining the lowest small pool that can be joined, to the closer neighbor that it can join.
pub fn join_small(fit: [Pool], least: MinPool, strips: [Strip]) -> List<Pool> {
  claim pools.stands_for(result, fit)
  claim are_made_of(result, fit)
  claim if band.leaves_room(strips, fit) { band.leaves_room(strips, result) }
  claim are_settled(result, least, strips)
  claim if fit.all(pool => pool.count >= least) { result == fit }

  var done = List<Pool>(), next = 0
  while next < fit.size {
    var pool = fit[next]
    next += 1
    loop {
      invariant pools.stands_for(done + [pool] + fit[next..], fit)
      invariant if band.leaves_room(strips, fit) {
        band.leaves_room(strips, done) and band.leaves_room(strips, [pool])
      }

      invariant are_settled(done, least, strips)
      invariant if fit.all(given => given.count >= least) { done + [pool] == fit[..next] }

      var low = pool, high = pool
      match next_move(done.last(), pool, fit.get(next), least, strips) {
        :join_below => low = done.pop() else panic("there's a pool below")
        :join_above => {
          high = fit[next]
          next += 1
        }
        :pass => break
      }

      pool = low.joined(high)
      proof pools.joining_stands_for(fit, done, low, high, fit[next..], pool)
    }

    done.push(pool)
  }

  done
}
