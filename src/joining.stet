// Joins small pools to their neighbors, so that a few answers don't make a spike in the curve.
import ./band { Strip }
import ./pools { Pool }

// A pool with fewer answers than this is small.
pub type MinPool = Int where it >= 1

// The band isn't redrawn for a joined pool, so it may not hold it. That pool would show a recall
// that the band rules out, and could be above the diagonal where the chart is shaded.
fn can_join(low: Pool, high: Pool, strips: [Strip]) -> Bool {
  band.has_room_for(strips, low.joined(high))
}

// Whether the pool's recall is at least as close to the lower neighbor's as to the higher one's.
fn is_nearer_below(low: Pool, pool: Pool, high: Pool) -> Bool {
  rise_from = i128(pool.right) * low.count - i128(low.right) * pool.count
  rise_to = i128(high.right) * pool.count - i128(pool.right) * high.count
  rise_from * high.count <= rise_to * low.count
}

type Move = join_below | join_above | pass

// The pools before `below` have no join left to make. If `below` is small, it couldn't join this
// pool before, but it goes first now that this one may have changed.
fn next_move(below: Pool?, pool: Pool, above: Pool?, least: MinPool, strips: [Strip]) -> Move {
  wants_above = pool.count < least and above is some(high) and can_join(pool, high, strips)
  if below is some(low) and min(low.count, pool.count) < least and can_join(low, pool, strips) {
    if low.count < least or not wants_above { return :join_below }
    if above is some(high) and is_nearer_below(low, pool, high) { return :join_below }
  }

  if wants_above { :join_above } else { :pass }
}

// Keeps joining the lowest small pool that can be joined, to the closer neighbor that it can join.
pub fn join_small(curve: [Pool], least: MinPool, strips: [Strip]) -> List<Pool> {
  var done = List<Pool>(), next = 0
  while next < curve.size {
    var pool = curve[next]
    next += 1
    loop {
      match next_move(done.last(), pool, curve.get(next), least, strips) {
        :join_below => {
          pool = done[done.size - 1].joined(pool)
          _ = done.pop()
        }
        :join_above => {
          pool = pool.joined(curve[next])
          next += 1
        }
        :pass => break
      }
    }

    done.push(pool)
  }

  done
}
