// The limit on the ways through a function, which could otherwise double until memory is full.
import ./obstacle { Obstacle }

pub const max_ways = 10_000

// Refuses the step that has led to this many ways, if that's too many.
pub fn check_ways(count: Int) fails Obstacle {
  claim fails == (count > max_ways)

  if count > max_ways { fail Obstacle.too_many_ways }
}
