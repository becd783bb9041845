// Says when a satellite is out of reach for too long to keep the antenna.

import ./aim { Aim }
import ./rotator { Rotator }

// The point is in an unbroken run of 120 or more that are out of reach.
pub spec fn is_idle(rotator: Rotator, aims: [Aim], point: Int) -> Bool {
  opaque
  any first in 0..aims.size - 119 {
    first <= point < first + 120
      and every i in first..first + 120 { not aims[i].can_be_met(rotator) }
  }
}

const shortest_idle_run = 120

// The points in `first..end` of a pass, which are shared as a pass of their own would be.
pub data Part { first: Int, end: Int }

// Returns what's left of these points without the idle ones, in order.
pub fn parts_of(rotator: Rotator, aims: [Aim]) -> List<Part> {
  claim every part in result { part.is_active(rotator, aims) }

  // No other point is left out, and the points are only cut where they're idle.
  claim every i in 0..aims.size {
    is_idle(rotator, aims, i) or any part in result { part.first <= i < part.end }
  }

  claim every i in 1..result.size { result[i - 1].end < result[i].first }

  var parts = List<Part>(), first = 0, at = 0
  while at < aims.size {
    // `at` follows a point that's in reach, and the points from `first` to there aren't idle.
    invariant 0 <= first <= at <= aims.size + 1
    invariant at == 0 or at > aims.size or aims[at - 1].can_be_met(rotator)
    invariant every i in first..min(at, aims.size) { not is_idle(rotator, aims, i) }
    invariant every part in parts { part.is_active(rotator, aims) and part.end < first }
    invariant first <= aims.size and every i in 0..first {
      is_idle(rotator, aims, i) or any part in parts { part.first <= i < part.end }
    }

    var end = at
    while end < aims.size and not aims[end].is_in_reach(rotator) { end += 1 }
    proof idle_if_long(rotator, aims, at, end)
    if end - at >= shortest_idle_run {
      if first < at { parts.push(Part { first, end: at }) }
      first = end
    }

    at = end + 1
  }

  if first < aims.size { parts.push(Part { first, end: aims.size }) }
  parts
}

// It has some of these points, and none that's idle.
pub spec fn Part.is_active(self, rotator: Rotator, aims: [Aim]) -> Bool {
  0 <= @first < @end <= aims.size and every i in @first..@end { not is_idle(rotator, aims, i) }
}

// The points in `at..end` are a whole run that's out of reach.
proof fn idle_if_long(rotator: Rotator, aims: [Aim], at: Int, end: Int) {
  require 0 <= at <= end <= aims.size and every i in at..end { not aims[i].can_be_met(rotator) }
  require at == 0 or aims[at - 1].can_be_met(rotator)
  require end == aims.size or aims[end].can_be_met(rotator)
  claim every i in at..end { is_idle(rotator, aims, i) == (end - at >= 120) }
  claim not is_idle(rotator, aims, end)
}
