// Keeps an antenna that's off the satellite from turning further than it has to.

import ./aim { Aim }
import ./area { Position }
import ./rotator { Rotator }

// While the antenna is off the satellite, it never turns one way and then back.
pub spec fn never_turns_back(aims: [Aim], path: [Position]) -> Bool {
  opaque
  path.size == aims.size and every from in 0..path.size {
    every to in from..path.size {
      if is_off_between(aims, path, from, to) { turns_one_way(path, from, to) }
    }
  }
}

spec fn is_off_between(aims: [Aim], path: [Position], from: Int, to: Int) -> Bool {
  every i in 0..min(aims.size, path.size) {
    if from < i < to { not aims[i].is_in_any_lane(path[i]) }
  }
}

spec fn turns_one_way(path: [Position], from: Int, to: Int) -> Bool {
  0 <= from <= to < path.size and every i in from..to + 1 {
    is_between(path[from].azimuth, path[i].azimuth, path[to].azimuth)
  }
}

spec fn is_between(one: Int, middle: Int, other: Int) -> Bool {
  one <= middle <= other or other <= middle <= one
}

// One path trails another if it's on the satellite whenever that is, and only turns to where that
// is. In a gap, it only turns the way that the other has just turned, or is about to.
pub spec fn trails(aims: [Aim], lead: [Position], path: [Position]) -> Bool {
  path.size == lead.size == aims.size
    and (every i in 1..path.size {
      path[i].azimuth == path[i - 1].azimuth or path[i].azimuth == lead[i].azimuth
    })
    and every i in 1..path.size - 1 {
      (before, now, next) = (lead[i - 1].azimuth, lead[i].azimuth, lead[i + 1].azimuth)
      if not aims[i].is_in_any_lane(path[i]) {
        not aims[i].is_in_any_lane(lead[i])
          and (path[i].azimuth <= path[i - 1].azimuth or before < now or now < next)
          and (path[i].azimuth >= path[i - 1].azimuth or before > now or now > next)
      }
    }
}

pub proof fn trailing_never_turns_back(aims: [Aim], lead: [Position], path: [Position]) {
  require never_turns_back(aims, lead) and trails(aims, lead, path)
  claim never_turns_back(aims, path)

  prove every from in 0..path.size {
    every to in from..path.size {
      if is_off_between(aims, path, from, to) { turns_one_way(path, from, to) }
    }
  } by {
    trails_one_way(aims, lead, path, from, to)
  }
}

proof fn trails_one_way(aims: [Aim], lead: [Position], path: [Position], from: Int, to: Int) {
  require never_turns_back(aims, lead) and trails(aims, lead, path)
  require 0 <= from <= to < path.size and is_off_between(aims, path, from, to)
  claim turns_one_way(path, from, to)

  // Once it has turned in the gap, it's behind the lead, which is going the same way.
  claim if from < to and path[from].azimuth < path[to - 1].azimuth {
    lead[from].azimuth < lead[to].azimuth and path[to - 1].azimuth <= lead[to].azimuth
  }

  claim if from < to and path[from].azimuth > path[to - 1].azimuth {
    lead[from].azimuth > lead[to].azimuth and path[to - 1].azimuth >= lead[to].azimuth
  }

  if from + 1 < to {
    trails_one_way(aims, lead, path, from, to - 1)
    prove turns_one_way(lead, from, to) and turns_one_way(lead, to - 2, to)
  }
}

// In a gap, the searches have the antenna chase the satellite, which may be anywhere. This leaves
// out each move that doesn't bring it nearer to where the gap ends.
pub fn trimmed(rotator: Rotator, aims: [Aim], path: [Position]) -> List<Position> {
  proved require path.size == aims.size > 0 and rotator.can_drive(path)
  claim result.size == path.size and result[0] == path[0] and rotator.can_drive(result)
  claim every i in 0..path.size {
    if aims[i].is_in_any_lane(path[i]) { result[i] == path[i] }
  }

  claim never_turns_back(aims, result)

  var direct: List<Position> = [path[0]], end = 0
  for at in 1..path.size {
    // Only points in a gap are changed.
    invariant every i in 0..at {
      if aims[i].is_in_any_lane(path[i]) { direct[i] == path[i] }
    }

    invariant at - 1 <= end < path.size and is_off_between(aims, path, at - 2, end)
    invariant at == 1 or end == path.size - 1 or aims[end].is_in_any_lane(path[end])
    invariant at > 1 or end == 0
    invariant direct[at - 1].elevation == path[at - 1].elevation
    invariant is_between(path[at - 1].azimuth, direct[at - 1].azimuth, path[end].azimuth)
    invariant every from in 0..at {
      if is_off_between(aims, path, from, at) {
        is_between(direct[from].azimuth, direct[at - 1].azimuth, path[end].azimuth)
      }
    }

    invariant every from in 0..at {
      every to in from..at {
        if is_off_between(aims, path, from, to) { turns_one_way(direct, from, to) }
      }
    }

    if end < at { end = min(next_hit(aims, path, at), path.size - 1) }
    (now, target) = (direct[at - 1].azimuth, path[end].azimuth)
    azimuth = path[at].azimuth.clamp(min(now, target), max(now, target))
    direct.push(Position { ..path[at], azimuth })
  }

  direct
}

// Returns the first point from `from` on that's on the satellite, or else the number of points.
fn next_hit(aims: [Aim], path: [Position], from: Int) -> Int {
  for i in from..aims.size {
    if aims[i].is_met_by(path[i]) { return i }
  }

  aims.size
}
