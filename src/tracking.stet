// Chooses where the antenna starts a pass, and how it moves from there.

import ./aim { Aim, Lane }
import ./area { Area, Millidegrees, Position, half_circle }
import ./detour
import ./gaps { Allotment, Gap }
import ./orbit { Span }
import ./overshoot
import ./rotator { Goal, Rotator }
import ./skipping

// The antenna is on the satellite at every second that the stops allow, and never swings around or
// turns over.
pub spec fn stays_in_lane(rotator: Rotator, path: [Position], aims: [Aim], lane: Lane) -> Bool {
  path.size == aims.size and every i in 0..aims.size {
    if aims[i].can_be_met(rotator) { aims[i].is_in_lane(path[i], lane) }
  }
}

// If any starting position that can be reached in time lets the antenna stay in a lane, this path
// stays in one.
pub spec fn avoids_swing(
  rotator: Rotator,
  now: Position,
  seconds_to_park: Int,
  aims: [Aim],
  path: [Position],
) -> Bool {
  opaque
  every lane: Lane, other: List<Position> {
    if rotator.can_follow(now, seconds_to_park, other)
        and stays_in_lane(rotator, other, aims, lane) {
      any chosen: Lane { stays_in_lane(rotator, path, aims, chosen) }
    }
  }
}

pub data PathWithGaps { path: List<Position>, gaps: List<Gap> }

// Returns the full path and its gaps, for a pass that has the antenna to itself, as in a plan.
pub fn full_path_with_gaps(
  rotator: Rotator,
  now: Position,
  seconds_to_park: Size,
  pass: Span,
  aims: [Aim],
) -> PathWithGaps {
  proved require rotator.has_speed() and rotator.is_within_stops(now)
  proved require aims.size > 0 and pass.start + (aims.size - 1) * 1000 <= pass.end
  claim result.path.size == aims.size and rotator.can_follow(now, seconds_to_park, result.path)
  claim gaps.are_exact(
    result.gaps,
    pass,
    aims,
    result.path.map(antenna => Allotment.planned(antenna)),
  )
  claim gaps.blames_stops(result.gaps, rotator, pass.start, aims)
  claim avoids_swing(rotator, now, seconds_to_park, aims, result.path)
  claim overshoot.never_turns_back(aims, result.path)

  // So if that start can follow the whole pass, there's no gap.
  claim every lane: Lane, other: List<Position> {
    if rotator.can_follow(now, seconds_to_park, other)
        and stays_in_lane(rotator, other, aims, lane) {
      result.gaps.is_empty() or any aim in aims { not aim.can_be_met(rotator) }
    }
  }

  path = full_path(rotator, now, seconds_to_park, aims)
  PathWithGaps {
    path,
    gaps: gaps.find_gaps(rotator, pass, aims, path.map(antenna => Allotment.planned(antenna))),
  }
}

// Returns the antenna's position for each aim. It's at `now`, and has this long to get to the
// first.
pub fn full_path(
  rotator: Rotator,
  now: Position,
  seconds_to_park: Size,
  aims: [Aim],
) -> List<Position> {
  proved require rotator.has_speed() and rotator.is_within_stops(now) and aims.size > 0
  claim result.size == aims.size and rotator.can_follow(now, seconds_to_park, result)
  claim avoids_swing(rotator, now, seconds_to_park, aims, result)
  claim overshoot.never_turns_back(aims, result)

  overshoot.trimmed(rotator, aims, untrimmed_path(rotator, now, seconds_to_park, aims))
}

// Returns whether a path that was planned for more aims than these is still right without them. It
// may have swung, or passed over a better start, only for their sake.
pub fn stands_alone(
  rotator: Rotator,
  now: Position,
  seconds_to_park: Size,
  aims: [Aim],
  path: [Position],
) -> Bool {
  proved require rotator.has_speed() and rotator.is_within_stops(now) and path.size == aims.size
  claim if result { avoids_swing(rotator, now, seconds_to_park, aims, path) }

  start = rotator.reach(Area.at(now), seconds_to_park)
  if swings(rotator, start, aims, path) { return false }
  is_in_one_lane(rotator, aims, path) or follow_in_one_lane(rotator, now, start, aims) is none
}

fn is_in_one_lane(rotator: Rotator, aims: [Aim], path: [Position]) -> Bool {
  proved require path.size == aims.size
  claim if result {
    any lane: Lane { stays_in_lane(rotator, path, aims, lane) }
  }

  begin = aims.find_where(aim => aim.is_in_reach(rotator)) else return true
  (first, last) = aims[begin].lanes(rotator)
  for lane in first..last + 1 {
    if every i in 0..aims.size {
      aims[i].goal(lane).window.has(path[i]) or not aims[i].is_in_reach(rotator)
    } {
      return true
    }
  }

  false
}

// The full path, before `overshoot.trimmed` has taken the needless moves out of its gaps.
fn untrimmed_path(
  rotator: Rotator,
  now: Position,
  seconds_to_park: Size,
  aims: [Aim],
) -> List<Position> {
  proved require rotator.has_speed() and rotator.is_within_stops(now) and aims.size > 0
  claim result.size == aims.size and rotator.can_follow(now, seconds_to_park, result)
  claim avoids_swing(rotator, now, seconds_to_park, aims, result)

  start = rotator.reach(Area.at(now), seconds_to_park)
  if follow_in_one_lane(rotator, now, start, aims) is some(chosen) { return chosen.path }
  path = rotator.steer(start, detour.goals_across_lanes(rotator, now, start, aims))
  if swings(rotator, start, aims, path) {
    without_needless_swing(rotator, start, aims, path)
  } else {
    path
  }
}

type Candidate { lane: Lane, path: List<Position>, total_error: Int }

// Returns the best path that follows all of a pass that's in reach in one lane, if any that begins
// in `start` can. `now` is where the antenna is before it parks.
fn follow_in_one_lane(rotator: Rotator, now: Position, start: Area, aims: [Aim]) -> Candidate? {
  proved require rotator.has_speed() and not start.is_empty() and rotator.travel().covers(start)
  claim if result is some(chosen) {
    rotator.can_drive_from(start, chosen.path)
      and stays_in_lane(rotator, chosen.path, aims, chosen.lane)
  }

  claim every lane: Lane, path: List<Position> {
    if rotator.can_drive_from(start, path) and stays_in_lane(rotator, path, aims, lane) {
      result is not none or every aim in aims { not aim.can_be_met(rotator) }
    }
  }

  var candidates = List<Candidate>()
  begin = try aims.find_where(aim => aim.is_in_reach(rotator))
  (first, last) = aims[begin].lanes(rotator)
  for lane in first..last + 1 {
    invariant every found in candidates {
      rotator.can_drive_from(start, found.path)
        and stays_in_lane(rotator, found.path, aims, found.lane)
    }

    // No lane that could be followed has been passed over.
    invariant every tried: Lane, path: List<Position> {
      if tried < lane
          and rotator.can_drive_from(start, path)
          and stays_in_lane(rotator, path, aims, tried) {
        candidates.size > 0
      }
    }

    if try_lane(rotator, start, aims, lane) is some(candidate) { candidates.push(candidate) }
  }

  candidates.min_by(
    candidate => (
      lead_in(start, aims, candidate.path),
      candidate.total_error,
      aim.is_flipped(candidate.lane),
      now.distance_to(candidate.path[0]),
    )
  )
}

fn try_lane(rotator: Rotator, start: Area, aims: [Aim], lane: Lane) -> Candidate? {
  proved require rotator.has_speed() and not start.is_empty() and rotator.travel().covers(start)
  claim if result is some(found) {
    rotator.can_drive_from(start, found.path)
      and stays_in_lane(rotator, found.path, aims, found.lane)
  }

  claim every path: List<Position> {
    if rotator.can_drive_from(start, path) and stays_in_lane(rotator, path, aims, lane) {
      result is not none
    }
  }

  goals = aims.map(aim => {
    goal = aim.goal(lane)
    if aim.is_in_reach(rotator) { goal } else { Goal { ..goal, window: rotator.travel() } }
  })

  path = rotator.steer(start, goals)
  var total_error = 0
  for i, goal in goals {
    if not goal.window.has(path[i]) { return none }
    total_error += path[i].distance_to(goal.ideal)
  }

  Candidate { lane, path, total_error }
}

// Returns how far the antenna has to turn after rise to get on the satellite, because there was no
// time to park it there.
fn lead_in(start: Area, aims: [Aim], path: [Position]) -> Millidegrees {
  for i, antenna in path {
    if aims[i].is_met_by(antenna) {
      return (antenna.azimuth - start.nearest(antenna).azimuth).abs()
    }
  }

  0
}

// Returns whether the antenna goes all the way around, to get on the satellite or to stay on it.
// Turning over only takes it to the next lane.
fn swings(rotator: Rotator, start: Area, aims: [Aim], path: [Position]) -> Bool {
  if lead_in(start, aims, path) > half_circle { return true }

  hits = hits_of(aims, path)
  (first, last) = aims[hits.first() else return false].lanes(rotator)
  for lane in first - 1..=last {
    if hits.all(i => [lane, lane + 1].any(near => aims[i].goal(near).window.has(path[i]))) {
      return false
    }
  }

  true
}

// Returns the seconds at which the antenna is on the satellite.
pub fn hits_of(aims: [Aim], path: [Position]) -> List<Int> {
  List.filled_by(path.size, i => i).filter(i => aims[i].is_met_by(path[i]))
}

// Comparing n ways takes n squared steps for each second, and this many are allowed for a lane.
const most_comparisons = 1 << 27

// Keeps a path that swings only if it's on the satellite for longer than any one lane can be.
fn without_needless_swing(
  rotator: Rotator,
  start: Area,
  aims: [Aim],
  take swinging: List<Position>,
) -> List<Position> {
  proved require rotator.has_speed() and not start.is_empty() and rotator.travel().covers(start)
  proved require swinging.size == aims.size and rotator.can_drive_from(start, swinging)
  claim result.size == aims.size and rotator.can_drive_from(start, result)

  least = hits_of(aims, swinging).size
  most_ways = (most_comparisons / aims.size).isqrt()
  var paths: List<List<Position>> = [swinging]
  for lane, seconds in seconds_in_reach(rotator, aims) {
    invariant every path in paths {
      path.size == aims.size and rotator.can_drive_from(start, path)
    }

    if seconds < least { continue }
    goals = aims.map(aim => aim.goal(lane))
    if skipping.goals_with_fewest_skipped(rotator, start, goals, least, most_ways) is some(kept) {
      paths.push(rotator.steer(start, kept))
    }
  }

  paths.min_by(
    path => (
      swings(rotator, start, aims, path),
      -hits_of(aims, path).size,
      lead_in(start, aims, path),
    )
  ) else panic("the path that swings is among them")
}

// Returns how many seconds of each lane are within the stops.
fn seconds_in_reach(rotator: Rotator, aims: [Aim]) -> Map<Lane, Int> {
  var seconds = Map<Lane, Int>()
  for aim in aims {
    (first, last) = aim.lanes(rotator)
    for lane in first..=last {
      if aim.is_open(rotator, lane) { seconds.increment(lane) }
    }
  }

  seconds
}
