// Follows a pass for as long as a more wanted turn allows.

import ./aim { Aim }
import ./area { Area, Position }
import ./orbit { Span, UnixMs }
import ./rotator { Rotator }
import ./timing
import ./tracking

// When a more wanted turn starts, and where the antenna has to be by then.
pub data Deadline { time: UnixMs, park: Position }

// Returns a position for each point that a turn can have before the deadline, which may be none.
// `rest` runs from its first point to the end of its pass or part, and has an aim for each second.
pub fn path_to_deadline(
  rotator: Rotator,
  now: Position,
  seconds_to_park: Size,
  rest: Span,
  aims: [Aim],
  deadline: Deadline?,
) -> List<Position> {
  proved require rotator.has_speed() and rotator.is_within_stops(now)
  proved require rest.start <= rest.end and aims.size == (rest.end - rest.start) / 1000 + 1
  claim result.size <= aims.size and rotator.can_follow(now, seconds_to_park, result)
  claim if deadline is none { result.size == aims.size }

  // It ends before the deadline, and leaves enough whole seconds to park.
  claim if result.last() is some(last) and deadline is some(next) {
    end = if result.size == aims.size { rest.end } else { rest.start + (result.size - 1) * 1000 }
    end < next.time and rotator.can_move(last, next.park, (next.time - end) / 1000)
  }

  // One that gives way ends on the satellite.
  claim if 0 < result.size < aims.size {
    aims[result.size - 1].is_in_any_lane(result[result.size - 1])
  }

  // The rule on swings holds for just the points that it keeps.
  claim if result.size > 0 {
    tracking.avoids_swing(rotator, now, seconds_to_park, aims[..result.size], result)
  }

  next = deadline else return tracking.full_path(rotator, now, seconds_to_park, aims)
  if next.time <= rest.start { return [] }

  free = min(aims.size, timing.first_point_from(rest, next.time))
  var path = tracking.full_path(rotator, now, seconds_to_park, aims[..free])
  if free == aims.size and next.can_be_met(rotator, path[free - 1], rest.end) { return path }

  // The path gets shorter each time. It's seldom planned again more than once.
  loop {
    // The path is right for its own points, so it can be returned as soon as it leaves enough time.
    invariant tracking.avoids_swing(rotator, now, seconds_to_park, aims[..path.size], path)
    decreases path.size

    count = points_kept(rotator, rest, aims, path, next)
    if count == 0 { return [] }
    if count == path.size { return path }

    path.truncate(count)
    if tracking.stands_alone(rotator, now, seconds_to_park, aims[..count], path) { return path }
    path = tracking.full_path(rotator, now, seconds_to_park, aims[..count])
  }
}

// Counts the points up to the last that's on the satellite and leaves enough time to park.
fn points_kept(rotator: Rotator, rest: Span, aims: [Aim], path: [Position], next: Deadline) -> Int {
  for i in reverse 0..path.size {
    end = timing.span_of(rest, 0, i + 1).end
    if next.can_be_met(rotator, path[i], end) and aims[i].is_met_by(path[i]) { return i + 1 }
  }

  0
}

fn Deadline.can_be_met(self, rotator: Rotator, antenna: Position, free_from: UnixMs) -> Bool {
  free_from < @time
    and rotator.reach(Area.at(antenna), timing.whole_seconds(free_from, @time)).has(@park)
}
