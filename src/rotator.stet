// What a rotator can do, and how to steer it through a series of goals.

import ./area { Area, Millidegrees, Position, Range }
import ./problem { Problem }

// One motor. Its stops are the ends of its travel, and it may be sent right up to them.
pub data Axis {
  low_stop: Millidegrees,
  high_stop: Millidegrees,
  // Millidegrees a second, from 1 to 90,000. Give a faster motor as 90,000.
  speed: Int,
}

// The two motors can run at the same time.
pub data Rotator {
  // Its stops are in order, and from -720,000 to 720,000.
  azimuth: Axis,
  // Its stops are in order, and from -90,000 to 270,000.
  elevation: Axis,
}

// Any faster, and the antenna could turn away from the satellite and back between two of a plan's
// points, in a gap that nothing announced.
const top_speed = 90_000

pub fn Rotator.check(self) fails Problem {
  claim succeeds == @makes_sense()

  if not -720_000 <= @azimuth.low_stop <= @azimuth.high_stop <= 720_000 { fail :bad_azimuth_stops }
  if not -90_000 <= @elevation.low_stop <= @elevation.high_stop <= 270_000 {
    fail :bad_elevation_stops
  }

  if not (1 <= @azimuth.speed <= top_speed and 1 <= @elevation.speed <= top_speed) {
    fail :bad_speed
  }
}

pub spec fn Rotator.makes_sense(self) -> Bool {
  -720_000 <= @azimuth.low_stop <= @azimuth.high_stop <= 720_000
    and -90_000 <= @elevation.low_stop <= @elevation.high_stop <= 270_000
    and 1 <= @azimuth.speed <= 90_000
    and 1 <= @elevation.speed <= 90_000
}

pub spec fn Rotator.has_speed(self) -> Bool { @azimuth.speed > 0 and @elevation.speed > 0 }

pub spec fn Rotator.is_within_stops(self, position: Position) -> Bool {
  @azimuth.low_stop <= position.azimuth <= @azimuth.high_stop
    and @elevation.low_stop <= position.elevation <= @elevation.high_stop
}

pub spec fn Rotator.can_move(self, from: Position, to: Position, seconds: Int) -> Bool {
  (to.azimuth - from.azimuth).abs() <= @azimuth.speed * seconds
    and (to.elevation - from.elevation).abs() <= @elevation.speed * seconds
}

// A path has a position for each second. This one is within the stops, and is never too fast.
pub spec fn Rotator.can_drive(self, path: [Position]) -> Bool {
  (every position in path { @is_within_stops(position) })
    and (every i in 1..path.size { @can_move(path[i - 1], path[i], 1) })
}

// The rotator can drive this path, which begins in `start`.
pub spec fn Rotator.can_drive_from(self, start: Area, path: [Position]) -> Bool {
  (path.size == 0 or start.has(path[0])) and @can_drive(path)
}

// The rotator can get from `now` to the start of this path in time, and then drive it.
pub spec fn Rotator.can_follow(self, now: Position, seconds: Int, path: [Position]) -> Bool {
  (path.size == 0 or @can_move(now, path[0], seconds)) and @can_drive(path)
}

// Returns all the positions between the stops.
pub fn Rotator.travel(self) -> Area {
  Area {
    azimuth: Range { low: @azimuth.low_stop, high: @azimuth.high_stop },
    elevation: Range { low: @elevation.low_stop, high: @elevation.high_stop },
  }
}

// Returns where the antenna can get to in this time, from somewhere in an area.
pub fn Rotator.reach(self, from: Area, seconds: Int) -> Area {
  @travel().overlap(Area {
    azimuth: from.azimuth.widened(@azimuth.speed * seconds),
    elevation: from.elevation.widened(@elevation.speed * seconds),
  })
}

// Where the antenna should be at one second: inside `window`, and as near to `ideal` as it can get.
pub data Goal { window: Area, ideal: Position }

pub spec fn meets(path: [Position], goals: [Goal]) -> Bool {
  path.size == goals.size and every i in 0..goals.size { goals[i].window.has(path[i]) }
}

// Returns a path that begins in `start` and meets each goal in turn. It passes over a goal only if
// that can't be reached after the earlier ones.
pub fn Rotator.steer(self, start: Area, goals: [Goal]) -> List<Position> {
  proved require @has_speed() and not start.is_empty() and @travel().covers(start)
  claim result.size == goals.size and @can_drive_from(start, result)

  // If any path meets all the goals, so does this one.
  claim every other: List<Position> {
    if @can_drive_from(start, other) and meets(other, goals) { meets(result, goals) }
  }

  // Choosing from the end backward lets the antenna get ahead of a move that's too fast to follow.
  options = @options(start, goals)
  var path = goals.map(goal => goal.ideal)
  for i in reverse 0..goals.size {
    invariant every k in i..goals.size { options[k].has(path[k]) }
    invariant every k in i + 1..goals.size { @can_move(path[k - 1], path[k], 1) }

    leads_on = if i + 1 < goals.size { @reach(Area.at(path[i + 1]), 1) } else { @travel() }
    path[i] = options[i].overlap(leads_on).nearest(goals[i].ideal)
  }

  path
}

// Returns everywhere that the antenna can be at each second, having met the goals so far.
fn Rotator.options(self, start: Area, goals: [Goal]) -> List<Area> {
  proved require @has_speed() and not start.is_empty() and @travel().covers(start)
  claim result.size == goals.size and @are_linked(start, result)
  claim every path: List<Position> {
    if @can_drive_from(start, path) and meets(path, goals) {
      every k in 0..goals.size { goals[k].window.covers(result[k]) }
    }
  }

  var options = List<Area>()
  for i, goal in goals {
    invariant options.size == i and @are_linked(start, options)
    invariant every path: List<Position> {
      if @can_drive_from(start, path) and meets(path, goals) {
        every k in 0..i {
          options[k].has(path[k]) and goals[k].window.covers(options[k])
        }
      }
    }

    in_reach = if i == 0 { start } else { @reach(options[i - 1], 1) }
    on_goal = in_reach.overlap(goal.window)
    options.push(if on_goal.is_empty() { in_reach } else { on_goal })
  }

  options
}

// Each position in these areas can be reached from the area before it.
spec fn Rotator.are_linked(self, start: Area, areas: [Area]) -> Bool {
  (areas.size == 0 or start.covers(areas[0]))
    and (every area in areas { not area.is_empty() and @travel().covers(area) })
    and (every i in 1..areas.size { @reach(areas[i - 1], 1).covers(areas[i]) })
}
