// Finds which goals to skip, so as to meet as many as possible of the rest.
//
// The search for detours keeps only the likeliest way after a gap, so it can underrate a lane in
// which a slow motor has to leave the satellite early. This one is slower, and never underrates.

import ./area { Area, Position, Range }
import ./rotator { Goal, Rotator }

// A way through the goals so far. The antenna can be anywhere in `area` for the next one.
type Way { hits: Int, area: Area, last_hit: Int? }

// A goal that was met, and where to find the one that was met before it.
type Hit { second: Int, previous: Int? }

// How many of the first `count` goals a path meets.
pub spec fn hits_among(path: [Position], goals: [Goal], count: Int) -> Int {
  if count <= 0 or count > min(path.size, goals.size) { return 0 }
  hits_among(path, goals, count - 1)
    + if goals[count - 1].window.has(path[count - 1]) { 1 } else { 0 }
}

pub spec fn meets_enough(path: [Position], goals: [Goal], least: Int) -> Bool {
  path.size == goals.size and hits_among(path, goals, goals.size) >= least
}

// Returns the goals with the windows of those to skip thrown open, or none if no path that begins
// in `start` meets `least` of them. If there are ever more than `most_ways` to compare, it takes
// the hopeful view, so the goals may then ask for more than can be done.
pub fn goals_with_fewest_skipped(
  rotator: Rotator,
  start: Area,
  goals: [Goal],
  least: Int,
  most_ways: Int,
) -> List<Goal>? {
  require most_ways >= 1
  claim if result is some(kept) { kept.size == goals.size }

  // No path is overlooked.
  claim every path: List<Position> {
    if rotator.can_drive_from(start, path) and meets_enough(path, goals, least) {
      result is not none
    }
  }

  travel = rotator.travel()
  demands = demands_after(rotator, goals)
  var ways: List<Way> = [Way { hits: 0, area: start, last_hit: none }], trail = List<Hit>()
  var left = goals.count(goal => is_open(rotator, goal))
  for second, goal in goals {
    invariant left == goals[second..].count(later => is_open(rotator, later))
    invariant every path: List<Position> {
      if rotator.can_drive_from(start, path) and meets_enough(path, goals, least) {
        any way in ways {
          way.hits >= hits_among(path, goals, second)
            and (second == path.size or way.area.has(path[second]))
        }
      }
    }

    if is_open(rotator, goal) { left -= 1 }
    next = past_goal(rotator, ways, second, goal, demands[second], least - left, edit trail)
    ways = thinned(next, most_ways)
  }

  best = try ways.max_by(way => way.hits)
  if best.hits < least { return none }

  var chosen = goals.map(goal => Goal { ..goal, window: travel }), next_hit = best.last_hit
  while next_hit is some(at) {
    Hit { second, previous } = trail[at]
    chosen[second] = goals[second]
    next_hit = previous
  }

  chosen
}

// Returns the ways that meet this goal, and those that skip it and already have `enough` hits.
fn past_goal(
  rotator: Rotator,
  ways: [Way],
  second: Int,
  goal: Goal,
  demand: Area,
  enough: Int,
  edit trail: List<Hit>,
) -> List<Way> {
  claim every way in ways { carries_on(rotator, way, goal, enough, result) }

  var next = List<Way>()
  for at, way in ways {
    invariant every done in ways[..at] { carries_on(rotator, done, goal, enough, next) }

    if way.hits >= enough {
      next.push(Way { ..way, area: moved_on(rotator, way.area, demand) })
    }

    on_goal = way.area.overlap(goal.window)
    if on_goal.is_empty() { continue }
    trail.push(Hit { second, previous: way.last_hit })
    next.push(Way {
      hits: way.hits + 1,
      area: moved_on(rotator, on_goal, demand),
      last_hit: trail.size - 1,
    })
  }

  next
}

spec fn carries_on(rotator: Rotator, way: Way, goal: Goal, enough: Int, next: [Way]) -> Bool {
  on_goal = way.area.overlap(goal.window)
  (way.hits < enough or allows(next, way.hits, rotator.reach(way.area, 1)))
    and (on_goal.is_empty() or allows(next, way.hits + 1, rotator.reach(on_goal, 1)))
}

spec fn allows(ways: [Way], hits: Int, area: Area) -> Bool {
  any way in ways { way.hits >= hits and way.area.covers(area) }
}

fn is_open(rotator: Rotator, goal: Goal) -> Bool {
  not goal.window.overlap(rotator.travel()).is_empty()
}

// For each second, returns what the later goals ask of the antenna a second after it. It has to be
// as high as a range's `low` for one of them, and as low as its `high` for one. They may be
// crossed.
fn demands_after(rotator: Rotator, goals: [Goal]) -> List<Area> {
  var demands = List.filled(goals.size, rotator.travel())
  for second in reverse 1..goals.size {
    later = rotator.reach(demands[second], 1)
    demands[second - 1] = if is_open(rotator, goals[second]) {
      later.overlap(goals[second].window)
    } else {
      later
    }
  }

  demands
}

// Returns where the antenna can be a second later. A side of that area which stands in the way of
// no later goal is moved out to the stop, so that ways which differ only there become the same.
fn moved_on(rotator: Rotator, area: Area, demand: Area) -> Area {
  (reach, travel) = (rotator.reach(area, 1), rotator.travel())
  Area {
    azimuth: loosened(reach.azimuth, demand.azimuth, travel.azimuth),
    elevation: loosened(reach.elevation, demand.elevation, travel.elevation),
  }
}

fn loosened(reach: Range, demand: Range, travel: Range) -> Range {
  Range {
    low: if reach.low <= demand.high { travel.low } else { reach.low },
    high: if reach.high >= demand.low { travel.high } else { reach.high },
  }
}

// Drops each way that another is as good as. After the best `most`, it joins those that have the
// same hits, and after as many again, all the rest.
fn thinned(ways: [Way], most: Int) -> List<Way> {
  require most >= 1
  claim every way in ways { allows(result, way.hits, way.area) }

  var kept = List<Way>()
  ranked = ways.sorted_by(way => (-way.hits, -way.area.size()))
  for at, way in ranked {
    invariant every done in ranked[..at] { allows(kept, done.hits, done.area) }

    if kept.any(other => other.is_as_good_as(way)) { continue }
    if kept.size < most or (kept.size < 2 * most and way.hits < kept[kept.size - 1].hits) {
      kept.push(way)
    } else {
      last = kept[kept.size - 1]
      kept[kept.size - 1] = Way {
        ..last,
        hits: max(last.hits, way.hits),
        area: last.area.joined(way.area),
      }
    }
  }

  kept
}

fn Way.is_as_good_as(self, other: Way) -> Bool { @hits >= other.hits and @area.covers(other.area) }
