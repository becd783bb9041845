// Spares a rotator's relays, by holding each motor back until it has a move that's worth making.
//
// A motor moves sooner only if waiting would lose the satellite, or need more than its speed.

import ./aim { Aim }
import ./area { Millidegrees, Position }
import ./overshoot
import ./rotator { Rotator }

pub type LeastMove = Millidegrees where 0 <= it <= 20_000

// The path has the planned one's ends. Between them, each motor is at its planned position, or else
// stays where it was, less than the least move from there. That loses no point.
pub spec fn is_held_back(
  least_move: Int,
  aims: [Aim],
  planned: [Position],
  path: [Position],
) -> Bool {
  has_same_ends(planned, path) and loses_nothing(aims, planned, path) and every i in 1..path.size {
    may_be_at(least_move, path[i - 1].azimuth, planned[i].azimuth, path[i].azimuth)
      and may_be_at(least_move, path[i - 1].elevation, planned[i].elevation, path[i].elevation)
  }
}

spec fn may_be_at(least_move: Int, before: Int, goal: Int, angle: Int) -> Bool {
  angle == goal or (angle == before and (goal - angle).abs() < least_move)
}

spec fn has_same_ends(planned: [Position], path: [Position]) -> Bool {
  path.size == planned.size > 0
    and path[0] == planned[0]
    and path[path.size - 1] == planned[path.size - 1]
}

spec fn loses_nothing(aims: [Aim], planned: [Position], path: [Position]) -> Bool {
  path.size == planned.size == aims.size and every i in 0..aims.size {
    if aims[i].is_in_any_lane(planned[i]) { aims[i].is_in_any_lane(path[i]) }
  }
}

// If each motor can wait for every least move, and be fast enough and lose no point, it does.
pub spec fn waits_if_it_can(
  rotator: Rotator,
  least_move: Int,
  aims: [Aim],
  planned: [Position],
  path: [Position],
) -> Bool {
  opaque
  every other: List<Position> {
    if always_waits(least_move, planned, other)
        and loses_nothing(aims, planned, other)
        and rotator.can_drive(other) {
      path == other
    }
  }
}

spec fn always_waits(least_move: Int, planned: [Position], path: [Position]) -> Bool {
  has_same_ends(planned, path) and every i in 1..path.size - 1 {
    path[i].azimuth == after_waiting(least_move, path[i - 1].azimuth, planned[i].azimuth)
      and path[i].elevation
        == after_waiting(least_move, path[i - 1].elevation, planned[i].elevation)
  }
}

spec fn after_waiting(least_move: Int, before: Int, goal: Int) -> Int {
  if before - least_move < goal < before + least_move { before } else { goal }
}

// Returns a path with the same ends as the planned one, and fewer, larger moves.
pub fn hold_back(
  rotator: Rotator,
  least_move: LeastMove,
  aims: [Aim],
  planned: [Position],
) -> List<Position> {
  proved require planned.size == aims.size > 0
  proved require rotator.has_speed() and rotator.can_drive(planned)
  claim is_held_back(least_move, aims, planned, result)
  claim waits_if_it_can(rotator, least_move, aims, planned, result)
  claim rotator.can_drive(result)
  claim overshoot.trails(aims, planned, result)

  if least_move == 0 { return planned }

  // A motor isn't paced until it has to be, since the planned path may come back to where it waits.
  var azimuth = Motor { least_move, speed: rotator.azimuth.speed }
  var elevation = Motor { least_move, speed: rotator.elevation.speed }
  loop {
    // If either is paced, waiting for every least move would have been too fast or lost a point.
    invariant every other: List<Position> {
      if (azimuth.is_paced or elevation.is_paced)
          and always_waits(least_move, planned, other)
          and loses_nothing(aims, planned, other) {
        not rotator.can_drive(other)
      }
    }

    decreases (if azimuth.is_paced { 0 } else { 1 }) + (if elevation.is_paced { 0 } else { 1 })

    path = drive(azimuth, elevation, aims, planned)
    (azimuth_move, elevation_move) = largest_moves(path)
    if azimuth_move > azimuth.speed {
      azimuth.is_paced = true
    } else if elevation_move > elevation.speed {
      elevation.is_paced = true
    } else {
      return path
    }
  }
}

// Returns the largest move in azimuth, and the largest in elevation.
fn largest_moves(path: [Position]) -> (Millidegrees, Millidegrees) {
  claim every i in 1..path.size {
    (path[i].azimuth - path[i - 1].azimuth).abs() <= result.0
      and (path[i].elevation - path[i - 1].elevation).abs() <= result.1
  }

  claim result.0 == 0
    or any i in 1..path.size { (path[i].azimuth - path[i - 1].azimuth).abs() == result.0 }
  claim result.1 == 0 or any i in 1..path.size {
    (path[i].elevation - path[i - 1].elevation).abs() == result.1
  }

  var azimuth = 0, elevation = 0
  for at in 1..path.size {
    azimuth = max(azimuth, (path[at].azimuth - path[at - 1].azimuth).abs())
    elevation = max(elevation, (path[at].elevation - path[at - 1].elevation).abs())
  }

  (azimuth, elevation)
}

// One that's paced never waits more than a second's travel from its next planned position.
type Motor { least_move: LeastMove, speed: Int, is_paced: Bool = false }

// Returns where the motor is a second later. It's planned to be at `goal` then, and after that at
// `next`.
fn Motor.step(self, now: Millidegrees, goal: Millidegrees, next: Millidegrees) -> Millidegrees {
  is_due = (goal - now).abs() >= @least_move or (@is_paced and (next - now).abs() > @speed)
  if is_due { goal } else { now }
}

// Each motor that's paced can make this move in a second.
spec fn keeps_pace(azimuth: Motor, elevation: Motor, from: Position, to: Position) -> Bool {
  (not azimuth.is_paced or (to.azimuth - from.azimuth).abs() <= azimuth.speed)
    and (not elevation.is_paced or (to.elevation - from.elevation).abs() <= elevation.speed)
}

fn drive(azimuth: Motor, elevation: Motor, aims: [Aim], planned: [Position]) -> List<Position> {
  proved require planned.size == aims.size > 0 and azimuth.least_move == elevation.least_move
  proved require every i in 1..planned.size {
    keeps_pace(azimuth, elevation, planned[i - 1], planned[i])
  }

  claim is_held_back(azimuth.least_move, aims, planned, result)
  claim overshoot.trails(aims, planned, result)
  claim every i in 1..result.size { keeps_pace(azimuth, elevation, result[i - 1], result[i]) }
  claim every other: List<Position> {
    if always_waits(azimuth.least_move, planned, other) and loses_nothing(aims, planned, other) {
      azimuth.is_paced or elevation.is_paced or result == other
    }
  }

  var path = copy planned
  for at in 1..planned.size - 1 {
    invariant at == planned.size or keeps_pace(azimuth, elevation, path[at - 1], planned[at])
    invariant every other: List<Position> {
      if always_waits(azimuth.least_move, planned, other) and loses_nothing(aims, planned, other) {
        azimuth.is_paced or elevation.is_paced or every i in 0..at { path[i] == other[i] }
      }
    }

    (now, goal, next) = (path[at - 1], planned[at], planned[at + 1])
    path[at] = kept_on_satellite(aims[at], goal, Position {
      azimuth: azimuth.step(now.azimuth, goal.azimuth, next.azimuth),
      elevation: elevation.step(now.elevation, goal.elevation, next.elevation),
    })
  }

  path
}

// Moves as few motors from `held` to `goal` as it takes to be on the satellite, if `goal` is on it.
fn kept_on_satellite(aim: Aim, goal: Position, held: Position) -> Position {
  if aim.is_met_by(held) or not aim.is_met_by(goal) { return held }

  turned = Position { ..held, azimuth: goal.azimuth }
  tilted = Position { ..held, elevation: goal.elevation }
  if aim.is_met_by(turned) { turned } else if aim.is_met_by(tilted) { tilted } else { goal }
}
