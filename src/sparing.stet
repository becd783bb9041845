// Spares a rotator's relays, by holding each motor back until it has a move that's worth making.
//
// A motor moves sooner only if waiting would lose the satellite, or need more than its speed.

import ./aim { Aim }
import ./area { Millidegrees, Position }
import ./overshoot
import ./rotator { Rotator }

pub type LeastMove = Millidegrees where 0 <= it <= 20_000

// The path has the planned one's ends. Between them, each motor is at its planned position, or else
// stays where it was, less than the least move from there. That loses no point.
pub spec fn is_held_back(
  least_move: Int,
  aims: [Aim],
  planned: [Position],
  path: [Position],
) -> Bool {
  has_same_ends(planned, path) and loses_nothing(aims, planned, path) and every i in 1..path.size {
    may_be_at(least_move, path[i - 1].azimuth, planned[i].azimuth, path[i].azimuth)
      and may_be_at(least_move, path[i - 1].elevation, planned[i].elevation, path[i].elevation)
  }
}

spec fn may_be_at(least_move: Int, before: Int, goal: Int, angle: Int) -> Bool {
  angle == goal or (angle == before and (goal - angle).abs() < least_move)
}

spec fn has_same_ends(planned: [Position], path: [Position]) -> Bool {
  path.size == planned.size > 0
    and path[0] == planned[0]
    and path[path.size - 1] == planned[path.size - 1]
}

spec fn loses_nothing(aims: [Aim], planned: [Position], path: [Position]) -> Bool {
  path.size == planned.size == aims.size and every i in 0..aims.size {
    if aims[i].is_in_any_lane(planned[i]) { aims[i].is_in_any_lane(path[i]) }
  }
}

// If each motor can wait for every least move, and be fast enough and lose no point, it does.
pub spec fn waits_if_it_can(
  rotator: Rotator,
  least_move: Int,
  aims: [Aim],
  planned: [Position],
  path: [Position],
) -> Bool {
  opaque
  every other: List<Position> {
    if always_waits(least_move, planned, other)
        and loses_nothing(aims, planned, other)
        and rotator.can_follow(other[0], 0, other) {
      path == other
    }
  }
}

spec fn always_waits(least_move: Int, planned: [Position], path: [Position]) -> Bool {
  has_same_ends(planned, path) and every i in 1..path.size - 1 {
    path[i].azimuth == after_waiting(least_move, path[i - 1].azimuth, planned[i].azimuth)
      and path[i].elevation
        == after_waiting(least_move, path[i - 1].elevation, planned[i].elevation)
  }
}

spec fn after_waiting(least_move: Int, before: Int, goal: Int) -> Int {
  if before - least_move < goal < before + least_move { before } else { goal }
}

// Returns a path with the same ends as the planned one, and fewer, larger moves.
pub fn hold_back(
  rotator: Rotator,
  least_move: LeastMove,
  aims: [Aim],
  planned: [Position],
) -> List<Position> {
  proved require planned.size == aims.size > 0
  proved require rotator.has_speed() and rotator.can_follow(planned[0], 0, planned)
  claim is_held_back(least_move, aims, planned, result)
  claim waits_if_it_can(rotator, least_move, aims, planned, result)
  claim rotator.can_follow(planned[0], 0, result)
  claim overshoot.trails(aims, planned, result)

  if least_move == 0 { return planned }

  // A motor isn't paced until it has to be, since the planned path may come back to where it waits.
  var turn = Motor { least_move, speed: rotator.azimuth.speed }
  var tilt = Motor { least_move, speed: rotator.elevation.speed }
  loop {
    // If either is paced, waiting for every least move would have been too fast or lost a point.
    invariant every other: List<Position> {
      if (turn.is_paced or tilt.is_paced)
          and always_waits(least_move, planned, other)
          and loses_nothing(aims, planned, other) {
        not rotator.can_follow(other[0], 0, other)
      }
    }

    decreases (if turn.is_paced { 0 } else { 1 }) + (if tilt.is_paced { 0 } else { 1 })

    path = drive(turn, tilt, aims, planned)
    (azimuth, elevation) = largest_moves(path)
    if azimuth > turn.speed {
      turn.is_paced = true
    } else if elevation > tilt.speed {
      tilt.is_paced = true
    } else {
      return path
    }
  }
}

// Returns the largest move in azimuth, and the largest in elevation.
fn largest_moves(path: [Position]) -> (Millidegrees, Millidegrees) {
  claim every i in 1..path.size {
    (path[i].azimuth - path[i - 1].azimuth).abs() <= result.0
      and (path[i].elevation - path[i - 1].elevation).abs() <= result.1
  }

  claim result.0 == 0
    or any i in 1..path.size { (path[i].azimuth - path[i - 1].azimuth).abs() == result.0 }
  claim result.1 == 0 or any i in 1..path.size {
    (path[i].elevation - path[i - 1].elevation).abs() == result.1
  }

  var azimuth = 0, elevation = 0
  for at in 1..path.size {
    azimuth = max(azimuth, (path[at].azimuth - path[at - 1].azimuth).abs())
    elevation = max(elevation, (path[at].elevation - path[at - 1].elevation).abs())
  }

  (azimuth, elevation)
}

// One that's paced never waits more than a second's travel from its next planned position.
type Motor { least_move: LeastMove, speed: Int, is_paced: Bool = false }

// Returns where the motor is a second later. It's planned to be at `goal` then, and after that at
// `next`.
fn Motor.step(self, now: Millidegrees, goal: Millidegrees, next: Millidegrees) -> Millidegrees {
  is_due = (goal - now).abs() >= @least_move or (@is_paced and (next - now).abs() > @speed)
  if is_due { goal } else { now }
}

// Each motor that's paced can make this move in a second.
spec fn keeps_pace(turn: Motor, tilt: Motor, from: Position, to: Position) -> Bool {
  (not turn.is_paced or (to.azimuth - from.azimuth).abs() <= turn.speed)
    and (not tilt.is_paced or (to.elevation - from.elevation).abs() <= tilt.speed)
}

fn drive(turn: Motor, tilt: Motor, aims: [Aim], planned: [Position]) -> List<Position> {
  proved require planned.size == aims.size > 0 and turn.least_move == tilt.least_move
  proved require every i in 1..planned.size { keeps_pace(turn, tilt, planned[i - 1], planned[i]) }
  claim is_held_back(turn.least_move, aims, planned, result)
  claim overshoot.trails(aims, planned, result)
  claim every i in 1..result.size { keeps_pace(turn, tilt, result[i - 1], result[i]) }
  claim every other: List<Position> {
    if always_waits(turn.least_move, planned, other) and loses_nothing(aims, planned, other) {
      turn.is_paced or tilt.is_paced or result == other
    }
  }

  var path = copy planned
  for at in 1..planned.size - 1 {
    invariant at == planned.size or keeps_pace(turn, tilt, path[at - 1], planned[at])
    invariant every other: List<Position> {
      if always_waits(turn.least_move, planned, other) and loses_nothing(aims, planned, other) {
        turn.is_paced or tilt.is_paced or every i in 0..at { path[i] == other[i] }
      }
    }

    (now, goal, next) = (path[at - 1], planned[at], planned[at + 1])
    path[at] = kept_on_satellite(aims[at], goal, Position {
      azimuth: turn.step(now.azimuth, goal.azimuth, next.azimuth),
      elevation: tilt.step(now.elevation, goal.elevation, next.elevation),
    })
  }

  path
}

// Moves as few motors from `held` to `goal` as it takes to be on the satellite, if `goal` is on it.
fn kept_on_satellite(aim: Aim, goal: Position, held: Position) -> Position {
  if aim.is_met_by(held) or not aim.is_met_by(goal) { return held }

  turned = Position { ..held, azimuth: goal.azimuth }
  tilted = Position { ..held, elevation: goal.elevation }
  if aim.is_met_by(turned) { turned } else if aim.is_met_by(tilted) { tilted } else { goal }
}
