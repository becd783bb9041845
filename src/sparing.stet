// Spares a rotator's relays, by holding each motor back until it has a move that's worth making.
//
// A motor moves sooner only if waiting would lose the satellite, or need more than its speed.

import ./aim { Aim }
import ./area { Millidegrees, Position }
import ./rotator { Rotator }

pub type LeastMove = Millidegrees where 0 <= it <= 20_000

// Returns a path with the same ends as the planned one, and fewer, larger moves.
pub fn hold_back(
  rotator: Rotator,
  least_move: LeastMove,
  aims: [Aim],
  planned: [Position],
) -> List<Position> {
  proved require planned.size == aims.size > 0 and rotator.can_follow(planned[0], 0, planned)

  if least_move == 0 { return planned }

  // A motor isn't paced until it has to be, since the planned path may come back to where it waits.
  var turn = Motor { least_move, speed: rotator.azimuth.speed }
  var tilt = Motor { least_move, speed: rotator.elevation.speed }
  loop {
    path = drive(turn, tilt, aims, planned)
    if not turn.is_paced and turn.is_outrun(path.map(antenna => antenna.azimuth)) {
      turn.is_paced = true
    } else if not tilt.is_paced and tilt.is_outrun(path.map(antenna => antenna.elevation)) {
      tilt.is_paced = true
    } else {
      return path
    }
  }
}

// One that's paced never waits more than a second's travel from its next planned position.
type Motor { least_move: LeastMove, speed: Int, is_paced: Bool = false }

// Returns where the motor is a second later. It's planned to be at `goal` then, and after that at
// `next`.
fn Motor.step(self, now: Millidegrees, goal: Millidegrees, next: Millidegrees) -> Millidegrees {
  is_due = (goal - now).abs() >= @least_move or (@is_paced and (next - now).abs() > @speed)
  if is_due { goal } else { now }
}

fn Motor.is_outrun(self, angles: [Millidegrees]) -> Bool {
  any i in 1..angles.size { (angles[i] - angles[i - 1]).abs() > @speed }
}

fn drive(turn: Motor, tilt: Motor, aims: [Aim], planned: [Position]) -> List<Position> {
  var path = copy planned
  for at in 1..planned.size - 1 {
    (now, goal, next) = (path[at - 1], planned[at], planned[at + 1])
    path[at] = kept_on_satellite(aims[at], goal, Position {
      azimuth: turn.step(now.azimuth, goal.azimuth, next.azimuth),
      elevation: tilt.step(now.elevation, goal.elevation, next.elevation),
    })
  }

  path
}

// Moves as few motors from `held` to `goal` as it takes to be on the satellite, if `goal` is on it.
fn kept_on_satellite(aim: Aim, goal: Position, held: Position) -> Position {
  if aim.is_met_by(held) or not aim.is_met_by(goal) { return held }

  turned = Position { ..held, azimuth: goal.azimuth }
  tilted = Position { ..held, elevation: goal.elevation }
  if aim.is_met_by(turned) { turned } else if aim.is_met_by(tilted) { tilted } else { goal }
}
