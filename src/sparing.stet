// Spares a rotator's relays, by holding each motor back until it has a move that's worth making.

import ./area { Millidegrees, Position }

pub type LeastMove = Millidegrees where 0 <= it <= 20_000

// Returns a path with the same ends as the planned one, and fewer, larger moves.
pub fn hold_back(least_move: LeastMove, planned: [Position]) -> List<Position> {
  proved require planned.size > 0

  var path: List<Position> = [planned[0]]
  for at in 1..planned.size - 1 {
    (now, goal) = (path[at - 1], planned[at])
    path.push(Position {
      azimuth: step(least_move, now.azimuth, goal.azimuth),
      elevation: step(least_move, now.elevation, goal.elevation),
    })
  }

  if planned.size > 1 { path.push(planned[planned.size - 1]) }
  path
}

// Returns where one motor is a second later.
fn step(least_move: LeastMove, now: Millidegrees, goal: Millidegrees) -> Millidegrees {
  if (goal - now).abs() >= least_move { goal } else { now }
}
