// Helpers that test a least move, in a pass or a turn.

import random
import ./aim { Tolerance }
import ./area { Position }
import ./orbit { UnixMs }
import ./point { Point }
import ./rotator { Rotator }

// When each motor moves, and where to.
pub data Moves { azimuth: List<(UnixMs, Int)> = [], elevation: List<(UnixMs, Int)> = [] }

pub fn among(points: [Point]) -> Moves {
  var moves = Moves {}
  for i in 1..points.size {
    (from, to, time) = (points[i - 1].antenna, points[i].antenna, points[i].time)
    if to.azimuth != from.azimuth { moves.azimuth.push((time, to.azimuth)) }
    if to.elevation != from.elevation { moves.elevation.push((time, to.elevation)) }
  }

  moves
}

// Half of these are small enough to suit most rotators.
pub fn any_least_move(edit rng: random.Rng) -> Int {
  1 + rng.below(if rng.below(2) == 0 { 1000 } else { 20_000 })
}

// The owner's rule for one motor, which knows nothing of its speed or the satellite.
fn held_plainly(least_move: Int, planned: [Int]) -> List<Int> {
  var angles = List<Int>()
  for i, angle in planned {
    stays = 0 < i < planned.size - 1 and (angle - angles[i - 1]).abs() < least_move
    angles.push(if stays { angles[i - 1] } else { angle })
  }

  angles
}

// Compares the points that a least move gives with those that are planned without one.
pub fn expect_held_back(
  rotator: Rotator,
  tolerance: Tolerance,
  least_move: Int,
  planned: [Point],
  held: [Point],
) {
  expect held.size == planned.size
  expect held.first() == planned.first() and held.last() == planned.last()
  for i, point in planned {
    expect Point { ..held[i], antenna: point.antenna } == point
    expect (held[i].antenna.azimuth - point.antenna.azimuth).abs() < least_move
    expect (held[i].antenna.elevation - point.antenna.elevation).abs() < least_move
  }

  path = held.map(point => point.antenna)
  expect is_harmless(rotator, tolerance, planned, path)

  azimuths = held_plainly(least_move, planned.map(point => point.antenna.azimuth))
  elevations = held_plainly(least_move, planned.map(point => point.antenna.elevation))
  plain =
    List.filled_by(path.size, i => Position { azimuth: azimuths[i], elevation: elevations[i] })
  if path != plain { expect not is_harmless(rotator, tolerance, planned, plain) }
}

// The rotator can drive this path, and it loses no point that the planned one has.
fn is_harmless(rotator: Rotator, tolerance: Tolerance, planned: [Point], path: [Position]) -> Bool {
  aims = aim.aims_along(rotator, planned.map(point => point.satellite), tolerance)
  every i in 1..path.size {
    rotator.travel().has(path[i])
      and (path[i].azimuth - path[i - 1].azimuth).abs() <= rotator.azimuth.speed
      and (path[i].elevation - path[i - 1].elevation).abs() <= rotator.elevation.speed
      and (aims[i].is_met_by(path[i]) or not aims[i].is_met_by(planned[i].antenna))
  }
}
