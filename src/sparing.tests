import ./rotator { Axis }

fn positions(pairs: [(Int, Int)]) -> List<Position> {
  pairs.map(((azimuth, elevation)) => Position { azimuth, elevation })
}

fn with_speeds(azimuth: Int, elevation: Int) -> Rotator {
  Rotator {
    azimuth: Axis { low_stop: -100, high_stop: 100, speed: azimuth },
    elevation: Axis { low_stop: -100, high_stop: 100, speed: elevation },
  }
}

fn aims_at(satellite: [Position], leeway: Int) -> List<Aim> {
  satellite.map(at => Aim {
    azimuth: at.azimuth,
    elevation: at.elevation,
    azimuth_leeway: leeway,
    elevation_leeway: leeway,
  })
}

// Returns what becomes of one motor's planned angles, which has to be the same for either motor.
fn held(least_move: LeastMove, angles: [Int], speed: Int = 99, leeway: Int = 99) -> List<Int> {
  turning = positions(angles.map(angle => (angle, 0)))
  tilting = positions(angles.map(angle => (0, angle)))
  turned = hold_back(with_speeds(speed, 1), least_move, aims_at(turning, leeway), turning)
  tilted = hold_back(with_speeds(1, speed), least_move, aims_at(tilting, leeway), tilting)
  expect tilted == positions(turned.map(antenna => (antenna.elevation, antenna.azimuth)))
  turned.map(antenna => antenna.azimuth)
}

test "a motor waits for a least move in either direction, but for the first and last points" {
  expect held(each(0, 1), [0, 1, 2, 3]) == [0, 1, 2, 3]
  expect held(3, [0, 2, 3, 5, 7, 8, 9]) == [0, 0, 3, 3, 7, 7, 9]
  expect held(3, [9, 7, 6, 8, 9, 8, 7]) == [9, 9, 6, 6, 9, 9, 7]
  expect held(3, [0, 1]) == [0, 1]
  expect held(3, [5]) == [5]
}

test "each motor waits for its own least move" {
  planned = positions([(0, 0), (3, 2), (4, 3), (5, 4)])
  (least_move, leeway) = each((3, 99), (9, 2))
  expect hold_back(with_speeds(99, 99), least_move, aims_at(planned, leeway), planned)
    == positions([(0, 0), (3, 0), (3, 3), (5, 4)])
}

test "a motor moves sooner if waiting would lose the satellite" {
  expect held(9, [0, 1, 2, 3, 4, 5, 6, 7], leeway: 2) == [0, 0, 0, 3, 3, 3, 6, 7]
}

test "a motor doesn't move sooner in a gap, where the satellite is lost anyway" {
  planned = positions([(0, 0), (1, 1), (2, 2), (3, 3), (4, 4)])
  satellite = positions([(0, 0), (50, 50), (50, 50), (3, 3), (4, 4)])
  expect hold_back(with_speeds(99, 99), 9, aims_at(satellite, 0), planned)
    == positions([(0, 0), (0, 0), (0, 0), (3, 3), (4, 4)])
}

test "a motor moves sooner if waiting would need more than its speed" {
  expect held(3, [0, 2, 4, 6, 8], speed: 4) == [0, 0, 4, 4, 8]
  expect held(3, [0, 2, 4, 6, 8], speed: 3) == [0, 2, 4, 6, 8]
  expect held(5, [0, 1, 2, 3, 4, 5, 6, 7], speed: 3) == [0, 0, 0, 3, 3, 3, 6, 7]
}

test "a motor moves sooner if the move to the last point would need more than its speed" {
  expect held(9, [0, 1, 2, 3, 4], speed: 3) == [0, 0, 0, 3, 4]
}

test "a slow motor waits for a path that comes back, even if the other can't" {
  planned = positions([(0, 0), (2, 2), (4, 4), (6, 2), (8, 1)])
  expect hold_back(with_speeds(2, 2), 5, aims_at(planned, 99), planned)
    == positions([(0, 0), (2, 0), (4, 0), (6, 0), (8, 1)])
  expect held(5, [0, 2, 4, 2, 1], speed: 2) == [0, 0, 0, 0, 1]
}

test "a move that's made to stay on the satellite is never too fast" {
  expect held(5, [0, 2, 4, 2, 1], speed: 2, leeway: 3) == [0, 2, 2, 2, 1]
}
