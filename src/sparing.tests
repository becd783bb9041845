fn positions(pairs: [(Int, Int)]) -> List<Position> {
  pairs.map(((azimuth, elevation)) => Position { azimuth, elevation })
}

// Returns what becomes of one motor's planned angles, which has to be the same for either motor.
fn held(least_move: LeastMove, angles: [Int]) -> List<Int> {
  turned = hold_back(least_move, positions(angles.map(angle => (angle, 0))))
  tilted = hold_back(least_move, positions(angles.map(angle => (0, angle))))
  expect tilted == positions(turned.map(antenna => (antenna.elevation, antenna.azimuth)))
  turned.map(antenna => antenna.azimuth)
}

test held {
  0, [0, 1, 2, 3]          => [0, 1, 2, 3]
  1, [0, 1, 2, 3]          => [0, 1, 2, 3]
  3, [0, 2, 3, 5, 7, 8, 9] => [0, 0, 3, 3, 7, 7, 9]
  3, [9, 7, 6, 8, 9, 8, 7] => [9, 9, 6, 6, 9, 9, 7]
  3, [0, 1]                => [0, 1]
  3, [5]                   => [5]
}

test "each motor is judged separately" {
  expect hold_back(3, positions([(0, 0), (3, 2), (4, 3), (5, 4)]))
    == positions([(0, 0), (3, 0), (3, 3), (5, 4)])
}
