const small = Rotator {
  azimuth: Axis { low_stop: 0, high_stop: 100, speed: 10 },
  elevation: Axis { low_stop: 0, high_stop: 50, speed: 5 },
}

// Steers through these azimuths, each of which may be missed by `leeway`.
fn steered(start: Area, azimuths: [Int], leeway: Int) -> List<Int> {
  goals = azimuths.map(azimuth => Goal {
    window: Area { azimuth: Range.around(azimuth, leeway), elevation: Range.around(20, 0) },
    ideal: Position { azimuth, elevation: 20 },
  })

  small.steer(start, goals).map(position => position.azimuth)
}

test "the antenna follows its goals exactly if it can" {
  expect steered(small.travel(), [30, 40, 45, 35], 8) == [30, 40, 45, 35]
  expect steered(small.travel(), [], 8).is_empty()
}

test "the antenna gets ahead of a move that's too fast for it" {
  expect steered(small.travel(), [30, 30, 30, 54, 54], 7) == [30, 30, 37, 47, 54]
}

test "the antenna waits at a stop while its goal is beyond it" {
  expect steered(small.travel(), [90, 100, 110, 120, 100, 90], 0) == [90, 100, 100, 100, 100, 90]
  expect steered(small.travel(), [-20, -10, 0, 10], 0) == [0, 0, 0, 10]
}

test "an antenna that starts far away catches up at full speed" {
  start = Area.at(Position { azimuth: 0, elevation: 20 })
  expect steered(start, [25, 25, 25, 25, 25], 0) == [0, 10, 20, 25, 25]
}

test "a rotator that makes no sense is refused" {
  (low_stop, high_stop) = each((1, 0), (-720_001, 0), (0, 720_001))
  axis = Axis { low_stop, high_stop, speed: 1 }
  expect Rotator { ..small, azimuth: axis }.check() fails :bad_azimuth_stops
  expect Rotator { ..small, elevation: axis }.check() fails :bad_elevation_stops

  stuck = Axis { ..small.azimuth, speed: each(0, -1, 90_001) }
  expect Rotator { ..small, azimuth: stuck }.check() fails :bad_speed
  expect Rotator { ..small, elevation: stuck }.check() fails :bad_speed
  expect small.check() succeeds
}
