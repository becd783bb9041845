import ./rotator { Axis }
import ./samples { degrees_off, rotator_with, sweep }
import ./sky { Look }

// The pass has 601 points, and sets 400 ms after the last. The deadline's azimuth is in degrees.
fn path_before(time: UnixMs, azimuth: Int, rotator: Rotator, looks: [Look]) -> List<Position> {
  deadline = Deadline { time, park: Position { azimuth: azimuth * 1000, elevation: 20_000 } }
  (now, rest) = (Position { azimuth: 0, elevation: 0 }, Span { start: 0, end: 600_400 })
  path_to_deadline(rotator, now, 3600, rest, aim.aims_along(rotator, looks, 5000), deadline)
}

// The satellite stays at 100 degrees, and the rotator turns 6 degrees a second.
fn points_before(time: UnixMs, azimuth: Int) -> Int {
  path_before(time, azimuth, rotator_with(0, 360, 90), sweep(100.0, 100.0)).size
}

test "a turn leaves enough whole seconds to park, and no more" {
  expect points_before(300_000, 160) == 291 and points_before(299_999, 160) == 290
  expect points_before(10_000, 160) == 1 and points_before(9999, 160) == 0
}

test "a turn ends before the next starts, even if the antenna needn't move" {
  expect points_before(300_001, 100) == 301 and points_before(300_000, 100) == 300
  expect points_before(1, 100) == 1 and points_before(each(0, -1), 100) == 0
}

test "a turn with its pass's last point has the antenna until set" {
  expect points_before(600_401, 100) == 601 and points_before(600_400, 100) == 600
  expect points_before(610_400, 160) == 601 and points_before(610_399, 160) == 600
}

test "only a turn that gives way has to end on the satellite" {
  // This goes beyond the stop at second 587.
  (rotator, looks) = (rotator_with(0, 360, 90), sweep(248.0, 368.0))
  expect path_before(601_000, 360, rotator, looks).size == 601
  expect path_before(600_000, 360, rotator, looks).size == 587
  expect path_before(300_000, 90, rotator_with(0, 90, 90), sweep(150.0, 250.0)).is_empty()
}

test "a turn that's cut short keeps its path, if another start is no better" {
  // Only a start at 420 degrees gets as far as second 340. One at 60 would do up to second 300.
  looks = sweep(60.0, -60.0)
  path = path_before(340_000, 90, rotator_with(0, 450, 90), looks)
  expect path.size == 295 and path[0].azimuth == 420_000
}

test "a turn that's cut short doesn't keep a swing that was only for the points that it lost" {
  // The satellite needs a start at 420 degrees, and this rotator only gets to 400. It can follow
  // from 60 for 326 seconds, and then has to swing.
  (rotator, looks) = (rotator_with(0, 400, 90), sweep(60.0, -60.0))
  azimuth = each(0, 200, 400)
  for seconds in 300..460 by 5 {
    path = path_before(seconds * 1000, azimuth, rotator, looks)
    is_swung = path.any(antenna => (antenna.azimuth - path[0].azimuth).abs() > 180_000)
    hits = List.filled_by(path.size, i => i).count(i => degrees_off(path[i], looks[i]) <= 5.0)
    expect if is_swung { hits > 327 } else { hits == path.size }
  }
}

test "a turn that's cut short doesn't keep a gap that another start would now avoid" {
  // From the stop at 405 degrees, the antenna misses the first 49 seconds, and then has the rest.
  // From 60 degrees it has the first 327, and leaves in time for a deadline that's far away.
  (rotator, looks) = (rotator_with(0, 405, 90), sweep(60.0, -60.0))
  slow = Rotator { ..rotator, azimuth: Axis { ..rotator.azimuth, speed: 1000 } }
  expect path_before(500_000, 330, slow, looks)[0].azimuth == 405_000
  path = path_before(500_000, 180, slow, looks)
  expect path[0].azimuth == 60_000 and path.size == 321
}
