import ./samples { flyover, rotator_with, sweep }
import ./sky { Look }

const north = Position { azimuth: 0, elevation: 0 }

// Returns where the antenna starts a pass that it follows in one lane, in degrees.
fn parking(rotator: Rotator, looks: [Look], now: Position = north) -> (Int, Int)? {
  chosen = try follow_in_one_lane(rotator, now, rotator.travel(), aim.aims_along(looks, 5000))
  (chosen.path[0].azimuth / 1000, chosen.path[0].elevation / 1000)
}

test "a pass that's clear of the stops is followed exactly, and the right way up" {
  rotator = rotator_with(-180, 540, 180)
  aims = aim.aims_along(sweep(100.0, 250.0), 5000)
  chosen = follow_in_one_lane(rotator, north, rotator.travel(), aims) else panic("it has a lane")
  expect chosen.path == aims.map(aim => Position { azimuth: aim.azimuth, elevation: 20_000 })
}

test "a pass through north starts in the overlap, if the rotator has one" {
  expect parking(rotator_with(0, 450, 90), sweep(60.0, -80.0)) == (420, 20)
  expect parking(rotator_with(0, 450, 90), sweep(300.0, 440.0)) == (300, 20)
  expect parking(rotator_with(-180, 180, 90), sweep(300.0, 440.0)) == (-60, 20)
  expect parking(rotator_with(0, 360, 90), sweep(60.0, -80.0)) is none
}

test "a pass through north starts flipped, if that's the only way" {
  expect parking(rotator_with(0, 360, 180), sweep(60.0, -80.0)) == (240, 160)
}

test "a pass that only just crosses a stop is followed from the stop" {
  expect parking(rotator_with(0, 360, 90), sweep(-3.0, 140.0)) == (0, 20)
  expect parking(rotator_with(0, 360, 90), sweep(-4.0, 140.0)) is none
}

test "a lane that points exactly wins over one that leans on a stop" {
  expect parking(rotator_with(0, 450, 90), sweep(-3.0, 80.0)) == (357, 20)
}

test "of two equal lanes, the nearer one is taken" {
  rotator = rotator_with(0, 450, 90)
  expect parking(rotator, sweep(10.0, 80.0)) == (10, 20)
  expect parking(rotator, sweep(10.0, 80.0), Position { azimuth: 300_000, elevation: 0 })
    == (370, 20)
}

test "a high pass is followed by getting ahead of it, until it's too high" {
  rotator = rotator_with(0, 360, 90)
  aims = aim.aims_along(flyover(90.0, 55.0), 5000)
  expect aims[301].azimuth - aims[300].azimuth > rotator.azimuth.speed
  expect parking(rotator, flyover(90.0, 55.0)) is not none
  expect parking(rotator, flyover(90.0, 5.0)) is none
}
