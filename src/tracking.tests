import ./rotator { Axis }
import ./samples { degrees_off, flyover, rotator_with, sweep }
import ./sky { Look }

const north = Position { azimuth: 0, elevation: 0 }

// Returns where the antenna starts a pass that it follows in one lane, in degrees.
fn parking(rotator: Rotator, looks: [Look], now: Position = north) -> (Int, Int)? {
  chosen =
    try follow_in_one_lane(rotator, now, rotator.travel(), aim.aims_along(rotator, looks, 5000))
  (chosen.path[0].azimuth / 1000, chosen.path[0].elevation / 1000)
}

test "a pass that's clear of the stops is followed exactly, and the right way up" {
  rotator = rotator_with(-180, 540, 180)
  aims = aim.aims_along(rotator, sweep(100.0, 250.0), 5000)
  chosen = follow_in_one_lane(rotator, north, rotator.travel(), aims) else panic("it has a lane")
  expect chosen.path == aims.map(aim => Position { azimuth: aim.azimuth, elevation: 20_000 })
}

test "a pass through north starts in the overlap, if the rotator has one" {
  expect parking(rotator_with(0, 450, 90), sweep(60.0, -80.0)) == (420, 20)
  expect parking(rotator_with(0, 450, 90), sweep(300.0, 440.0)) == (300, 20)
  expect parking(rotator_with(-180, 180, 90), sweep(300.0, 440.0)) == (-60, 20)
  expect parking(rotator_with(0, 360, 90), sweep(60.0, -80.0)) is none
}

test "a pass through north starts flipped, if that's the only way" {
  expect parking(rotator_with(0, 360, 180), sweep(60.0, -80.0)) == (240, 160)
}

test "a pass that only just crosses a stop is followed from the stop" {
  expect parking(rotator_with(0, 360, 90), sweep(-5.3, 140.0)) == (0, 20)
  expect parking(rotator_with(0, 360, 90), sweep(-5.4, 140.0)) is none
}

test "a lane that points exactly wins over one that leans on a stop" {
  expect parking(rotator_with(0, 450, 90), sweep(-3.0, 80.0)) == (357, 20)
}

test "of two equal lanes, the nearer one is taken" {
  rotator = rotator_with(0, 450, 90)
  expect parking(rotator, sweep(10.0, 80.0)) == (10, 20)
  expect parking(rotator, sweep(10.0, 80.0), Position { azimuth: 300_000, elevation: 0 })
    == (370, 20)
}

test "an upright lane wins over a flipped one that's nearer" {
  flipped = Position { azimuth: 280_000, elevation: 160_000 }
  expect parking(rotator_with(0, 360, 180), sweep(100.0, 150.0), flipped) == (100, 20)
}

test "a high pass is followed by getting ahead of it, until it's too high" {
  rotator = rotator_with(0, 360, 90)
  aims = aim.aims_along(rotator, flyover(90.0, 55.0), 5000)
  expect aims[301].azimuth - aims[300].azimuth > rotator.azimuth.speed
  expect parking(rotator, flyover(90.0, 55.0)) is not none
  expect parking(rotator, flyover(90.0, 5.0)) is none
}

fn tracked(rotator: Rotator, looks: [Look]) -> List<Position> {
  untrimmed_path(rotator, north, 3600, aim.aims_along(rotator, looks, 5000))
}

fn seconds_lost(rotator: Rotator, looks: [Look]) -> List<Int> {
  path = tracked(rotator, looks)
  List.filled_by(looks.size, i => i).filter(i => degrees_off(path[i], looks[i]) > 5.0)
}

test "a rotator that can flip takes an overhead pass over the top" {
  rotator = rotator_with(0, 360, 180)
  looks = flyover(each(10.0, 90.0, 200.0), each(0.0, 5.0, -5.0))
  path = tracked(rotator, looks)
  expect seconds_lost(rotator, looks).is_empty()
  expect (path[0].azimuth - path[600].azimuth).abs() < 5000
  expect (path[0].elevation < 90_000) != (path[600].elevation < 90_000)
}

test "no pass near the zenith costs a rotator that can flip anything" {
  looks = flyover(each(10.0, 90.0, 200.0), each(-20.0, 12.0, 30.0, 60.0))
  expect seconds_lost(rotator_with(0, 360, 180), looks).is_empty()
}

test "a rotator that can't flip loses only a few seconds at the zenith" {
  lost = seconds_lost(rotator_with(0, 360, 90), flyover(90.0, 5.0))
  expect 1 <= lost.size <= 20 and lost.all(second => 280 < second < 320)
}

test "the antenna swings when that saves most of the pass" {
  // It has to turn 353 degrees, less the 0.2 a second that the satellite comes to meet it. It can
  // arrive from second 274 on, and has to leave by second 326.
  lost = seconds_lost(rotator_with(0, 360, 90), sweep(300.0, 420.0))
  expect 40 < lost.size < 60 and lost.all(second => 274 - 58 < second < 326 + 58)
}

test "the antenna waits at the stop when a swing would lose more" {
  rotator = rotator_with(0, 360, 90)
  expect tracked(rotator, sweep(-8.0, 112.0)).all(position => position.azimuth <= 112_000)
  expect tracked(rotator, sweep(248.0, 368.0)).all(position => position.azimuth >= 248_000)
}

test "the antenna stays where it is for a pass that it can't reach at all" {
  rotator = rotator_with(0, 90, 90)
  expect tracked(rotator, sweep(150.0, 250.0)).all(position => position == north)

  now = Position { azimuth: 30_000, elevation: 45_000 }
  path = untrimmed_path(rotator, now, 3600, aim.aims_along(rotator, sweep(150.0, 250.0), 5000))
  expect path.all(position => position == now)
}

test "a swing late in a very long pass is still found" {
  // The satellite crosses north after 7 hours, and goes on for one more.
  looks = List.filled_by(8 * 3600, second => samples.look_at(220.0 + F64(second) / 180.0, 20.0))
  lost = seconds_lost(rotator_with(0, 360, 90), looks)
  expect 50 < lost.size < 60 and lost[lost.size - 1] - lost[0] < 60
}

test "with no time to park, the antenna takes the lane that it's near, and doesn't swing" {
  // The satellite climbs above the low stop after a minute and a half, which would leave time to.
  upright = rotator_with(0, 450, 90)
  rotator = Rotator { ..upright, elevation: Axis { ..upright.elevation, low_stop: 20_000 } }
  looks =
    List.filled_by(400, second => samples.look_at(20.0 + F64(second) / 10.0, F64(second) / 6.0))
  now = Position { azimuth: each(10_000, 370_000), elevation: 20_000 }
  path = untrimmed_path(rotator, now, 0, aim.aims_along(rotator, looks, 5000))
  expect path.all(antenna => (antenna.azimuth - now.azimuth).abs() < 60_000)
  expect degrees_off(path[399], looks[399]) < 0.001
}

test "the antenna doesn't swing to a lane that would point better, if its own will do" {
  // From 370 degrees, the satellite ends up 2 degrees past the stop. It stays there for hours, so
  // that adds up to more error than a swing would.
  upright = rotator_with(0, 450, 90)
  rotator = Rotator { ..upright, elevation: Axis { ..upright.elevation, low_stop: 20_000 } }
  looks = List.filled_by(30_000, second => {
    samples.look_at(min(20.0 + F64(second) / 5.0, 92.0), min(F64(second) / 6.0, 30.0))
  })

  now = Position { azimuth: 370_000, elevation: 20_000 }
  expect untrimmed_path(rotator, now, 0, aim.aims_along(rotator, looks, 5000))
    .all(antenna => antenna.azimuth >= 370_000)
}

test "the antenna doesn't swing to another lane while it waits for a slow motor to tilt" {
  quick = rotator_with(0, 450, 90)
  rotator = Rotator { ..quick, elevation: Axis { ..quick.elevation, speed: 100 } }
  looks = sweep(20.0, 80.0)
  now = Position { azimuth: each(10_000, 370_000), elevation: 0 }
  path = untrimmed_path(rotator, now, 0, aim.aims_along(rotator, looks, 5000))
  expect path.all(antenna => (antenna.azimuth - now.azimuth).abs() <= 70_000)
  expect degrees_off(path[600], looks[600]) < 0.001
}
