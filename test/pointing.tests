// Where a plan parks the antenna, and how it moves in a pass.

import random
import ../satpass { plan }
import ../src/aim
import ../src/area { Position }
import ../src/orbit { Elements }
import ../src/planning { Request }
import ../src/rotator { Axis, Rotator }
import ../src/samples { degrees_off, epoch, home, hour, low, minute, rotator_with, station_under }
import ../src/sky { Station }
import ./answers { is_on_target_outside_gaps, only_pass, turning_in }
import ./generators { any_plan_request, one_of }
import ./requests { day_plan, during }

test "outside its gaps, the antenna truly points at the satellite" (seed: u32) {
  var rng = random.new(seed)
  request = any_plan_request(edit rng)
  passes = plan(request)
  expect passes.size > 0
  expect is_on_target_outside_gaps(request, passes)
}

test "a day's passes need a swing on a plain rotator, and none on one that can flip" {
  expect plan(day_plan).any(pass => pass.gaps.any(gap => gap.cause == :swing))
  for pass in plan(Request { ..day_plan, rotator: rotator_with(0, 360, 180) }) {
    expect pass.gaps.is_empty()
    expect pass.points.all(point => (point.antenna.azimuth - pass.park.azimuth).abs() < 200_000)
  }
}

test "the antenna has all the time before a pass to park, and no more" {
  // The first pass rises in the northwest, so this takes minutes to get there from north.
  rotator = Rotator {
    ..day_plan.rotator,
    azimuth: Axis { low_stop: 0, high_stop: 450_000, speed: 1000 },
  }

  ready = plan(Request { ..day_plan, rotator })[0]
  expect ready.gaps.is_empty()

  window = aim.aims_along(rotator, [ready.points[0].satellite], 5000)[0].goal(0).window
  needed = window.azimuth.low.ceil_div(1000) * 1000
  expect needed > 5 * minute
  (notice, gaps) = each((needed, 0), (needed - 1, 1))
  pass = only_pass(Request { ..during(ready.rise - notice, ready.set), rotator })
  expect pass.gaps.size == gaps and pass.gaps.all(gap => gap.start == pass.rise)
}

test "a slow tilt doesn't bring on a swing that loses more than going without" {
  // This pass peaks at 75 degrees. The search for detours alone gives it a swing of 102 seconds.
  rotator = Rotator {
    azimuth: Axis { low_stop: 0, high_stop: 360_000, speed: 2000 },
    elevation: Axis { low_stop: 0, high_stop: 180_000, speed: 250 },
  }

  request = Request { ..during(epoch + 4 * hour, epoch + 5 * hour), rotator, tolerance: 10_000 }
  expect plan(request)[0].gaps.map(gap => (gap.end - gap.start, gap.cause)) == [(46_000, :too_slow)]
}

fn width(angles: [Int]) -> Int { (angles.max() else 0) - (angles.min() else 0) }

// With two circles between its stops, this rotator has a start for any low pass, however it tilts.
test "a rotator that can't tilt far or fast enough turns no further than the satellite" (
  seed: u32,
) {
  var rng = random.new(seed)
  rotator = Rotator {
    azimuth: Axis { low_stop: -180_000, high_stop: 540_000, speed: 90_000 },
    elevation: Axis {
      low_stop: rng.below(20_000),
      high_stop: 20_000 + rng.below(60_000),
      speed: 100 + rng.below(if rng.below(2) == 0 { 400 } else { 3000 }),
    },
  }

  elements = Elements { ..low, mean_anomaly: samples.any_number(edit rng, 0.0, 360.0) }
  pass = only_pass(Request {
    ..during(epoch - 30 * minute, epoch),
    elements,
    station: station_under(elements, epoch, samples.any_number(edit rng, -9.0, 9.0)),
    rotator,
    antenna: Position { azimuth: rng.below(720_000) - 180_000, elevation: 20_000 },
    tolerance: 1000 + rng.below(20_000),
  })

  satellite =
    aim.aims_along(rotator, pass.points.map(point => point.satellite), 1000).map(aim => aim.azimuth)
  expect width(pass.points.map(point => point.antenna.azimuth)) <= width(satellite)
}

test "a pass that goes past a stop by less than the tolerance is followed, with no swing" {
  // This one rises 18 degrees past the stop at south.
  request = Request {
    ..during(epoch + 4 * hour, epoch + 5 * hour),
    elements: Elements {
      ..low,
      inclination: 98.0,
      ascending_node: 116.0,
      mean_anomaly: 60.0,
      mean_motion: 13.0,
    },
    station: Station { ..home, latitude: -57.0, longitude: -9.0 },
    rotator: rotator_with(180, 540, 90),
    antenna: Position { azimuth: 360_000, elevation: 0 },
    tolerance: 20_000,
  }

  pass = only_pass(request)
  expect pass.gaps.is_empty() and is_on_target_outside_gaps(request, [pass])
  expect width(pass.points.map(point => point.antenna.azimuth)) < 180_000
}

// Returns an axis whose stops each cut up to 25 degrees off these angles.
fn cramped_axis(edit rng: random.Rng, angles: [Int]) -> Axis {
  (lowest, highest) = (angles.min() else panic("no angles"), angles.max() else panic("no angles"))
  low_stop = lowest + rng.below(2) * rng.below(25_000)
  high_stop = max(low_stop, highest - rng.below(2) * rng.below(25_000))
  Axis { low_stop, high_stop, speed: 90_000 }
}

// The request is built from its answer: an antenna that follows the satellite, upright or flipped,
// and waits at any stop that's in its way. The tolerance is just enough for that.
test "there's no gap if an antenna that waits at its stops stays within the tolerance" (seed: u32) {
  var rng = random.new(seed)
  elements = Elements { ..low, mean_anomaly: samples.any_number(edit rng, 0.0, 360.0) }
  open = Request {
    ..during(epoch - 30 * minute, epoch),
    elements,
    station: Station {
      ..station_under(elements, epoch, samples.any_number(edit rng, -15.0, 15.0)),
      horizon: samples.any_number(edit rng, -5.0, 5.0),
    },
  }

  looks = plan(open)[0].points.map(point => point.satellite)
  flip = rng.below(2)
  var azimuths = List<Int>(), elevations = List<Int>()
  for look in looks {
    bearing = (look.azimuth * 1000.0).to_int_clamped(0, 360_000) - 360_000 + flip * 180_000
    previous = azimuths.last() else bearing
    azimuths.push(previous + (bearing - previous + 180_000).floor_mod(360_000) - 180_000)
    height = (look.elevation * 1000.0).to_int_clamped(-90_000, 90_000)
    elevations.push(if flip == 1 { 180_000 - height } else { height })
  }

  // No antenna can do that with a pass that's almost straight overhead.
  for i in 1..azimuths.size {
    if (azimuths[i] - azimuths[i - 1]).abs() > 90_000 { return }
  }

  (azimuth, elevation) = (cramped_axis(edit rng, azimuths), cramped_axis(edit rng, elevations))
  var worst = 0.0
  for i, look in looks {
    waiting = Position {
      azimuth: azimuths[i].clamp(azimuth.low_stop, azimuth.high_stop),
      elevation: elevations[i].clamp(elevation.low_stop, elevation.high_stop),
    }

    worst = max(worst, degrees_off(waiting, look))
  }

  // With a full circle between the stops, the plan could swing.
  request = Request {
    ..open,
    rotator: Rotator {
      azimuth: Axis {
        ..azimuth,
        high_stop: one_of(edit rng, [azimuth.high_stop, azimuth.low_stop + 360_000]),
      },
      elevation,
    },
    antenna: Position { azimuth: azimuth.low_stop, elevation: elevation.low_stop },
    tolerance: (worst * 1000.0).to_int_clamped(0, 90_000) + 10,
  }

  pass = only_pass(request)
  expect pass.gaps.is_empty() and is_on_target_outside_gaps(request, [pass])
  expect width(pass.points.map(point => point.antenna.azimuth)) <= width(azimuths) + 2
}

test "an antenna that loses a high pass doesn't run to the far stop and back" {
  request = Request {
    ..during(epoch + 4 * hour, epoch + 5 * hour),
    rotator: rotator_with(0, 360, 20),
  }

  pass = only_pass(request)
  [gap] = pass.gaps else panic("one gap")
  (turned, needed) = turning_in(pass, gap)
  expect turned == needed and needed < 200_000
}

test "in a gap, the antenna turns no further than it has to" (seed: u32) {
  var rng = random.new(seed)
  low_stop = rng.below(360) - 180
  request = Request {
    ..any_plan_request(edit rng),
    rotator: rotator_with(low_stop, low_stop + 270 + rng.below(180), rng.below(90)),
    antenna: Position { azimuth: (low_stop + rng.below(270)) * 1000, elevation: 0 },
  }

  for pass in plan(request) {
    for gap in pass.gaps {
      (turned, needed) = turning_in(pass, gap)
      expect turned == needed
    }
  }
}
