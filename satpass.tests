import random
import ./src/aim
import ./src/area { Position }
import ./src/gaps { Gap }
import ./src/moves
import ./src/orbit { UnixMs }
import ./src/point { Point }
import ./src/rotator { Axis, Rotator }
import ./src/samples {
  at, day, degrees_off, epoch, geostationary, home, hour, low, minute, rotator_with, station_under,
}
import ./src/sky { Sky, Station }
import ./src/textbook
import ./test/answers { is_on_target_outside_gaps, only_pass, turning_in }
import ./test/generators { any_plan_request, any_sky_request, one_of }
import ./test/requests { b, day_plan, during, plan_of_a }

test "a pass has a point for each second, and is heard high and then low" {
  passes = plan(day_plan)
  expect passes.size >= 5
  for pass in passes {
    (first, last) = (pass.points[0], pass.points[pass.points.size - 1])
    expect not pass.is_rise_cut and not pass.is_set_cut
    expect first.time == pass.rise and pass.set - 1000 < last.time <= pass.set
    expect 0.0 < first.satellite.elevation < 0.0001 and 0.0 < last.satellite.elevation < 0.1
    expect 0 < first.doppler.receive < 11_000 and -11_000 < last.doppler.receive < 0
    expect pass.points.map(point => point.satellite.elevation).max() == pass.peak_elevation
    for i in 1..pass.points.size {
      expect pass.points[i].time == pass.points[i - 1].time + 1000
      expect pass.points[i].doppler.receive <= pass.points[i - 1].doppler.receive + 1
    }
  }
}

test "a pass that's under way when the span starts is cut, and says so" {
  whole = plan(day_plan)[0]
  pass = only_pass(during(whole.rise + minute, whole.set + minute))
  expect pass.is_rise_cut and pass.rise == whole.rise + minute and pass.set == whole.set
}

test "a pass that's under way when the span ends is followed until it sets" {
  whole = plan(day_plan)[0]
  expect plan(during(day_plan.span.start, each(whole.rise, whole.rise + minute, whole.set)))
    == [whole]
  expect plan(during(day_plan.span.start, whole.rise - 1)).is_empty()
}

test "a satellite that never sets is followed for just the span" {
  pass = only_pass(Request { ..during(epoch, epoch + minute), elements: geostationary })
  expect pass.is_rise_cut and pass.is_set_cut and pass.points.size == 61
}

test "a pass is followed for up to a day beyond the span" {
  // This satellite drifts east, and sinks by a few degrees a day.
  elements = Elements { ..geostationary, mean_motion: 1.05 }
  (hours, is_followed) = each((23, true), (25, false))
  set = epoch + hours * hour
  station = Station { ..home, horizon: textbook.elevation(elements, home, set) }
  pass = only_pass(Request { ..during(epoch, epoch), elements, station })
  expect pass.is_set_cut != is_followed
  expect if is_followed { (pass.set - set).abs() < 1000 } else { pass.set == epoch }
}

test "no pass is followed beyond the time that the elements are trusted for" {
  // Five days after the epoch, this station has the satellite overhead.
  elements = Elements { ..low, decay: 0.0004 }
  end = trusted_span(elements).end
  station = station_under(elements, end)
  pass = only_pass(Request { ..during(end - minute, end), elements, station })
  expect pass.is_set_cut and pass.set == epoch + 5 * day
}

test "a span has to be within the time that the elements are trusted for" {
  expect plan(during(epoch + 14 * day - hour, epoch + 14 * day)) succeeds
  expect plan(during(epoch - 14 * day, epoch - 14 * day + hour)) succeeds
  expect plan(during(epoch, each(epoch + 14 * day + 1, Int.max_value()))) fails :elements_too_old
  expect plan(during(each(epoch - 14 * day - 1, Int.min_value()), epoch)) fails :elements_too_new

  dragged = Elements { ..low, decay: 0.01 }
  expect plan(Request {
    ..during(epoch, epoch + 2 * day),
    elements: dragged,
  }) fails :elements_too_old
}

test "a request that makes no sense is refused" {
  expect plan(during(epoch + 1, epoch)) fails :bad_span
  expect plan(Request { ..day_plan, frequency: each(0, -1, Int.max_value()) }) fails :bad_frequency
  expect plan(Request { ..day_plan, tolerance: each(9, 90_001) }) fails :bad_tolerance
  expect plan(Request { ..day_plan, rotator: rotator_with(360, 0, 90) }) fails :bad_azimuth_stops
  expect plan(Request { ..day_plan, rotator: rotator_with(1, 360, 90) }) fails :antenna_past_stop
  expect explain(:bad_span) == "the span ends before it starts"
}

test "each problem has its own explanation" {
  expect Set.of(Problem.all.map(each_one => "{explain(each_one)}")).size == Problem.all.size
}

test "a day's passes need a swing on a plain rotator, and none on one that can flip" {
  expect plan(day_plan).any(pass => pass.gaps.any(gap => gap.cause == :swing))
  for pass in plan(Request { ..day_plan, rotator: rotator_with(0, 360, 180) }) {
    expect pass.gaps.is_empty()
    expect pass.points.all(point => (point.antenna.azimuth - pass.park.azimuth).abs() < 200_000)
  }
}

test "outside its gaps, the antenna truly points at the satellite" (seed: u32) {
  var rng = random.new(seed)
  request = any_plan_request(edit rng)
  passes = plan(request)
  expect passes.size > 0
  expect is_on_target_outside_gaps(request, passes)
}

test "the passes, angles and corrections are the textbook's, for the request's own sky" (
  seed: u32,
) {
  var rng = random.new(seed)
  request = any_sky_request(edit rng)
  Request { elements, station, span, .. } = request
  passes = plan(request)
  expect passes.size > 0

  var times = List.filled_by(40, i => span.start + (span.end - span.start) * i / 39)
  for pass in passes {
    times.extend([pass.rise - 1, pass.rise, pass.set])
    if not pass.is_set_cut { times.push(pass.set + 1) }
  }

  for time in times.filter(time => time >= span.start) {
    above = textbook.elevation(elements, station, time) - station.horizon
    is_in_pass = passes.any(pass => pass.rise <= time <= pass.set)
    expect if is_in_pass { above > -1e-6 } else { above < 1e-6 }
  }

  hertz = F64(request.frequency)
  for pass in passes {
    expect pass.points.size == (pass.set - pass.rise) / 1000 + 1
    for i in 0..pass.points.size by 1 + pass.points.size / 10 {
      Point { time, satellite, doppler, .. } = pass.points[i]
      truth = textbook.look(elements, station, time)
      expect samples.degrees_apart(satellite, truth) < 1e-6 and 0.0 <= satellite.azimuth < 360.0
      expect satellite.range.is_near(truth.range, 1e-4)
      expect satellite.range_rate.is_near(truth.range_rate, 1e-4)

      // The station hears the satellite where it listens, and is heard on the nominal frequency.
      shift = 1.0 - satellite.range_rate * 1000.0 / 299_792_458.0
      expect (hertz + F64(doppler.receive)).is_near(hertz * shift, 0.502)
      expect ((hertz + F64(doppler.transmit)) * shift).is_near(hertz, 0.502)
    }
  }
}

test "the controller gets a pass that lasts a few seconds, or less than one" {
  (headroom, longest) = each((1e-2, 20_000), (1e-4, 2000), (1e-8, 20))
  whole = plan(day_plan).min_by(pass => pass.peak_elevation) else panic("a day has passes")
  highest = whole.points.max_by(point => point.satellite.elevation) else panic("it has points")
  top = List
      .filled_by(2000, i => highest.time - 1000 + i)
      .max_by(time => textbook.elevation(low, home, time))
    else panic("it has times")

  horizon = Sky.new(Orbit.new(low), home).look(top).elevation - headroom
  passes = plan(Request { ..day_plan, station: Station { ..home, horizon } })
  expect passes.size == plan(day_plan).size
  brief = passes.first_where(pass => pass.rise <= top <= pass.set) else panic("it was missed")
  expect brief.set - brief.rise < longest and brief.gaps.is_empty()
  expect degrees_off(brief.park, textbook.look(low, home, brief.rise)) < 0.001
}

test "the antenna has all the time before a pass to park, and no more" {
  // The first pass rises in the northwest, so this takes minutes to get there from north.
  rotator = Rotator {
    ..day_plan.rotator,
    azimuth: Axis { low_stop: 0, high_stop: 450_000, speed: 1000 },
  }

  ready = plan(Request { ..day_plan, rotator })[0]
  expect ready.gaps.is_empty()

  window = aim.aims_along(rotator, [ready.points[0].satellite], 5000)[0].goal(0).window
  needed = window.azimuth.low.ceil_div(1000) * 1000
  expect needed > 5 * minute
  (notice, gaps) = each((needed, 0), (needed - 1, 1))
  pass = only_pass(Request { ..during(ready.rise - notice, ready.set), rotator })
  expect pass.gaps.size == gaps and pass.gaps.all(gap => gap.start == pass.rise)
}

test "a slow tilt doesn't bring on a swing that loses more than going without" {
  // This pass peaks at 75 degrees. The search for detours alone gives it a swing of 102 seconds.
  rotator = Rotator {
    azimuth: Axis { low_stop: 0, high_stop: 360_000, speed: 2000 },
    elevation: Axis { low_stop: 0, high_stop: 180_000, speed: 250 },
  }

  request = Request { ..during(epoch + 4 * hour, epoch + 5 * hour), rotator, tolerance: 10_000 }
  expect plan(request)[0].gaps.map(gap => (gap.end - gap.start, gap.cause)) == [(46_000, :too_slow)]
}

fn width(angles: [Int]) -> Int { (angles.max() else 0) - (angles.min() else 0) }

// With two circles between its stops, this rotator has a start for any low pass, however it tilts.
test "a rotator that can't tilt far or fast enough turns no further than the satellite" (
  seed: u32,
) {
  var rng = random.new(seed)
  rotator = Rotator {
    azimuth: Axis { low_stop: -180_000, high_stop: 540_000, speed: 90_000 },
    elevation: Axis {
      low_stop: rng.below(20_000),
      high_stop: 20_000 + rng.below(60_000),
      speed: 100 + rng.below(if rng.below(2) == 0 { 400 } else { 3000 }),
    },
  }

  elements = Elements { ..low, mean_anomaly: samples.any_number(edit rng, 0.0, 360.0) }
  pass = only_pass(Request {
    ..during(epoch - 30 * minute, epoch),
    elements,
    station: station_under(elements, epoch, samples.any_number(edit rng, -9.0, 9.0)),
    rotator,
    antenna: Position { azimuth: rng.below(720_000) - 180_000, elevation: 20_000 },
    tolerance: 1000 + rng.below(20_000),
  })

  satellite =
    aim.aims_along(rotator, pass.points.map(point => point.satellite), 1000).map(aim => aim.azimuth)
  expect width(pass.points.map(point => point.antenna.azimuth)) <= width(satellite)
}

fn edge_axis(edit rng: random.Rng, lowest: Int, highest: Int) -> Axis {
  (low_stop, high_stop) =
    one_of(edit rng, [(lowest, highest), (lowest, lowest), (highest, highest), (0, 1)])
  Axis { low_stop, high_stop, speed: one_of(edit rng, [1, 90_000]) }
}

// The claims only cover the calls that return, so this looks for one that panics.
test "a request with its numbers at the ends of their ranges is planned" (seed: u32) {
  var rng = random.new(seed)
  (mean_motion, eccentricity) =
    one_of(edit rng, [(16.45, 0.0), (12.0, 0.18), (0.5, 0.0), (0.5, 0.9)])
  elements = Elements {
    epoch: one_of(edit rng, [0, 253_402_300_799_999]),
    inclination: one_of(edit rng, [0.0, 90.0, 180.0]),
    ascending_node: one_of(edit rng, [-360.0, 360.0]),
    eccentricity,
    argument_of_perigee: one_of(edit rng, [-360.0, 90.0, 360.0]),
    mean_anomaly: one_of(edit rng, [-360.0, 180.0, 360.0]),
    mean_motion,
    decay: one_of(edit rng, [-1.0, 0.0, 1.0]),
  }

  // A pass that's under way as the trust runs out is cut there, which keeps this quick.
  end = trusted_span(elements).end
  under = station_under(elements, end - 30_000)
  station = Station {
    latitude: one_of(edit rng, [under.latitude, under.latitude, -90.0, 90.0]),
    longitude: one_of(edit rng, [under.longitude, under.longitude, -360.0, 360.0]),
    altitude: one_of(edit rng, [-500.0, 9000.0]),
    horizon: one_of(edit rng, [-5.0, 0.0, 90.0]),
  }

  rotator = Rotator {
    azimuth: edge_axis(edit rng, -720_000, 720_000),
    elevation: edge_axis(edit rng, -90_000, 270_000),
  }

  request = Request {
    elements,
    station,
    span: Span { start: end - one_of(edit rng, [0, 999, 1000, minute]), end },
    frequency: one_of(edit rng, [1, 3_000_000_000_000]),
    rotator,
    antenna: Position { azimuth: rotator.azimuth.low_stop, elevation: rotator.elevation.high_stop },
    tolerance: one_of(edit rng, [10, 90_000]),
    least_move: each(0, 20_000),
  }

  expect is_on_target_outside_gaps(request, plan(request))

  // So is a schedule, in which that satellite comes after one that's close to it.
  nearby = Elements { ..elements, mean_anomaly: elements.mean_anomaly * 0.99 }
  made = schedule(ScheduleRequest {
    satellites: [nearby, elements].map(own => sharing.Satellite {
      elements: own,
      downlink: request.frequency,
      uplink: one_of(edit rng, [0, 1, 3_000_000_000_000]),
    }),
    station,
    span: request.span,
    rotator,
    antenna: request.antenna,
    tolerance: request.tolerance,
    shortest_turn: one_of(edit rng, [1, 3600]),
    least_move: request.least_move,
  })

  expect made.left_out.is_empty()
    and made.passes.count(pass => pass.satellite == 1) == plan(request).size
}

test "a pass that goes past a stop by less than the tolerance is followed, with no swing" {
  // This one rises 18 degrees past the stop at south.
  request = Request {
    ..during(epoch + 4 * hour, epoch + 5 * hour),
    elements: Elements {
      ..low,
      inclination: 98.0,
      ascending_node: 116.0,
      mean_anomaly: 60.0,
      mean_motion: 13.0,
    },
    station: Station { ..home, latitude: -57.0, longitude: -9.0 },
    rotator: rotator_with(180, 540, 90),
    antenna: Position { azimuth: 360_000, elevation: 0 },
    tolerance: 20_000,
  }

  pass = only_pass(request)
  expect pass.gaps.is_empty() and is_on_target_outside_gaps(request, [pass])
  expect width(pass.points.map(point => point.antenna.azimuth)) < 180_000
}

// Returns an axis whose stops each cut up to 25 degrees off these angles.
fn cramped_axis(edit rng: random.Rng, angles: [Int]) -> Axis {
  (lowest, highest) = (angles.min() else panic("no angles"), angles.max() else panic("no angles"))
  low_stop = lowest + rng.below(2) * rng.below(25_000)
  high_stop = max(low_stop, highest - rng.below(2) * rng.below(25_000))
  Axis { low_stop, high_stop, speed: 90_000 }
}

// The request is built from its answer: an antenna that follows the satellite, upright or flipped,
// and waits at any stop that's in its way. The tolerance is just enough for that.
test "there's no gap if an antenna that waits at its stops stays within the tolerance" (seed: u32) {
  var rng = random.new(seed)
  elements = Elements { ..low, mean_anomaly: samples.any_number(edit rng, 0.0, 360.0) }
  open = Request {
    ..during(epoch - 30 * minute, epoch),
    elements,
    station: Station {
      ..station_under(elements, epoch, samples.any_number(edit rng, -15.0, 15.0)),
      horizon: samples.any_number(edit rng, -5.0, 5.0),
    },
  }

  looks = plan(open)[0].points.map(point => point.satellite)
  flip = rng.below(2)
  var azimuths = List<Int>(), elevations = List<Int>()
  for look in looks {
    bearing = (look.azimuth * 1000.0).to_int_clamped(0, 360_000) - 360_000 + flip * 180_000
    previous = azimuths.last() else bearing
    azimuths.push(previous + (bearing - previous + 180_000).floor_mod(360_000) - 180_000)
    height = (look.elevation * 1000.0).to_int_clamped(-90_000, 90_000)
    elevations.push(if flip == 1 { 180_000 - height } else { height })
  }

  // No antenna can do that with a pass that's almost straight overhead.
  for i in 1..azimuths.size {
    if (azimuths[i] - azimuths[i - 1]).abs() > 90_000 { return }
  }

  (azimuth, elevation) = (cramped_axis(edit rng, azimuths), cramped_axis(edit rng, elevations))
  var worst = 0.0
  for i, look in looks {
    waiting = Position {
      azimuth: azimuths[i].clamp(azimuth.low_stop, azimuth.high_stop),
      elevation: elevations[i].clamp(elevation.low_stop, elevation.high_stop),
    }

    worst = max(worst, degrees_off(waiting, look))
  }

  // With a full circle between the stops, the plan could swing.
  request = Request {
    ..open,
    rotator: Rotator {
      azimuth: Axis {
        ..azimuth,
        high_stop: one_of(edit rng, [azimuth.high_stop, azimuth.low_stop + 360_000]),
      },
      elevation,
    },
    antenna: Position { azimuth: azimuth.low_stop, elevation: elevation.low_stop },
    tolerance: (worst * 1000.0).to_int_clamped(0, 90_000) + 10,
  }

  pass = only_pass(request)
  expect pass.gaps.is_empty() and is_on_target_outside_gaps(request, [pass])
  expect width(pass.points.map(point => point.antenna.azimuth)) <= width(azimuths) + 2
}

test "an antenna that loses a high pass doesn't run to the far stop and back" {
  request = Request {
    ..during(epoch + 4 * hour, epoch + 5 * hour),
    rotator: rotator_with(0, 360, 20),
  }

  pass = only_pass(request)
  [gap] = pass.gaps else panic("one gap")
  (turned, needed) = turning_in(pass, gap)
  expect turned == needed and needed < 200_000
}

test "in a gap, the antenna turns no further than it has to" (seed: u32) {
  var rng = random.new(seed)
  low_stop = rng.below(360) - 180
  request = Request {
    ..any_plan_request(edit rng),
    rotator: rotator_with(low_stop, low_stop + 270 + rng.below(180), rng.below(90)),
    antenna: Position { azimuth: (low_stop + rng.below(270)) * 1000, elevation: 0 },
  }

  for pass in plan(request) {
    for gap in pass.gaps {
      (turned, needed) = turning_in(pass, gap)
      expect turned == needed
    }
  }
}

// A low pass, with a least move of two degrees.
const spared = Request { ..plan_of_a, least_move: 2000 }

test "a least move of 0 or 1 holds nothing back" {
  pass = only_pass(plan_of_a)
  moved = moves.among(pass.points)
  expect (pass.points.size, moved.azimuth.size, moved.elevation.size) == (681, 654, 680)
  expect only_pass(Request { ..spared, least_move: 1 }) == pass
}

test "a least move gives fewer moves, and the same corrections" {
  pass = only_pass(spared)
  expect pass.points.map(point => point.doppler)
    == only_pass(plan_of_a).points.map(point => point.doppler)
  expect pass.gaps.is_empty() and pass.park == Position { azimuth: 327_755, elevation: 0 }
  expect pass.points.last()?.antenna == Position { azimuth: 450_000, elevation: 5 }

  moved = moves.among(pass.points)
  expect moved.azimuth.size == 59 and moved.azimuth[0] == (at(3, 12, 22_269), 329_803)
  expect moved.elevation.size == 17 and moved.elevation[0] == (at(3, 12, 37_269), 2049)
}

const flipped = Request { ..spared, rotator: rotator_with(0, 360, 180) }

test "a flipped antenna is held back on the rotator's own scales" {
  pass = only_pass(flipped)
  expect pass.park == Position { azimuth: 147_755, elevation: 180_000 }
  expect pass.points.last()?.antenna == Position { azimuth: 272_273, elevation: 179_995 }

  moved = moves.among(pass.points)
  expect moved.azimuth.size == 60
  expect moved.elevation.size == 17 and moved.elevation[0] == (at(3, 12, 37_269), 177_951)
}

test "a motor moves when it has exactly the least move to go" {
  (least_move, ms, azimuth) = each((2048, 22_269, 149_803), (2049, 23_269, 149_892))
  moved = moves.among(only_pass(Request { ..flipped, least_move }).points)
  expect moved.azimuth[0] == (at(3, 12, ms), azimuth)
}

test "a short pass still ends at its planned position" {
  pass =
    only_pass(Request { ..spared, elements: b.elements, station: Station { ..home, horizon: 8.8 } })

  expect pass.points.size == 18 and pass.park == Position { azimuth: 234_752, elevation: 8800 }
  last = pass.points[17].time
  moved = moves.among(pass.points)
  expect moved.azimuth == [(at(3, 11, 59_918), 232_583), (last, 231_064)]
  expect moved.elevation == [(last, 8801)]
}

test "with the largest least move, a low pass needs no tilting, even from a slow motor" {
  rotator = Rotator {
    azimuth: Axis { ..spared.rotator.azimuth, speed: 30_000 },
    elevation: Axis { ..spared.rotator.elevation, speed: each(30_000, 3000) },
  }

  pass = only_pass(Request { ..spared, rotator, tolerance: 45_000, least_move: 20_000 })
  moved = moves.among(pass.points)
  expect moved.azimuth.size == 7 and moved.azimuth[0] == (at(3, 14, 46_269), 347_810)
  expect pass.park.elevation == 0 and moved.elevation == [(pass.points[680].time, 5)]
}

test "a least move that's too much for the motors or the tolerance still saves most moves" {
  request = each(
    Request { ..spared, tolerance: 45_000, least_move: 20_000 },
    Request { ..spared, tolerance: 2000 },
  )

  (pass, planned) = (only_pass(request), only_pass(Request { ..request, least_move: 0 }))
  Request { rotator, tolerance, least_move, .. } = request
  moves.expect_held_back(rotator, tolerance, least_move, planned.points, pass.points)
  expect is_on_target_outside_gaps(request, [pass])

  moved = moves.among(pass.points)
  expect moved.azimuth.size < 90 and moved.elevation.size < 30
}

test "a least move that's out of range is refused, after any other problem" {
  bad = Request { ..spared, least_move: each(-1, 20_001, Int.min_value(), Int.max_value()) }
  expect plan(bad) fails :bad_least_move
  expect plan(Request { ..bad, station: Station { ..home, latitude: 91.0 } }) fails :bad_latitude
  expect plan(Request { ..bad, span: Span { start: 0, end: epoch } }) fails :elements_too_new
  expect explain(:bad_least_move) == "the least move must be from 0 to 20 degrees"
}

test "a least move only holds the motors back, and by the plain rule unless that does harm" (
  seed: u32,
) {
  set_time_limit(120s)  // Some of these passes last for a day.
  var rng = random.new(seed)
  request = Request { ..any_plan_request(edit rng), least_move: moves.any_least_move(edit rng) }
  (passes, planned) = (plan(request), plan(Request { ..request, least_move: 0 }))
  expect passes.size == planned.size and is_on_target_outside_gaps(request, passes)

  Request { rotator, tolerance, least_move, .. } = request
  for i, pass in passes {
    expect Pass { ..pass, points: planned[i].points } == planned[i]
    moves.expect_held_back(rotator, tolerance, least_move, planned[i].points, pass.points)
    for gap in pass.gaps {
      (turned, needed) = turning_in(pass, gap)
      expect turned == needed
    }
  }
}

test "a gap is beyond a stop if the satellite is too high throughout, though the antenna swings" {
  pass = only_pass(Request {
    ..during(at(3, 14, 1000), at(4, 0)),
    elements: Elements {
      ..low,
      inclination: 77.0,
      ascending_node: 358.0,
      mean_anomaly: 96.0,
      mean_motion: 13.0,
    },
    rotator: Rotator {
      azimuth: Axis { low_stop: 0, high_stop: 360_000, speed: 3000 },
      elevation: Axis { low_stop: 30_000, high_stop: 30_000, speed: 3000 },
    },
    antenna: Position { azimuth: 341_035, elevation: 30_000 },
    tolerance: 2000,
  })

  gap = pass.gaps.first_where(gap => gap.start == at(3, 20, 25_000)) else panic("no such gap")
  expect gap.end == at(3, 28, 33_000) and turning_in(pass, gap).1 > 180_000
  expect gap.cause == :beyond_stop
}

test "it's a swing if the satellite is in reach meanwhile" {
  pass = only_pass(Request { ..plan_of_a, rotator: rotator_with(0, 360, 90) })
  expect pass.gaps == [Gap { start: at(3, 14, 27_269), end: at(3, 15, 24_269), cause: :swing }]
}

test "an orbit with no drag is as far from SGP4 as README.md says, on its last trusted day" {
  time = epoch + 13 * day + 21 * hour + 47 * minute + 59_000
  pass = only_pass(Request {
    ..during(time, time),
    elements: Elements { ..low, inclination: 10.0 },
    station: Station { ..home, latitude: 5.0 },
  })

  look = pass.points[0].satellite
  expect look.azimuth.is_near(209.607, 0.001) and look.elevation.is_near(84.084, 0.001)

  sgp4 = samples.look_at(165.312, 83.235)
  expect samples.degrees_apart(look, sgp4).is_near(4.8, 0.05)
}

test "a plan with eight things wrong is refused for each in order" {
  good = plan_of_a
  var request = copy good
  request.elements.inclination = 181.0
  request.station.latitude = 91.0
  request.frequency = 0
  request.tolerance = 9
  request.rotator.azimuth.speed = 0
  request.antenna.azimuth = -1
  request.span = Span { start: good.span.end, end: good.span.start }
  request.least_move = -1

  expect plan(request) fails :bad_inclination
  request.elements = good.elements
  expect plan(request) fails :bad_latitude
  request.station = good.station
  expect plan(request) fails :bad_frequency
  request.frequency = good.frequency
  expect plan(request) fails :bad_tolerance
  request.tolerance = good.tolerance
  expect plan(request) fails :bad_speed
  request.rotator = good.rotator
  expect plan(request) fails :antenna_past_stop
  request.antenna = good.antenna
  expect plan(request) fails :bad_span
  request.span = good.span
  expect plan(request) fails :bad_least_move
  request.least_move = good.least_move
  expect plan(request) succeeds
}

fn pass_rising_at(rise: UnixMs, request: Request) -> Pass {
  plan(request).first_where(pass => pass.rise == rise) else panic("no pass rises then")
}

test "a gap is judged by the window, so the antenna may be well within the tolerance in one" {
  pass = pass_rising_at(at(1, 20, 21_428), Request {
    ..during(epoch, epoch + day),
    elements: Elements {
      ..low,
      inclination: 68.0,
      ascending_node: 343.0,
      mean_anomaly: 85.0,
      mean_motion: 14.0,
    },
    rotator: rotator_with(0, 450, 90),
    antenna: Position { azimuth: 380_000, elevation: 45_000 },
    tolerance: 20_000,
  })

  expect pass.gaps == [
    Gap { start: at(1, 28, 35_428), end: at(1, 28, 46_428), cause: :too_slow },
    Gap { start: at(1, 28, 58_428), end: at(1, 29, 10_428), cause: :too_slow },
  ]

  in_first = pass.points.filter(point => pass.gaps[0].start <= point.time <= pass.gaps[0].end)
  expect in_first.size == 12
  expect in_first.all(point => degrees_off(point.antenna, point.satellite) <= 13.4)
}

test "wider stops can lengthen a gap" {
  (high_stop, start, end) = each((350_000, 24_269, 29_269), (395_000, 43_269, 59_269))
  pass = pass_rising_at(at(1, 25, 45_269), Request {
    ..during(epoch, epoch + day),
    elements: Elements { ..low, inclination: 101.0, ascending_node: 148.0, mean_anomaly: 335.0 },
    rotator: Rotator {
      azimuth: Axis { low_stop: 0, high_stop, speed: 1000 },
      elevation: Axis { low_stop: 0, high_stop: 180_000, speed: 2000 },
    },
    tolerance: 20_000,
  })

  expect pass.gaps == [Gap { start: at(1, 31, start), end: at(1, 31, end), cause: :too_slow }]
}
