import random
import ./src/area { Position }
import ./src/gaps { Gap }
import ./src/moves
import ./src/orbit { UnixMs }
import ./src/rotator { Axis, Rotator }
import ./src/samples {
  at, day, degrees_off, epoch, home, hour, low, minute, rotator_with, station_under,
}
import ./src/sky { Station }
import ./test/answers { is_on_target_outside_gaps, only_pass, turning_in }
import ./test/generators { any_plan_request, one_of }
import ./test/requests { b, day_plan, during, plan_of_a }

test "a span has to be within the time that the elements are trusted for" {
  expect plan(during(epoch + 14 * day - hour, epoch + 14 * day)) succeeds
  expect plan(during(epoch - 14 * day, epoch - 14 * day + hour)) succeeds
  expect plan(during(epoch, each(epoch + 14 * day + 1, Int.max_value()))) fails :elements_too_old
  expect plan(during(each(epoch - 14 * day - 1, Int.min_value()), epoch)) fails :elements_too_new

  dragged = Elements { ..low, decay: 0.01 }
  expect plan(Request {
    ..during(epoch, epoch + 2 * day),
    elements: dragged,
  }) fails :elements_too_old
}

test "a request that makes no sense is refused" {
  expect plan(during(epoch + 1, epoch)) fails :bad_span
  expect plan(Request { ..day_plan, frequency: each(0, -1, Int.max_value()) }) fails :bad_frequency
  expect plan(Request { ..day_plan, tolerance: each(9, 90_001) }) fails :bad_tolerance
  expect plan(Request { ..day_plan, rotator: rotator_with(360, 0, 90) }) fails :bad_azimuth_stops
  expect plan(Request { ..day_plan, rotator: rotator_with(1, 360, 90) }) fails :antenna_past_stop
  expect explain(:bad_span) == "the span ends before it starts"
}

test "each problem has its own explanation" {
  expect Set.of(Problem.all.map(each_one => "{explain(each_one)}")).size == Problem.all.size
}

fn edge_axis(edit rng: random.Rng, lowest: Int, highest: Int) -> Axis {
  (low_stop, high_stop) =
    one_of(edit rng, [(lowest, highest), (lowest, lowest), (highest, highest), (0, 1)])
  Axis { low_stop, high_stop, speed: one_of(edit rng, [1, 90_000]) }
}

// The claims only cover the calls that return, so this looks for one that panics.
test "a request with its numbers at the ends of their ranges is planned" (seed: u32) {
  var rng = random.new(seed)
  (mean_motion, eccentricity) =
    one_of(edit rng, [(16.45, 0.0), (12.0, 0.18), (0.5, 0.0), (0.5, 0.9)])
  elements = Elements {
    epoch: one_of(edit rng, [0, 253_402_300_799_999]),
    inclination: one_of(edit rng, [0.0, 90.0, 180.0]),
    ascending_node: one_of(edit rng, [-360.0, 360.0]),
    eccentricity,
    argument_of_perigee: one_of(edit rng, [-360.0, 90.0, 360.0]),
    mean_anomaly: one_of(edit rng, [-360.0, 180.0, 360.0]),
    mean_motion,
    decay: one_of(edit rng, [-1.0, 0.0, 1.0]),
  }

  // A pass that's under way as the trust runs out is cut there, which keeps this quick.
  end = trusted_span(elements).end
  under = station_under(elements, end - 30_000)
  station = Station {
    latitude: one_of(edit rng, [under.latitude, under.latitude, -90.0, 90.0]),
    longitude: one_of(edit rng, [under.longitude, under.longitude, -360.0, 360.0]),
    altitude: one_of(edit rng, [-500.0, 9000.0]),
    horizon: one_of(edit rng, [-5.0, 0.0, 90.0]),
  }

  rotator = Rotator {
    azimuth: edge_axis(edit rng, -720_000, 720_000),
    elevation: edge_axis(edit rng, -90_000, 270_000),
  }

  request = Request {
    elements,
    station,
    span: Span { start: end - one_of(edit rng, [0, 999, 1000, minute]), end },
    frequency: one_of(edit rng, [1, 3_000_000_000_000]),
    rotator,
    antenna: Position { azimuth: rotator.azimuth.low_stop, elevation: rotator.elevation.high_stop },
    tolerance: one_of(edit rng, [10, 90_000]),
    least_move: each(0, 20_000),
  }

  expect is_on_target_outside_gaps(request, plan(request))

  // So is a schedule, in which that satellite comes after one that's close to it.
  nearby = Elements { ..elements, mean_anomaly: elements.mean_anomaly * 0.99 }
  made = schedule(ScheduleRequest {
    satellites: [nearby, elements].map(own => sharing.Satellite {
      elements: own,
      downlink: request.frequency,
      uplink: one_of(edit rng, [0, 1, 3_000_000_000_000]),
    }),
    station,
    span: request.span,
    rotator,
    antenna: request.antenna,
    tolerance: request.tolerance,
    shortest_turn: one_of(edit rng, [1, 3600]),
    least_move: request.least_move,
  })

  expect made.left_out.is_empty()
    and made.passes.count(pass => pass.satellite == 1) == plan(request).size
}

// A low pass, with a least move of two degrees.
const spared = Request { ..plan_of_a, least_move: 2000 }

test "a least move of 0 or 1 holds nothing back" {
  pass = only_pass(plan_of_a)
  moved = moves.among(pass.points)
  expect (pass.points.size, moved.azimuth.size, moved.elevation.size) == (681, 654, 680)
  expect only_pass(Request { ..spared, least_move: 1 }) == pass
}

test "a least move gives fewer moves, and the same corrections" {
  pass = only_pass(spared)
  expect pass.points.map(point => point.doppler)
    == only_pass(plan_of_a).points.map(point => point.doppler)
  expect pass.gaps.is_empty() and pass.park == Position { azimuth: 327_755, elevation: 0 }
  expect pass.points.last()?.antenna == Position { azimuth: 450_000, elevation: 5 }

  moved = moves.among(pass.points)
  expect moved.azimuth.size == 59 and moved.azimuth[0] == (at(3, 12, 22_269), 329_803)
  expect moved.elevation.size == 17 and moved.elevation[0] == (at(3, 12, 37_269), 2049)
}

const flipped = Request { ..spared, rotator: rotator_with(0, 360, 180) }

test "a flipped antenna is held back on the rotator's own scales" {
  pass = only_pass(flipped)
  expect pass.park == Position { azimuth: 147_755, elevation: 180_000 }
  expect pass.points.last()?.antenna == Position { azimuth: 272_273, elevation: 179_995 }

  moved = moves.among(pass.points)
  expect moved.azimuth.size == 60
  expect moved.elevation.size == 17 and moved.elevation[0] == (at(3, 12, 37_269), 177_951)
}

test "a motor moves when it has exactly the least move to go" {
  (least_move, ms, azimuth) = each((2048, 22_269, 149_803), (2049, 23_269, 149_892))
  moved = moves.among(only_pass(Request { ..flipped, least_move }).points)
  expect moved.azimuth[0] == (at(3, 12, ms), azimuth)
}

test "a short pass still ends at its planned position" {
  pass =
    only_pass(Request { ..spared, elements: b.elements, station: Station { ..home, horizon: 8.8 } })

  expect pass.points.size == 18 and pass.park == Position { azimuth: 234_752, elevation: 8800 }
  last = pass.points[17].time
  moved = moves.among(pass.points)
  expect moved.azimuth == [(at(3, 11, 59_918), 232_583), (last, 231_064)]
  expect moved.elevation == [(last, 8801)]
}

test "with the largest least move, a low pass needs no tilting, even from a slow motor" {
  rotator = Rotator {
    azimuth: Axis { ..spared.rotator.azimuth, speed: 30_000 },
    elevation: Axis { ..spared.rotator.elevation, speed: each(30_000, 3000) },
  }

  pass = only_pass(Request { ..spared, rotator, tolerance: 45_000, least_move: 20_000 })
  moved = moves.among(pass.points)
  expect moved.azimuth.size == 7 and moved.azimuth[0] == (at(3, 14, 46_269), 347_810)
  expect pass.park.elevation == 0 and moved.elevation == [(pass.points[680].time, 5)]
}

test "a least move that's too much for the motors or the tolerance still saves most moves" {
  request = each(
    Request { ..spared, tolerance: 45_000, least_move: 20_000 },
    Request { ..spared, tolerance: 2000 },
  )

  (pass, planned) = (only_pass(request), only_pass(Request { ..request, least_move: 0 }))
  Request { rotator, tolerance, least_move, .. } = request
  moves.expect_held_back(rotator, tolerance, least_move, planned.points, pass.points)
  expect is_on_target_outside_gaps(request, [pass])

  moved = moves.among(pass.points)
  expect moved.azimuth.size < 90 and moved.elevation.size < 30
}

test "a least move that's out of range is refused, after any other problem" {
  bad = Request { ..spared, least_move: each(-1, 20_001, Int.min_value(), Int.max_value()) }
  expect plan(bad) fails :bad_least_move
  expect plan(Request { ..bad, station: Station { ..home, latitude: 91.0 } }) fails :bad_latitude
  expect plan(Request { ..bad, span: Span { start: 0, end: epoch } }) fails :elements_too_new
  expect explain(:bad_least_move) == "the least move must be from 0 to 20 degrees"
}

test "a least move only holds the motors back, and by the plain rule unless that does harm" (
  seed: u32,
) {
  set_time_limit(120s)  // Some of these passes last for a day.
  var rng = random.new(seed)
  request = Request { ..any_plan_request(edit rng), least_move: moves.any_least_move(edit rng) }
  (passes, planned) = (plan(request), plan(Request { ..request, least_move: 0 }))
  expect passes.size == planned.size and is_on_target_outside_gaps(request, passes)

  Request { rotator, tolerance, least_move, .. } = request
  for i, pass in passes {
    expect Pass { ..pass, points: planned[i].points } == planned[i]
    moves.expect_held_back(rotator, tolerance, least_move, planned[i].points, pass.points)
    for gap in pass.gaps {
      (turned, needed) = turning_in(pass, gap)
      expect turned == needed
    }
  }
}

test "a gap is beyond a stop if the satellite is too high throughout, though the antenna swings" {
  pass = only_pass(Request {
    ..during(at(3, 14, 1000), at(4, 0)),
    elements: Elements {
      ..low,
      inclination: 77.0,
      ascending_node: 358.0,
      mean_anomaly: 96.0,
      mean_motion: 13.0,
    },
    rotator: Rotator {
      azimuth: Axis { low_stop: 0, high_stop: 360_000, speed: 3000 },
      elevation: Axis { low_stop: 30_000, high_stop: 30_000, speed: 3000 },
    },
    antenna: Position { azimuth: 341_035, elevation: 30_000 },
    tolerance: 2000,
  })

  gap = pass.gaps.first_where(gap => gap.start == at(3, 20, 25_000)) else panic("no such gap")
  expect gap.end == at(3, 28, 33_000) and turning_in(pass, gap).1 > 180_000
  expect gap.cause == :beyond_stop
}

test "it's a swing if the satellite is in reach meanwhile" {
  pass = only_pass(Request { ..plan_of_a, rotator: rotator_with(0, 360, 90) })
  expect pass.gaps == [Gap { start: at(3, 14, 27_269), end: at(3, 15, 24_269), cause: :swing }]
}

test "a plan with eight things wrong is refused for each in order" {
  good = plan_of_a
  var request = copy good
  request.elements.inclination = 181.0
  request.station.latitude = 91.0
  request.frequency = 0
  request.tolerance = 9
  request.rotator.azimuth.speed = 0
  request.antenna.azimuth = -1
  request.span = Span { start: good.span.end, end: good.span.start }
  request.least_move = -1

  expect plan(request) fails :bad_inclination
  request.elements = good.elements
  expect plan(request) fails :bad_latitude
  request.station = good.station
  expect plan(request) fails :bad_frequency
  request.frequency = good.frequency
  expect plan(request) fails :bad_tolerance
  request.tolerance = good.tolerance
  expect plan(request) fails :bad_speed
  request.rotator = good.rotator
  expect plan(request) fails :antenna_past_stop
  request.antenna = good.antenna
  expect plan(request) fails :bad_span
  request.span = good.span
  expect plan(request) fails :bad_least_move
  request.least_move = good.least_move
  expect plan(request) succeeds
}

fn pass_rising_at(rise: UnixMs, request: Request) -> Pass {
  plan(request).first_where(pass => pass.rise == rise) else panic("no pass rises then")
}

test "a gap is judged by the window, so the antenna may be well within the tolerance in one" {
  pass = pass_rising_at(at(1, 20, 21_428), Request {
    ..during(epoch, epoch + day),
    elements: Elements {
      ..low,
      inclination: 68.0,
      ascending_node: 343.0,
      mean_anomaly: 85.0,
      mean_motion: 14.0,
    },
    rotator: rotator_with(0, 450, 90),
    antenna: Position { azimuth: 380_000, elevation: 45_000 },
    tolerance: 20_000,
  })

  expect pass.gaps == [
    Gap { start: at(1, 28, 35_428), end: at(1, 28, 46_428), cause: :too_slow },
    Gap { start: at(1, 28, 58_428), end: at(1, 29, 10_428), cause: :too_slow },
  ]

  in_first = pass.points.filter(point => pass.gaps[0].start <= point.time <= pass.gaps[0].end)
  expect in_first.size == 12
  expect in_first.all(point => degrees_off(point.antenna, point.satellite) <= 13.4)
}

test "wider stops can lengthen a gap" {
  (high_stop, start, end) = each((350_000, 24_269, 29_269), (395_000, 43_269, 59_269))
  pass = pass_rising_at(at(1, 25, 45_269), Request {
    ..during(epoch, epoch + day),
    elements: Elements { ..low, inclination: 101.0, ascending_node: 148.0, mean_anomaly: 335.0 },
    rotator: Rotator {
      azimuth: Axis { low_stop: 0, high_stop, speed: 1000 },
      elevation: Axis { low_stop: 0, high_stop: 180_000, speed: 2000 },
    },
    tolerance: 20_000,
  })

  expect pass.gaps == [Gap { start: at(1, 31, start), end: at(1, 31, end), cause: :too_slow }]
}
