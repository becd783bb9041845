// Which requests are refused, which satellites are left out, and that all the rest are answered.
// The other tests of whole plans and schedules are in test/, by subject.

import random
import ./src/area { Position }
import ./src/rotator { Axis, Rotator }
import ./src/samples { at, day, epoch, home, hour, low, minute, rotator_with, station_under }
import ./src/sharing { LeftOut, Satellite }
import ./src/sky { Station }
import ./test/answers { is_on_target_outside_gaps, outline, turn_of_a }
import ./test/generators { one_of }
import ./test/requests { a, b, b_pass, day_plan, during, plan_of_a, request_for }

test "each problem has its own explanation" {
  expect Set.of(Problem.all.map(each_one => "{explain(each_one)}")).size == Problem.all.size
}

test "a plan's request that makes no sense is refused" {
  expect plan(during(epoch + 1, epoch)) fails :bad_span
  expect plan(Request { ..day_plan, frequency: each(0, -1, Int.max_value()) }) fails :bad_frequency
  expect plan(Request { ..day_plan, tolerance: each(9, 90_001) }) fails :bad_tolerance
  expect plan(Request { ..day_plan, rotator: rotator_with(360, 0, 90) }) fails :bad_azimuth_stops
  expect plan(Request { ..day_plan, rotator: rotator_with(1, 360, 90) }) fails :antenna_past_stop
  expect explain(:bad_span) == "the span ends before it starts"
}

test "a span has to be within the time that the elements are trusted for" {
  expect plan(during(epoch + 14 * day - hour, epoch + 14 * day)) succeeds
  expect plan(during(epoch - 14 * day, epoch - 14 * day + hour)) succeeds
  expect plan(during(epoch, each(epoch + 14 * day + 1, Int.max_value()))) fails :elements_too_old
  expect plan(during(each(epoch - 14 * day - 1, Int.min_value()), epoch)) fails :elements_too_new

  dragged = Elements { ..low, decay: 0.01 }
  expect plan(Request {
    ..during(epoch, epoch + 2 * day),
    elements: dragged,
  }) fails :elements_too_old
}

test "a least move that's out of range refuses a plan, after any other problem" {
  bad = Request { ..plan_of_a, least_move: each(-1, 20_001, Int.min_value(), Int.max_value()) }
  expect plan(bad) fails :bad_least_move
  expect plan(Request { ..bad, station: Station { ..home, latitude: 91.0 } }) fails :bad_latitude
  expect plan(Request { ..bad, span: Span { start: 0, end: epoch } }) fails :elements_too_new
  expect explain(:bad_least_move) == "the least move must be from 0 to 20 degrees"
}

test "a plan with eight things wrong is refused for each in order" {
  good = plan_of_a
  var request = copy good
  request.elements.inclination = 181.0
  request.station.latitude = 91.0
  request.frequency = 0
  request.tolerance = 9
  request.rotator.azimuth.speed = 0
  request.antenna.azimuth = -1
  request.span = Span { start: good.span.end, end: good.span.start }
  request.least_move = -1

  expect plan(request) fails :bad_inclination
  request.elements = good.elements
  expect plan(request) fails :bad_latitude
  request.station = good.station
  expect plan(request) fails :bad_frequency
  request.frequency = good.frequency
  expect plan(request) fails :bad_tolerance
  request.tolerance = good.tolerance
  expect plan(request) fails :bad_speed
  request.rotator = good.rotator
  expect plan(request) fails :antenna_past_stop
  request.antenna = good.antenna
  expect plan(request) fails :bad_span
  request.span = good.span
  expect plan(request) fails :bad_least_move
  request.least_move = good.least_move
  expect plan(request) succeeds
}

test "a problem that's no one satellite's refuses a schedule, even if none would be planned" {
  usual = request_for([each(a, Satellite { ..a, downlink: 0 })])
  expect schedule(request_for(List.filled(each(0, 101), a))) fails :bad_satellite_count
  expect schedule(ScheduleRequest {
    ..usual,
    shortest_turn: each(0, 3601),
  }) fails :bad_shortest_turn

  expect schedule(ScheduleRequest {
    ..usual,
    station: Station { ..home, latitude: 91.0 },
  }) fails :bad_latitude

  expect schedule(ScheduleRequest {
    ..usual,
    span: Span { start: at(3, 0, 1), end: at(3, 0) },
  }) fails :bad_span

  expect schedule(ScheduleRequest { ..usual, tolerance: 9 }) fails :bad_tolerance
  expect schedule(ScheduleRequest {
    ..usual,
    rotator: rotator_with(360, 0, 90),
  }) fails :bad_azimuth_stops

  expect schedule(ScheduleRequest {
    ..usual,
    rotator: rotator_with(1, 360, 90),
  }) fails :antenna_past_stop
}

test "a least move that's out of range refuses a schedule, after any other problem" {
  bad = ScheduleRequest {
    ..request_for([each(a, Satellite { ..a, downlink: 0 })]),
    least_move: each(-1, 20_001),
  }

  expect schedule(bad) fails :bad_least_move
  expect schedule(ScheduleRequest { ..bad, span: Span { start: 1, end: 0 } }) fails :bad_span
  expect schedule(ScheduleRequest {
    ..bad,
    station: Station { ..home, latitude: 91.0 },
  }) fails :bad_latitude
}

test "a schedule with eight things wrong is refused for each in order" {
  good = request_for([a])
  var request = request_for([])
  request.shortest_turn = 0
  request.station.latitude = 91.0
  request.tolerance = 9
  request.rotator.azimuth.speed = 0
  request.antenna.azimuth = -1
  request.span = Span { start: good.span.end, end: good.span.start }
  request.least_move = -1

  expect schedule(request) fails :bad_satellite_count
  request.satellites = good.satellites
  expect schedule(request) fails :bad_shortest_turn
  request.shortest_turn = good.shortest_turn
  expect schedule(request) fails :bad_latitude
  request.station = good.station
  expect schedule(request) fails :bad_tolerance
  request.tolerance = good.tolerance
  expect schedule(request) fails :bad_speed
  request.rotator = good.rotator
  expect schedule(request) fails :antenna_past_stop
  request.antenna = good.antenna
  expect schedule(request) fails :bad_span
  request.span = good.span
  expect schedule(request) fails :bad_least_move
  request.least_move = good.least_move
  expect schedule(request) succeeds
}

test "a satellite with a problem is left out, and the others keep their numbers" {
  (faulty, problem) = each(
    (
      Satellite { ..a, elements: Elements { ..a.elements, epoch: epoch - 20 * day } },
      Problem.elements_too_old,
    ),
    (
      Satellite { ..a, elements: Elements { ..a.elements, epoch: epoch + 20 * day } },
      Problem.elements_too_new,
    ),
    (
      Satellite { ..a, elements: Elements { ..a.elements, inclination: 0.0 / 0.0 } },
      Problem.bad_inclination,
    ),
    (
      Satellite { ..a, elements: Elements { ..a.elements, mean_motion: 17.0 } },
      Problem.orbit_too_low,
    ),
    (Satellite { ..a, uplink: -1 }, Problem.bad_frequency),
    (Satellite { ..a, uplink: 3_000_000_000_001 }, Problem.bad_frequency),
    (Satellite { ..a, downlink: 0 }, Problem.bad_frequency),
  )

  left_out: List<LeftOut> = [LeftOut { satellite: 0, problem }]
  made = schedule(request_for([faulty, b]))
  expect made.left_out == left_out and made.passes.size == 1
  expect outline(made) == [(1, b_pass.start, b_pass.end, 566)]
  expect schedule(request_for([faulty])) == Schedule { passes: [], turns: [], left_out }
}

test "a satellite is left out for its elements, then its frequencies, and then its elements' age" {
  (inclination, downlink, uplink, problem) = each(
    (181.0, 0, 0, Problem.bad_inclination),
    (65.0, 0, 0, Problem.bad_frequency),
    (65.0, 435_000_000, -1, Problem.bad_frequency),
    (65.0, 435_000_000, 0, Problem.elements_too_old),
  )

  elements = Elements { ..a.elements, epoch: epoch - 20 * day, inclination }
  expect schedule(request_for([Satellite { elements, downlink, uplink }])).left_out
    == [LeftOut { satellite: 0, problem }]
}

test "a span that no elements are trusted for leaves every satellite out" {
  span = Span { start: Int.min_value(), end: each(at(3, 0), Int.max_value()) }
  expect schedule(ScheduleRequest { ..request_for([a, b]), span }).left_out.size == 2
}

test "a schedule accepts 100 satellites, and a shortest turn of 1 or 3,600 seconds" {
  made =
    schedule(ScheduleRequest { ..request_for(List.filled(100, a)), shortest_turn: each(1, 3600) })
  expect made.passes.size == 100 and made.turns == [turn_of_a()]
}

fn edge_axis(edit rng: random.Rng, lowest: Int, highest: Int) -> Axis {
  (low_stop, high_stop) =
    one_of(edit rng, [(lowest, highest), (lowest, lowest), (highest, highest), (0, 1)])
  Axis { low_stop, high_stop, speed: one_of(edit rng, [1, 90_000]) }
}

// The claims only cover the calls that return, so this looks for one that panics.
test "a request with its numbers at the ends of their ranges is planned" (seed: u32) {
  var rng = random.new(seed)
  (mean_motion, eccentricity) =
    one_of(edit rng, [(16.45, 0.0), (12.0, 0.18), (0.5, 0.0), (0.5, 0.9)])
  elements = Elements {
    epoch: one_of(edit rng, [0, 253_402_300_799_999]),
    inclination: one_of(edit rng, [0.0, 90.0, 180.0]),
    ascending_node: one_of(edit rng, [-360.0, 360.0]),
    eccentricity,
    argument_of_perigee: one_of(edit rng, [-360.0, 90.0, 360.0]),
    mean_anomaly: one_of(edit rng, [-360.0, 180.0, 360.0]),
    mean_motion,
    decay: one_of(edit rng, [-1.0, 0.0, 1.0]),
  }

  // A pass that's under way as the trust runs out is cut there, which keeps this quick.
  end = trusted_span(elements).end
  under = station_under(elements, end - 30_000)
  station = Station {
    latitude: one_of(edit rng, [under.latitude, under.latitude, -90.0, 90.0]),
    longitude: one_of(edit rng, [under.longitude, under.longitude, -360.0, 360.0]),
    altitude: one_of(edit rng, [-500.0, 9000.0]),
    horizon: one_of(edit rng, [-5.0, 0.0, 90.0]),
  }

  rotator = Rotator {
    azimuth: edge_axis(edit rng, -720_000, 720_000),
    elevation: edge_axis(edit rng, -90_000, 270_000),
  }

  request = Request {
    elements,
    station,
    span: Span { start: end - one_of(edit rng, [0, 999, 1000, minute]), end },
    frequency: one_of(edit rng, [1, 3_000_000_000_000]),
    rotator,
    antenna: Position { azimuth: rotator.azimuth.low_stop, elevation: rotator.elevation.high_stop },
    tolerance: one_of(edit rng, [10, 90_000]),
    least_move: each(0, 20_000),
  }

  expect is_on_target_outside_gaps(request, plan(request))

  // So is a schedule, in which that satellite comes after one that's close to it.
  nearby = Elements { ..elements, mean_anomaly: elements.mean_anomaly * 0.99 }
  made = schedule(ScheduleRequest {
    satellites: [nearby, elements].map(own => sharing.Satellite {
      elements: own,
      downlink: request.frequency,
      uplink: one_of(edit rng, [0, 1, 3_000_000_000_000]),
    }),
    station,
    span: request.span,
    rotator,
    antenna: request.antenna,
    tolerance: request.tolerance,
    shortest_turn: one_of(edit rng, [1, 3600]),
    least_move: request.least_move,
  })

  expect made.left_out.is_empty()
    and made.passes.count(pass => pass.satellite == 1) == plan(request).size
}
