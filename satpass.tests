import random
import ./src/area { Position }
import ./src/rotator { Axis, Rotator }
import ./src/samples { day, epoch, home, hour, low, minute, rotator_with, station_under }
import ./src/sky { Station }
import ./test/answers { is_on_target_outside_gaps }
import ./test/generators { one_of }
import ./test/requests { day_plan, during, plan_of_a }

test "a span has to be within the time that the elements are trusted for" {
  expect plan(during(epoch + 14 * day - hour, epoch + 14 * day)) succeeds
  expect plan(during(epoch - 14 * day, epoch - 14 * day + hour)) succeeds
  expect plan(during(epoch, each(epoch + 14 * day + 1, Int.max_value()))) fails :elements_too_old
  expect plan(during(each(epoch - 14 * day - 1, Int.min_value()), epoch)) fails :elements_too_new

  dragged = Elements { ..low, decay: 0.01 }
  expect plan(Request {
    ..during(epoch, epoch + 2 * day),
    elements: dragged,
  }) fails :elements_too_old
}

test "a request that makes no sense is refused" {
  expect plan(during(epoch + 1, epoch)) fails :bad_span
  expect plan(Request { ..day_plan, frequency: each(0, -1, Int.max_value()) }) fails :bad_frequency
  expect plan(Request { ..day_plan, tolerance: each(9, 90_001) }) fails :bad_tolerance
  expect plan(Request { ..day_plan, rotator: rotator_with(360, 0, 90) }) fails :bad_azimuth_stops
  expect plan(Request { ..day_plan, rotator: rotator_with(1, 360, 90) }) fails :antenna_past_stop
  expect explain(:bad_span) == "the span ends before it starts"
}

test "each problem has its own explanation" {
  expect Set.of(Problem.all.map(each_one => "{explain(each_one)}")).size == Problem.all.size
}

fn edge_axis(edit rng: random.Rng, lowest: Int, highest: Int) -> Axis {
  (low_stop, high_stop) =
    one_of(edit rng, [(lowest, highest), (lowest, lowest), (highest, highest), (0, 1)])
  Axis { low_stop, high_stop, speed: one_of(edit rng, [1, 90_000]) }
}

// The claims only cover the calls that return, so this looks for one that panics.
test "a request with its numbers at the ends of their ranges is planned" (seed: u32) {
  var rng = random.new(seed)
  (mean_motion, eccentricity) =
    one_of(edit rng, [(16.45, 0.0), (12.0, 0.18), (0.5, 0.0), (0.5, 0.9)])
  elements = Elements {
    epoch: one_of(edit rng, [0, 253_402_300_799_999]),
    inclination: one_of(edit rng, [0.0, 90.0, 180.0]),
    ascending_node: one_of(edit rng, [-360.0, 360.0]),
    eccentricity,
    argument_of_perigee: one_of(edit rng, [-360.0, 90.0, 360.0]),
    mean_anomaly: one_of(edit rng, [-360.0, 180.0, 360.0]),
    mean_motion,
    decay: one_of(edit rng, [-1.0, 0.0, 1.0]),
  }

  // A pass that's under way as the trust runs out is cut there, which keeps this quick.
  end = trusted_span(elements).end
  under = station_under(elements, end - 30_000)
  station = Station {
    latitude: one_of(edit rng, [under.latitude, under.latitude, -90.0, 90.0]),
    longitude: one_of(edit rng, [under.longitude, under.longitude, -360.0, 360.0]),
    altitude: one_of(edit rng, [-500.0, 9000.0]),
    horizon: one_of(edit rng, [-5.0, 0.0, 90.0]),
  }

  rotator = Rotator {
    azimuth: edge_axis(edit rng, -720_000, 720_000),
    elevation: edge_axis(edit rng, -90_000, 270_000),
  }

  request = Request {
    elements,
    station,
    span: Span { start: end - one_of(edit rng, [0, 999, 1000, minute]), end },
    frequency: one_of(edit rng, [1, 3_000_000_000_000]),
    rotator,
    antenna: Position { azimuth: rotator.azimuth.low_stop, elevation: rotator.elevation.high_stop },
    tolerance: one_of(edit rng, [10, 90_000]),
    least_move: each(0, 20_000),
  }

  expect is_on_target_outside_gaps(request, plan(request))

  // So is a schedule, in which that satellite comes after one that's close to it.
  nearby = Elements { ..elements, mean_anomaly: elements.mean_anomaly * 0.99 }
  made = schedule(ScheduleRequest {
    satellites: [nearby, elements].map(own => sharing.Satellite {
      elements: own,
      downlink: request.frequency,
      uplink: one_of(edit rng, [0, 1, 3_000_000_000_000]),
    }),
    station,
    span: request.span,
    rotator,
    antenna: request.antenna,
    tolerance: request.tolerance,
    shortest_turn: one_of(edit rng, [1, 3600]),
    least_move: request.least_move,
  })

  expect made.left_out.is_empty()
    and made.passes.count(pass => pass.satellite == 1) == plan(request).size
}

test "a least move that's out of range is refused, after any other problem" {
  bad = Request { ..plan_of_a, least_move: each(-1, 20_001, Int.min_value(), Int.max_value()) }
  expect plan(bad) fails :bad_least_move
  expect plan(Request { ..bad, station: Station { ..home, latitude: 91.0 } }) fails :bad_latitude
  expect plan(Request { ..bad, span: Span { start: 0, end: epoch } }) fails :elements_too_new
  expect explain(:bad_least_move) == "the least move must be from 0 to 20 degrees"
}

test "a plan with eight things wrong is refused for each in order" {
  good = plan_of_a
  var request = copy good
  request.elements.inclination = 181.0
  request.station.latitude = 91.0
  request.frequency = 0
  request.tolerance = 9
  request.rotator.azimuth.speed = 0
  request.antenna.azimuth = -1
  request.span = Span { start: good.span.end, end: good.span.start }
  request.least_move = -1

  expect plan(request) fails :bad_inclination
  request.elements = good.elements
  expect plan(request) fails :bad_latitude
  request.station = good.station
  expect plan(request) fails :bad_frequency
  request.frequency = good.frequency
  expect plan(request) fails :bad_tolerance
  request.tolerance = good.tolerance
  expect plan(request) fails :bad_speed
  request.rotator = good.rotator
  expect plan(request) fails :antenna_past_stop
  request.antenna = good.antenna
  expect plan(request) fails :bad_span
  request.span = good.span
  expect plan(request) fails :bad_least_move
  request.least_move = good.least_move
  expect plan(request) succeeds
}
