import random
import ../satpass { plan, schedule }
import ../test/answers { aims_at, is_in_time, outline, share_of, turn_of_a }
import ../test/generators { any_schedule_request }
import ../test/requests {
  a, a_pass, alone, b, b_pass, g, on_balcony, request_for, satellite_with, without_uplinks,
}
import ../test/slow_model { booked_slowly, bookings }
import ./rotator { Axis }
import ./samples { as_tuples, at, day, epoch, home, rotator_with }

test "a satellite on its own is followed as a plan would, with corrections for each link" {
  made = schedule(request_for([a]))
  expect outline(made) == [(0, a_pass.start, a_pass.end, 681)]
  expect made.passes.size == 1 and made.passes[0].gaps.is_empty() and made.left_out.is_empty()

  (turn, planned) = (made.turns[0], plan(alone(request_for([a]), 0))[0])
  expect turn.park.azimuth == 327_755
  expect turn.points.map(point => point.antenna) == planned.points.map(point => point.antenna)
  expect turn.points[0].doppler == radio.Correction { receive: 8285, transmit: -2779 }

  silent = schedule(request_for([Satellite { ..a, uplink: 0 }])).turns[0]
  expect silent.points.map(point => (point.doppler.receive, point.doppler.transmit))
    == turn.points.map(point => (point.doppler.receive, 0))
}

test "a less wanted pass gives way in time to park for a more wanted one" {
  made = schedule(request_for([a, b]))
  expect made.passes.map(pass => (pass.satellite, pass.rise, pass.set))
    == [(1, b_pass.start, b_pass.end), (0, a_pass.start, a_pass.end)]
  expect outline(made)
    == [(1, b_pass.start, at(3, 11, 41_349), 267), (0, a_pass.start, a_pass.end, 681)]
  expect made.turns[0].points[266].antenna.azimuth == 236_607
  expect as_tuples(made.passes[0].gaps) == [(at(3, 11, 41_349), b_pass.end, :busy)]
  expect made.turns[1] == Turn { ..turn_of_a(), pass: 1 } and made.passes[1].gaps.is_empty()
}

test "a less wanted pass takes over from where the antenna was left" {
  made = schedule(request_for([b, a]))
  expect outline(made)
    == [(0, b_pass.start, b_pass.end, 566), (1, at(3, 16, 41_269), a_pass.end, 398)]
  expect made.turns[1].park == made.turns[0].points[565].antenna
  expect made.turns[1].park.azimuth == 185_386
  expect made.passes[0].gaps.is_empty()
  expect as_tuples(made.passes[1].gaps) == [(a_pass.start, at(3, 17, 8269), :busy)]
}

test "part of a pass is dropped if it's shorter than the shortest turn" {
  usual = request_for([a, b])
  expect schedule(ScheduleRequest { ..usual, shortest_turn: 267 }) == schedule(usual)

  made = schedule(ScheduleRequest { ..usual, shortest_turn: 268 })
  expect outline(made) == [(0, a_pass.start, a_pass.end, 681)]
  expect as_tuples(made.passes[0].gaps) == [(b_pass.start, b_pass.end, :busy)]
}

test "a whole pass isn't" {
  made = schedule(ScheduleRequest {
    ..request_for([a, b]),
    shortest_turn: 600,
    station: Station { ..home, horizon: 8.8 },
  })

  expect (made.passes[0].rise, made.passes[0].set) == (at(3, 11, 49_918), at(3, 12, 7125))
  expect outline(made)[0] == (1, at(3, 11, 49_918), at(3, 12, 7125), 18)
}

test "a satellite that's always up fills the time around a more wanted one" {
  made = schedule(request_for([a, g]))
  expect outline(made) == [
    (1, at(3, 0), at(3, 11, 30_000), 691),
    (0, a_pass.start, a_pass.end, 681),
    (1, at(3, 23, 19_000), at(4, 0), 2202),
  ]

  expect made.turns[1] == Turn { ..turn_of_a(), pass: 1 }
  expect made.passes[0].is_rise_cut and made.passes[0].is_set_cut
  expect as_tuples(made.passes[0].gaps)
    == [(at(3, 0), at(3, 0, 27_000), :too_slow), (at(3, 11, 30_000), at(3, 24, 7000), :busy)]
}

test "if it's the more wanted, the other's pass is listed as busy" {
  made = schedule(request_for([g, a]))
  expect outline(made) == [(0, at(3, 0), at(4, 0), 3601)]
  expect as_tuples(made.passes[1].gaps) == [(a_pass.start, a_pass.end, :busy)]
}

test "a pass that's out of reach leaves its time to the others" {
  made = schedule(ScheduleRequest {
    ..request_for([a, b]),
    rotator: rotator_with(150, 300, 90),
    antenna: Position { azimuth: 200_000, elevation: 0 },
  })

  expect outline(made) == [(1, b_pass.start, b_pass.end, 566)] and made.passes[0].gaps.is_empty()
  expect as_tuples(made.passes[1].gaps) == [(a_pass.start, a_pass.end, :beyond_stop)]
}

test "a satellite gives up the antenna when it goes out of reach, but not in a plan" {
  request = ScheduleRequest { ..on_balcony([b, a], 250_000), shortest_turn: each(60, 600) }
  made = schedule(request)
  expect outline(made)
    == [(0, b_pass.start, at(3, 11, 1349), 227), (1, a_pass.start, a_pass.end, 681)]
  expect as_tuples(made.passes[0].gaps) == [(at(3, 11, 1349), b_pass.end, :beyond_stop)]
  expect made.passes[1].gaps.is_empty()
  expect plan(alone(request, 0))[0].points.size == 566
}

test "120 points out of reach are idle, and 119 aren't" {
  expect outline(schedule(on_balcony([b, a], 206_000)))
    == [(0, b_pass.start, b_pass.end, 566), (1, at(3, 16, 41_269), a_pass.end, 398)]
  expect outline(schedule(on_balcony([b, a], 206_100)))
    == [(0, b_pass.start, at(3, 14, 40_349), 446), (1, at(3, 14, 41_269), a_pass.end, 518)]
}

// The antenna can't tilt from 15 degrees, and has a tolerance of 16.
fn at_fixed_elevation(satellites: [Satellite], span: Span) -> ScheduleRequest {
  var request = ScheduleRequest { ..request_for(satellites), span, tolerance: 16_000 }
  request.rotator.elevation = Axis { low_stop: 15_000, high_stop: 15_000, speed: 3000 }
  request.antenna.elevation = 15_000
  request
}

test "a satellite that's up all day only has the antenna for the hours that it's in reach" {
  w = satellite_with(Elements { ..g.elements, inclination: 5.0 })
  request = at_fixed_elevation([w, a], Span { start: at(1, 0), end: at(23, 0) })
  made = schedule(request)

  (w_passes, w_turns) = share_of(made, 0)
  expect w_turns.map(turn => (turn.start, turn.end)) == [(at(5, 9, 44_000), at(14, 0, 49_000))]
  expect w_passes.size == 1
    and as_tuples(w_passes[0].gaps) == [
      (request.span.start, w_turns[0].start, :beyond_stop),
      (w_turns[0].end, request.span.end, :beyond_stop),
    ]

  (passes, turns) = share_of(made, 1)
  lost = passes.first_where(pass => pass.rise == at(6, 29, 54_888)) else panic("it's listed")
  expect passes.size == 7 and turns.size == 8
  expect passes.flat_map(pass => as_tuples(pass.gaps)) == [
    (at(4, 55, 9890), at(4, 59, 1890), :beyond_stop),
    (lost.rise, lost.set, :busy),
    (at(20, 36, 22_399), at(20, 39, 47_399), :beyond_stop),
  ]

  for gap in passes.flat_map(pass => pass.gaps).filter(gap => gap.cause == :beyond_stop) {
    expect turns.any(turn => turn.end == gap.start) and turns.any(turn => turn.start == gap.end)
  }
}

fn starting(start: UnixMs, satellites: [Satellite]) -> ScheduleRequest {
  ScheduleRequest { ..request_for(satellites), span: Span { start, end: at(4, 0) } }
}

test "a new schedule keeps a contact that's under way, however little is left of it" {
  request = ScheduleRequest { ..starting(at(3, 8), [a, b]), shortest_turn: 240 }
  expect outline(schedule(request)) == [(0, a_pass.start, a_pass.end, 681)]

  on_b = Position { azimuth: 275_269, elevation: 1909 }
  made = schedule(ScheduleRequest { ..request, antenna: on_b })
  expect outline(made)
    == [(1, at(3, 8), at(3, 11, 42_000), 223), (0, a_pass.start, a_pass.end, 681)]
  expect as_tuples(made.passes[0].gaps) == [(at(3, 11, 42_000), b_pass.end, :busy)]
}

test "a pass that sets before the antenna can get there leaves its time to the others" {
  start = at(3, 16, 20_000)
  made = schedule(starting(start, [b, g]))
  expect outline(made) == [(1, start, at(4, 0), 2621)]
  expect as_tuples(made.passes[0].gaps) == [(start, b_pass.end, :too_slow)]
  expect as_tuples(made.passes[1].gaps) == [(start, at(3, 16, 47_000), :too_slow)]
}

test "a span has to run past the takeover for a pass that rises just after it to be parked for" {
  (takeover, usual) = (at(3, 11, 55_000), request_for([a]))
  late = starting(takeover, [a])
  short = ScheduleRequest { ..usual, span: Span { ..usual.span, end: takeover } }
  expect schedule(short).turns.is_empty() and plan(alone(short, 0)).is_empty()
  expect as_tuples(schedule(late).passes[0].gaps) == [(a_pass.start, at(3, 12, 50_269), :too_slow)]

  longer = ScheduleRequest { ..usual, span: Span { ..usual.span, end: at(3, 13, 10_000) } }
  park = Position { azimuth: 327_755, elevation: 0 }
  expect longer.span.end == takeover + longest_move(usual.rotator)
  expect schedule(longer).turns[0].park == park and plan(alone(longer, 0))[0].park == park

  parked = ScheduleRequest { ..late, antenna: park }
  expect schedule(parked).passes[0].gaps.is_empty()
  expect plan(alone(parked, 0))[0].gaps.is_empty()
}

// How far README.md says that a span should run past the takeover, in milliseconds.
fn longest_move(rotator: Rotator) -> Int {
  max(seconds_across(rotator.azimuth), seconds_across(rotator.elevation)) * 1000
}

fn seconds_across(axis: Axis) -> Int { (axis.high_stop - axis.low_stop).ceil_div(axis.speed) }

test "a satellite with a problem is left out, and the others keep their numbers" {
  (faulty, problem) = each(
    (
      Satellite { ..a, elements: Elements { ..a.elements, epoch: epoch - 20 * day } },
      Problem.elements_too_old,
    ),
    (
      Satellite { ..a, elements: Elements { ..a.elements, epoch: epoch + 20 * day } },
      Problem.elements_too_new,
    ),
    (
      Satellite { ..a, elements: Elements { ..a.elements, inclination: 0.0 / 0.0 } },
      Problem.bad_inclination,
    ),
    (
      Satellite { ..a, elements: Elements { ..a.elements, mean_motion: 17.0 } },
      Problem.orbit_too_low,
    ),
    (Satellite { ..a, uplink: -1 }, Problem.bad_frequency),
    (Satellite { ..a, uplink: 3_000_000_000_001 }, Problem.bad_frequency),
    (Satellite { ..a, downlink: 0 }, Problem.bad_frequency),
  )

  left_out: List<LeftOut> = [LeftOut { satellite: 0, problem }]
  made = schedule(request_for([faulty, b]))
  expect made.left_out == left_out and made.passes.size == 1
  expect outline(made) == [(1, b_pass.start, b_pass.end, 566)]
  expect schedule(request_for([faulty])) == Schedule { passes: [], turns: [], left_out }
}

test "a span that no elements are trusted for leaves every satellite out" {
  span = Span { start: Int.min_value(), end: each(at(3, 0), Int.max_value()) }
  expect schedule(ScheduleRequest { ..request_for([a, b]), span }).left_out.size == 2
}

test "anything else that's wrong refuses the request, even if no satellite would be planned" {
  usual = request_for([each(a, Satellite { ..a, downlink: 0 })])
  expect schedule(request_for(List.filled(each(0, 101), a))) fails :bad_satellite_count
  expect schedule(ScheduleRequest {
    ..usual,
    shortest_turn: each(0, 3601),
  }) fails :bad_shortest_turn

  expect schedule(ScheduleRequest {
    ..usual,
    station: Station { ..home, latitude: 91.0 },
  }) fails :bad_latitude

  expect schedule(ScheduleRequest {
    ..usual,
    span: Span { start: at(3, 0, 1), end: at(3, 0) },
  }) fails :bad_span

  expect schedule(ScheduleRequest { ..usual, tolerance: 9 }) fails :bad_tolerance
  expect schedule(ScheduleRequest {
    ..usual,
    rotator: rotator_with(360, 0, 90),
  }) fails :bad_azimuth_stops

  expect schedule(ScheduleRequest {
    ..usual,
    rotator: rotator_with(1, 360, 90),
  }) fails :antenna_past_stop
}

test "the ends of those ranges are accepted" {
  made =
    schedule(ScheduleRequest { ..request_for(List.filled(100, a)), shortest_turn: each(1, 3600) })
  expect made.passes.size == 100 and made.turns == [turn_of_a()]
}

test "a least move that's out of range refuses the request, after any other problem" {
  bad = ScheduleRequest {
    ..request_for([each(a, Satellite { ..a, downlink: 0 })]),
    least_move: each(-1, 20_001),
  }

  expect schedule(bad) fails :bad_least_move
  expect schedule(ScheduleRequest { ..bad, span: Span { start: 1, end: 0 } }) fails :bad_span
  expect schedule(ScheduleRequest {
    ..bad,
    station: Station { ..home, latitude: 91.0 },
  }) fails :bad_latitude
}

test "adding satellites to the end of the list changes nothing for those before" (seed: u32) {
  var rng = random.new(seed)
  request = any_schedule_request(edit rng)
  count = 1 + rng.below(request.satellites.size - 1)
  shorter = schedule(ScheduleRequest { ..request, satellites: request.satellites[..count] })
  longer = schedule(request)
  for satellite in 0..count {
    expect share_of(longer, satellite) == share_of(shorter, satellite)
  }
}

test "the turns are those of a slow model" (seed: u32) {
  var rng = random.new(seed)
  request = any_schedule_request(edit rng)
  expect bookings(schedule(request)) == booked_slowly(request).0
}

test "only a more wanted satellite ends a contact when a new schedule takes over" (seed: u32) {
  var rng = random.new(seed)
  var request = any_schedule_request(edit rng)
  earlier = schedule(request)
  turn = rng.choice(earlier.turns) else return
  point = turn.points[rng.below(turn.points.size)]
  pass = earlier.passes[turn.pass]

  request.span = Span { start: point.time, end: max(point.time, request.span.end) }
  request.antenna = point.antenna
  request.shortest_turn = 1 + rng.below(3600)
  made = schedule(request)
  expect bookings(made) == booked_slowly(request).0

  // At a pass's last point, there's no more contact to keep.
  if aims_at(request, [point])[0].is_met_by(point.antenna) and point.time + 1000 <= pass.set {
    first = bookings(made)[0]
    expect first.start == point.time and first.satellite <= pass.satellite
  }
}

// Returns where motors that run at full speed have got to, when they follow this schedule.
fn antenna_at(made: Schedule, request: ScheduleRequest, time: UnixMs) -> Position {
  var antenna = request.antenna, since = request.span.start
  for turn in made.turns {
    for point in turn.points {
      if point.time > time {
        (rotator, goal, ms) = (request.rotator, point.antenna, max(time - since, 0))
        return Position {
          azimuth: toward(rotator.azimuth, antenna.azimuth, goal.azimuth, ms),
          elevation: toward(rotator.elevation, antenna.elevation, goal.elevation, ms),
        }
      }

      (antenna, since) = (point.antenna, point.time)
    }

    since = turn.end
  }

  antenna
}

fn toward(axis: Axis, from: Millidegrees, to: Millidegrees, ms: Int) -> Millidegrees {
  most = (axis.speed * ms).ceil_div(1000)
  to.clamp(from - most, from + most)
}

test "a takeover as README.md advises leaves the most wanted pass time to park" (seed: u32) {
  var rng = random.new(seed)
  request = any_schedule_request(edit rng)
  (passes, _) = share_of(schedule(request), 0)
  pass = passes.first_where(pass => not pass.is_rise_cut and pass.gaps.is_empty()) else return

  // Only whole seconds count toward parking, so this is a whole number of them before rise.
  overlap = longest_move(request.rotator)
  takeover =
    pass.rise - rng.below(min(overlap * 2, pass.rise - request.span.start) / 1000 + 1) * 1000
  first = ScheduleRequest { ..request, span: Span { ..request.span, end: takeover + overlap } }
  next = ScheduleRequest {
    ..request,
    span: Span { ..request.span, start: takeover },
    antenna: antenna_at(schedule(first), first, takeover),
  }

  expect share_of(schedule(next), 0).0.has(pass)
}

test "the rotator can do all that a schedule asks, and the radio stays on each link" (seed: u32) {
  var rng = random.new(seed)
  request = any_schedule_request(edit rng)
  made = schedule(request)
  var antenna = request.antenna, time = request.span.start
  for number, turn in made.turns {
    expect number == 0 or time < turn.start
    expect turn.points[0].time == turn.start and turn.points[0].antenna == turn.park
    Satellite { downlink, uplink, .. } = request.satellites[made.passes[turn.pass].satellite]
    for point in turn.points {
      expect request.rotator.travel().has(point.antenna)
      expect is_in_time(request.rotator, antenna, time, point.antenna, point.time)
      (antenna, time) = (point.antenna, point.time)

      shift = 1.0 - point.satellite.range_rate / 299_792.458
      expect F64(downlink + point.doppler.receive).is_near(F64(downlink) * shift, 0.502)
      expect (F64(uplink + point.doppler.transmit) * shift).is_near(F64(uplink), 0.502)
    }

    time = turn.end
  }
}

test "a schedule with eight things wrong is refused for each in order" {
  good = request_for([a])
  var request = request_for([])
  request.shortest_turn = 0
  request.station.latitude = 91.0
  request.tolerance = 9
  request.rotator.azimuth.speed = 0
  request.antenna.azimuth = -1
  request.span = Span { start: good.span.end, end: good.span.start }
  request.least_move = -1

  expect schedule(request) fails :bad_satellite_count
  request.satellites = good.satellites
  expect schedule(request) fails :bad_shortest_turn
  request.shortest_turn = good.shortest_turn
  expect schedule(request) fails :bad_latitude
  request.station = good.station
  expect schedule(request) fails :bad_tolerance
  request.tolerance = good.tolerance
  expect schedule(request) fails :bad_speed
  request.rotator = good.rotator
  expect schedule(request) fails :antenna_past_stop
  request.antenna = good.antenna
  expect schedule(request) fails :bad_span
  request.span = good.span
  expect schedule(request) fails :bad_least_move
  request.least_move = good.least_move
  expect schedule(request) succeeds
}

test "a satellite is left out for its elements, then its frequencies, and then its elements' age" {
  (inclination, downlink, uplink, problem) = each(
    (181.0, 0, 0, Problem.bad_inclination),
    (65.0, 0, 0, Problem.bad_frequency),
    (65.0, 435_000_000, -1, Problem.bad_frequency),
    (65.0, 435_000_000, 0, Problem.elements_too_old),
  )

  elements = Elements { ..a.elements, epoch: epoch - 20 * day, inclination }
  expect schedule(request_for([Satellite { elements, downlink, uplink }])).left_out
    == [LeftOut { satellite: 0, problem }]
}

test "only the points that the span keeps count toward an idle run" {
  (in_reach, set) = (at(4, 59, 2000), at(5, 3, 29_866))
  (start, turn_start, points) =
    each((at(4, 57, 2000), in_reach, 268), (at(4, 57, 3000), at(4, 57, 3000), 387))
  made = schedule(at_fixed_elevation(without_uplinks([a]), Span { start, end: at(5, 10) }))
  expect outline(made) == [(0, turn_start, set, points)]
  expect made.passes.map(pass => as_tuples(pass.gaps)) == [[(start, in_reach, :beyond_stop)]]
}
