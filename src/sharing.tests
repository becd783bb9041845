import ../satpass { Request }
import ./gaps { Cause }
import ./samples { day, epoch, geostationary, home, hour, low, minute, rotator_with }

fn satellite_with(elements: Elements) -> Satellite {
  Satellite { elements, downlink: 435_000_000, uplink: 145_900_000 }
}

// The two low ones overlap, and the third is always up.
const a = satellite_with(Elements { ..low, decay: 0.00002 })

const b =
  satellite_with(Elements { ..low, inclination: 52.0, ascending_node: 0.0, mean_anomaly: 40.0 })

const g = satellite_with(Elements {
  ..geostationary,
  ascending_node: 0.0,
  argument_of_perigee: 0.0,
  mean_anomaly: 126.0,
})

// Returns a time after 03:00.
fn at(minutes: Int, ms: Int) -> UnixMs { epoch + 3 * hour + minutes * minute + ms }

const a_pass = Span { start: at(11, 58_269), end: at(23, 18_372) }
const b_pass = Span { start: at(7, 15_349), end: at(16, 40_982) }

fn request_for(satellites: [Satellite]) -> ScheduleRequest {
  ScheduleRequest {
    satellites,
    station: home,
    span: Span { start: at(0, 0), end: at(60, 0) },
    rotator: rotator_with(0, 450, 90),
    antenna: Position { azimuth: 0, elevation: 0 },
    tolerance: 5000,
    shortest_turn: 60,
  }
}

fn ScheduleRequest.alone(self, number: Int) -> Request {
  Request {
    elements: @satellites[number].elements,
    station: @station,
    span: @span,
    frequency: @satellites[number].downlink,
    rotator: @rotator,
    antenna: @antenna,
    tolerance: @tolerance,
  }
}

fn ListedPass.gap_list(self) -> List<(UnixMs, UnixMs, Cause)> {
  @gaps.map(gap => (gap.start, gap.end, gap.cause))
}

// Returns each turn's satellite, start, end and number of points.
fn Schedule.outline(self) -> List<(Int, UnixMs, UnixMs, Int)> {
  @turns.map(turn => (@passes[turn.pass].satellite, turn.start, turn.end, turn.points.size))
}

fn turn_of_a() -> Turn { schedule(request_for([a])).turns[0] }

test "a satellite on its own is followed as a plan would, with corrections for each link" {
  made = schedule(request_for([a]))
  expect made.outline() == [(0, a_pass.start, a_pass.end, 681)]
  expect made.passes.size == 1 and made.passes[0].gaps.is_empty() and made.left_out.is_empty()

  (turn, planned) = (made.turns[0], satpass.plan(request_for([a]).alone(0))[0])
  expect turn.park.azimuth == 327_755
  expect turn.points.map(point => point.antenna) == planned.points.map(point => point.antenna)
  expect turn.points[0].doppler == radio.Correction { receive: 8285, transmit: -2779 }

  silent = schedule(request_for([Satellite { ..a, uplink: 0 }])).turns[0]
  expect silent.points.map(point => (point.doppler.receive, point.doppler.transmit))
    == turn.points.map(point => (point.doppler.receive, 0))
}

test "a less wanted pass gives way in time to park for a more wanted one" {
  made = schedule(request_for([a, b]))
  expect made.passes.map(pass => (pass.satellite, pass.rise, pass.set))
    == [(1, b_pass.start, b_pass.end), (0, a_pass.start, a_pass.end)]
  expect made.outline()
    == [(1, b_pass.start, at(11, 41_349), 267), (0, a_pass.start, a_pass.end, 681)]
  expect made.turns[0].points[266].antenna.azimuth == 236_607
  expect made.passes[0].gap_list() == [(at(11, 41_349), b_pass.end, :busy)]
  expect made.turns[1] == Turn { ..turn_of_a(), pass: 1 } and made.passes[1].gaps.is_empty()
}

test "a less wanted pass takes over from where the antenna was left" {
  made = schedule(request_for([b, a]))
  expect made.outline()
    == [(0, b_pass.start, b_pass.end, 566), (1, at(16, 41_269), a_pass.end, 398)]
  expect made.turns[1].park == made.turns[0].points[565].antenna
  expect made.turns[1].park.azimuth == 185_386
  expect made.passes[0].gaps.is_empty()
  expect made.passes[1].gap_list() == [(a_pass.start, at(17, 8269), :busy)]
}

test "part of a pass is dropped if it's shorter than the shortest turn" {
  usual = request_for([a, b])
  expect schedule(ScheduleRequest { ..usual, shortest_turn: 267 }) == schedule(usual)

  made = schedule(ScheduleRequest { ..usual, shortest_turn: 268 })
  expect made.outline() == [(0, a_pass.start, a_pass.end, 681)]
  expect made.passes[0].gap_list() == [(b_pass.start, b_pass.end, :busy)]
}

test "a whole pass isn't" {
  made = schedule(ScheduleRequest {
    ..request_for([a, b]),
    shortest_turn: 600,
    station: Station { ..home, horizon: 8.8 },
  })

  expect (made.passes[0].rise, made.passes[0].set) == (at(11, 49_918), at(12, 7125))
  expect made.outline()[0] == (1, at(11, 49_918), at(12, 7125), 18)
}

test "a satellite that's always up fills the time around a more wanted one" {
  made = schedule(request_for([a, g]))
  expect made.outline() == [
    (1, at(0, 0), at(11, 30_000), 691),
    (0, a_pass.start, a_pass.end, 681),
    (1, at(23, 19_000), at(60, 0), 2202),
  ]

  expect made.turns[1] == Turn { ..turn_of_a(), pass: 1 }
  expect made.passes[0].is_rise_cut and made.passes[0].is_set_cut
  expect made.passes[0].gap_list()
    == [(at(0, 0), at(0, 27_000), :too_slow), (at(11, 30_000), at(24, 7000), :busy)]
}

test "if it's the more wanted, the other's pass is listed as busy" {
  made = schedule(request_for([g, a]))
  expect made.outline() == [(0, at(0, 0), at(60, 0), 3601)]
  expect made.passes[1].gap_list() == [(a_pass.start, a_pass.end, :busy)]
}

test "a pass that's out of reach leaves its time to the others" {
  made = schedule(ScheduleRequest {
    ..request_for([a, b]),
    rotator: rotator_with(150, 300, 90),
    antenna: Position { azimuth: 200_000, elevation: 0 },
  })

  expect made.outline() == [(1, b_pass.start, b_pass.end, 566)] and made.passes[0].gaps.is_empty()
  expect made.passes[1].gap_list() == [(a_pass.start, a_pass.end, :beyond_stop)]
}

test "passes that rise together are in the list's order" {
  made = schedule(request_for([a, g, a, g]))
  expect made.passes.map(pass => pass.satellite) == [1, 3, 0, 2]
  expect made.outline().map(turn => turn.0) == [1, 0, 1]
}

test "a pass that's under way at the span's end is followed until it sets" {
  usual = request_for([b, a])
  expect schedule(ScheduleRequest { ..usual, span: Span { ..usual.span, end: a_pass.start } })
    == schedule(usual)
}

test "a satellite with a problem is left out, and the others keep their numbers" {
  (faulty, problem) = each(
    (
      Satellite { ..a, elements: Elements { ..a.elements, epoch: epoch - 20 * day } },
      Problem.elements_too_old,
    ),
    (
      Satellite { ..a, elements: Elements { ..a.elements, epoch: epoch + 20 * day } },
      Problem.elements_too_new,
    ),
    (
      Satellite { ..a, elements: Elements { ..a.elements, inclination: 0.0 / 0.0 } },
      Problem.bad_inclination,
    ),
    (
      Satellite { ..a, elements: Elements { ..a.elements, mean_motion: 17.0 } },
      Problem.orbit_too_low,
    ),
    (Satellite { ..a, uplink: -1 }, Problem.bad_frequency),
    (Satellite { ..a, uplink: 3_000_000_000_001 }, Problem.bad_frequency),
    (Satellite { ..a, downlink: 0 }, Problem.bad_frequency),
  )

  left_out: List<LeftOut> = [LeftOut { satellite: 0, problem }]
  made = schedule(request_for([faulty, b]))
  expect made.left_out == left_out and made.passes.size == 1
  expect made.outline() == [(1, b_pass.start, b_pass.end, 566)]
  expect schedule(request_for([faulty])) == Schedule { passes: [], turns: [], left_out }
}

test "a span that no elements are trusted for leaves every satellite out" {
  span = Span { start: Int.min_value(), end: each(at(0, 0), Int.max_value()) }
  expect schedule(ScheduleRequest { ..request_for([a, b]), span }).left_out.size == 2
}

test "anything else that's wrong refuses the request, even if no satellite would be planned" {
  usual = request_for([each(a, Satellite { ..a, downlink: 0 })])
  expect schedule(request_for(List.filled(each(0, 101), a))) fails :bad_satellite_count
  expect schedule(ScheduleRequest {
    ..usual,
    shortest_turn: each(0, 3601),
  }) fails :bad_shortest_turn

  expect schedule(ScheduleRequest {
    ..usual,
    station: Station { ..home, latitude: 91.0 },
  }) fails :bad_latitude

  expect schedule(ScheduleRequest {
    ..usual,
    span: Span { start: at(0, 1), end: at(0, 0) },
  }) fails :bad_span

  expect schedule(ScheduleRequest { ..usual, tolerance: 9 }) fails :bad_tolerance
  expect schedule(ScheduleRequest {
    ..usual,
    rotator: rotator_with(360, 0, 90),
  }) fails :bad_azimuth_stops

  expect schedule(ScheduleRequest {
    ..usual,
    rotator: rotator_with(1, 360, 90),
  }) fails :antenna_past_stop
}

test "the ends of those ranges are accepted" {
  made =
    schedule(ScheduleRequest { ..request_for(List.filled(100, a)), shortest_turn: each(1, 3600) })
  expect made.passes.size == 100 and made.turns == [turn_of_a()]
}
