// How a satellite that's out of reach gives up the antenna in a schedule.

import ../satpass { plan, schedule }
import ../src/area { Position }
import ../src/orbit { Elements, Span }
import ../src/rotator { Axis }
import ../src/samples { as_tuples, at, rotator_with }
import ../src/sharing { Satellite, ScheduleRequest }
import ./answers { outline, share_of }
import ./requests {
  a, a_pass, alone, b, b_pass, g, on_balcony, request_for, satellite_with, without_uplinks,
}

test "a pass that's out of reach leaves its time to the others" {
  made = schedule(ScheduleRequest {
    ..request_for([a, b]),
    rotator: rotator_with(150, 300, 90),
    antenna: Position { azimuth: 200_000, elevation: 0 },
  })

  expect outline(made) == [(1, b_pass.start, b_pass.end, 566)] and made.passes[0].gaps.is_empty()
  expect as_tuples(made.passes[1].gaps) == [(a_pass.start, a_pass.end, :beyond_stop)]
}

test "a satellite gives up the antenna when it goes out of reach, but not in a plan" {
  request = ScheduleRequest { ..on_balcony([b, a], 250_000), shortest_turn: each(60, 600) }
  made = schedule(request)
  expect outline(made)
    == [(0, b_pass.start, at(3, 11, 1349), 227), (1, a_pass.start, a_pass.end, 681)]
  expect as_tuples(made.passes[0].gaps) == [(at(3, 11, 1349), b_pass.end, :beyond_stop)]
  expect made.passes[1].gaps.is_empty()
  expect plan(alone(request, 0))[0].points.size == 566
}

test "a run of 120 points out of reach is idle, and one of 119 isn't" {
  expect outline(schedule(on_balcony([b, a], 206_000)))
    == [(0, b_pass.start, b_pass.end, 566), (1, at(3, 16, 41_269), a_pass.end, 398)]
  expect outline(schedule(on_balcony([b, a], 206_100)))
    == [(0, b_pass.start, at(3, 14, 40_349), 446), (1, at(3, 14, 41_269), a_pass.end, 518)]
}

// The antenna can't tilt from 15 degrees, and has a tolerance of 16.
fn at_fixed_elevation(satellites: [Satellite], span: Span) -> ScheduleRequest {
  var request = ScheduleRequest { ..request_for(satellites), span, tolerance: 16_000 }
  request.rotator.elevation = Axis { low_stop: 15_000, high_stop: 15_000, speed: 3000 }
  request.antenna.elevation = 15_000
  request
}

test "a satellite that's up all day only has the antenna for the hours that it's in reach" {
  w = satellite_with(Elements { ..g.elements, inclination: 5.0 })
  request = at_fixed_elevation([w, a], Span { start: at(1, 0), end: at(23, 0) })
  made = schedule(request)

  (w_passes, w_turns) = share_of(made, 0)
  expect w_turns.map(turn => (turn.start, turn.end)) == [(at(5, 9, 44_000), at(14, 0, 49_000))]
  expect w_passes.size == 1
    and as_tuples(w_passes[0].gaps) == [
      (request.span.start, w_turns[0].start, :beyond_stop),
      (w_turns[0].end, request.span.end, :beyond_stop),
    ]

  (passes, turns) = share_of(made, 1)
  lost = passes.first_where(pass => pass.rise == at(6, 29, 54_888)) else panic("it's listed")
  expect passes.size == 7 and turns.size == 8
  expect passes.flat_map(pass => as_tuples(pass.gaps)) == [
    (at(4, 55, 9890), at(4, 59, 1890), :beyond_stop),
    (lost.rise, lost.set, :busy),
    (at(20, 36, 22_399), at(20, 39, 47_399), :beyond_stop),
  ]

  for gap in passes.flat_map(pass => pass.gaps).filter(gap => gap.cause == :beyond_stop) {
    expect turns.any(turn => turn.end == gap.start) and turns.any(turn => turn.start == gap.end)
  }
}

test "only the points that the span keeps count toward an idle run" {
  (in_reach, set) = (at(4, 59, 2000), at(5, 3, 29_866))
  (start, turn_start, points) =
    each((at(4, 57, 2000), in_reach, 268), (at(4, 57, 3000), at(4, 57, 3000), 387))
  made = schedule(at_fixed_elevation(without_uplinks([a]), Span { start, end: at(5, 10) }))
  expect outline(made) == [(0, turn_start, set, points)]
  expect made.passes.map(pass => as_tuples(pass.gaps)) == [[(start, in_reach, :beyond_stop)]]
}
