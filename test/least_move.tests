// What a least move does to a plan and to a schedule.

import random
import ../satpass { plan, schedule }
import ../src/area { Position }
import ../src/moves
import ../src/planning { Pass, Request }
import ../src/rotator { Axis, Rotator }
import ../src/samples { as_tuples, at, home, rotator_with }
import ../src/sharing { Schedule, ScheduleRequest }
import ../src/sky { Station }
import ../src/timeline { Turn }
import ./answers { is_on_target_outside_gaps, only_pass, outline, turning_in }
import ./generators { any_plan_request, any_schedule_request }
import ./requests {
  a, a_pass, alone, b, b_pass, on_balcony, plan_of_a, request_for, without_uplinks,
}

// A low pass, with a least move of two degrees.
const spared = Request { ..plan_of_a, least_move: 2000 }

test "a least move of 0 or 1 holds nothing back" {
  pass = only_pass(plan_of_a)
  moved = moves.among(pass.points)
  expect (pass.points.size, moved.azimuth.size, moved.elevation.size) == (681, 654, 680)
  expect only_pass(Request { ..spared, least_move: 1 }) == pass
}

test "a least move gives fewer moves, and the same corrections" {
  pass = only_pass(spared)
  expect pass.points.map(point => point.doppler)
    == only_pass(plan_of_a).points.map(point => point.doppler)
  expect pass.gaps.is_empty() and pass.park == Position { azimuth: 327_755, elevation: 0 }
  expect pass.points.last()?.antenna == Position { azimuth: 450_000, elevation: 5 }

  moved = moves.among(pass.points)
  expect moved.azimuth.size == 59 and moved.azimuth[0] == (at(3, 12, 22_269), 329_803)
  expect moved.elevation.size == 17 and moved.elevation[0] == (at(3, 12, 37_269), 2049)
}

const flipped = Request { ..spared, rotator: rotator_with(0, 360, 180) }

test "a flipped antenna is held back on the rotator's own scales" {
  pass = only_pass(flipped)
  expect pass.park == Position { azimuth: 147_755, elevation: 180_000 }
  expect pass.points.last()?.antenna == Position { azimuth: 272_273, elevation: 179_995 }

  moved = moves.among(pass.points)
  expect moved.azimuth.size == 60
  expect moved.elevation.size == 17 and moved.elevation[0] == (at(3, 12, 37_269), 177_951)
}

test "a motor moves when it has exactly the least move to go" {
  (least_move, ms, azimuth) = each((2048, 22_269, 149_803), (2049, 23_269, 149_892))
  moved = moves.among(only_pass(Request { ..flipped, least_move }).points)
  expect moved.azimuth[0] == (at(3, 12, ms), azimuth)
}

test "a short pass still ends at its planned position" {
  pass =
    only_pass(Request { ..spared, elements: b.elements, station: Station { ..home, horizon: 8.8 } })

  expect pass.points.size == 18 and pass.park == Position { azimuth: 234_752, elevation: 8800 }
  last = pass.points[17].time
  moved = moves.among(pass.points)
  expect moved.azimuth == [(at(3, 11, 59_918), 232_583), (last, 231_064)]
  expect moved.elevation == [(last, 8801)]
}

test "with the largest least move, a low pass needs no tilting, even from a slow motor" {
  rotator = Rotator {
    azimuth: Axis { ..spared.rotator.azimuth, speed: 30_000 },
    elevation: Axis { ..spared.rotator.elevation, speed: each(30_000, 3000) },
  }

  pass = only_pass(Request { ..spared, rotator, tolerance: 45_000, least_move: 20_000 })
  moved = moves.among(pass.points)
  expect moved.azimuth.size == 7 and moved.azimuth[0] == (at(3, 14, 46_269), 347_810)
  expect pass.park.elevation == 0 and moved.elevation == [(pass.points[680].time, 5)]
}

test "a least move that's too much for the motors or the tolerance still saves most moves" {
  request = each(
    Request { ..spared, tolerance: 45_000, least_move: 20_000 },
    Request { ..spared, tolerance: 2000 },
  )

  (pass, planned) = (only_pass(request), only_pass(Request { ..request, least_move: 0 }))
  Request { rotator, tolerance, least_move, .. } = request
  moves.expect_held_back(rotator, tolerance, least_move, planned.points, pass.points)
  expect is_on_target_outside_gaps(request, [pass])

  moved = moves.among(pass.points)
  expect moved.azimuth.size < 90 and moved.elevation.size < 30
}

test "in a plan, a least move only holds the motors back, by the plain rule if harmless" (
  seed: u32,
) {
  set_time_limit(120s)  // Some of these passes last for a day.
  var rng = random.new(seed)
  request = Request { ..any_plan_request(edit rng), least_move: moves.any_least_move(edit rng) }
  (passes, planned) = (plan(request), plan(Request { ..request, least_move: 0 }))
  expect passes.size == planned.size and is_on_target_outside_gaps(request, passes)

  Request { rotator, tolerance, least_move, .. } = request
  for i, pass in passes {
    expect Pass { ..pass, points: planned[i].points } == planned[i]
    moves.expect_held_back(rotator, tolerance, least_move, planned[i].points, pass.points)
    for gap in pass.gaps {
      (turned, needed) = turning_in(pass, gap)
      expect turned == needed
    }
  }
}

test "a least move holds the motors back in each turn" {
  request = ScheduleRequest { ..request_for(without_uplinks([a, b])), least_move: 2000 }

  made = schedule(request)
  expect outline(made)
    == [(1, b_pass.start, at(3, 11, 41_349), 267), (0, a_pass.start, a_pass.end, 681)]
  expect made.turns[0].points[266].antenna == Position { azimuth: 236_607, elevation: 8763 }
  expect as_tuples(made.passes[0].gaps) == [(at(3, 11, 41_349), b_pass.end, :busy)]

  moved = moves.among(made.turns[0].points)
  expect moved.azimuth.size == 21 and moved.azimuth[0] == (at(3, 7, 34_349), 278_171)
  expect moved.elevation.size == 5

  alone = plan(Request { ..alone(request, 0), least_move: 2000 })[0]
  expect made.turns[1].points.map(point => point.antenna)
    == alone.points.map(point => point.antenna)
}

test "a least move ends a part at its planned position, and changes no turn's times and no gap" {
  request = on_balcony(without_uplinks([b, a]), 250_000)
  (made, planned) = (schedule(ScheduleRequest { ..request, least_move: 2000 }), schedule(request))
  expect outline(made) == outline(planned) and made.passes == planned.passes

  points = made.turns[0].points
  moved = moves.among(points)
  expect outline(made)[0].0 == 0
  expect (points.size, moved.azimuth.size, moved.elevation.size) == (227, 15, 5)
  expect points[225].antenna == Position { azimuth: 250_000, elevation: 8080 }
  expect points[226].antenna == Position { azimuth: 250_000, elevation: 8277 }
  expect points[226] == planned.turns[0].points[226]
}

test "in a schedule, a least move only holds the motors back, by the plain rule if harmless" (
  seed: u32,
) {
  var rng = random.new(seed)
  request = any_schedule_request(edit rng)
  least_move = moves.any_least_move(edit rng)
  (made, planned) = (schedule(ScheduleRequest { ..request, least_move }), schedule(request))
  expect Schedule { ..made, turns: planned.turns } == planned
  expect made.turns.size == planned.turns.size
  for i, turn in made.turns {
    points = planned.turns[i].points
    expect Turn { ..turn, points } == planned.turns[i]
    moves.expect_held_back(request.rotator, request.tolerance, least_move, points, turn.points)
  }
}
