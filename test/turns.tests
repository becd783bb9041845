// Which turns a schedule gives to satellites that want the antenna at the same time.

import random
import ../satpass { plan, schedule }
import ../src/radio { Correction }
import ../src/samples { as_tuples, at, home }
import ../src/sharing { Satellite, ScheduleRequest }
import ../src/sky { Station }
import ../src/timeline { Turn }
import ./answers { is_in_time, outline, share_of, turn_of_a }
import ./generators { any_schedule_request }
import ./requests { a, a_pass, alone, b, b_pass, g, request_for }
import ./slow_model { booked_slowly, bookings }

test "a satellite on its own is followed as a plan would, with corrections for each link" {
  made = schedule(request_for([a]))
  expect outline(made) == [(0, a_pass.start, a_pass.end, 681)]
  expect made.passes.size == 1 and made.passes[0].gaps.is_empty() and made.left_out.is_empty()

  (turn, planned) = (made.turns[0], plan(alone(request_for([a]), 0))[0])
  expect turn.park.azimuth == 327_755
  expect turn.points.map(point => point.antenna) == planned.points.map(point => point.antenna)
  expect turn.points[0].doppler == Correction { receive: 8285, transmit: -2779 }

  silent = schedule(request_for([Satellite { ..a, uplink: 0 }])).turns[0]
  expect silent.points.map(point => (point.doppler.receive, point.doppler.transmit))
    == turn.points.map(point => (point.doppler.receive, 0))
}

test "a less wanted pass gives way in time to park for a more wanted one" {
  made = schedule(request_for([a, b]))
  expect made.passes.map(pass => (pass.satellite, pass.rise, pass.set))
    == [(1, b_pass.start, b_pass.end), (0, a_pass.start, a_pass.end)]
  expect outline(made)
    == [(1, b_pass.start, at(3, 11, 41_349), 267), (0, a_pass.start, a_pass.end, 681)]
  expect made.turns[0].points[266].antenna.azimuth == 236_607
  expect as_tuples(made.passes[0].gaps) == [(at(3, 11, 41_349), b_pass.end, :busy)]
  expect made.turns[1] == Turn { ..turn_of_a(), pass: 1 } and made.passes[1].gaps.is_empty()
}

test "a less wanted pass takes over from where the antenna was left" {
  made = schedule(request_for([b, a]))
  expect outline(made)
    == [(0, b_pass.start, b_pass.end, 566), (1, at(3, 16, 41_269), a_pass.end, 398)]
  expect made.turns[1].park == made.turns[0].points[565].antenna
  expect made.turns[1].park.azimuth == 185_386
  expect made.passes[0].gaps.is_empty()
  expect as_tuples(made.passes[1].gaps) == [(a_pass.start, at(3, 17, 8269), :busy)]
}

test "part of a pass is dropped if it's shorter than the shortest turn" {
  usual = request_for([a, b])
  expect schedule(ScheduleRequest { ..usual, shortest_turn: 267 }) == schedule(usual)

  made = schedule(ScheduleRequest { ..usual, shortest_turn: 268 })
  expect outline(made) == [(0, a_pass.start, a_pass.end, 681)]
  expect as_tuples(made.passes[0].gaps) == [(b_pass.start, b_pass.end, :busy)]
}

test "a whole pass keeps its turn, even if it's shorter than the shortest turn" {
  made = schedule(ScheduleRequest {
    ..request_for([a, b]),
    shortest_turn: 600,
    station: Station { ..home, horizon: 8.8 },
  })

  expect (made.passes[0].rise, made.passes[0].set) == (at(3, 11, 49_918), at(3, 12, 7125))
  expect outline(made)[0] == (1, at(3, 11, 49_918), at(3, 12, 7125), 18)
}

test "a satellite that's always up fills the time around a more wanted one" {
  made = schedule(request_for([a, g]))
  expect outline(made) == [
    (1, at(3, 0), at(3, 11, 30_000), 691),
    (0, a_pass.start, a_pass.end, 681),
    (1, at(3, 23, 19_000), at(4, 0), 2202),
  ]

  expect made.turns[1] == Turn { ..turn_of_a(), pass: 1 }
  expect made.passes[0].is_rise_cut and made.passes[0].is_set_cut
  expect as_tuples(made.passes[0].gaps)
    == [(at(3, 0), at(3, 0, 27_000), :too_slow), (at(3, 11, 30_000), at(3, 24, 7000), :busy)]
}

test "a pass is listed as busy if a more wanted satellite is always up" {
  made = schedule(request_for([g, a]))
  expect outline(made) == [(0, at(3, 0), at(4, 0), 3601)]
  expect as_tuples(made.passes[1].gaps) == [(a_pass.start, a_pass.end, :busy)]
}

test "adding satellites to the end of the list changes nothing for those before" (seed: u32) {
  var rng = random.new(seed)
  request = any_schedule_request(edit rng)
  count = 1 + rng.below(request.satellites.size - 1)
  shorter = schedule(ScheduleRequest { ..request, satellites: request.satellites[..count] })
  longer = schedule(request)
  for satellite in 0..count {
    expect share_of(longer, satellite) == share_of(shorter, satellite)
  }
}

test "the turns are those of a slow model" (seed: u32) {
  var rng = random.new(seed)
  request = any_schedule_request(edit rng)
  expect bookings(schedule(request)) == booked_slowly(request).0
}

test "the rotator can do all that a schedule asks, and the radio stays on each link" (seed: u32) {
  var rng = random.new(seed)
  request = any_schedule_request(edit rng)
  made = schedule(request)
  var antenna = request.antenna, time = request.span.start
  for number, turn in made.turns {
    expect number == 0 or time < turn.start
    expect turn.points[0].time == turn.start and turn.points[0].antenna == turn.park
    Satellite { downlink, uplink, .. } = request.satellites[made.passes[turn.pass].satellite]
    for point in turn.points {
      expect request.rotator.travel().has(point.antenna)
      expect is_in_time(request.rotator, antenna, time, point.antenna, point.time)
      (antenna, time) = (point.antenna, point.time)

      shift = 1.0 - point.satellite.range_rate / 299_792.458
      expect F64(downlink + point.doppler.receive).is_near(F64(downlink) * shift, 0.502)
      expect (F64(uplink + point.doppler.transmit) * shift).is_near(F64(uplink), 0.502)
    }

    time = turn.end
  }
}
