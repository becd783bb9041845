// What happens when one plan or schedule takes over from another.

import random
import ../satpass { plan, schedule }
import ../src/area { Millidegrees, Position }
import ../src/orbit { Span, UnixMs }
import ../src/rotator { Axis, Rotator }
import ../src/samples { as_tuples, at }
import ../src/sharing { Satellite, Schedule, ScheduleRequest }
import ./answers { aims_at, outline, share_of }
import ./generators { any_schedule_request }
import ./requests { a, a_pass, alone, b, b_pass, g, request_for }
import ./slow_model { booked_slowly, bookings }

fn starting(start: UnixMs, satellites: [Satellite]) -> ScheduleRequest {
  ScheduleRequest { ..request_for(satellites), span: Span { start, end: at(4, 0) } }
}

test "a new schedule keeps a contact that's under way, however little is left of it" {
  request = ScheduleRequest { ..starting(at(3, 8), [a, b]), shortest_turn: 240 }
  expect outline(schedule(request)) == [(0, a_pass.start, a_pass.end, 681)]

  on_b = Position { azimuth: 275_269, elevation: 1909 }
  made = schedule(ScheduleRequest { ..request, antenna: on_b })
  expect outline(made)
    == [(1, at(3, 8), at(3, 11, 42_000), 223), (0, a_pass.start, a_pass.end, 681)]
  expect as_tuples(made.passes[0].gaps) == [(at(3, 11, 42_000), b_pass.end, :busy)]
}

test "only a more wanted satellite ends a contact when a new schedule takes over" (seed: u32) {
  var rng = random.new(seed)
  var request = any_schedule_request(edit rng)
  earlier = schedule(request)
  turn = rng.choice(earlier.turns) else return
  point = turn.points[rng.below(turn.points.size)]
  pass = earlier.passes[turn.pass]

  request.span = Span { start: point.time, end: max(point.time, request.span.end) }
  request.antenna = point.antenna
  request.shortest_turn = 1 + rng.below(3600)
  made = schedule(request)
  expect bookings(made) == booked_slowly(request).0

  // At a pass's last point, there's no more contact to keep.
  if aims_at(request, [point])[0].is_met_by(point.antenna) and point.time + 1000 <= pass.set {
    first = bookings(made)[0]
    expect first.start == point.time and first.satellite <= pass.satellite
  }
}

test "a pass that sets before the antenna can get there leaves its time to the others" {
  start = at(3, 16, 20_000)
  made = schedule(starting(start, [b, g]))
  expect outline(made) == [(1, start, at(4, 0), 2621)]
  expect as_tuples(made.passes[0].gaps) == [(start, b_pass.end, :too_slow)]
  expect as_tuples(made.passes[1].gaps) == [(start, at(3, 16, 47_000), :too_slow)]
}

// How far README.md says that a span should run past the takeover, in milliseconds.
fn longest_move(rotator: Rotator) -> Int {
  max(seconds_across(rotator.azimuth), seconds_across(rotator.elevation)) * 1000
}

fn seconds_across(axis: Axis) -> Int { (axis.high_stop - axis.low_stop).ceil_div(axis.speed) }

test "a span has to run past the takeover for a pass that rises just after it to be parked for" {
  (takeover, usual) = (at(3, 11, 55_000), request_for([a]))
  late = starting(takeover, [a])
  short = ScheduleRequest { ..usual, span: Span { ..usual.span, end: takeover } }
  expect schedule(short).turns.is_empty() and plan(alone(short, 0)).is_empty()
  expect as_tuples(schedule(late).passes[0].gaps) == [(a_pass.start, at(3, 12, 50_269), :too_slow)]

  longer = ScheduleRequest { ..usual, span: Span { ..usual.span, end: at(3, 13, 10_000) } }
  park = Position { azimuth: 327_755, elevation: 0 }
  expect longer.span.end == takeover + longest_move(usual.rotator)
  expect schedule(longer).turns[0].park == park and plan(alone(longer, 0))[0].park == park

  parked = ScheduleRequest { ..late, antenna: park }
  expect schedule(parked).passes[0].gaps.is_empty()
  expect plan(alone(parked, 0))[0].gaps.is_empty()
}

// Returns where motors that run at full speed have got to, when they follow this schedule.
fn antenna_at(made: Schedule, request: ScheduleRequest, time: UnixMs) -> Position {
  var antenna = request.antenna, since = request.span.start
  for turn in made.turns {
    for point in turn.points {
      if point.time > time {
        (rotator, goal, ms) = (request.rotator, point.antenna, max(time - since, 0))
        return Position {
          azimuth: toward(rotator.azimuth, antenna.azimuth, goal.azimuth, ms),
          elevation: toward(rotator.elevation, antenna.elevation, goal.elevation, ms),
        }
      }

      (antenna, since) = (point.antenna, point.time)
    }

    since = turn.end
  }

  antenna
}

fn toward(axis: Axis, from: Millidegrees, to: Millidegrees, ms: Int) -> Millidegrees {
  most = (axis.speed * ms).ceil_div(1000)
  to.clamp(from - most, from + most)
}

test "a takeover as README.md advises leaves the most wanted pass time to park" (seed: u32) {
  var rng = random.new(seed)
  request = any_schedule_request(edit rng)
  (passes, _) = share_of(schedule(request), 0)
  pass = passes.first_where(pass => not pass.is_rise_cut and pass.gaps.is_empty()) else return

  // Only whole seconds count toward parking, so this is a whole number of them before rise.
  overlap = longest_move(request.rotator)
  takeover =
    pass.rise - rng.below(min(overlap * 2, pass.rise - request.span.start) / 1000 + 1) * 1000
  first = ScheduleRequest { ..request, span: Span { ..request.span, end: takeover + overlap } }
  next = ScheduleRequest {
    ..request,
    span: Span { ..request.span, start: takeover },
    antenna: antenna_at(schedule(first), first, takeover),
  }

  expect share_of(schedule(next), 0).0.has(pass)
}
