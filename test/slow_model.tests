// A slow model of the rules on sharing. It takes its passes from `plan`, and tries each point.
// Keep it apart from the code that makes a schedule, or one slip would change both.

import ../satpass { plan }
import ../src/aim
import ../src/area { Position }
import ../src/orbit { UnixMs }
import ../src/planning { Pass }
import ../src/point { Point }
import ../src/sharing { Schedule, ScheduleRequest }
import ../src/tracking
import ./answers { aims_at, is_in_time }
import ./requests { alone }

// Returns whether each point is in an unbroken run of 120 or more that are out of reach.
pub fn idle_slowly(request: ScheduleRequest, points: [Point]) -> List<Bool> {
  in_reach = aims_at(request, points).map(aim => aim.is_in_reach(request.rotator))
  var idle = List<Bool>()
  for run in in_reach.chunks_by(is_in_reach => is_in_reach) {
    idle.grow_by(run.size, not run[0] and run.size >= 120)
  }

  idle
}

pub data Booking { start: UnixMs, end: UnixMs, satellite: Int, path: List<Position> }

// Returns the turns, and those that were dropped for never being on the satellite.
pub fn booked_slowly(request: ScheduleRequest) -> (List<Booking>, List<Booking>) {
  var booked = List<Booking>(), useless = List<Booking>()
  for satellite in 0..request.satellites.size {
    passes = plan(alone(request, satellite)) catch _ { continue }
    for pass in passes {
      idle = idle_slowly(request, pass.points)
      for part in pass.points.split_where(point => idle[(point.time - pass.rise) / 1000]) {
        free = part.filter(point => not booked.any(turn => turn.start <= point.time <= turn.end))
        stretches = free.group_by(point => booked.count(turn => turn.end < point.time))
        for _, points in stretches {
          turn = turn_slowly(request, booked, satellite, pass, part, points) else continue
          own = aims_at(request, points)
          hits = tracking.hits_of(own, turn.path).size
          is_whole = turn.path.size == part.size
          is_in_contact = turn.start == request.span.start and own[0].is_met_by(request.antenna)
          if is_whole and hits == 0 {
            useless.push(turn)
          } else if is_whole or is_in_contact or hits >= request.shortest_turn {
            booked.push(turn)
          }
        }
      }
    }
  }

  (booked.sorted_by(turn => turn.start), useless)
}

fn turn_slowly(
  request: ScheduleRequest,
  booked: [Booking],
  satellite: Int,
  pass: Pass,
  part: [Point],
  points: [Point],
) -> Booking? {
  (rotator, start) = (request.rotator, points[0].time)
  before = booked.filter(turn => turn.end < start).max_by(turn => turn.end)
  after = booked.filter(turn => turn.start > start).min_by(turn => turn.start)
  now = before.map(turn => turn.path[turn.path.size - 1]) else request.antenna
  seconds = Size((start - (before?.end else request.span.start)) / 1000)
  ends = points.map(point => if point.time + 1000 > pass.set { pass.set } else { point.time })

  var aims = aims_at(request, points)
  var path = tracking.full_path(rotator, now, seconds, aims)
  var gives_way = points.last() != part.last()
  while after is some(next) {
    leaves_enough = List.filled_by(path.size, i => {
      ends[i] < next.start and is_in_time(rotator, path[i], ends[i], next.path[0], next.start)
    })

    if not gives_way and leaves_enough[path.size - 1] { break }
    gives_way = true
    last = try tracking.hits_of(aims, path).filter(i => leaves_enough[i]).max()
    if last == path.size - 1 { break }

    path.truncate(last + 1)
    aims.truncate(last + 1)
    if not tracking.stands_alone(rotator, now, seconds, aims, path) {
      path = tracking.full_path(rotator, now, seconds, aims)
    }
  }

  Booking { start, end: ends[path.size - 1], satellite, path }
}

pub fn bookings(made: Schedule) -> List<Booking> {
  made.turns.map(turn => Booking {
    start: turn.start,
    end: turn.end,
    satellite: made.passes[turn.pass].satellite,
    path: turn.points.map(point => point.antenna),
  })
}
