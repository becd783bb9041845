// Helpers that read a plan or a schedule.

import ../satpass { plan, schedule }
import ../src/aim
import ../src/area { Position }
import ../src/gaps { Gap }
import ../src/orbit { UnixMs }
import ../src/planning { Pass, Request }
import ../src/point { Point }
import ../src/rotator { Rotator }
import ../src/samples { degrees_off }
import ../src/sharing { ListedPass, Schedule, ScheduleRequest }
import ../src/timeline { Turn }
import ./requests { a, request_for }

pub fn only_pass(request: Request) -> Pass {
  [pass] = plan(request) else panic("one pass")
  pass
}

pub fn is_on_target_outside_gaps(request: Request, passes: [Pass]) -> Bool {
  passes.all(pass => pass.points.all(point => {
    degrees_off(point.antenna, point.satellite) <= F64(request.tolerance) / 1000.0
      or pass.gaps.any(gap => gap.start <= point.time <= gap.end)
  }))
}

// Returns how far the antenna turns during a gap, and how far apart the gap's ends are.
pub fn turning_in(pass: Pass, gap: Gap) -> (Int, Int) {
  azimuths = pass.points
    .filter(point => gap.start <= point.time <= gap.end)
    .map(point => point.antenna.azimuth)
  steps = List.filled_by(azimuths.size - 1, i => azimuths[i + 1] - azimuths[i])
  (steps.sum(step => step.abs()), steps.sum().abs())
}

// Returns each turn's satellite, start, end and number of points.
pub fn outline(made: Schedule) -> List<(Int, UnixMs, UnixMs, Int)> {
  made.turns.map(turn => (made.passes[turn.pass].satellite, turn.start, turn.end, turn.points.size))
}

// Returns one satellite's passes and turns, which mustn't depend on the passes' numbers.
pub fn share_of(made: Schedule, satellite: Int) -> (List<ListedPass>, List<Turn>) {
  turns = made.turns.filter(turn => made.passes[turn.pass].satellite == satellite)
  (
    made.passes.filter(pass => pass.satellite == satellite),
    turns.map(turn => Turn {
      ..turn,
      pass: made.passes[..turn.pass].count(pass => pass.satellite == satellite),
    }),
  )
}

pub fn turn_of_a() -> Turn { schedule(request_for([a])).turns[0] }

pub fn aims_at(request: ScheduleRequest, points: [Point]) -> List<aim.Aim> {
  aim.aims_along(request.rotator, points.map(point => point.satellite), request.tolerance)
}

pub fn is_in_time(
  rotator: Rotator,
  from: Position,
  since: UnixMs,
  to: Position,
  until: UnixMs,
) -> Bool {
  seconds = (until - since) / 1000
  since <= until
    and (to.azimuth - from.azimuth).abs() <= rotator.azimuth.speed * seconds
    and (to.elevation - from.elevation).abs() <= rotator.elevation.speed * seconds
}
