// Checks what a plan's request and a schedule's have in common.

import ./aim { Tolerance }
import ./area { Millidegrees, Position }
import ./orbit { Orbit, Span, UnixMs }
import ./problem { Problem }
import ./rotator { Rotator }
import ./sparing { LeastMove }

// What every pass is planned with. The antenna is at `antenna` at `start`.
pub data Terms {
  rotator: Rotator,
  antenna: Position,
  start: UnixMs,
  tolerance: Tolerance,
  least_move: LeastMove,
}

// The order of these checks decides which problem a caller is given.
//
// A plan gives its one orbit, and is refused if that isn't trusted for the span. A schedule gives
// none, since it leaves such a satellite out and carries on.
pub fn Terms.new(
  rotator: Rotator,
  antenna: Position,
  span: Span,
  tolerance: Millidegrees,
  least_move: Millidegrees,
  only_orbit: Orbit?,
) -> Terms fails Problem {
  checked_tolerance = Tolerance.of(tolerance) else fail :bad_tolerance
  rotator.check()
  if not rotator.travel().has(antenna) { fail :antenna_past_stop }
  if span.end < span.start { fail :bad_span }
  if only_orbit is some(orbit) { orbit.check_age(span) }

  Terms {
    rotator,
    antenna,
    start: span.start,
    tolerance: checked_tolerance,
    least_move: LeastMove.of(least_move) else fail :bad_least_move,
  }
}

pub spec fn Terms.make_sense(self) -> Bool {
  @rotator.has_speed() and @rotator.is_within_stops(@antenna)
}
