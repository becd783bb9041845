// Announces the parts of a pass in which the antenna will be off the satellite.

import ./aim { Aim, Lane }
import ./area { Millidegrees, Position, half_circle }
import ./orbit { Span, UnixMs }
import ./rotator { Rotator }
import ./timing

pub type Cause =
  // The antenna turns more than halfway round in mid-pass.
  | swing
  // The satellite is on the far side of a stop. If no position could have followed any of the gap,
  // this comes before the other causes.
  | beyond_stop
  // The motors can't keep up, or couldn't park in time.
  | too_slow
  // Only in a schedule: this pass loses some of the gap to a more wanted one.
  | busy

// It runs from the last point that's on the satellite to the next, or else from rise or to set.
pub data Gap { start: UnixMs, end: UnixMs, cause: Cause }

// What a pass gets of the antenna at one of its points. In a plan, it's always `planned`.
pub type Allotment =
  // The pass has the antenna, and this is its planned position, which may be off the satellite.
  | planned(Position)
  // The point is lost to a more wanted pass.
  | taken
  // It's in a long run that's out of reach, for which the satellite gives up the antenna.
  | idle
  // The antenna was free for all of the pass or its part, but would never have got there.
  | never_reached

// There's an aim and an allotment for each point of `pass`.
pub fn find_gaps(rotator: Rotator, pass: Span, aims: [Aim], allotted: [Allotment]) -> List<Gap> {
  proved require allotted.size == aims.size and pass.start + (aims.size - 1) * 1000 <= pass.end
  claim are_exact(result, pass, aims, allotted)
  claim blames_stops(result, rotator, pass.start, aims)

  // Given the allotments, that also holds for a gap that runs from a hit at the first point, or to
  // one at the last.
  claim every gap in result {
    gap.cause == :beyond_stop or any i in 0..aims.size {
      gap.start <= pass.start + i * 1000 <= gap.end
        and not is_on(aims[i], allotted[i])
        and aims[i].can_be_met(rotator)
    }
  }

  var gaps = List<Gap>(), first = 0
  while first < aims.size {
    // Each miss before `first` has been announced.
    invariant announces(gaps, pass, aims[..first], allotted)

    if is_hit(aims[first], allotted[first]) {
      first += 1
      continue
    }

    var end = first + 1
    while end < aims.size and not is_hit(aims[end], allotted[end]) { end += 1 }
    gaps.push(Gap {
      start: timing.time_of(pass, max(first - 1, 0)),
      end: if end < aims.size { timing.time_of(pass, end) } else { pass.end },
      cause: cause_of(rotator, aims, allotted, first, end),
    })

    first = end
  }

  gaps
}

// The gaps leave nothing out, and have no false alarms.
pub spec fn are_exact(gaps: [Gap], pass: Span, aims: [Aim], allotted: [Allotment]) -> Bool {
  opaque
  announces(gaps, pass, aims, allotted) and every gap in gaps { is_real(gap, pass, aims, allotted) }
}

// Each point that's off the satellite is in a gap.
pub spec fn announces(gaps: [Gap], pass: Span, aims: [Aim], allotted: [Allotment]) -> Bool {
  every i in 0..min(aims.size, allotted.size) {
    is_on(aims[i], allotted[i]) or any gap in gaps { gap.start <= pass.start + i * 1000 <= gap.end }
  }
}

// The gap is within the pass, and has a point that's off the satellite. Only its ends may be on it.
spec fn is_real(gap: Gap, pass: Span, aims: [Aim], allotted: [Allotment]) -> Bool {
  count = min(aims.size, allotted.size)
  pass.start <= gap.start <= gap.end <= pass.end
    and (any i in 0..count {
      gap.start <= pass.start + i * 1000 <= gap.end and not is_on(aims[i], allotted[i])
    })
    and (every i in 0..count {
      if gap.start < pass.start + i * 1000 < gap.end { not is_on(aims[i], allotted[i]) }
    })
}

// A gap is blamed on a stop, unless some position could have followed one of its points. An end in
// mid-pass doesn't count, since that point isn't lost.
pub spec fn blames_stops(gaps: [Gap], rotator: Rotator, rise: UnixMs, aims: [Aim]) -> Bool {
  opaque
  every gap in gaps {
    gap.cause == :beyond_stop or any i in 0..aims.size {
      time = rise + i * 1000
      aims[i].can_be_met(rotator)
        and (if i == 0 { gap.start <= time } else { gap.start < time })
        and (if i == aims.size - 1 { time <= gap.end } else { time < gap.end })
    }
  }
}

spec fn is_on(aim: Aim, allotment: Allotment) -> Bool {
  allotment is :planned(antenna) and aim.is_in_any_lane(antenna)
}

fn is_hit(aim: Aim, allotment: Allotment) -> Bool {
  allotment is :planned(antenna) and aim.is_met_by(antenna)
}

// The points in `first..end` are the ones that are missed. The first cause that fits is given.
fn cause_of(rotator: Rotator, aims: [Aim], allotted: [Allotment], first: Int, end: Int) -> Cause {
  if not aims[first..end].any(aim => aim.is_in_reach(rotator)) { return :beyond_stop }
  if allotted[first..end].any(allotment => allotment is :taken) { return :busy }
  if allotted[first..end].any(allotment => allotment is :idle) { return :beyond_stop }

  (before, after) = (hit_at(aims, allotted, first - 1), hit_at(aims, allotted, end))
  if is_swing(before, after) { return :swing }
  if is_blocked_by_stop(rotator, aims[first..end], before else after) { return :beyond_stop }
  :too_slow
}

// Where the antenna is at a point that borders on a gap.
type Hit { azimuth: Millidegrees, lane: Lane }

// It's none before the pass's first point, and after its last.
fn hit_at(aims: [Aim], allotted: [Allotment], point: Int) -> Hit? {
  :planned(antenna) = try allotted.get(point) else return none
  Hit { azimuth: antenna.azimuth, lane: aims[point].nearest_lane(antenna) }
}

fn is_swing(before: Hit?, after: Hit?) -> Bool {
  before is some(from) and after is some(to) and (to.azimuth - from.azimuth).abs() > half_circle
}

// Returns whether a stop keeps the antenna from following at one of the missed points. The lane
// that counts is the one that it leaves, or else the one that it's heading for. In the gap itself,
// it may be nearer to a lane that it was never meant to be in.
fn is_blocked_by_stop(rotator: Rotator, missed: [Aim], border: Hit?) -> Bool {
  match border {
    some(hit) => missed.any(aim => not aim.is_open(rotator, hit.lane))
    none => missed.any(aim => not aim.is_in_reach(rotator))
  }
}
