// Announces the parts of a pass in which the antenna will be off the satellite.

import ./aim { Aim }
import ./area { Position, half_turn }
import ./idling
import ./orbit { Span, UnixMs }
import ./rotator { Rotator }
import ./timing

pub type Cause =
  // The antenna turns more than halfway round in mid-pass.
  | swing
  // The satellite is on the far side of a stop. If no position could have followed any of the gap,
  // this comes before the other causes.
  | beyond_stop
  // The motors can't keep up, or couldn't park in time.
  | too_slow
  // Only in a schedule: this pass loses some of the gap to a more wanted one.
  | busy

// It runs from the last point that's on the satellite to the next, or else from rise or to set.
pub data Gap { start: UnixMs, end: UnixMs, cause: Cause }

// There's an aim for each second of `pass`, and a position unless it doesn't have the antenna then.
pub fn find_gaps(rotator: Rotator, pass: Span, aims: [Aim], path: [Position?]) -> List<Gap> {
  proved require path.size == aims.size and pass.start + (aims.size - 1) * 1000 <= pass.end
  claim are_exact(result, pass, aims, path)
  claim blames_stops(result, rotator, pass.start, aims)

  // Given the path, that also holds for a gap that runs from a hit at the first point, or to one at
  // the last.
  claim every gap in result {
    gap.cause == :beyond_stop or any i in 0..aims.size {
      gap.start <= pass.start + i * 1000 <= gap.end
        and not is_on(aims[i], path[i])
        and aims[i].can_be_met(rotator)
    }
  }

  var gaps = List<Gap>(), first = 0
  while first < aims.size {
    // Each miss before `first` has been announced.
    invariant announces(gaps, pass, aims[..first], path)

    if is_hit(aims[first], path[first]) {
      first += 1
      continue
    }

    var end = first + 1
    while end < aims.size and not is_hit(aims[end], path[end]) { end += 1 }
    gaps.push(Gap {
      start: timing.time_of(pass, max(first - 1, 0)),
      end: if end < aims.size { timing.time_of(pass, end) } else { pass.end },
      cause: cause_of(rotator, aims, path, first, end),
    })

    first = end
  }

  gaps
}

// The gaps leave nothing out, and have no false alarms.
pub spec fn are_exact(gaps: [Gap], pass: Span, aims: [Aim], path: [Position?]) -> Bool {
  opaque
  announces(gaps, pass, aims, path) and every gap in gaps { is_real(gap, pass, aims, path) }
}

// Each point that's off the satellite is in a gap.
pub spec fn announces(gaps: [Gap], pass: Span, aims: [Aim], path: [Position?]) -> Bool {
  every i in 0..min(aims.size, path.size) {
    is_on(aims[i], path[i]) or any gap in gaps { gap.start <= pass.start + i * 1000 <= gap.end }
  }
}

// The gap is within the pass, and has a point that's off the satellite. Only its ends may be on it.
spec fn is_real(gap: Gap, pass: Span, aims: [Aim], path: [Position?]) -> Bool {
  count = min(aims.size, path.size)
  pass.start <= gap.start <= gap.end <= pass.end
    and (any i in 0..count {
      gap.start <= pass.start + i * 1000 <= gap.end and not is_on(aims[i], path[i])
    })
    and (every i in 0..count {
      if gap.start < pass.start + i * 1000 < gap.end { not is_on(aims[i], path[i]) }
    })
}

// A gap is blamed on a stop, unless some position could have followed one of its points. An end in
// mid-pass doesn't count, since that point isn't lost.
pub spec fn blames_stops(gaps: [Gap], rotator: Rotator, rise: UnixMs, aims: [Aim]) -> Bool {
  opaque
  every gap in gaps {
    gap.cause == :beyond_stop or any i in 0..aims.size {
      time = rise + i * 1000
      aims[i].can_be_met(rotator)
        and (if i == 0 { gap.start <= time } else { gap.start < time })
        and (if i == aims.size - 1 { time <= gap.end } else { time < gap.end })
    }
  }
}

spec fn is_on(aim: Aim, antenna: Position?) -> Bool {
  antenna is some(position) and aim.is_in_any_lane(position)
}

fn is_hit(aim: Aim, antenna: Position?) -> Bool {
  antenna is some(position) and aim.is_met_by(position)
}

// The points in `first..end` are the ones that are missed.
fn cause_of(rotator: Rotator, aims: [Aim], path: [Position?], first: Int, end: Int) -> Cause {
  if not aims[first..end].any(aim => aim.is_in_reach(rotator)) { return :beyond_stop }

  // An idle point is in no turn either, but that's a stop's doing. A gap has all of an idle run or
  // none of it, so its own points are enough to tell which are idle.
  missed = path[first..end]
  if missed.has(none) {
    parts = idling.parts_of(rotator, aims[first..end])
    is_busy = parts.any(part => missed[part.first..part.end].has(none))
    return if is_busy { :busy } else { :beyond_stop }
  }

  before = if first > 0 { path[first - 1] } else { none }
  after = if end < path.size { path[end] } else { none }
  if before is some(from) and after is some(to) and (to.azimuth - from.azimuth).abs() > half_turn {
    return :swing
  }

  // The lane that counts is the one that the antenna leaves, or else the one that it's heading for.
  // In the gap itself, it may be nearer to a lane that it was never meant to be in.
  hit = if first > 0 { first - 1 } else { end }
  lane = (before else after).map(antenna => aims[hit].nearest_lane(antenna))
  for aim in aims[first..end] {
    is_in_reach = if lane is some(own) {
      aim.is_open(rotator, own)
    } else {
      aim.is_in_reach(rotator)
    }

    if not is_in_reach { return :beyond_stop }
  }

  :too_slow
}
