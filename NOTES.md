# Notes

## Open questions about the spec
- **Is a swing ever right?** An antenna can always avoid one by waiting at its stop and losing the
  rest of the pass. We take "another starting position would avoid it" to mean one from which the
  whole pass can be followed. If there's none, the plan swings only to save time on the air. One
  second is enough, so it may swing during a gap that it has anyway, for a very small gain.
- **Should a pass that's cut at the span's end be planned for what comes after?** It isn't. So a
  satellite that never sets, planned an hour at a time, can get a swing in a later hour that a
  day-long plan avoids. Looking a day ahead would cost each such call a day's time and memory.
- **Should a swing be named if the antenna is on the satellite during part of it?** Near the zenith,
  the antenna may go round the other way with no gap, or with two short ones. Each gap is announced,
  but with its own cause, which is a stop or slow motors.
- **Where is the antenna to begin with?** The spec doesn't list that among the inputs, but without it
  nobody can say whether the antenna will be parked in time. So the controller passes it.
- **How far off is a gap?** The spec doesn't say, and it depends on the antenna. So the controller
  passes a pointing tolerance.

## Rules that must always hold
1. No command drives my rotator past its stops.
2. No command asks my rotator to move faster than it can.
3. I never miss a pass, however short and low it is.
4. My antenna never swings around in mid-pass if another starting position would have avoided it.
5. Whenever my antenna will be off the satellite, the plan tells me beforehand.
6. I never get a plan from elements that are too old, or from numbers that make no sense.
7. The angles and the frequency corrections are right, within the limits of the orbit model.

## Other rules that a user would notice
- A pass that's under way when the span starts is cut there. One that's under way when it ends is
  followed until it sets, since its end decides where to park. So start the next span after that set.
  If it stays up for another day, or beyond the trusted time, it's cut at the span's end.
- A pass that lasts less than a second has one point. A pass's peak is that of its highest point.
- The antenna counts as on the satellite within a window that fits inside the tolerance: 70% of it in
  elevation, and what's left in azimuth. If that window is wholly past a stop, all of the tolerance
  counts along the stop. So where a motor is too slow, a gap may still be just within the tolerance.
- In a gap, the antenna only turns toward where the gap ends, even if the satellite goes elsewhere.
- A gap runs from the last point that's on the satellite to the next, or else from rise or to set.
- Each gap has one cause. It's a swing if the gap is in mid-pass and its ends are over half a turn
  apart. Otherwise it's a stop if, at any time in the gap, one keeps the antenna from following the
  way that it was going (or, from rise, the way that it will go). Otherwise the motors are too slow.
- Among starting positions that follow all of a pass that's within the stops, the plan takes the one
  that leaves the least parking to do after rise, then the one that points best, then one that isn't
  flipped, and then the nearest.
- Passes are planned in order, and each starts from where the one before left the antenna. If there's
  too little time to park, the plan gives a gap, and doesn't change the earlier pass.
- In a pass that the rotator can't reach at all, the antenna stays where it is.
- The search for detours cuts corners on a gap of over two minutes, after six hours of one pass, and
  when it has over 32 gap-free ways to one window. A gap may then be a little longer than it had to be,
  or in the last case avoidable. None of that affects a pass that a starting position can follow.
- With very slow motors, there can be too many ways to compare to tell whether a swing saves time.
  The plan then goes without the swing, even if that makes a gap longer.
- A speed above 90° a second is refused, since a swing could then hide between two points.
- An antenna that's reported to be past a stop is refused, and not moved back.
