# Notes

## Open questions about the spec
None.

## Rules that must always hold
1. No command drives my rotator past its stops.
2. No command asks my rotator to move faster than it can.
3. I never miss a pass, however short and low it is.
4. My antenna never swings around in mid-pass if another starting position would have avoided it.
   In a schedule, that holds for each turn.
5. Whenever my antenna will be off the satellite, the plan tells me beforehand.
6. I never get a plan from elements that are too old, or from numbers that make no sense.
7. The angles and the frequency corrections are right, within the limits of the orbit model.
8. Adding a satellite to the end of my list never changes the parking, points or gaps of those
   before it.
9. Turns never overlap, and within or between them my rotator is never sent past a stop or faster
   than it can move.
10. Every pass of a satellite that isn't left out is listed, and I'm told beforehand of each second
    of it that I won't get.
11. With a least move of 0, no motor is held back. Each point then has its *planned* position.
12. A least move changes nothing but the antenna's positions between the first and last points of a
    pass or a turn.
13. A motor is never held back by as much as the least move from its planned position.
14. A gap in which no position could have followed is always blamed on a stop.
15. Every turn is on its satellite at one point at least.
16. In a schedule, a satellite never keeps my antenna for 120 points in a row at which it's out of reach.

## Other rules that a user would notice
- "Another starting position" is one from which the whole pass can be followed. If there's none, the
  plan swings only to save time on the air, and one second is enough.
- A pass that's cut at the span's end isn't planned for what comes after. So a satellite that never
  sets, planned an hour at a time, can get a swing that a day-long plan avoids.
- Near the zenith, the antenna may go round the other way with no gap, or with two short ones. Each
  has its own cause, which is a stop or slow motors, and isn't named a swing.
- A pass that's under way when the span starts is cut there. One that's under way when it ends is
  followed until it sets, since its end decides where to park. If it stays up for another day, or
  beyond the trusted time, it's cut at the span's end.
- Nothing parks for a pass that rises after the span. So the span of a plan or a schedule should run past
  the moment when the next takes over, by at least the longest time that a motor takes from stop to stop.
- A pass that lasts less than a second has one point. A pass's peak is that of its highest point.
- The antenna counts as on the satellite within a window that fits inside the tolerance: 70% of it in
  elevation, and what's left in azimuth. If that window is wholly past a stop, all of the tolerance
  counts along the stop. Gaps are judged by the window, so where a motor is too slow, the antenna may be
  well within the tolerance all through one.
- Pointing is only judged at the points. Between two of them, a very fast motor can take the antenna
  several degrees beyond the tolerance, with no gap.
- A point is *out of reach* if no position within the stops would be on the satellite.
- In a gap, the antenna only turns toward where the gap ends, even if the satellite goes elsewhere.
- A gap runs from the last point that's on the satellite to the next, or else from rise or to set.
- Each gap has one cause. It's a stop if every point that the gap misses is out of reach. Otherwise
  it's a swing if the gap is in mid-pass and its ends are over half a turn apart. Otherwise it's a stop
  if, at any time in the gap, one keeps the antenna from following the way that it was going (or, from
  rise, the way that it will go). Otherwise the motors are too slow.
- Among starting positions that follow all of a pass that's within the stops, the plan takes the one
  that leaves the least parking to do after rise, then the one that points best, then one that isn't
  flipped, and then the nearest.
- Passes are planned in order, and each starts from where the one before left the antenna. If there's
  too little time to park, the plan gives a gap, and doesn't change the earlier pass.
- In a pass that the rotator can't reach at all, the antenna stays where it is.
- The search for detours cuts corners on a gap of over two minutes, after six hours of one pass, and
  when it has over 32 gap-free ways to one window. A gap may then be a little longer than it had to be,
  or in the last case avoidable. None of that affects a pass that a starting position can follow.
- A gap that can't be avoided isn't always the shortest, even if it's brief. So wider stops can lengthen
  one.
- With very slow motors, there can be too many ways to compare to tell whether a swing saves time.
  The plan then goes without the swing, even if that makes a gap longer.
- A speed above 90° a second is refused, since a swing could then hide between two points.
- An antenna that's reported to be past a stop is refused, and not moved back.

With a least move, in each pass of a plan and each turn of a schedule:
- Between the first and last points, a motor stays where it was, unless its planned position is at
  least the least move from there. Then it goes to that position. Each motor is judged separately, on
  the rotator's own scale.
- A motor also goes to its planned position if that's on the satellite, and staying wouldn't be
  (rule 5). If moving either motor would do, it's the azimuth that moves.
- If those two rules would ask a motor for a move that's too fast, the last included, then in that
  pass or turn it also goes to its planned position whenever the next one is over a second away from
  where it is (rule 2).
- So a least move gives way to rules 2 and 5, even one that's as small as README.md advises. One that's
  larger than the speed or the tolerance allows saves few more moves, and the caller isn't told.
- Gaps, turns and starts are decided from the planned positions. So an antenna that's held back may
  happen to be on the satellite during a gap.
- A least move outside 0 to 20,000 refuses the request, but any other problem that does is given first.

In a schedule:
- Satellites are planned in the list's order. Each gets only the time that those before it leave
  free, so a pass may have several turns or none.
- An unbroken run of 120 or more points of a pass that are out of reach is *idle*. None of them is in a
  turn, even if no other satellite wants the time. If the span cuts a pass, only the points that it
  keeps count toward a run.
- Each *part* that remains is shared as a pass of its own would be, so the rules below on a pass's turns
  hold for each part. One that ends before set ends at its last point. The pass is still listed once,
  with its own rise, set and peak.
- A turn starts at the first point of its pass in a free stretch. A turn includes both of its ends,
  so a point at the very millisecond that another starts or ends isn't free.
- A turn ends at its last point, or at set if the pass has no more. The time to park then counts from
  set, and if that's too little, the turn ends a point earlier, with a short busy gap.
- A turn doesn't choose its start with the next one in mind. So it may give way earlier, or be
  dropped, where another start would have left the antenna nearer to the next parking position.
- A turn is planned as a pass is, over the points in its free stretch, from where the turn before
  leaves the antenna, with the whole seconds between them to park.
- A turn gives way if it would run into a more wanted one, or leave too few whole seconds to park for
  it. It then ends at its last point that's on the satellite and leaves enough. With no such point,
  there's no turn.
- If what's left of a turn that gave way has a swing, or another start would follow all of it, it's
  planned again for just those points. It may then have to give way again.
- A turn that has only some of its pass or part is dropped if it's on the satellite at fewer points than
  the shortest turn. A whole pass or part is never dropped for being short.
- Nor is a turn that starts at the span's start, with the antenna already on its satellite (in the
  window). It still gives way to a more wanted one.
- A turn with a whole pass or part is dropped if it's never on the satellite. That frees its time, and
  doesn't change its gap, so its points don't make that busy.
- A pass that the rotator can't reach at all gets no turn, and one gap that's beyond a stop.
- In any other pass, points outside its turns count as off the satellite. A gap that has such a point
  that isn't idle is busy, unless every point that it misses is out of reach. Any other gap with an idle
  point is beyond a stop.
- A pass that's under way at the span's end is followed as in a plan, but passes that rise later are
  unknown, so it doesn't give way to them.
- A satellite is left out if a plan would refuse its elements, its frequencies (but for an uplink of
  0), or its elements' age for the span, too old or too new. The others are planned as though it
  weren't listed, and keep their numbers.
- Anything else that's wrong refuses the whole request, even if every satellite would be left out.
