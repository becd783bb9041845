# Notes

## Open questions about the spec
None.

## Rules that must always hold
1. No command drives my rotator past its stops, in a pass or a turn or between them.
2. No command asks my rotator to move faster than it can, in a pass or a turn or between them.
3. I never miss a pass, however short and low it is. A schedule lists every pass of each satellite that
   isn't left out.
4. My antenna never swings around in the middle of a pass or a turn if another starting position would
   have avoided it.
5. Whenever my antenna will be off the satellite, I'm told beforehand. That includes each second of a
   pass that a schedule doesn't give me.
6. I never get a plan from elements that are too old, or from numbers that make no sense.
7. The angles and the frequency corrections are right, within the limits of the orbit model.
8. Adding a satellite to the end of my list never changes the parking, points or gaps of those
   before it.
9. Turns never overlap.
10. A least move changes nothing but the antenna's positions between the first and last points of a
    pass or a turn.
11. With a least move of 0, each point has its planned position. With any other, a motor is never held
    back from that by as much as the least move.
12. A gap in which no position could have followed is always blamed on a stop.
13. Every turn is on its satellite at one point at least.
14. In a schedule, a satellite never keeps my antenna for 120 points in a row at which it's out of reach.

## Other rules that a user would notice

### Passes
- A pass that's under way when the span starts is cut there. One that's under way when it ends is
  followed until it sets, since its end decides where to park. If it stays up for another day, or
  beyond the trusted time, it's cut at the span's end.
- A pass that's cut at the span's end isn't planned for what comes after. So a satellite that never
  sets, planned an hour at a time, can get a swing that a day-long plan avoids.
- A pass that lasts less than a second has one point. A pass's peak is that of its highest point.

### The antenna
- The window takes 70% of the tolerance in elevation, and what's left in azimuth. If that's wholly past
  a stop, all of the tolerance counts along the stop. So waiting at a stop loses nothing while the
  satellite is within the tolerance.
- A pass may start as it is, a full circle further round, or flipped. Among the starts that follow all
  of it that's in reach, the plan takes the one that leaves the least parking to do after rise, then the
  one that points best, then one that isn't flipped, and then the nearest.
- "Another starting position" in rule 4 is one of those. If there's none, the plan mixes going over the
  top, waiting at a stop and swinging, to lose the least time that it can find. It swings only to save
  time on the air, and one second is enough.
- With very slow motors, there can be too many ways to compare to tell whether a swing saves time.
  The plan then goes without the swing, even if that makes a gap longer.
- The search for detours cuts corners on a gap of over two minutes, after six hours of one pass, and
  when it has over 32 gap-free ways to one window. A gap may then be a little longer than it had to be,
  or in the last case avoidable. None of that affects a pass that a starting position can follow.
- Near the zenith, the antenna may go round the other way with no gap, or with two short ones, neither
  of which is named a swing.
- A plan takes its passes in order, and each starts from where the one before left the antenna. If
  there's too little time to park, it gives a gap, and doesn't change the earlier pass.
- In a plan, the antenna stays where it is for a pass that's wholly out of reach.

### Gaps
- A gap runs from the last point that's on the satellite to the next, or else from rise or to set. In a
  schedule, a point outside its pass's turns is off the satellite.
- In a gap, the azimuth only moves toward where the gap ends, even if the satellite goes elsewhere.
- A gap has one cause, which is the first of these that fits. Idle points and parts are defined under
  Sharing.
  - *Beyond a stop,* if every point that it misses is out of reach (rule 12).
  - *Busy,* if one of its points is in no turn, unless that point is idle, or is in a whole part that
    was dropped for never being on the satellite.
  - *Beyond a stop,* if it has an idle point.
  - *A swing,* if it's in mid-pass and its ends are over 180° apart in azimuth.
  - *Beyond a stop,* if at any of its points a stop keeps the antenna from following the way that it was
    going (or, from rise, the way that it will go, or, if it's never on the satellite, any way).
  - *Too slow,* otherwise.

### A least move
- Between the first and last points of a pass or a turn, a motor stays where it was, unless its planned
  position is at least the least move from there. Then it goes to that position. Each motor is judged
  separately, on the rotator's own scale.
- However small the least move, a motor also goes to its planned position if that's on the satellite,
  and staying wouldn't be (rule 5). If moving either motor would do, it's the azimuth that moves.
- If those two rules would ask a motor for a move that's too fast, the last included, then in that
  pass or turn it also goes to its planned position whenever the next one is over a second away from
  where it is (rule 2).
- Gaps, turns and starts are decided from the planned positions. So an antenna that's held back may
  happen to be on the satellite during a gap.

### Sharing
- A schedule lists each pass once, in order of rise and then of the list of satellites.
- An unbroken run of 120 or more points of a pass that are out of reach is *idle*. None of them is in a
  turn, even if no other satellite wants the time. If the span cuts a pass, only the points that it
  keeps count toward a run.
- What's left of a pass is its *parts,* so one with no idle points is a single part. Each part is shared
  as a pass of its own would be.
- A turn starts at its part's first point in a free stretch. A turn includes both of its ends, so a
  point at the very millisecond that another starts or ends isn't free.
- A turn ends at its last point, or at set if the pass has no more. The time to park then counts from
  set, and if that's too little, the turn ends a point earlier.
- A turn is planned as a pass is, over the points in its free stretch, from where the turn before
  leaves the antenna, with the whole seconds between them to park.
- A turn gives way if it would run into a more wanted one, or leave too few whole seconds to park for
  it. It then ends at its last point that's on the satellite and leaves enough. With no such point,
  there's no turn. It doesn't give way to a pass that rises after the span.
- If what's left of a turn that gave way has a swing, or another start would follow all of it, it's
  planned again for just those points. It may then have to give way again.
- A turn doesn't choose its start with the next one in mind. So it may give way earlier, or be
  dropped, where another start would have left the antenna nearer to the next parking position.
- A turn is dropped if it's on the satellite at fewer points than the shortest turn, unless it has a
  whole part, or starts at the span's start with the antenna already on its satellite. One that's never
  on the satellite is always dropped (rule 13). Either way, its time is free for others.

### Refusals
- A speed above 90° a second is refused, since a swing could then hide between two points.
- An antenna that's reported to be past a stop is refused, and not moved back.
- A request with several problems is refused for the first. A plan's order is the elements, station,
  frequency, tolerance, rotator, antenna, span, elements' age and least move. A schedule's is the number
  of satellites, shortest turn, station, tolerance, rotator, antenna, span and least move.
- A satellite is left out of a schedule if a plan would refuse its elements, its frequencies (but for an
  uplink of 0), or its elements' age, too old or too new, and is given the first of those problems. The
  others are planned as though it weren't listed, and keep their numbers.
- Anything else that's wrong refuses the whole schedule, even if every satellite would be left out.
