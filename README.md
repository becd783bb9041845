# satpass

satpass is a library for a radio amateur's rotator controller, written to be called from C. It predicts
when a satellite will cross the sky, and plans the antenna movement and tuning that follow it. A *plan*
follows one satellite, and a *schedule* shares the antenna among several. Your controller keeps the
clock, the radio and the motors.

## Words that it uses

- A **pass** runs from a satellite's rise to its set. You ask for those in a **span** of time.
- A **point** is one second of a pass. It says where to point the antenna, and how to correct the radio.
- The **tolerance** is how far off the satellite you let the antenna point. The **window** is the range
  of positions that count as *on the satellite* at a point, and it fits inside the tolerance.
- A point is **out of reach** if none of its window is between the rotator's stops.
- A **gap** is a stretch of a pass in which the antenna will be outside the window. Its cause is a stop,
  slow motors, a more wanted satellite, or a **swing,** in which the antenna goes around in mid-pass.
- A **turn** is a run of points in which one pass has the antenna in a schedule.

Times are milliseconds since 1970 in UTC. Angles in the sky are degrees, but **the rotator's angles are
whole thousandths of a degree,** on its own scales. So an azimuth may be above 360°, and an elevation
above 90° means that the antenna is flipped.

## Making and following a plan

Fill in a `satpass_Request` with the orbital elements, your station, a span, a frequency, the rotator's
stops and speeds, where the antenna is, and a tolerance. `satpass_plan` returns the passes, which
`satpass_drop_PassList` frees, or else a problem, which `satpass_explain` puts in words.

[timetable.c](hosts/c/timetable.c) does that for a made-up satellite. These commands build the library
and run it. They also write dist/c/satpass.h, which gives each field's unit and range.

```sh
stet release satpass.stet --lib c -o dist/c
cc -iquote dist/c hosts/c/timetable.c dist/c/libsatpass.a -pthread -lm -o dist/timetable
dist/timetable
```
```
01:32:30 to 01:41:46  rises at 319  peak  8   +6564 Hz  park at 319  gaps: 0
03:11:58 to 03:23:18  rises at 328  peak 17   +8285 Hz  park at 328  gaps: 0
04:50:38 to 05:03:29  rises at 323  peak 75   +9777 Hz  park at 323  gaps: 1
06:29:54 to 06:40:37  rises at 307  peak 14   +8259 Hz  park at 307  gaps: 0
```

To follow the plan, do this for each pass, as [controller.c](hosts/c/controller.c) does with simulated
motors:
1. Tell the operator about its `gaps`.
2. Send the rotator to `park`, at the span's start or as soon as the pass before has set.
3. At each point's `time`, send the rotator to the *next* point's `antenna`.
4. Retune at the same time. There are two corrections: listen on the frequency plus `doppler.receive`,
   and send on the frequency plus `doppler.transmit`.

## Making and following a schedule

A `satpass_ScheduleRequest` lists from 1 to 100 satellites, with the most wanted first. Each has a
`downlink`, and an `uplink` or 0 for none. Each gets only the time that those before it leave free, so a
pass may have several turns or none. The request's `shortest_turn` says how many seconds make a fragment
of a pass worth having. Call `satpass_schedule`, and free its answer with `satpass_drop_Schedule`.

[share.c](hosts/c/share.c) schedules four satellites. With the library built as above, these commands
run it.

```sh
cc -iquote dist/c hosts/c/share.c dist/c/libsatpass.a -pthread -lm -o dist/share
dist/share
```
```
Stale: the elements are too old for this span, so get newer ones
pass 03:00:00 to 04:00:00  G  peak 33
 gap 03:00:00 to 03:00:27  too slow
 gap 03:06:55 to 03:24:07  busy
pass 03:07:15 to 03:16:40  B  peak  9
 gap 03:11:41 to 03:16:40  busy
pass 03:11:58 to 03:23:18  A  peak 17
turn 03:00:00 to 03:06:55  G  park at   0  receive    +0 Hz  transmit    +0 Hz
turn 03:07:15 to 03:11:41  B  park at 280  receive +7059 Hz  transmit    +0 Hz
turn 03:11:58 to 03:23:18  A  park at 328  receive +8285 Hz  transmit -2779 Hz
turn 03:23:19 to 04:00:00  G  park at 450  receive    +0 Hz  transmit    +0 Hz
```

To follow the schedule:
1. Tell the operator which satellites are `left_out`, and about the `gaps` in each of the `passes`.
2. For each of the `turns`, send the rotator to `park`, at the span's start or as soon as the turn
   before ends. A turn's `pass` is a position in `passes`, which names its satellite.
3. Follow its points as in a plan. Add `doppler.receive` to the downlink, and `doppler.transmit` to the
   uplink.

[NOTES.md](NOTES.md) has the exact rules on parking, gaps and sharing.

## Advice

**Overlap your spans.** Nothing parks for a pass that rises after the span. So have each span run past
the moment when the next takes over, by at least the longest time that a motor takes from stop to stop,
rounded up to whole seconds. For 450° at 6° a second, that's 75 s. Follow the old plan or schedule until
that moment, and park for its next pass even if that rises later. Then start the new span there, from
where the antenna is, even in the middle of a turn or of parking.

**Spare a rotator's relays with a least move.** The *planned path* has a new position at nearly every
point. Give a `least_move` of up to 20,000, and each motor waits until it has that far to go. Start with
2,000, which on one low pass cuts 654 moves in azimuth to 59. Each motor can then trail by almost 2°,
which costs some signal on a narrow beam. Keep it below both of these:
- 70% of the tolerance, since a motor moves sooner if waiting would lose the satellite.
- What the slower motor turns in a second, less the satellite's own motion, which is mostly under a
  degree a second. A motor moves sooner if it couldn't catch up.

With a tolerance of 5° and motors of 6° and 3° a second, that allows about 2,500. A larger one is safe,
but saves few more moves, and you aren't told so.

**Ask for about a day at a time.** A day of a low orbit takes a few milliseconds and under a megabyte.
Four weeks of a satellite that never sets take up to 8 s and 1.3 GB, and a schedule of 100 of them
takes about three minutes. Any thread may make a call. If memory runs out, the process aborts, unless
you compile dist/c/satpass_try.c and call `satpass_try_plan` or `satpass_try_schedule`.

## Limits

The orbit model is a Kepler ellipse that the Earth's bulge (J2) turns, with one term for drag. It takes
the numbers from a two-line element set, but it isn't SGP4. It suits a Yagi, and not a narrow dish.

- On SGP4's published low test orbit, the two are within 20 km for a day. That's about half a degree at
  the horizon, but up to 3° overhead, where 435 MHz can be off by about 500 Hz.
- **It drifts further from SGP4 each day, even with no drag.** The worst that has been found is 0.3° on
  the first day, 2.2° on the 7th and 4.8° on the 14th, which isn't a bound. That comes on top of the
  tolerance, and no gap announces it. So for a narrow beam, use elements a day or two old at most.
- It leaves out the Moon, the Sun, the bulge's short-period effects and any maneuver. High orbits haven't
  been compared with SGP4. Orbits that dip below 150 km, or take over two days, are refused.
- It leaves out refraction. Give a `horizon` of -0.5 to include the passes that this reveals.
- **Elements are trusted for 14 days on either side of their epoch,** or until the drag term has moved
  the satellite by a hundredth of an orbit, if that's sooner. Near that limit, a low pass can be tens of
  seconds early or late. A plan's span has to be within the times that `satpass_trusted_span` returns.

The antenna's path has limits too.

- Gaps are judged by the window, so the antenna may be well within the tolerance all through one.
- A gap that can't be avoided isn't always the shortest, so wider stops can lengthen one. With very slow
  motors, it can be minutes too long.
- Pointing is only judged at the points. Between two, a low satellite can move by about a degree, and a
  very fast motor can take the antenna several degrees beyond the tolerance, with no gap.
- The motors are taken to start and stop at once, so give a speed that allows for their ramps.

## What's proved, and what's only tested

The proofs cover the calls that return. They take the orbit model, the Doppler formula and the window as
they are. [satpass.stet](satpass.stet) has the exact claims.

These are proved of every plan and schedule:
- No parking position or point is past a stop, and the rotator can reach each one in time.
- Passes are in order, and each runs from a rise to a set, or is marked as cut by the span. If the
  search's bound on the satellite's motion is right, no pass is missed, unless its satellite is left out.
- Each point has the model's angles, and the formula's corrections for your frequencies.
- Each point of a pass at which the antenna will be off the satellite is in a gap.
- A gap that only misses points out of reach is blamed on a stop. If it borders on the pass's first or
  last point, that's proved only of the step that finds gaps.
- A request is refused, or a satellite left out, just when a number is out of range, the orbit is judged
  too low, or the span is backward or isn't trusted.

These are proved of every plan, but in a schedule only of the steps that make a turn:
- The planned path doesn't swing if some start that can be reached in time would follow all that's in
  reach without swinging or flipping over.
- A least move keeps each motor on that path or less than the least move from it, and loses no point
  that's on the satellite.

It's also proved that each gap in a plan has a point that the planned path misses. In a schedule, turns
never overlap, each is on its satellite at least once, and none has a point from a run of 120 or more
that are out of reach.

These are only tested:
- The orbit model, its bound on motion, its limits on height and age, its test for being above the
  horizon, and the Doppler formula are right.
- The window lies within the tolerance. A point isn't out of reach if some position between the stops is
  within the tolerance.
- The planned path is the one that a least move of 0 gives, and a least move changes no gap or turn. It
  still saves moves in a pass where a motor has to move sooner.
- A pass that no start can follow has a gap only if every path does, and swings only if that gains time.
  That's tested in small made-up worlds, and NOTES.md gives the exceptions.
- A satellite gets just the turns that the rules give it, and adding one to the end of the list changes
  nothing for the others. A schedule lists no pass twice, and its gaps are no longer than what's lost.
- Spans that overlap as advised leave the most wanted pass time to park.
- A gap's other causes, a pass's peak, how long it's followed beyond the span, and the problem that a
  refusal gives are as NOTES.md says.
- A good request doesn't fail a check at run time, such as one for overflow, and the callers in C work.
