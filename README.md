# satpass

Predicts a satellite's passes, and plans the antenna movement and tuning that follow them, or
shares one antenna among several satellites. It's a library for a rotator controller that's written in
C. The controller keeps the clock, the radio and the motors.

## Using it

    stet release satpass.stet --lib c -o dist/c
    cc -iquote dist/c hosts/c/timetable.c dist/c/libsatpass.a -pthread -lm -o dist/timetable
    dist/timetable

prints

    01:32:30 to 01:41:46  rises at 319  peak  8   +6564 Hz  park at 319  gaps: 0
    03:11:58 to 03:23:18  rises at 328  peak 17   +8285 Hz  park at 328  gaps: 0
    04:50:38 to 05:03:29  rises at 323  peak 75   +9777 Hz  park at 323  gaps: 1
    06:29:54 to 06:40:37  rises at 307  peak 14   +8259 Hz  park at 307  gaps: 0

Start from [timetable.c](hosts/c/timetable.c). [controller.c](hosts/c/controller.c) goes on to follow
a day's passes on four simulated rotators, and on one of them again with a least move. It also needs
dist/c/satpass_try.c on its `cc` line. dist/c/satpass.h gives each field's unit and range.

| Call | What it does |
|-|-|
| `satpass_plan` | Takes the elements, the station, a span, a frequency, the rotator's stops and speeds, where the antenna is, how far off it may point, and a least move. Returns the passes, or a problem |
| `satpass_schedule` | Takes the same, but for a list of satellites, and a shortest turn. Returns one schedule for them all, or a problem |
| `satpass_trusted_span` | Returns the times that some elements can be used for |
| `satpass_explain` | Puts a problem in words |
| `satpass_drop_PassList`, `satpass_drop_Schedule` | Free a plan and a schedule |

Times are milliseconds since 1970 in UTC. Angles in the sky are degrees, and **the rotator's angles
are whole thousandths of a degree,** on its own scales. So an azimuth may be above 360°, and an
elevation above 90° means that the antenna is flipped.

To follow a plan, do this for each pass:
1. Tell the operator about its `gaps`. Each has a start, an end and a cause: a swing, a stop, or
   motors that are too slow.
2. Send the rotator to `park`, at the span's start or as soon as the pass before has set.
3. At each point's `time`, add its `doppler` to the frequency, and send the rotator to the *next*
   point's `antenna`. The points are a second apart.

**Have each span run past the moment when the next plan takes over,** by at least the longest time that
a motor takes from stop to stop, rounded up to whole seconds. For 450° at 6° a second, that's 75 s. A
plan knows nothing of passes that rise after its span, so with less, one could rise before the antenna
has had time to park. Follow the old plan until that moment, and park for its next pass even if that
rises later. Then start the new span there, from where the antenna is.

A day of a low orbit takes a few milliseconds, and under a megabyte. Memory grows with the time that
the satellite is up, so plan one that never sets a day at a time: all four weeks of it take 3 to 8 s
and up to about 1.3 GB. Calls share nothing, so any thread may make one. If memory runs out,
`satpass_plan` aborts the process, and `satpass_try_plan` returns a status.

## Sharing the rotator

[share.c](hosts/c/share.c) is built like timetable.c, and prints a schedule. Give `satpass_schedule`
from 1 to 100 satellites, with the most wanted first. Each has elements, a `downlink`, and an `uplink`
or 0 for none. It returns:
- **`passes`:** every pass, followed or not, in order of rise and then of the list. Each has its
  satellite's position in the list (from 0), and its gaps.
- **`turns`:** the runs of points in which one pass has the antenna, in order. Each has its pass's
  position in `passes`.
- **`left_out`:** the satellites whose elements or frequencies a plan would refuse, or whose elements
  aren't trusted for the span, each with its problem. The rest keep their numbers.

Each satellite gets only the time that those before it leave free, so a pass may have several turns or
none. A turn ends early enough to park for a more wanted one. One that loses points to a more wanted one
is dropped if it's on the satellite for under `shortest_turn` seconds, unless it starts at the span's
start with the antenna already on the satellite. A turn that would never be on its satellite is always
dropped.

A satellite gives up the antenna for any run of 120 or more points that are *out of reach*, where no
position within the stops would be on it. Each part of its pass that remains is shared as a pass of its
own would be. [NOTES.md](NOTES.md) has the exact rules.

To follow a schedule:
1. Tell the operator what's `left_out`, and about each pass's `gaps`. A gap is *busy* if some of it
   is lost to a more wanted pass, but *beyond a stop* if no position could have followed any of it.
2. For each turn, send the rotator to `park`, at the span's start or as soon as the turn before ends.
3. Follow its points as in a plan. Add `doppler.receive` to the downlink, and `doppler.transmit` to
   the uplink.
4. **Have the span run past the moment when the next schedule takes over,** by at least the longest time
   that a motor takes from stop to stop, as for a plan. Start the next span at that moment, from where
   the antenna is then, even in the middle of a turn or of parking. This schedule knows nothing of passes
   that rise after its span, so waiting for its last turn could lose a more wanted one.

A day of six low satellites takes about 40 ms. Four weeks of 100 take 15 s and 170 MB, or three times
as long with motors of 0.1° a second. Four weeks of 100 that never set take three minutes and 0.6 GB.
`satpass_try_schedule` returns a status if memory runs out.

## Sparing the rotator

The antenna's *planned* path has a new position at nearly every point, which wears out a rotator
that's switched by relays. So a plan and a schedule each take a `least_move`, from 0 to 20,000
thousandths of a degree. Between the first and last points of a pass or a turn, each motor then stays
where it is until its planned position is that far away, and then goes there. Nothing else changes,
and there's still a point for each second. With 0, nothing is held back.

**To choose one,** start with 2,000. On a low pass, that cuts 654 moves in azimuth to 59, and 680 in
elevation to 17. Each motor can then trail by almost 2°, which costs some signal on a narrow beam.
Keep it below both of these:
- **70% of the tolerance.** A motor moves sooner if waiting would take the antenna off the satellite.
- **What the slower motor turns in a second,** less the satellite's own motion, which for a low one is
  mostly under a degree a second. Each move has to fit between two points, so a motor moves sooner if
  it couldn't catch up.

A larger one is safe, and adds no gap, but saves little more on a motor that's at either limit. With a
tolerance of 5° and motors of 6° and 3° a second, they allow up to about 2,500.

## How it plans

**Passes.** The search has no fixed step. It only steps over time in which the satellite's greatest
possible acceleration rules out a rise or a set, and otherwise halves the step, down to a millisecond.

**The antenna.** It tries each way to start a pass: as it is, a turn further round, or flipped. If
one follows all of the pass that's within the stops, it takes that. Otherwise it looks for the mix of
going over the top, waiting at a stop and swinging around that loses the least time. It keeps a swing
only if each start would lose more without one, and announces what's lost. Waiting at a stop loses
nothing while the satellite is within the tolerance.

## The orbit model, and its limits

The orbit is a Kepler ellipse whose plane and perigee are turned by the Earth's bulge (J2), with one
term for drag. It takes the numbers from a two-line element set, but it isn't SGP4.

- On SGP4's published low test orbit, the two are within 20 km for a day. That's under 3 s of flight,
  and about half a degree at the horizon, but up to 3° for a satellite that's 400 km overhead. It
  suits a Yagi, and not a narrow dish. Near the top of a high pass, it can put 435 MHz off by about 500 Hz.
- **It drifts further from SGP4 each day, even with no drag.** A low orbit with an inclination of 10°,
  seen from 5° N, is up to 0.3° off on the first day, 2.2° on the 7th and **4.8° on the 14th,** while
  its elements are still trusted. That's the worst that has been found, and not a bound. Drag adds to it.
- It leaves out the Moon, the Sun, the bulge's short-period effects and any maneuver. High orbits
  haven't been compared with SGP4, and will drift from it over days.
- It leaves out refraction, which lifts a signal by about half a degree at the horizon. Give a
  `horizon` of -0.5 to include the passes that this reveals.
- Orbits that dip below 150 km, or take more than two days, are refused.

**Elements are trusted for 14 days on either side of their epoch,** or until the drag term has moved
the satellite by a hundredth of an orbit, if that's sooner. With a `decay` of 0.0004, that's 5 days.
Drag is the model's weakest guess, so near that limit a low pass can be tens of seconds early or late.
A span that goes beyond it is refused.

**For a narrow beam, use fresher elements,** a day or two old at most. Being trusted doesn't make them
accurate enough for every antenna. The tolerance and the gaps are judged from where the model has the
satellite, so its drift comes on top of the tolerance, and no gap announces it.

## What's proved, and what's only tested

The proofs take three things as they are: the orbit model, the Doppler formula, and the *window* of
antenna positions that count as on the satellite at each point. Those three are only tested.

The *planned path* is where the antenna would go if no motor were held back. The proofs show that a
plan has such a path, which keeps the rules below. That it's the very path that you get with a least
move of 0 is only tested.

Proved of what `satpass_plan` returns:
- **Stops and speed.** No parking position or point is past a stop. At its stated speeds, the rotator
  can reach each parking position by rise, and each point from the one before.
- **Passes.** They are in order, and each runs from a rise to a set, or else is marked as cut by an
  end of the span. If the search's bound on the satellite's motion is right, each millisecond of the
  span in which the model has the satellite up is in a pass, and it's up for all of each pass.
- **Points.** A pass has one for each second. It has the model's angles for the request's elements and
  station, and the formula's corrections for the request's frequency.
- **Swings.** Suppose that some starting position can be reached in time, and lets the antenna be in
  the window at every point where the stops allow that, without swinging around or turning over.
  Then the planned path does so too. That covers a rotator that can't tilt high enough.
- **The least move.** The first and last points are on the planned path. At each other point, a motor
  is on it, or stays where it was, less than the least move away. The antenna is in a window wherever
  that path is. If both motors can wait for every least move of a pass, without leaving a window or
  moving too fast, they do. If either has to move sooner even once, as it may for a swing or at a
  stop, it's only tested that the pass saves any moves.
- **Gaps.** Each point at which the antenna is outside its window is in an announced gap. While it's
  outside, its azimuth never goes one way and then back, though its elevation may. Each gap is within
  its pass, and has a point at which the planned path is outside its window. That path can only be in
  a window at the gap's ends.
- **Blaming a stop.** A gap is beyond a stop if no position could have followed any point that it misses.
  If the gap borders on the pass's first or last point, that's proved only of the step that finds gaps.
- **Refusals.** A request is refused just when a number is outside its range or is NaN, the orbit is
  judged too low, or the span is backward or outside `satpass_trusted_span`. No plan goes more than 14
  days from the elements' epoch.

If no start can follow all that the stops allow, as when a motor is too slow, the rule on swings is
mostly tested. Before the plan keeps a swing, it searches for a way to be on the satellite for as long
without swinging or turning over. It's proved that this search never reports "none" when there is
one. That the plan asks it about each start, and then follows its answer, is only tested.

Proved of what `satpass_schedule` returns:
- **Turns.** They are in order and never overlap. No parking position or point is past a stop. The
  rotator can reach each parking position in the whole seconds after the turn before, and each point
  from the one before.
- **Passes.** They are in order, and each runs from a rise to a set, or else is marked as cut. If the
  search's bound is right, each millisecond of the span in which a satellite that isn't left out is up
  is in one of its passes.
- **Gaps.** Each point of each pass is in one of its gaps, unless one of its turns has the antenna in
  the window then. That a pass gets its turns, and isn't just given a gap, is only tested. A stop is
  blamed as in a plan.
- **No idle antenna.** Each turn has the antenna in the window at one point at least. No turn has a
  point from a run of 120 or more of its pass that are out of reach.
- **Points.** A turn is an unbroken run of its pass's points, and ends at the last of them, or at set
  if there are no more. They have the model's angles, and the corrections for that satellite's
  downlink and uplink.
- **Refusals.** A satellite is left out just when its elements or frequencies are refused, or the span
  is outside `satpass_trusted_span`. The request is refused just when another number is outside its
  range or is NaN, or the span is backward.

Proved of the steps that make a schedule, and only tested of the whole:
- A turn's planned path keeps the rule on swings. If the turn ends early for a more wanted one, that
  holds for the points that it keeps.
- A turn keeps the rule on the least move, as a pass does.
- Adding a pass never changes or removes a turn that's already in the schedule.
- A pass is cut into parts just at its runs of 120 or more points that are out of reach.

Only tested:
- That a least move changes no pass, gap, turn or parking position.
- That adding a satellite to the end of the list changes nothing for those before it.
- That a satellite gets all the turns that the rules on sharing give it, and no others. That includes a
  short part, and a contact that's under way at the span's start. Random schedules are compared with a
  slow model, which shares the code that plans one path. Also that a schedule lists no pass twice, and
  that its gaps are no longer than what's lost.
- That a span which runs past the takeover, as advised, leaves the most wanted pass time to park.
- The orbit model, the angles and the corrections, and that "up" means above the station's horizon.
  Whole plans are compared with a textbook version that shares no code with the library. It's the same
  model, so that catches a slip, and not a fault of the model.
- The bound on the satellite's motion, the 150 km limit, and how long elements are trusted within the
  14 days.
- That the windows lie within the tolerance, and that there's one between the stops whenever the
  antenna could point within the tolerance from there.
- How much of a pass is lost when a gap can't be avoided. In small worlds the plan is compared with
  every possible path. There it finds a way with no gap when there is one, but a gap isn't always the
  shortest. Near the zenith it has been 15 s longer with motors of 2° a second, and it can be minutes
  longer at 0.1° a second. The same search chooses between a swing and turning over, so it may miss
  a turn that's as good.
- That an antenna with no time to park doesn't swing needlessly just after rise.
- The cause of a gap that misses a point that's in reach, each pass's peak, the day that a pass is
  followed beyond the span, which problem a refusal or a satellite that's left out is given, and the
  callers in C.

The proofs cover the calls that return. Overflow and indexes are checked at run time, where they
aren't proved, and it's only tested that a good request doesn't fail such a check. Pointing is judged
at each point, and not between them, where a low satellite can move by about a degree, and a very fast
motor can be several degrees beyond the tolerance. The motors are taken to start and stop at once, so
give a speed that allows for their ramps.
