# Reviews

The owner has decided all nine cases below. Cases 1, 2, 5, 6 and 8 were faults, and have been fixed. The
program's answers in cases 3, 4, 7 and 9 stand, and are rules in NOTES.md.

## 6 January 2027, after the least move

**No bug was found.** I read the library's code, and tried its release from callers in C:
- About 25,000 random plans and 1,600 schedules. They had ordinary rotators and odd ones, stations up
  to the poles, tolerances from 0.01° to 90°, and satellites that were listed twice. Each point was
  checked for stops and speed, and for its true angle from the satellite outside a gap.
- Each of those again with a least move of 0, and each schedule without its last satellite. Nothing
  changed that shouldn't, and no motor was held back by as much as the least move.
- Passes with a gap, against a plain follower from each start. It did better only where a motor was
  too slow, which README.md and NOTES.md allow.
- 30,000 grazing passes, each made by putting the horizon 0.00000001° under a known peak. None was
  missed. Receive corrections agreed with the change in range to 1.5 Hz.
- 400 week-long plans and schedules of high orbits, some with crawling motors. The slowest took 14 s.

### For the owner to decide
Each of these follows NOTES.md, but could cost an operator something. Unless it says otherwise, each
uses satellite A and the other settings of the cases in "Spare the rotator with a least move".

1. **A wanted satellite keeps the antenna while it's out of reach.** Fix the elevation at 15°, with a
   tolerance of 15°, and schedule all of 1 January. List first a satellite with an inclination of 5,
   an anomaly of 126, a motion of 1.0027 and the rest 0, and then A. The first is beyond a stop until
   05:59:55 and from 13:11:26, but its turn lasts all day. Seven passes of A fall wholly in those idle
   hours, and each is lost as busy. Should that time be free for others?
2. **A pass that rises just after a span's end gets no time to park.** README.md says to start the next
   schedule at that end. If it's 03:11:55, with the antenna at 0 and 0, A loses its first 52 s, and
   the operator gets 3 s of warning. A span from 03:00 loses nothing. Should a schedule look ahead, or
   callers be told to overlap their spans?
3. **A gap can be a false alarm by a wide margin.** NOTES.md says that one may be "just within" the
   tolerance. Plan 1 January with an inclination of 68, a node of 343, an eccentricity of 0.001, a
   perigee of 90, an anomaly of 85, a motion of 14 and no decay, with a tolerance of 20°, no least move,
   and the antenna at 380° and 45°. There's a gap from 01:28:35 to 01:28:46, in which the antenna is
   never over 13.4° off. Should gaps be judged by the true angle?
4. **The open question in NOTES.md arises within the limits that README.md advises.** With a least move
   of 2,000, 7 of A's 111 passes from 1 to 14 January depart from the ticket's rule, and with 500, 2 do.
   In the one that rises at 04:50:38 on the 1st, the rule would outrun a motor. In the one at 00:01:03
   on the 13th it would do no harm, since it stays within the speeds and 4.9° of the satellite. Yet at
   00:12:18.803 azimuth moves by just 322, to its stop, to stay in the narrower window. Those two passes
   get one extra move between them. At the other end, 5,000, 10,000 and 20,000 all give the ticket's
   pass 33 moves in azimuth and 11 in elevation, and nothing tells the caller that it was capped.

## 6 January 2027, a second look

**No bug was found.** I read the code again, and tried from C what the review above didn't:
- One argument changed, in 328,000 pairs of passes: a faster motor, wider stops, a wider tolerance,
  stops a turn lower, or all mirrored south of the equator. No pass without a gap gained one. Eight
  lost over 4 s more, each with wider stops (case 7).
- 230,000 schedules restarted during the most wanted pass or its parking, from where simulated motors
  had got to. None lost over 4 s more of that pass, and 64 got a gap where there had been none.
- Eight kinds of low orbit without drag, against an SGP4 that I wrote and checked on the published
  test orbit. They agreed to about 1° on the first day. See case 8 for the last.
- Pointing halfway between points, outside gaps, in 38,000 passes. With motors of up to 12° a second,
  it was at most about 0.2° beyond the tolerance. See case 9 for faster ones.
- 120 four-week plans and 257 three-day schedules with a satellite that circles or hovers overhead.
  The slowest took 12 s, and the largest 1.3 GB.
- 60,000 plans and as many schedules with extreme numbers, infinities and NaN, and none panicked.
  Schedules also came through 3,000 memory limits, and agreed on four threads with 96 KB stacks.

### For the owner to decide
NOTES.md or README.md allows each of these. The settings are those of the cases above. B is the
ticket's, G is the one in share.c, and any other satellite has an eccentricity of 0.001, a perigee of
90 and no decay.

5. **The shortest turn is judged afresh in each schedule.** Schedule A and then B, with a shortest turn
   of 240. From 03:00 to 04:00, B has the antenna from 03:07:15 to 03:11:41. Split that span at 03:08,
   as README.md says to chain them, and B is dropped in mid-contact, though the antenna is on it and
   isn't needed for another 221 s. It goes the other way too, since a pass that's cut at its rise
   counts as whole. Schedule B and then G from 03:16:20, with a shortest turn of 60. B gets a turn of
   21 s that's never on it, and G waits 48 s instead of 27. Should a turn that's under way be kept,
   and should a cut pass count as only part of one?
6. **A gap that's mostly a stop's can be named a swing.** Fix the elevation at 30°, with azimuth from 0
   to 360 at 3° a second, a tolerance of 2°, and the antenna at 341,035. Schedule from 03:14:01 a
   satellite with an inclination of 77, a node of 358, an anomaly of 96 and a motion of 13. The gap
   from 03:20:25 to 03:28:33 is a "swing", though the turning takes about a minute and the satellite is
   too high for all eight. From 00:00, the same gap is "beyond a stop". Should a stop be named first
   when no position could have followed?
7. **Wider stops can lengthen even a short gap.** Plan 1 January with an inclination of 101, a node of
   148, an anomaly of 335 and a motion of 15, a tolerance of 20° and no least move. Azimuth does 1° a
   second, and elevation runs to 180 at 2°. With azimuth from 0 to 350, the pass at 01:25:45 loses 5 s.
   From 0 to 395, where the same path would do, it loses 16 s. README.md says that a gap isn't always
   the shortest, but NOTES.md's list of when that happens doesn't have this case.
8. **The model drifts from SGP4 while the elements are still trusted, even with no drag.** README.md
   compares them for one day, and warns only of drag after that. On the 14th day, the worst error was
   2.4° with an inclination of 51.6 and a motion of 15.5. It was 4.8° with an inclination of 10, a node
   of 40, an anomaly of 0 and a motion of 15, seen from 5 N at 21:47:58. Should README.md say so?
9. **A very fast motor can leave the satellite between two points, with no gap.** Plan 1 January with
   an inclination of 48, a node of 51, an anomaly of 276 and a motion of 13. Azimuth runs from 0 to 350,
   both motors do 90° a second, the tolerance is 30°, and there's no least move. At 02:16:31.163 the
   antenna is 35° off. README.md says that pointing isn't judged there, but speaks of about a degree.
