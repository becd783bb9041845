# Reviews

## 6 January 2027, after the least move

**No bug was found.** I read the library's code, and tried its release from callers in C:
- About 25,000 random plans and 1,600 schedules. They had ordinary rotators and odd ones, stations up
  to the poles, tolerances from 0.01° to 90°, and satellites that were listed twice. Each point was
  checked for stops and speed, and for its true angle from the satellite outside a gap.
- Each of those again with a least move of 0, and each schedule without its last satellite. Nothing
  changed that shouldn't, and no motor was held back by as much as the least move.
- Passes with a gap, against a plain follower from each start. It did better only where a motor was
  too slow, which README.md and NOTES.md allow.
- 30,000 grazing passes, each made by putting the horizon 0.00000001° under a known peak. None was
  missed. Receive corrections agreed with the change in range to 1.5 Hz.
- 400 week-long plans and schedules of high orbits, some with crawling motors. The slowest took 14 s.

### For the owner to decide
Each of these follows NOTES.md, but could cost an operator something. Unless it says otherwise, each
uses satellite A and the other settings of the cases in "Spare the rotator with a least move".

1. **A wanted satellite keeps the antenna while it's out of reach.** Fix the elevation at 15°, with a
   tolerance of 15°, and schedule all of 1 January. List first a satellite with an inclination of 5,
   an anomaly of 126, a motion of 1.0027 and the rest 0, and then A. The first is beyond a stop until
   05:59:55 and from 13:11:26, but its turn lasts all day. Seven passes of A fall wholly in those idle
   hours, and each is lost as busy. Should that time be free for others?
2. **A pass that rises just after a span's end gets no time to park.** README.md says to start the next
   schedule at that end. If it's 03:11:55, with the antenna at 0 and 0, A loses its first 52 s, and
   the operator gets 3 s of warning. A span from 03:00 loses nothing. Should a schedule look ahead, or
   callers be told to overlap their spans?
3. **A gap can be a false alarm by a wide margin.** NOTES.md says that one may be "just within" the
   tolerance. Plan 1 January with an inclination of 68, a node of 343, an eccentricity of 0.001, a
   perigee of 90, an anomaly of 85, a motion of 14 and no decay, with a tolerance of 20°, no least move,
   and the antenna at 380° and 45°. There's a gap from 01:28:35 to 01:28:46, in which the antenna is
   never over 13.4° off. Should gaps be judged by the true angle?
4. **The open question in NOTES.md arises within the limits that README.md advises.** With a least move
   of 2,000, 7 of A's 111 passes from 1 to 14 January depart from the ticket's rule, and with 500, 2 do.
   In the one that rises at 04:50:38 on the 1st, the rule would outrun a motor. In the one at 00:01:03
   on the 13th it would do no harm, since it stays within the speeds and 4.9° of the satellite. Yet at
   00:12:18.803 azimuth moves by just 322, to its stop, to stay in the narrower window. Those two passes
   get one extra move between them. At the other end, 5,000, 10,000 and 20,000 all give the ticket's
   pass 33 moves in azimuth and 11 in elevation, and nothing tells the caller that it was capped.
