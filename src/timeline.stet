// Fits passes into the time that a rotator has free. A turn never changes once it's been added, so
// the most wanted passes go in first.

import ./aim { Aim }
import ./area { Position }
import ./gaps { Gap }
import ./giving_way { Deadline }
import ./idling { Part }
import ./orbit { Span, UnixMs }
import ./point { Point }
import ./rotator { Rotator }
import ./sighting { Sighting }
import ./sparing
import ./terms { Terms }
import ./timing
import ./tracking

// An unbroken run of one pass's points, in which that satellite has the antenna.
pub data Turn {
  // Its pass's position in the schedule's `passes`, from 0.
  pass: Int,
  // The time of its first point.
  start: UnixMs,
  // The time of its last point, or the pass's set if that has no more.
  end: UnixMs,
  // Send the rotator here when the turn before ends, or for the first turn at the span's start.
  park: Position,
  // A second apart.
  points: List<Point>,
}

// In seconds.
pub type ShortestTurn = Int where 1 <= it <= 3600

// The turns that have been given out so far, in order.
pub data Timeline { terms: Terms, shortest_turn: ShortestTurn, turns: List<Turn> = [] }

// The turns are in order and apart, and a rotator that's at `antenna` at `start` can do them all.
pub spec fn can_be_driven(
  rotator: Rotator,
  antenna: Position,
  start: UnixMs,
  turns: [Turn],
) -> Bool {
  (every turn in turns { is_drivable(rotator, turn) })
    and (turns.size == 0 or can_park(rotator, antenna, start, turns[0]))
    and every i in 1..turns.size { can_follow_on(rotator, turns[i - 1], turns[i]) }
}

spec fn is_drivable(rotator: Rotator, turn: Turn) -> Bool {
  points = turn.points
  points.size > 0
    and points[0].antenna == turn.park
    and turn.start <= turn.end
    and (every point in points { rotator.is_within_stops(point.antenna) })
    and (every i in 0..points.size { points[i].time == turn.start + i * 1000 <= turn.end })
    and (every i in 1..points.size {
      rotator.can_move(points[i - 1].antenna, points[i].antenna, 1)
    })
}

spec fn can_park(rotator: Rotator, antenna: Position, free_from: UnixMs, turn: Turn) -> Bool {
  free_from <= turn.start and rotator.can_move(antenna, turn.park, (turn.start - free_from) / 1000)
}

spec fn can_follow_on(rotator: Rotator, before: Turn, turn: Turn) -> Bool {
  last = before.points.last() else return false
  before.end < turn.start and can_park(rotator, last.antenna, before.end, turn)
}

pub spec fn Timeline.is_sound(self) -> Bool {
  @terms.make_sense() and can_be_driven(@terms.rotator, @terms.antenna, @terms.start, @turns)
}

spec fn Timeline.admits(self, pass: Sighting) -> Bool {
  @terms.start <= pass.up.start and pass.has_each_point()
}

// At each second of a pass, either one of its turns is on the satellite or there's a gap.
pub spec fn announces(
  announced: [Gap],
  turns: [Turn],
  number: Int,
  rise: UnixMs,
  aims: [Aim],
) -> Bool {
  every i in 0..aims.size {
    is_followed(turns, number, rise + i * 1000, aims[i])
      or any gap in announced { gap.start <= rise + i * 1000 <= gap.end }
  }
}

spec fn is_followed(turns: [Turn], number: Int, time: Int, aim: Aim) -> Bool {
  any turn in turns {
    turn.pass == number
      and any point in turn.points { point.time == time and aim.is_in_any_lane(point.antenna) }
  }
}

pub spec fn has_turn(turns: [Turn], turn: Turn) -> Bool {
  any same in turns { identical(same, turn) }
}

// It's a run of the pass's points, and ends at the last of them, or at set if there are no more.
pub spec fn Turn.is_within(self, up: Span) -> Bool {
  last = @start + (@points.size - 1) * 1000
  up.start <= @start <= last <= up.end
    and (@start - up.start) % 1000 == 0
    and @end == if last + 1000 > up.end { up.end } else { last }
}

// It's on the satellite at one point at least. There's an aim for each second from `rise`.
pub spec fn Turn.meets_satellite(self, rise: UnixMs, aims: [Aim]) -> Bool {
  opaque
  any i in 0..aims.size {
    any point in @points {
      point.time == rise + i * 1000 and aims[i].is_in_any_lane(point.antenna)
    }
  }
}

pub spec fn Turn.is_never_idle(self, rotator: Rotator, rise: UnixMs, aims: [Aim]) -> Bool {
  opaque
  every i in 0..aims.size {
    if @start <= rise + i * 1000 <= @end { not idling.is_idle(rotator, aims, i) }
  }
}

pub spec fn Turn.is_part_of(self, pass: Sighting) -> Bool {
  @is_within(pass.up)
    and point.are_tuned(@points, pass.link.downlink, pass.link.uplink else 0)
    and every point in @points {
      any i in 0..pass.looks.size {
        point.time == pass.up.start + i * 1000 and identical(point.satellite, pass.looks[i])
      }
    }
}

// It's this pass's, and is of some use to it.
pub spec fn Turn.serves(self, rotator: Rotator, number: Int, pass: Sighting) -> Bool {
  opaque
  @pass == number
    and @is_part_of(pass)
    and @meets_satellite(pass.up.start, pass.aims)
    and @is_never_idle(rotator, pass.up.start, pass.aims)
}

// Gives each part of a pass its turns, and returns the pass's gaps. `number` is its position in the
// schedule's `passes`.
pub fn Timeline.add_pass(edit self, number: Int, pass: Sighting) -> List<Gap> {
  proved require @is_sound() and @admits(pass)
  claim @is_sound() and @terms == old @terms
  claim announces(result, @turns, number, pass.up.start, pass.aims)
  claim gaps.blames_stops(result, @terms.rotator, pass.up.start, pass.aims)

  // No earlier turn is changed or lost, and each new one is this pass's, and is of some use.
  claim every turn in old @turns { has_turn(@turns, turn) }
  claim every turn in @turns {
    has_turn(old @turns, turn) or turn.serves(@terms.rotator, number, pass)
  }

  var path = List<Position?>.filled(pass.aims.size, none)
  for part in idling.parts_of(@terms.rotator, pass.aims) {
    @add_part(number, pass, part, edit path)
  }

  gaps.find_gaps(@terms.rotator, pass.up, pass.aims, path)
}

// Gives a part up to one turn in each free stretch, and puts its planned positions in `path`. The
// gaps come from those, so that a least move doesn't change them.
fn Timeline.add_part(
  edit self,
  number: Int,
  pass: Sighting,
  part: Part,
  edit path: List<Position?>,
) {
  proved require @is_sound() and @admits(pass)
  proved require part.is_active(@terms.rotator, pass.aims) and keep_to(@turns, number, pass, path)
  claim @is_sound() and @terms == old @terms and keep_to(@turns, number, pass, path)
  claim every turn in old @turns { has_turn(@turns, turn) }
  claim every turn in @turns {
    has_turn(old @turns, turn) or turn.serves(@terms.rotator, number, pass)
  }

  // Each time round, this is at the free stretch before `turns[at]`, or else after the last turn.
  var at = @turns.partition_point(turn => turn.end < timing.time_of(pass.up, part.first))
  while at <= @turns.size {
    invariant every turn in @turns {
      has_turn(old @turns, turn) or turn.serves(@terms.rotator, number, pass)
    }

    // The gaps will be found from `path`, so it may only promise what a turn delivers.
    invariant keep_to(@turns, number, pass, path)

    free = if at > 0 { timing.first_point_from(pass.up, @turns[at - 1].end + 1) } else { 0 }
    first = max(free, part.first)
    if first >= part.end { break }

    (found, planned) = @plan_turn(at, number, pass, part, first)

    spec before = path
    for i, antenna in planned {
      invariant path.size == pass.aims.size and every k in 0..path.size {
        path[k] == if first <= k < first + i { some(planned[k - first]) } else { before[k] }
      }

      path[first + i] = antenna
    }

    if take found is some(turn) {
      @turns.insert(at, turn)
      at += 1
    }

    at += 1
  }
}

// Wherever this path is on the satellite, one of the pass's turns is too.
spec fn keep_to(turns: [Turn], number: Int, pass: Sighting, path: [Position?]) -> Bool {
  path.size == pass.aims.size and every i in 0..pass.aims.size {
    if path[i] is some(antenna) and pass.aims[i].is_in_any_lane(antenna) {
      is_followed(turns, number, pass.up.start + i * 1000, pass.aims[i])
    }
  }
}

// Returns the turn in `part` that starts at the pass's point `first`, and goes before `turns[at]`.
// With it comes the path that was planned for it, before the motors were held back. A turn that's
// dropped for never being on the satellite still has its path, which gives the cause of its gap.
fn Timeline.plan_turn(
  self,
  at: Int,
  number: Int,
  pass: Sighting,
  part: Part,
  first: Int,
) -> (Turn?, List<Position>) {
  proved require @is_sound() and @admits(pass)
  proved require part.is_active(@terms.rotator, pass.aims) and part.first <= first < part.end
  proved require 0 <= at <= @turns.size
  proved require at == 0 or @turns[at - 1].end < pass.up.start + first * 1000
  claim result.1.size <= part.end - first
  claim if result.0 is none {
    every i, antenna in result.1 { not pass.aims[first + i].is_in_any_lane(antenna) }
  }

  claim if result.0 is some(turn) {
    turn.serves(@terms.rotator, number, pass)
      and turn.pass == number
      and turn.start == pass.up.start + first * 1000
  }

  claim if result is (some(turn), planned) {
    turn.points.size == planned.size and every i in 0..planned.size {
      if pass.aims[first + i].is_in_any_lane(planned[i]) {
        pass.aims[first + i].is_in_any_lane(turn.points[i].antenna)
      }
    }
  }

  claim if result is (some(turn), planned) {
    (own, path) = (pass.aims[first..first + planned.size], turn.points.map(point => point.antenna))
    sparing.is_held_back(@terms.least_move, own, planned, path)
      and sparing.waits_if_it_can(@terms.rotator, @terms.least_move, own, planned, path)
  }

  claim if result.0 is some(turn) {
    is_drivable(@terms.rotator, turn)
      and (at > 0 or can_park(@terms.rotator, @terms.antenna, @terms.start, turn))
      and (at == 0 or can_follow_on(@terms.rotator, @turns[at - 1], turn))
      and (at == @turns.size or can_follow_on(@terms.rotator, turn, @turns[at]))
  }

  (now, free_from) = if at > 0 {
    before = @turns[at - 1]
    (before.points[before.points.size - 1].antenna, before.end)
  } else {
    (@terms.antenna, @terms.start)
  }

  rest = timing.span_of(pass.up, first, part.end)
  ahead = pass.aims[first..part.end]
  seconds_to_park = timing.whole_seconds(free_from, rest.start)
  deadline = @turns.get(at).map(next => Deadline { time: next.start, park: next.park })
  planned = giving_way.plan_path(@terms.rotator, now, seconds_to_park, rest, ahead, deadline)

  is_whole = planned.size == part.end - part.first
  is_in_contact = rest.start == @terms.start and pass.aims[first].is_met_by(@terms.antenna)
  hits = tracking.hits_of(ahead, planned).size
  if hits < @shortest_turn and not is_whole and not is_in_contact { return (none, []) }
  if hits == 0 { return (none, planned) }

  points = pass.points_along(@terms, first, planned)
  Span { start, end } = timing.span_of(pass.up, first, first + points.size)
  turn = Turn { pass: number, start, end, park: points[0].antenna, points }

  // Holding the motors back loses no point that's on the satellite, such as the first of them.
  spec hit = tracking.hits_of(ahead, planned)[0]
  prove 0 <= hit < planned.size and pass.aims[first + hit].is_in_any_lane(turn.points[hit].antenna)

  (turn, planned)
}
