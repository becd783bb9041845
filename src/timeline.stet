// Fits passes into the time that a rotator has free. A turn never changes once it's been added, so
// the most wanted passes go in first.

import ./aim { Aim }
import ./area { Position }
import ./gaps { Allotment, Gap }
import ./giving_way { Deadline }
import ./idling { Part }
import ./orbit { Span, UnixMs }
import ./point { Point }
import ./rotator { Rotator }
import ./sighting { Sighting }
import ./sparing
import ./terms { Terms }
import ./timing
import ./tracking

// An unbroken run of one pass's points, in which that satellite has the antenna.
pub data Turn {
  // Its pass's position in the schedule's `passes`, from 0.
  pass: Int,
  // The time of its first point.
  start: UnixMs,
  // The time of its last point, or the pass's set if that has no more.
  end: UnixMs,
  // Send the rotator here when the turn before ends, or for the first turn at the span's start.
  park: Position,
  // A second apart.
  points: List<Point>,
}

// In seconds.
pub type ShortestTurn = Int where 1 <= it <= 3600

// The turns that have been given out so far, in order.
pub data Timeline { terms: Terms, shortest_turn: ShortestTurn, turns: List<Turn> = [] }

// The turns are in order and apart, and a rotator that's at `antenna` at `start` can do them all.
pub spec fn can_be_driven(
  rotator: Rotator,
  antenna: Position,
  start: UnixMs,
  turns: [Turn],
) -> Bool {
  (every turn in turns { is_drivable(rotator, turn) })
    and (turns.size == 0 or can_park(rotator, antenna, start, turns[0]))
    and every i in 1..turns.size { can_follow_on(rotator, turns[i - 1], turns[i]) }
}

spec fn is_drivable(rotator: Rotator, turn: Turn) -> Bool {
  points = turn.points
  points.size > 0
    and points[0].antenna == turn.park
    and turn.start <= turn.end
    and (every point in points { rotator.is_within_stops(point.antenna) })
    and (every i in 0..points.size { points[i].time == turn.start + i * 1000 <= turn.end })
    and (every i in 1..points.size {
      rotator.can_move(points[i - 1].antenna, points[i].antenna, 1)
    })
}

spec fn can_park(rotator: Rotator, antenna: Position, free_from: UnixMs, turn: Turn) -> Bool {
  free_from <= turn.start and rotator.can_move(antenna, turn.park, (turn.start - free_from) / 1000)
}

spec fn can_follow_on(rotator: Rotator, before: Turn, turn: Turn) -> Bool {
  last = before.points.last() else return false
  before.end < turn.start and can_park(rotator, last.antenna, before.end, turn)
}

pub spec fn Timeline.is_sound(self) -> Bool {
  @terms.make_sense() and can_be_driven(@terms.rotator, @terms.antenna, @terms.start, @turns)
}

spec fn Timeline.admits(self, pass: Sighting) -> Bool {
  @terms.start <= pass.up.start and pass.has_each_point()
}

// At each second of a pass, either one of its turns is on the satellite or there's a gap.
pub spec fn announces(
  announced: [Gap],
  turns: [Turn],
  number: Int,
  rise: UnixMs,
  aims: [Aim],
) -> Bool {
  every i in 0..aims.size {
    is_followed(turns, number, rise + i * 1000, aims[i])
      or any gap in announced { gap.start <= rise + i * 1000 <= gap.end }
  }
}

spec fn is_followed(turns: [Turn], number: Int, time: Int, aim: Aim) -> Bool {
  any turn in turns {
    turn.pass == number
      and any point in turn.points { point.time == time and aim.is_in_any_lane(point.antenna) }
  }
}

pub spec fn has_turn(turns: [Turn], turn: Turn) -> Bool {
  any same in turns { identical(same, turn) }
}

// It's a run of the pass's points, and ends at the last of them, or at set if there are no more.
pub spec fn Turn.is_within(self, up: Span) -> Bool {
  last = @start + (@points.size - 1) * 1000
  up.start <= @start <= last <= up.end
    and (@start - up.start) % 1000 == 0
    and @end == if last + 1000 > up.end { up.end } else { last }
}

// It's on the satellite at one point at least. There's an aim for each second from `rise`.
pub spec fn Turn.meets_satellite(self, rise: UnixMs, aims: [Aim]) -> Bool {
  opaque
  any i in 0..aims.size {
    any point in @points {
      point.time == rise + i * 1000 and aims[i].is_in_any_lane(point.antenna)
    }
  }
}

pub spec fn Turn.is_never_idle(self, rotator: Rotator, rise: UnixMs, aims: [Aim]) -> Bool {
  opaque
  every i in 0..aims.size {
    if @start <= rise + i * 1000 <= @end { not idling.is_idle(rotator, aims, i) }
  }
}

pub spec fn Turn.is_part_of(self, pass: Sighting) -> Bool {
  @is_within(pass.up)
    and point.are_tuned(@points, pass.link.downlink, pass.link.uplink else 0)
    and every point in @points {
      any i in 0..pass.looks.size {
        point.time == pass.up.start + i * 1000 and identical(point.satellite, pass.looks[i])
      }
    }
}

// It's this pass's, and is of some use to it.
pub spec fn Turn.serves(self, rotator: Rotator, number: Int, pass: Sighting) -> Bool {
  opaque
  @pass == number
    and @is_part_of(pass)
    and @meets_satellite(pass.up.start, pass.aims)
    and @is_never_idle(rotator, pass.up.start, pass.aims)
}

// Gives each part of a pass its turns, and returns the pass's gaps. `number` is its position in the
// schedule's `passes`.
pub fn Timeline.add_pass(edit self, number: Int, pass: Sighting) -> List<Gap> {
  proved require @is_sound() and @admits(pass)
  claim @is_sound() and @terms == old @terms
  claim announces(result, @turns, number, pass.up.start, pass.aims)
  claim gaps.blames_stops(result, @terms.rotator, pass.up.start, pass.aims)

  // No earlier turn is changed or lost, and each new one is this pass's, and is of some use.
  claim every turn in old @turns { has_turn(@turns, turn) }
  claim every turn in @turns {
    has_turn(old @turns, turn) or turn.serves(@terms.rotator, number, pass)
  }

  var allotted = List<Allotment>.filled(pass.aims.size, :idle)
  for part in idling.parts_of(@terms.rotator, pass.aims) {
    invariant every turn in @turns {
      has_turn(old @turns, turn) or turn.serves(@terms.rotator, number, pass)
    }

    @add_part(number, pass, part, edit allotted)
  }

  gaps.find_gaps(@terms.rotator, pass.up, pass.aims, allotted)
}

// Gives a part up to one turn in each free stretch, and says in `allotted` what each of its points
// gets. That has the planned positions, so that a least move doesn't change the gaps.
fn Timeline.add_part(
  edit self,
  number: Int,
  pass: Sighting,
  part: Part,
  edit allotted: List<Allotment>,
) {
  proved require @is_sound() and @admits(pass)
  proved require part.is_active(@terms.rotator, pass.aims)
    and keep_to(@turns, number, pass, allotted)
  claim @is_sound() and @terms == old @terms and keep_to(@turns, number, pass, allotted)
  claim every turn in old @turns { has_turn(@turns, turn) }
  claim every turn in @turns {
    has_turn(old @turns, turn) or turn.serves(@terms.rotator, number, pass)
  }

  // A point is lost to a more wanted pass, unless a free stretch below says otherwise.
  for point in part.first..part.end { allotted[point] = :taken }

  // Each time round, this is at the free stretch before `turns[at]`, or else after the last turn.
  var at = @turns.partition_point(turn => turn.end < timing.time_of(pass.up, part.first))
  while at <= @turns.size {
    invariant every turn in @turns {
      has_turn(old @turns, turn) or turn.serves(@terms.rotator, number, pass)
    }

    // The gaps will be found from `allotted`, so it may only promise what a turn delivers.
    invariant keep_to(@turns, number, pass, allotted)

    opening = @opening(at, pass.up, part) else break
    planned = opening.planned_path(@terms.rotator, pass)
    match @judge(pass, opening, planned) {
      :keep => {
        spec before = @turns
        @turns.insert(at, Turn.new(@terms, number, pass, opening.first, planned))

        // Only this turn is new.
        prove every turn in @turns { identical(turn, @turns[at]) or has_turn(before, turn) }

        for i, antenna in planned { allotted[opening.first + i] = :planned(antenna) }
        at += 1
      }
      :too_short => {}
      :never_reached => for point in part.first..part.end { allotted[point] = :never_reached }
    }

    at += 1
  }
}

// Wherever a planned position is on the satellite, one of the pass's turns is too.
spec fn keep_to(turns: [Turn], number: Int, pass: Sighting, allotted: [Allotment]) -> Bool {
  allotted.size == pass.aims.size and every i in 0..pass.aims.size {
    if allotted[i] is :planned(antenna) and pass.aims[i].is_in_any_lane(antenna) {
      is_followed(turns, number, pass.up.start + i * 1000, pass.aims[i])
    }
  }
}

// Where a part's turn could start in a free stretch.
type Opening {
  part: Part,
  // The part's first point after the turn before.
  first: Int,
  // Where that turn leaves the antenna.
  antenna: Position,
  seconds_to_park: Size,
  // The more wanted turn that ends the stretch.
  deadline: Deadline?,
}

// Returns the opening in the free stretch before `turns[at]`, or none if the part is over by then.
fn Timeline.opening(self, at: Int, up: Span, part: Part) -> Opening? {
  (antenna, left_at, first_free) = if at > 0 {
    before = @turns[at - 1]
    last = before.points[before.points.size - 1]
    (last.antenna, before.end, timing.first_point_from(up, before.end + 1))
  } else {
    (@terms.antenna, @terms.start, 0)
  }

  first = max(first_free, part.first)
  if first >= part.end { return none }

  Opening {
    part,
    first,
    antenna,
    seconds_to_park: timing.whole_seconds(left_at, timing.time_of(up, first)),
    deadline: @turns.get(at).map(next => Deadline { time: next.start, park: next.park }),
  }
}

// Returns a position for each point that the turn could have, which may be none.
fn Opening.planned_path(self, rotator: Rotator, pass: Sighting) -> List<Position> {
  proved require rotator.has_speed() and rotator.is_within_stops(@antenna)
  proved require pass.has_each_point() and 0 <= @first < @part.end <= pass.aims.size

  (rest, ahead) = (timing.span_of(pass.up, @first, @part.end), pass.aims[@first..@part.end])
  giving_way.path_to_deadline(rotator, @antenna, @seconds_to_park, rest, ahead, @deadline)
}

// What becomes of a planned path.
type Verdict =
  | keep
  // It's dropped, since more wanted turns leave it too little.
  | too_short
  // It's dropped, since it has all of its part and is still never on the satellite.
  | never_reached

fn Timeline.judge(self, pass: Sighting, opening: Opening, planned: [Position]) -> Verdict {
  proved require opening.first + planned.size <= opening.part.end <= pass.aims.size
  proved require 0 <= opening.first < opening.part.end
  claim if result == :keep { meets_any(pass.aims, opening.first, planned) }
  claim if result == :never_reached { not meets_any(pass.aims, opening.first, planned) }

  Opening { part, first, .. } = opening
  hits = tracking.hits_of(pass.aims[first..part.end], planned).size
  is_whole_part = planned.size == part.end - part.first
  if hits == 0 {
    return if is_whole_part { :never_reached } else { :too_short }
  }

  is_contact_under_way =
    timing.time_of(pass.up, first) == @terms.start and pass.aims[first].is_met_by(@terms.antenna)
  if is_whole_part or is_contact_under_way or hits >= @shortest_turn { :keep } else { :too_short }
}

// A path that starts at the point `first` is on the satellite at one point at least.
spec fn meets_any(aims: [Aim], first: Int, path: [Position]) -> Bool {
  0 <= first <= aims.size - path.size
    and any i in 0..path.size { aims[first + i].is_in_any_lane(path[i]) }
}

// Returns the turn that follows a planned path from the pass's point `first`.
fn Turn.new(terms: Terms, number: Int, pass: Sighting, first: Int, planned: [Position]) -> Turn {
  spec own = pass.aims[first..first + planned.size]
  spec path = result.points.map(point => point.antenna)

  proved require pass.has_each_point() and meets_any(pass.aims, first, planned)
  proved require Part { first, end: first + planned.size }.is_active(terms.rotator, pass.aims)
  proved require terms.rotator.has_speed() and terms.rotator.can_drive(planned)
  claim result.serves(terms.rotator, number, pass) and is_drivable(terms.rotator, result)
  claim result.pass == number and result.start == pass.up.start + first * 1000
  claim result.is_within(pass.up)
  claim result.points.size == planned.size and every i in 0..planned.size {
    if pass.aims[first + i].is_in_any_lane(planned[i]) {
      pass.aims[first + i].is_in_any_lane(result.points[i].antenna)
    }
  }

  claim sparing.is_held_back(terms.least_move, own, planned, path)
  claim sparing.waits_if_it_can(terms.rotator, terms.least_move, own, planned, path)

  points = pass.points_along(terms, first, planned)
  Span { start, end } = timing.span_of(pass.up, first, first + points.size)
  Turn { pass: number, start, end, park: points[0].antenna, points }
}
