// Makes a plan for one satellite. It takes the passes in order of time, and each has the antenna at
// all of its points, even those that are out of reach.

import ./aim { Tolerance }
import ./area { Millidegrees, Position }
import ./gaps { Allotment, Gap }
import ./orbit { Elements, Orbit, Span, UnixMs }
import ./overshoot
import ./point { Point }
import ./problem { Problem }
import ./radio { Frequency, Link }
import ./rotator { Rotator }
import ./search
import ./sighting { Sighting, is_up }
import ./sky { Sky, Station }
import ./sparing
import ./terms { Terms }
import ./timing
import ./tracking

pub data Request {
  elements: Elements,
  station: Station,
  // When to look for passes. It has to be within the elements' `trusted_span`.
  span: Span,
  // The nominal frequency in hertz, from 1 Hz to 3 THz.
  frequency: Int,
  rotator: Rotator,
  // Where the antenna is at the span's start. It has to be within the stops.
  antenna: Position,
  // How far off the satellite the antenna may point, such as half of its beam's width.
  // Millidegrees, from 10 to 90,000.
  tolerance: Millidegrees,
  // In mid-pass, a motor waits until it has this far to go, unless that would lose the satellite or
  // need more than its speed. Millidegrees, from 0 to 20,000.
  least_move: Millidegrees = 0,
}

pub data Pass {
  // The first and last milliseconds at which the satellite is up.
  rise: UnixMs,
  set: UnixMs,
  // It was already up when the span began, so `rise` is the span's start.
  is_rise_cut: Bool,
  // It stays up for another day, or beyond the trusted time, so `set` is the span's end.
  is_set_cut: Bool,
  // The highest elevation among the points, in degrees.
  peak_elevation: F64,
  // Send the rotator here when the pass before has set, or for the first pass at the span's start.
  park: Position,
  // When the antenna will be off the satellite, in order.
  gaps: List<Gap>,
  // A point at `rise`, and one each second from then until `set`.
  points: List<Point>,
}

// This is `satpass.plan`, which has its claims.
pub fn make_plan(request: Request) -> List<Pass> fails Problem {
  orbit = Orbit.new(request.elements)
  sky = Sky.new(orbit, request.station)
  frequency = Frequency.of(request.frequency) else fail :bad_frequency
  Request { rotator, span, tolerance, least_move, .. } = request
  terms = Terms.new(rotator, request.antenna, span, tolerance, least_move, only_orbit: orbit)

  planner = Planner { sky, frequency, terms }
  var passes = List<Pass>(), antenna = request.antenna, free_from = span.start
  times_up = search.passes(sky, span, orbit.trusted)
  for at, up in times_up {
    invariant passes.size == at and every i in 0..at {
      passes[i].rise == times_up[i].start and passes[i].set == times_up[i].end
    }

    invariant every pass in passes {
      pass.has_true_ends(sky, span) and pass.set <= orbit.trusted.end
    }

    // These are the parts of `follows_model`, which are much quicker to prove one at a time.
    invariant every pass in passes { pass.points.size == (pass.set - pass.rise) / 1000 + 1 }
    invariant every pass in passes { point.follow_model(pass.points, sky) }
    invariant every pass in passes { point.are_tuned(pass.points, frequency, frequency) }

    invariant keeps_up(request, passes) and request.rotator.is_within_stops(antenna)
    invariant (antenna, free_from) == left_by(request, passes, passes.size)

    pass = planner.plan_pass(up, antenna, timing.whole_seconds(free_from, up.start))
    (antenna, free_from) = (pass.points[pass.points.size - 1].antenna, pass.set)
    proof tracks_one_more(request, terms.tolerance, passes, pass)
    passes.push(pass)
  }

  passes
}

// The parts of a request that every pass needs, once they've been checked.
type Planner { sky: Sky, frequency: Frequency, terms: Terms }

fn Planner.plan_pass(self, up: Span, now: Position, seconds_to_park: Size) -> Pass {
  proved require @terms.rotator.has_speed()
    and @terms.rotator.is_within_stops(now)
    and up.start <= up.end
  claim result.is_rise_cut == is_up(@sky, up.start - 1)
  claim result.is_set_cut == is_up(@sky, up.end + 1)
  claim result.rise == up.start and result.set == up.end
  claim follows_model(@sky, @frequency, result)
  claim tracks(@terms.rotator, @terms.tolerance, @terms.least_move, now, seconds_to_park, result)
  claim @terms.rotator.can_move(now, result.park, seconds_to_park)
  claim stays_within_stops(@terms.rotator, result) and keeps_up_during(@terms.rotator, result)

  pass = Sighting.new(@terms, @sky, up, Link.both_ways(@frequency))
  planned = tracking.full_path_with_gaps(@terms.rotator, now, seconds_to_park, up, pass.aims)
  points = pass.points_along(@terms, 0, planned.path)

  spec held_back = points.map(point => point.antenna)
  proof overshoot.trailing_never_turns_back(pass.aims, planned.path, held_back)
  prove identical(points.map(point => point.satellite), pass.looks)

  (is_rise_cut, is_set_cut) = sighting.cut_ends(@sky, up)
  Pass {
    rise: up.start,
    set: up.end,
    is_rise_cut,
    is_set_cut,
    peak_elevation: pass.peak_elevation(),
    park: points[0].antenna,
    gaps: planned.gaps,
    points,
  }
}

// The ranges that satpass.h gives, for all but the span.
pub spec fn Request.makes_sense(self) -> Bool {
  @elements.makes_sense()
    and @station.makes_sense()
    and @rotator.makes_sense()
    and @rotator.is_within_stops(@antenna)
    and 1 <= @frequency <= 3_000_000_000_000
    and 10 <= @tolerance <= 90_000
    and 0 <= @least_move <= 20_000
}

// Only the claims call this, so that a slip in `make_plan` can't change what they're about.
pub fn Request.sky_for(self) -> Sky fails Problem { Sky.new(Orbit.new(@elements), @station) }

pub spec fn is_up_throughout(sky: Sky, rise: UnixMs, set: UnixMs) -> Bool {
  every time in rise..set + 1 { is_up(sky, time) }
}

pub spec fn Pass.has_true_ends(self, sky: Sky, span: Span) -> Bool {
  sighting.has_true_ends(sky, span, Span { start: @rise, end: @set }, @is_rise_cut, @is_set_cut)
}

pub spec fn follows_model(sky: Sky, frequency: Int, pass: Pass) -> Bool {
  pass.points.size == (pass.set - pass.rise) / 1000 + 1
    and point.follow_model(pass.points, sky)
    and point.are_tuned(pass.points, frequency, frequency)
}

pub spec fn tracks_each_pass(request: Request, passes: [Pass]) -> Bool {
  tolerance = Tolerance.of(request.tolerance) else return false
  every i in 0..passes.size {
    (antenna, free_from) = left_by(request, passes, i)
    tracks(
      request.rotator,
      tolerance,
      request.least_move,
      antenna,
      (passes[i].rise - free_from) / 1000,
      passes[i],
    )
  }
}

spec fn tracks(
  rotator: Rotator,
  tolerance: Tolerance,
  least_move: Int,
  now: Position,
  seconds_to_park: Int,
  pass: Pass,
) -> Bool {
  opaque
  aims = aim.aims_for(rotator, pass.points.map(point => point.satellite), tolerance)
  path = pass.points.map(point => point.antenna)
  up = Span { start: pass.rise, end: pass.set }
  overshoot.never_turns_back(aims, path)
    and gaps.announces(pass.gaps, up, aims, path.map(antenna => Allotment.planned(antenna)))
    and gaps.blames_stops(pass.gaps, rotator, pass.rise, aims)
    and any planned: List<Position> {
      sparing.is_held_back(least_move, aims, planned, path)
        and sparing.waits_if_it_can(rotator, least_move, aims, planned, path)
        and rotator.can_follow(now, seconds_to_park, planned)
        and tracking.avoids_swing(rotator, now, seconds_to_park, aims, planned)
        and gaps.are_exact(pass.gaps, up, aims, planned.map(antenna => Allotment.planned(antenna)))
    }
}

proof fn tracks_one_more(request: Request, tolerance: Tolerance, passes: [Pass], pass: Pass) {
  spec left = left_by(request, passes, passes.size)

  require tolerance == request.tolerance and tracks_each_pass(request, passes)
  require tracks(
    request.rotator,
    tolerance,
    request.least_move,
    left.0,
    (pass.rise - left.1) / 1000,
    pass,
  )

  claim tracks_each_pass(request, passes + [pass])
}

pub spec fn stays_within_stops(rotator: Rotator, pass: Pass) -> Bool {
  rotator.is_within_stops(pass.park)
    and every point in pass.points { rotator.is_within_stops(point.antenna) }
}

pub spec fn keeps_up(request: Request, passes: [Pass]) -> Bool {
  every i in 0..passes.size {
    (antenna, free_from) = left_by(request, passes, i)
    request.rotator.can_move(antenna, passes[i].park, (passes[i].rise - free_from) / 1000)
      and keeps_up_during(request.rotator, passes[i])
  }
}

spec fn keeps_up_during(rotator: Rotator, pass: Pass) -> Bool {
  points = pass.points
  points.size > 0
    and points[0].antenna == pass.park
    and (every i in 0..points.size { points[i].time == pass.rise + i * 1000 <= pass.set })
    and (every i in 1..points.size {
      rotator.can_move(points[i - 1].antenna, points[i].antenna, 1)
    })
}

// Where the antenna is after this many passes, and from when.
spec fn left_by(request: Request, passes: [Pass], count: Int) -> (Position, UnixMs) {
  pass = passes.get(count - 1) else return (request.antenna, request.span.start)
  (pass.points.last()?.antenna else pass.park, pass.set)
}
