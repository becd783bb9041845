// Predicts a satellite's passes, and plans the antenna movement and tuning that follow them.

import ./src/aim { Tolerance }
import ./src/area { Millidegrees, Position }
import ./src/gaps { Gap }
import ./src/orbit { Elements, Orbit, Span, UnixMs }
import ./src/overshoot
import ./src/point { Point }
import ./src/problem { Problem }
import ./src/radio { Frequency, Link }
import ./src/rotator { Rotator }
import ./src/search
import ./src/sharing
import ./src/sighting { Sighting, is_up }
import ./src/sky { Sky, Station }
import ./src/sparing
import ./src/terms { Terms }
import ./src/timing
import ./src/tracking

pub data Request {
  elements: Elements,
  station: Station,
  // When to look for passes. It has to be within the elements' `trusted_span`.
  span: Span,
  // The nominal frequency in hertz, from 1 Hz to 3 THz.
  frequency: Int,
  rotator: Rotator,
  // Where the antenna is at the span's start. It has to be within the stops.
  antenna: Position,
  // How far off the satellite the antenna may point, such as half of its beam's width.
  // Millidegrees, from 10 to 90,000.
  tolerance: Millidegrees,
  // In mid-pass, a motor waits until it has this far to go, unless that would lose the satellite or
  // need more than its speed. Millidegrees, from 0 to 20,000.
  least_move: Millidegrees = 0,
}

pub data Pass {
  // The first and last milliseconds at which the satellite is up.
  rise: UnixMs,
  set: UnixMs,
  // It was already up when the span began, so `rise` is the span's start.
  is_rise_cut: Bool,
  // It stays up for another day, or beyond the trusted time, so `set` is the span's end.
  is_set_cut: Bool,
  // The highest elevation among the points, in degrees.
  peak_elevation: F64,
  // Send the rotator here when the pass before has set, or for the first pass at the span's start.
  park: Position,
  // When the antenna will be off the satellite, in order.
  gaps: List<Gap>,
  // A point at `rise`, and one each second from then until `set`.
  points: List<Point>,
}

// Returns the times that these elements can be used for.
export fn trusted_span(elements: Elements) -> Span fails Problem {
  // Elements that make sense are only refused for an orbit that's too low.
  claim if elements.makes_sense() { succeeds or fails :orbit_too_low } else { fails }

  Orbit.new(elements).trusted
}

// Returns the passes that are under way at some time in the request's span, in order.
//
// Nothing parks for a pass that rises later. So have the span run past the moment when the next
// plan takes over, by at least the longest time that a motor takes from stop to stop.
export fn plan(request: Request) -> List<Pass> fails Problem {
  // Numbers that make no sense are refused, and so is a span that the elements aren't trusted for.
  // Nothing else is.
  claim succeeds
    == (makes_sense(request)
      and trusted_span(request.elements) returns trusted
      and trusted.start <= request.span.start <= request.span.end <= trusted.end)

  // No plan is made for a span that goes more than 14 days from the elements' epoch, and no pass is
  // followed beyond that.
  claim if succeeds {
    request.elements.epoch - 14 * 24 * 3_600_000 <= request.span.start
      and request.span.end <= request.elements.epoch + 14 * 24 * 3_600_000
      and every pass in result { pass.set <= request.elements.epoch + 14 * 24 * 3_600_000 }
  }

  // No command drives the rotator past its stops.
  claim if succeeds {
    every pass in result { stays_within_stops(request.rotator, pass) }
  }

  // The rotator is fast enough to get to each parking position by rise, and to each point after it.
  claim if succeeds { keeps_up(request, result) }

  // No pass is missed, however short, and none is made up. That assumes that the search's bound on
  // the satellite's motion is right for as long as the elements are trusted.
  claim if succeeds and search.is_bend_bounded(sky_for(request), trusted_span(request.elements)) {
    every time in request.span.start..request.span.end + 1 {
      if search.is_up(sky_for(request), time) {
        any pass in result { pass.rise <= time <= pass.set }
      }
    }
  }

  claim if succeeds and search.is_bend_bounded(sky_for(request), trusted_span(request.elements)) {
    every pass in result { is_up_throughout(sky_for(request), pass.rise, pass.set) }
  }

  // Each pass runs from a rise to a set, or else says that an end of the span cut it.
  claim if succeeds {
    every pass in result { pass.has_true_ends(sky_for(request), request.span) }
  }

  // The passes are in order, and none is given twice.
  claim if succeeds {
    every i in 1..result.size { result[i - 1].set < result[i].rise }
  }

  // Each second has the model's angles for this station, and the corrections for this frequency.
  claim if succeeds {
    every pass in result { follows_model(sky_for(request), request.frequency, pass) }
  }

  // If any start can follow all of a pass that's within the stops and not swing, the planned path
  // does. The gaps are just the times when that's off the satellite. Each motor is on that path, or
  // held back by less than the least move. The antenna is only off the satellite in a gap, where it
  // only turns one way. A gap in which no position could have followed is blamed on a stop.
  claim if succeeds { tracks_each_pass(request, result) }

  orbit = Orbit.new(request.elements)
  sky = Sky.new(orbit, request.station)
  frequency = Frequency.of(request.frequency) else fail :bad_frequency
  Request { rotator, span, tolerance, least_move, .. } = request
  terms = Terms.new(rotator, request.antenna, span, tolerance, least_move, only_orbit: orbit)

  planner = Planner { sky, frequency, terms }
  var passes = List<Pass>(), antenna = request.antenna, free_from = span.start
  times_up = search.passes(sky, span, orbit.trusted)
  for at, up in times_up {
    invariant passes.size == at and every i in 0..at {
      passes[i].rise == times_up[i].start and passes[i].set == times_up[i].end
    }

    invariant every pass in passes {
      pass.has_true_ends(sky, span) and pass.set <= orbit.trusted.end
    }

    invariant keeps_up(request, passes) and request.rotator.is_within_stops(antenna)
    invariant (antenna, free_from) == left_by(request, passes, passes.size)

    pass = planner.plan_pass(up, antenna, timing.whole_seconds(free_from, up.start))
    (antenna, free_from) = (pass.points[pass.points.size - 1].antenna, pass.set)
    proof tracks_one_more(request, terms.tolerance, passes, pass)
    passes.push(pass)
  }

  passes
}

// The ranges that satpass.h gives, for all but the span.
spec fn makes_sense(request: Request) -> Bool {
  request.elements.makes_sense()
    and request.station.makes_sense()
    and request.rotator.makes_sense()
    and request.rotator.is_within_stops(request.antenna)
    and 1 <= request.frequency <= 3_000_000_000_000
    and 10 <= request.tolerance <= 90_000
    and 0 <= request.least_move <= 20_000
}

// Only the claims call this, so that a slip in `plan` can't change what they're about.
fn sky_for(request: Request) -> Sky fails Problem {
  Sky.new(Orbit.new(request.elements), request.station)
}

spec fn is_up_throughout(sky: Sky, rise: UnixMs, set: UnixMs) -> Bool {
  every time in rise..set + 1 { is_up(sky, time) }
}

spec fn Pass.has_true_ends(self, sky: Sky, span: Span) -> Bool {
  sighting.has_true_ends(sky, span, Span { start: @rise, end: @set }, @is_rise_cut, @is_set_cut)
}

spec fn follows_model(sky: Sky, frequency: Int, pass: Pass) -> Bool {
  pass.points.size == (pass.set - pass.rise) / 1000 + 1
    and point.follow_model(pass.points, sky)
    and point.are_tuned(pass.points, frequency, frequency)
}

spec fn tracks_each_pass(request: Request, passes: [Pass]) -> Bool {
  tolerance = Tolerance.of(request.tolerance) else return false
  every i in 0..passes.size {
    (antenna, free_from) = left_by(request, passes, i)
    tracks(
      request.rotator,
      tolerance,
      request.least_move,
      antenna,
      (passes[i].rise - free_from) / 1000,
      passes[i],
    )
  }
}

spec fn tracks(
  rotator: Rotator,
  tolerance: Tolerance,
  least_move: Int,
  now: Position,
  seconds_to_park: Int,
  pass: Pass,
) -> Bool {
  opaque
  aims = aim.aims_for(rotator, pass.points.map(point => point.satellite), tolerance)
  path = pass.points.map(point => point.antenna)
  up = Span { start: pass.rise, end: pass.set }
  overshoot.never_turns_back(aims, path)
    and gaps.announces(pass.gaps, up, aims, path.map(antenna => some(antenna)))
    and gaps.blames_stops(pass.gaps, rotator, pass.rise, aims)
    and any planned: List<Position> {
      sparing.is_held_back(least_move, aims, planned, path)
        and sparing.waits_if_it_can(rotator, least_move, aims, planned, path)
        and rotator.can_follow(now, seconds_to_park, planned)
        and tracking.avoids_swing(rotator, now, seconds_to_park, aims, planned)
        and gaps.are_exact(pass.gaps, up, aims, planned.map(antenna => some(antenna)))
    }
}

proof fn tracks_one_more(request: Request, tolerance: Tolerance, passes: [Pass], pass: Pass) {
  spec left = left_by(request, passes, passes.size)

  require tolerance == request.tolerance and tracks_each_pass(request, passes)
  require tracks(
    request.rotator,
    tolerance,
    request.least_move,
    left.0,
    (pass.rise - left.1) / 1000,
    pass,
  )

  claim tracks_each_pass(request, passes + [pass])
}

spec fn stays_within_stops(rotator: Rotator, pass: Pass) -> Bool {
  rotator.is_within_stops(pass.park)
    and every point in pass.points { rotator.is_within_stops(point.antenna) }
}

spec fn keeps_up(request: Request, passes: [Pass]) -> Bool {
  every i in 0..passes.size {
    (antenna, free_from) = left_by(request, passes, i)
    request.rotator.can_move(antenna, passes[i].park, (passes[i].rise - free_from) / 1000)
      and keeps_up_during(request.rotator, passes[i])
  }
}

spec fn keeps_up_during(rotator: Rotator, pass: Pass) -> Bool {
  points = pass.points
  points.size > 0
    and points[0].antenna == pass.park
    and (every i in 0..points.size { points[i].time == pass.rise + i * 1000 <= pass.set })
    and (every i in 1..points.size {
      rotator.can_move(points[i - 1].antenna, points[i].antenna, 1)
    })
}

// Where the antenna is after this many passes, and from when.
spec fn left_by(request: Request, passes: [Pass], count: Int) -> (Position, UnixMs) {
  pass = passes.get(count - 1) else return (request.antenna, request.span.start)
  (pass.points.last()?.antenna else pass.park, pass.set)
}

// The parts of a request that every pass needs, once they've been checked.
type Planner { sky: Sky, frequency: Frequency, terms: Terms }

fn Planner.plan_pass(self, up: Span, now: Position, seconds_to_park: Size) -> Pass {
  proved require @terms.rotator.has_speed()
    and @terms.rotator.is_within_stops(now)
    and up.start <= up.end
  claim result.is_rise_cut == is_up(@sky, up.start - 1)
  claim result.is_set_cut == is_up(@sky, up.end + 1)
  claim result.rise == up.start and result.set == up.end
  claim follows_model(@sky, @frequency, result)
  claim tracks(@terms.rotator, @terms.tolerance, @terms.least_move, now, seconds_to_park, result)
  claim @terms.rotator.can_move(now, result.park, seconds_to_park)
  claim stays_within_stops(@terms.rotator, result) and keeps_up_during(@terms.rotator, result)

  pass = Sighting.new(@terms, @sky, up, Link.both_ways(@frequency))
  movement = tracking.plan_movement(@terms.rotator, now, seconds_to_park, up, pass.aims)
  points = pass.points_along(@terms, 0, movement.path)
  proof overshoot.trailing_never_turns_back(
    pass.aims,
    movement.path,
    points.map(point => point.antenna),
  )
  prove identical(points.map(point => point.satellite), pass.looks)

  (is_rise_cut, is_set_cut) = sighting.cut_ends(@sky, up)
  Pass {
    rise: up.start,
    set: up.end,
    is_rise_cut,
    is_set_cut,
    peak_elevation: pass.peak_elevation(),
    park: points[0].antenna,
    gaps: movement.gaps,
    points,
  }
}
