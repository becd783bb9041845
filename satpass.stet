// Predicts a satellite's passes, and plans the antenna movement and tuning that follow them.
//
// These are all of the calls that a controller can make, each with what's proved of it.

import ./src/orbit { Elements, Orbit, Span }
import ./src/planning { Pass, Request }
import ./src/point
import ./src/problem { Problem }
import ./src/search
import ./src/sharing { Schedule, ScheduleRequest }
import ./src/timeline

// Returns the times that these elements can be used for.
export fn trusted_span(elements: Elements) -> Span fails Problem {
  // Elements that make sense are only refused for an orbit that's too low.
  claim if elements.makes_sense() { succeeds or fails :orbit_too_low } else { fails }

  Orbit.new(elements).trusted
}

// Returns the passes that are under way at some time in the request's span, in order.
//
// Nothing parks for a pass that rises later. So have the span run past the moment when the next
// plan takes over, by at least the longest time that a motor takes from stop to stop.
export fn plan(request: Request) -> List<Pass> fails Problem {
  // Numbers that make no sense are refused, and so is a span that the elements aren't trusted for.
  // Nothing else is.
  claim succeeds
    == (request.makes_sense()
      and trusted_span(request.elements) returns trusted
      and trusted.start <= request.span.start <= request.span.end <= trusted.end)

  // No plan is made for a span that goes more than 14 days from the elements' epoch, and no pass is
  // followed beyond that.
  claim if succeeds {
    request.elements.epoch - 14 * 24 * 3_600_000 <= request.span.start
      and request.span.end <= request.elements.epoch + 14 * 24 * 3_600_000
      and every pass in result { pass.set <= request.elements.epoch + 14 * 24 * 3_600_000 }
  }

  // No command drives the rotator past its stops.
  claim if succeeds {
    every pass in result { planning.stays_within_stops(request.rotator, pass) }
  }

  // The rotator is fast enough to get to each parking position by rise, and to each point after it.
  claim if succeeds { planning.keeps_up(request, result) }

  // No pass is missed, however short, and none is made up. That assumes that the search's bound on
  // the satellite's motion is right for as long as the elements are trusted.
  claim if succeeds and search.is_bend_bounded(request.sky_for(), trusted_span(request.elements)) {
    every time in request.span.start..request.span.end + 1 {
      if search.is_up(request.sky_for(), time) {
        any pass in result { pass.rise <= time <= pass.set }
      }
    }
  }

  claim if succeeds and search.is_bend_bounded(request.sky_for(), trusted_span(request.elements)) {
    every pass in result {
      planning.is_up_throughout(request.sky_for(), pass.rise, pass.set)
    }
  }

  // Each pass runs from a rise to a set, or else says that an end of the span cut it.
  claim if succeeds {
    every pass in result { pass.has_true_ends(request.sky_for(), request.span) }
  }

  // The passes are in order, and none is given twice.
  claim if succeeds {
    every i in 1..result.size { result[i - 1].set < result[i].rise }
  }

  // Each second has the model's angles for this station, and the corrections for this frequency.
  claim if succeeds {
    every pass in result {
      planning.follows_model(request.sky_for(), request.frequency, pass)
    }
  }

  // If any start can follow all of a pass that's within the stops and not swing, the planned path
  // does. The gaps are just the times when that's off the satellite. Each motor is on that path, or
  // held back by less than the least move. The antenna is only off the satellite in a gap, where it
  // only turns one way. A gap in which no position could have followed is blamed on a stop.
  claim if succeeds { planning.tracks_each_pass(request, result) }

  planning.make_plan(request)
}

// Shares the rotator among the passes that are under way at some time in the request's span.
//
// Turns may go on after the span, but nothing parks for the passes that rise then. So have the span
// run past the moment when the next schedule takes over, by at least the longest time that a motor
// takes from stop to stop. Start the next from where the antenna is at that moment.
export fn schedule(request: ScheduleRequest) -> Schedule fails Problem {
  // A request is refused just when something that belongs to no one satellite makes no sense.
  claim succeeds == request.makes_sense()

  // Turns never overlap, and within or between them the rotator is never sent past a stop or faster
  // than it can move.
  claim if succeeds {
    timeline.can_be_driven(request.rotator, request.antenna, request.span.start, result.turns)
  }

  // A satellite is left out just when its elements, its frequencies or its elements' age are wrong.
  claim if succeeds {
    every number in 0..request.satellites.size {
      request.accepts(number) != any left in result.left_out { left.satellite == number }
    }
  }

  // No pass of the others is missed, however short. As in a plan, that assumes that the search's
  // bound on the satellite's motion is right.
  claim if succeeds {
    every number in 0..request.satellites.size {
      if request.accepts(number) {
        sharing.lists_all(
          result.passes,
          number,
          request.sky_for(number),
          request.trusted_for(number),
          request.span,
        )
      }
    }
  }

  // Each pass is one of theirs. It runs from a rise to a set, or says that the span cut it.
  claim if succeeds {
    every pass in result.passes {
      request.accepts(pass.satellite)
        and pass.has_true_ends(request.sky_for(pass.satellite), request.span)
    }
  }

  claim if succeeds { sharing.are_in_order(result.passes) }

  // Each second of a pass is in a gap, unless one of its turns has the antenna on the satellite. A
  // gap in which no position could have followed is blamed on a stop.
  claim if succeeds {
    every number, pass in result.passes {
      pass.announces(
        number,
        result.turns,
        request.sky_for(pass.satellite),
        request.rotator,
        request.tolerance,
      )
    }
  }

  // A turn is a run of its pass's points, with the model's angles and each link's corrections.
  claim if succeeds {
    every turn in result.turns {
      result.passes.get(turn.pass) is some(pass)
        and turn.is_within(Span { start: pass.rise, end: pass.set })
        and point.follow_model(turn.points, request.sky_for(pass.satellite))
        and point.are_tuned(
          turn.points,
          request.satellites[pass.satellite].downlink,
          request.satellites[pass.satellite].uplink,
        )
    }
  }

  // Every turn is on its satellite at one point at least. It has no point of a run of 120 or more
  // that are out of reach.
  claim if succeeds {
    every turn in result.turns {
      result.passes.get(turn.pass) is some(pass)
        and pass.makes_use_of(
          turn,
          request.sky_for(pass.satellite),
          request.rotator,
          request.tolerance,
        )
    }
  }

  sharing.make_schedule(request)
}

// Says what's wrong, in words for the operator. The text lasts forever, and isn't freed.
export fn explain(problem: Problem) -> Str { problem.message() }
