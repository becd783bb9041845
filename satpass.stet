// Predicts a satellite's passes, and plans the antenna movement and tuning that follow them.

import ./src/orbit { Elements, Orbit, Span, UnixMs }
import ./src/problem { Problem }
import ./src/radio { Correction, Frequency }
import ./src/search
import ./src/sky { Look, Sky, Station }

pub data Request {
  elements: Elements,
  station: Station,
  // When to look for passes. It has to be within the elements' `trusted_span`.
  span: Span,
  // The nominal frequency in hertz, from 1 Hz to 3 THz.
  frequency: Int,
}

// One second of a pass.
pub data Point { time: UnixMs, satellite: Look, doppler: Correction }

pub data Pass {
  // The first and last milliseconds at which the satellite is up.
  rise: UnixMs,
  set: UnixMs,
  // It was already up when the span began, so `rise` is the span's start.
  is_rise_cut: Bool,
  // It stays up for another day, or beyond the trusted time, so `set` is the span's end.
  is_set_cut: Bool,
  // The highest elevation among the points, in degrees.
  peak_elevation: F64,
  // A point at `rise`, and one each second from then until `set`.
  points: List<Point>,
}

// Returns the times that these elements can be used for.
export fn trusted_span(elements: Elements) -> Span fails Problem { Orbit.new(elements).trusted }

// Returns the passes that are under way at some time in the request's span, in order.
export fn plan(request: Request) -> List<Pass> fails Problem {
  // No plan is made for a span that goes more than 14 days from the elements' epoch.
  claim if succeeds {
    request.elements.epoch - 14 * 24 * 3_600_000 <= request.span.start
      and request.span.end <= request.elements.epoch + 14 * 24 * 3_600_000
  }

  orbit = Orbit.new(request.elements)
  sky = Sky.new(orbit, request.station)
  frequency = Frequency.of(request.frequency) else fail :bad_frequency
  span = request.span
  if span.end < span.start { fail :bad_span }
  if span.end > orbit.trusted.end { fail :elements_too_old }
  if span.start < orbit.trusted.start { fail :elements_too_new }

  var passes = List<Pass>()
  for found in search.times_up(sky, span) {
    up = if found.end == span.end { until_set(sky, found, orbit.trusted) } else { found }
    passes.push(predict(sky, up, frequency))
  }

  passes
}

const ms_per_point = 1000
const longest_overrun = 24 * 3_600_000

// Follows a pass beyond the end of the span, since its end decides where the antenna should start.
// Some satellites never set, so a pass that goes on for another day is left as it is.
fn until_set(sky: Sky, up: Span, trusted: Span) -> Span {
  limit = min(up.end + longest_overrun, trusted.end)
  set = search.last_before_crossing(sky, up.end, limit)
  if set < limit { Span { ..up, end: set } } else { up }
}

fn predict(sky: Sky, up: Span, frequency: Frequency) -> Pass {
  points = List.filled_by((up.end - up.start) / ms_per_point + 1, index => {
    time = up.start + index * ms_per_point
    satellite = sky.look(time)
    Point { time, satellite, doppler: radio.correction(frequency, satellite.range_rate) }
  })

  peak = points.max_by(point => point.satellite.elevation) else panic("a pass has a point")
  Pass {
    rise: up.start,
    set: up.end,
    is_rise_cut: search.is_up(sky, up.start - 1),
    is_set_cut: search.is_up(sky, up.end + 1),
    peak_elevation: peak.satellite.elevation,
    points,
  }
}
