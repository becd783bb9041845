// Which passes a plan or a schedule has, and their angles and corrections.

import random
import ../satpass { plan, schedule, trusted_span }
import ../src/area { Position }
import ../src/orbit { Elements, Orbit, Span }
import ../src/planning { Request }
import ../src/point { Point }
import ../src/samples {
  as_tuples, at, day, degrees_off, epoch, geostationary, home, hour, low, minute, station_under,
}
import ../src/sharing { ScheduleRequest }
import ../src/sky { Sky, Station }
import ../src/textbook
import ./answers { only_pass, outline }
import ./generators { any_sky_request }
import ./requests { a, a_pass, b, day_plan, during, g, request_for, without_uplinks }

test "a pass has a point for each second, and is heard high and then low" {
  passes = plan(day_plan)
  expect passes.size >= 5
  for pass in passes {
    (first, last) = (pass.points[0], pass.points[pass.points.size - 1])
    expect not pass.is_rise_cut and not pass.is_set_cut
    expect first.time == pass.rise and pass.set - 1000 < last.time <= pass.set
    expect 0.0 < first.satellite.elevation < 0.0001 and 0.0 < last.satellite.elevation < 0.1
    expect 0 < first.doppler.receive < 11_000 and -11_000 < last.doppler.receive < 0
    expect pass.points.map(point => point.satellite.elevation).max() == pass.peak_elevation
    for i in 1..pass.points.size {
      expect pass.points[i].time == pass.points[i - 1].time + 1000
      expect pass.points[i].doppler.receive <= pass.points[i - 1].doppler.receive + 1
    }
  }
}

test "a pass that's under way when the span starts is cut, and says so" {
  whole = plan(day_plan)[0]
  pass = only_pass(during(whole.rise + minute, whole.set + minute))
  expect pass.is_rise_cut and pass.rise == whole.rise + minute and pass.set == whole.set
}

test "a plan follows a pass that's under way at the span's end until it sets" {
  whole = plan(day_plan)[0]
  expect plan(during(day_plan.span.start, each(whole.rise, whole.rise + minute, whole.set)))
    == [whole]
  expect plan(during(day_plan.span.start, whole.rise - 1)).is_empty()
}

test "a satellite that never sets is followed for just the span" {
  pass = only_pass(Request { ..during(epoch, epoch + minute), elements: geostationary })
  expect pass.is_rise_cut and pass.is_set_cut and pass.points.size == 61
}

test "a pass is followed for up to a day beyond the span" {
  // This satellite drifts east, and sinks by a few degrees a day.
  elements = Elements { ..geostationary, mean_motion: 1.05 }
  (hours, is_followed) = each((23, true), (25, false))
  set = epoch + hours * hour
  station = Station { ..home, horizon: textbook.elevation(elements, home, set) }
  pass = only_pass(Request { ..during(epoch, epoch), elements, station })
  expect pass.is_set_cut != is_followed
  expect if is_followed { (pass.set - set).abs() < 1000 } else { pass.set == epoch }
}

test "no pass is followed beyond the time that the elements are trusted for" {
  // Five days after the epoch, this station has the satellite overhead.
  elements = Elements { ..low, decay: 0.0004 }
  end = trusted_span(elements).end
  station = station_under(elements, end)
  pass = only_pass(Request { ..during(end - minute, end), elements, station })
  expect pass.is_set_cut and pass.set == epoch + 5 * day
}

test "the controller gets a pass that lasts a few seconds, or less than one" {
  (headroom, longest) = each((1e-2, 20_000), (1e-4, 2000), (1e-8, 20))
  whole = plan(day_plan).min_by(pass => pass.peak_elevation) else panic("a day has passes")
  highest = whole.points.max_by(point => point.satellite.elevation) else panic("it has points")
  top = List
      .filled_by(2000, i => highest.time - 1000 + i)
      .max_by(time => textbook.elevation(low, home, time))
    else panic("it has times")

  horizon = Sky.new(Orbit.new(low), home).look(top).elevation - headroom
  passes = plan(Request { ..day_plan, station: Station { ..home, horizon } })
  expect passes.size == plan(day_plan).size
  brief = passes.first_where(pass => pass.rise <= top <= pass.set) else panic("it was missed")
  expect brief.set - brief.rise < longest and brief.gaps.is_empty()
  expect degrees_off(brief.park, textbook.look(low, home, brief.rise)) < 0.001
}

test "the passes, angles and corrections are the textbook's, for the request's own sky" (
  seed: u32,
) {
  var rng = random.new(seed)
  request = any_sky_request(edit rng)
  Request { elements, station, span, .. } = request
  passes = plan(request)
  expect passes.size > 0

  var times = List.filled_by(40, i => span.start + (span.end - span.start) * i / 39)
  for pass in passes {
    times.extend([pass.rise - 1, pass.rise, pass.set])
    if not pass.is_set_cut { times.push(pass.set + 1) }
  }

  for time in times.filter(time => time >= span.start) {
    above = textbook.elevation(elements, station, time) - station.horizon
    is_in_pass = passes.any(pass => pass.rise <= time <= pass.set)
    expect if is_in_pass { above > -1e-6 } else { above < 1e-6 }
  }

  hertz = F64(request.frequency)
  for pass in passes {
    expect pass.points.size == (pass.set - pass.rise) / 1000 + 1
    for i in 0..pass.points.size by 1 + pass.points.size / 10 {
      Point { time, satellite, doppler, .. } = pass.points[i]
      truth = textbook.look(elements, station, time)
      expect samples.degrees_apart(satellite, truth) < 1e-6 and 0.0 <= satellite.azimuth < 360.0
      expect satellite.range.is_near(truth.range, 1e-4)
      expect satellite.range_rate.is_near(truth.range_rate, 1e-4)

      // The station hears the satellite where it listens, and is heard on the nominal frequency.
      shift = 1.0 - satellite.range_rate * 1000.0 / 299_792_458.0
      expect (hertz + F64(doppler.receive)).is_near(hertz * shift, 0.502)
      expect ((hertz + F64(doppler.transmit)) * shift).is_near(hertz, 0.502)
    }
  }
}

test "an orbit with no drag is as far from SGP4 as README.md says, on its last trusted day" {
  time = epoch + 13 * day + 21 * hour + 47 * minute + 59_000
  pass = only_pass(Request {
    ..during(time, time),
    elements: Elements { ..low, inclination: 10.0 },
    station: Station { ..home, latitude: 5.0 },
  })

  look = pass.points[0].satellite
  expect look.azimuth.is_near(209.607, 0.001) and look.elevation.is_near(84.084, 0.001)

  sgp4 = samples.look_at(165.312, 83.235)
  expect samples.degrees_apart(look, sgp4).is_near(4.8, 0.05)
}

test "passes that rise together are in the list's order" {
  made = schedule(request_for([a, g, a, g]))
  expect made.passes.map(pass => pass.satellite) == [1, 3, 0, 2]
  expect outline(made).map(turn => turn.0) == [1, 0, 1]
}

test "a schedule follows a pass that's under way at the span's end until it sets" {
  usual = request_for([b, a])
  expect schedule(ScheduleRequest { ..usual, span: Span { ..usual.span, end: a_pass.start } })
    == schedule(usual)
}

test "a span of no length has the passes that are under way at that moment" {
  now = at(3, 15)
  made = schedule(ScheduleRequest {
    ..request_for(without_uplinks([g, a])),
    span: Span { start: now, end: now },
    antenna: Position { azimuth: 160_700, elevation: 33_109 },
  })

  expect made.passes.map(pass => (pass.satellite, pass.is_rise_cut, pass.is_set_cut))
    == [(0, true, true), (1, true, false)]
  expect outline(made) == [(0, now, now, 1), (1, at(3, 15, 1000), at(3, 23, 18_372), 498)]
  expect made.passes.map(pass => as_tuples(pass.gaps)) == [[], [(now, at(3, 15, 27_000), :busy)]]
}
