import random
import ./orbit { Elements, Orbit }
import ./samples { any_elements, any_station, day, epoch, geostationary, home, hour, low }
import ./sky { Station }

// The low satellite is down at both ends of this, so all of its passes are whole.
const first_day = Span { start: epoch + hour, end: epoch + day - hour }

fn sky_above(elements: Elements, horizon: F64) -> Sky {
  Sky.new(Orbit.new(elements), Station { ..home, horizon })
}

// Returns the time of the highest elevation, by narrowing in from both sides.
fn culmination(sky: Sky, pass: Span) -> UnixMs {
  var start = pass.start, end = pass.end
  while end - start > 2 {
    third = (end - start) / 3
    is_rising = sky.look(start + third).elevation < sky.look(end - third).elevation
    if is_rising { start += third } else { end -= third }
  }

  (start + end) / 2
}

test "the passes are those that a slow look at the elevation finds" (seed: u32) {
  var rng = random.new(seed)
  station = any_station(edit rng)
  sky = Sky.new(Orbit.new(any_elements(edit rng)), station)
  span = Span { start: epoch, end: epoch + 12 * hour }
  passes = times_up(sky, span)

  var times = List.filled_by(12 * 120, i => epoch + i * 30_000)
  for pass in passes {
    times.extend([pass.start - 1, pass.start, pass.end, pass.end + 1])
  }

  for time in times.filter(time => span.start <= time <= span.end) {
    is_above = sky.look(time).elevation > station.horizon
    expect passes.count(pass => pass.start <= time <= pass.end) == if is_above { 1 } else { 0 }
  }
}

test "a pass that clears the horizon by a millionth of a degree is found" {
  open_sky = sky_above(low, -5.0)
  passes = times_up(open_sky, first_day)
  expect passes.size >= 6
  for pass in passes {
    top = culmination(open_sky, pass)
    peak = open_sky.look(top).elevation
    grazing = times_up(sky_above(low, peak - 1e-6), first_day)
    expect grazing.any(brief => brief.start <= top <= brief.end and brief.end - brief.start < 1000)
    expect times_up(sky_above(low, peak + 1e-6), pass).is_empty()
  }
}

test "a span that begins and ends in one pass gives that part of it" {
  sky = sky_above(low, 0.0)
  pass = times_up(sky, first_day)[0]
  part = Span { start: pass.start + 5, end: pass.start + each(5, 6, 9000) }
  expect times_up(sky, part) == [part]
}

test "a geostationary satellite is always up, or never" {
  expect times_up(sky_above(geostationary, 0.0), first_day) == [first_day]
  expect times_up(sky_above(geostationary, 60.0), first_day).is_empty()
}

test "a satellite that creeps across the horizon gives one pass" {
  halfway = sky_above(geostationary, 0.0).look(epoch + 12 * hour).elevation
  expect times_up(sky_above(geostationary, halfway), first_day).size == 1
}
