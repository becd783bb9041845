import random
import ./samples { any_elements, any_station, day, epoch, geostationary }

// The sample is over this longitude: its 130 degrees from the equinox, less the sidereal time.
const under_satellite = 29.58

fn geostationary_from(latitude: F64, degrees_east: F64) -> Look {
  station = Station {
    latitude,
    longitude: under_satellite + degrees_east,
    altitude: 0.0,
    horizon: 0.0,
  }

  Sky.new(Orbit.new(geostationary), station).look(epoch)
}

test "a geostationary satellite is where a dish installer's formula puts it" {
  (latitude, degrees_east, azimuth, elevation) = each(
    (45.0, 0.0, 180.0, 38.2),
    (0.0, 60.0, 270.0, 21.9),
    (0.0, -60.0, 90.0, 21.9),
    (52.0, -28.0, 146.0, 25.1),
    (-34.0, 20.0, 326.9, 45.1),
  )
  look = geostationary_from(latitude, degrees_east)
  expect look.azimuth.is_near(azimuth, 0.1) and look.elevation.is_near(elevation, 0.1)
  expect look.range_rate.abs() < 1e-4
}

test "a satellite straight overhead is as far away as it's high" {
  look = geostationary_from(0.0, 0.0)
  expect look.elevation > 89.98 and look.range.is_near(35_787.0, 2.0)
}

test "a station stands on the ellipsoid" {
  (latitude, altitude, radius) =
    each((0.0, 0.0, 6378.137), (90.0, 0.0, 6356.752), (-90.0, 2835.0, 6359.587))
  station = Station { latitude, longitude: 10.0, altitude, horizon: 0.0 }
  expect Sky.new(Orbit.new(geostationary), station).place.length().is_near(radius, 0.001)
}

test "the range rate is the rate at which the range changes" (seed: u32) {
  var rng = random.new(seed)
  sky = Sky.new(Orbit.new(any_elements(edit rng)), any_station(edit rng))
  time = epoch + rng.below(3 * day)
  change = sky.look(time + 10).range - sky.look(time - 10).range
  expect sky.look(time).range_rate.is_near(change / 0.02, 1e-5)
}

test "the clearance never bends more than the search assumes" (seed: u32) {
  var rng = random.new(seed)
  elements = any_elements(edit rng)
  sky = Sky.new(Orbit.new(elements), any_station(edit rng))

  // The bend is sharpest near the perigee, so one turn is sampled closely.
  period = (F64(day) / elements.mean_motion).to_int() else panic("a period is at most two days")
  for time in epoch..epoch + period by period / 500 {
    bend = sky.clearance(time - 1000) - 2.0 * sky.clearance(time) + sky.clearance(time + 1000)
    expect bend.abs() <= sky.sharpest_bend
  }
}

test "the clearance keeps to its bound under heavy drag, overhead, and as the trust runs out" (
  seed: u32,
) {
  var rng = random.new(seed)
  elements = samples.any_dragged_elements(edit rng)
  orbit = Orbit.new(elements)
  middle = if rng.below(2) == 0 {
    orbit.trusted.start + 500_000
  } else {
    orbit.trusted.end - 500_000
  }

  Station { latitude, longitude, .. } = samples.station_under(elements, middle)
  sky = Sky.new(orbit, Station { ..any_station(edit rng), latitude, longitude })
  for time in middle - 490_000..middle + 490_000 by 10_000 {
    bend = sky.clearance(time - 1000) - 2.0 * sky.clearance(time) + sky.clearance(time + 1000)
    expect bend.abs() <= sky.sharpest_bend
  }
}

test "a station that makes no sense is refused" {
  orbit = Orbit.new(geostationary)
  bad = each(F64.nan(), -9001.0, 9001.0)
  expect Sky.new(orbit, Station { ..samples.home, latitude: bad }) fails :bad_latitude
  expect Sky.new(orbit, Station { ..samples.home, longitude: bad }) fails :bad_longitude
  expect Sky.new(orbit, Station { ..samples.home, altitude: bad }) fails :bad_altitude
  expect Sky.new(orbit, Station { ..samples.home, horizon: bad }) fails :bad_horizon
}
