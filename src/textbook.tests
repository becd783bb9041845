// Where a satellite is in a station's sky, worked out the long way. It shares no code with the
// library, so keep it that way: the tests of a whole plan take it as the truth.

import math { pi, tau }
import ./orbit { Elements }
import ./sky { Look, Station }

// Returns the satellite's distance from the Earth's center, and its latitude and longitude there.
fn place_of(elements: Elements, time: Int) -> (F64, F64, F64) {
  days = F64(time - elements.epoch) / 86_400_000.0
  (e, tilt) = (elements.eccentricity, elements.inclination.to_radians())
  per_day = elements.mean_motion * tau
  axis = (398_600.8 * (86_400.0 / per_day).powi(2)).pow(1.0 / 3.0)

  j2 = 1.5 * 0.001082616 * (6378.135 / (axis * (1.0 - e * e))).powi(2)
  node = elements.ascending_node.to_radians() - j2 * tilt.cos() * per_day * days
  perigee = elements.argument_of_perigee.to_radians()
    + j2 * (2.0 - 2.5 * tilt.sin().powi(2)) * per_day * days
  mean_axis = axis * (1.0 - j2 * (1.0 - e * e).sqrt() * (1.0 - 1.5 * tilt.sin().powi(2)) / 3.0)

  turns = elements.mean_anomaly / 360.0 + (elements.mean_motion + elements.decay * days) * days
  var low = 0.0, high = tau
  for _ in 0..52 {
    middle = (low + high) / 2.0
    if middle - e * middle.sin() < (turns - turns.floor()) * tau {
      low = middle
    } else {
      high = middle
    }
  }

  from_node = perigee + ((1.0 - e * e).sqrt() * low.sin()).atan2(low.cos() - e)
  since_2000 = F64(time - 946_728_000_000) / 86_400_000.0
  sidereal = (280.46061837 + 360.98564736629 * since_2000).floor_mod(360.0) * pi / 180.0
  (
    mean_axis * (1.0 - e * low.cos()),
    (from_node.sin() * tilt.sin()).asin(),
    node + (from_node.sin() * tilt.cos()).atan2(from_node.cos()) - sidereal,
  )
}

// Returns how many kilometers east of the station the satellite is, and north of it, and above it.
fn offset_of(elements: Elements, station: Station, time: Int) -> (F64, F64, F64) {
  (radius, satellite_latitude, satellite_longitude) = place_of(elements, time)
  latitude = station.latitude.to_radians()
  apart = satellite_longitude - station.longitude.to_radians()

  // These are in the plane of the station's meridian.
  (equator, pole) = (6378.137, 6356.752314245)
  reduced = (pole * latitude.sin()).atan2(equator * latitude.cos())
  height = station.altitude / 1000.0
  outward = radius * satellite_latitude.cos() * apart.cos()
    - (equator * reduced.cos() + height * latitude.cos())
  poleward = radius * satellite_latitude.sin() - (pole * reduced.sin() + height * latitude.sin())
  (
    radius * satellite_latitude.cos() * apart.sin(),
    poleward * latitude.cos() - outward * latitude.sin(),
    poleward * latitude.sin() + outward * latitude.cos(),
  )
}

fn range_of(elements: Elements, station: Station, time: Int) -> F64 {
  (east, north, up) = offset_of(elements, station, time)
  (east * east + north * north + up * up).sqrt()
}

pub fn elevation(elements: Elements, station: Station, time: Int) -> F64 {
  (east, north, up) = offset_of(elements, station, time)
  up.atan2((east * east + north * north).sqrt()).to_degrees()
}

pub fn look(elements: Elements, station: Station, time: Int) -> Look {
  (east, north, _) = offset_of(elements, station, time)
  receded = range_of(elements, station, time + 20) - range_of(elements, station, time - 20)
  Look {
    azimuth: east.atan2(north).to_degrees().floor_mod(360.0),
    elevation: elevation(elements, station, time),
    range: range_of(elements, station, time),
    range_rate: receded / 0.04,
  }
}
