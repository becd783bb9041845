// Made-up satellites, stations and rotators for the tests.

import random
import vectors { Vec3, vec3 }
import ./area { Position }
import ./gaps { Cause, Gap }
import ./orbit { Elements, Orbit, UnixMs }
import ./rotator { Axis, Rotator }
import ./sky { Look, Station }

// 2027-01-01 at 00:00 UTC.
pub const epoch = 1_798_761_600_000
pub const minute = 60_000
pub const hour = 60 * minute
pub const day = 24 * hour

// Returns a time on that day.
pub fn at(hours: Int, minutes: Int, ms: Int = 0) -> UnixMs {
  epoch + hours * hour + minutes * minute + ms
}

// A nearly circular orbit, 570 km up.
pub const low = Elements {
  epoch,
  inclination: 65.0,
  ascending_node: 40.0,
  eccentricity: 0.001,
  argument_of_perigee: 90.0,
  mean_anomaly: 0.0,
  mean_motion: 15.0,
  decay: 0.0,
}

// A twelve-hour ellipse that lingers over the north.
pub const elliptical = Elements {
  ..low,
  inclination: 63.4,
  eccentricity: 0.72,
  argument_of_perigee: 270.0,
  mean_motion: 2.006,
}

// This hangs over the equator, at about 30 degrees east.
pub const geostationary = Elements {
  ..low,
  inclination: 0.0,
  eccentricity: 0.0,
  mean_motion: 1.0027,  // With the bulge's effect, this is one turn in a sidereal day.
}

pub const home = Station { latitude: 48.0, longitude: 11.0, altitude: 500.0, horizon: 0.0 }

pub fn station_under(elements: Elements, time: UnixMs, degrees_east: F64 = 0.0) -> Station {
  above = Orbit.new(elements).state_at(time).position
  latitude = (above.z / above.length()).asin().to_degrees()
  Station { ..home, latitude, longitude: above.y.atan2(above.x).to_degrees() + degrees_east }
}

// Returns a rotator with these stops in degrees, which turns 6 degrees a second and tilts 3.
pub fn rotator_with(low_azimuth: Int, high_azimuth: Int, high_elevation: Int) -> Rotator {
  Rotator {
    azimuth: Axis { low_stop: low_azimuth * 1000, high_stop: high_azimuth * 1000, speed: 6000 },
    elevation: Axis { low_stop: 0, high_stop: high_elevation * 1000, speed: 3000 },
  }
}

pub fn any_number(edit rng: random.Rng, from: F64, to: F64) -> F64 {
  from + (to - from) * rng.float()
}

// Returns an orbit of any shape that's accepted. Half of them are low.
pub fn any_elements(edit rng: random.Rng) -> Elements {
  mean_motion = any_number(edit rng, if rng.below(2) == 0 { 0.5 } else { 12.0 }, 16.4)
  semi_major_axis = 42_241.0 / mean_motion.pow(2.0 / 3.0)
  Elements {
    epoch,
    inclination: any_number(edit rng, 0.0, 180.0),
    ascending_node: any_number(edit rng, -360.0, 360.0),
    eccentricity: any_number(edit rng, 0.0, 1.0 - 6530.0 / semi_major_axis),
    argument_of_perigee: any_number(edit rng, -360.0, 360.0),
    mean_anomaly: any_number(edit rng, -360.0, 360.0),
    mean_motion,
    decay: any_number(edit rng, -0.001, 0.001),
  }
}

pub fn any_station(edit rng: random.Rng) -> Station {
  Station {
    latitude: any_number(edit rng, -90.0, 90.0),
    longitude: any_number(edit rng, -360.0, 360.0),
    altitude: any_number(edit rng, -500.0, 9000.0),
    horizon: any_number(edit rng, -5.0, if rng.below(4) == 0 { 90.0 } else { 10.0 }),
  }
}

pub fn look_at(azimuth: F64, elevation: F64) -> Look {
  Look { azimuth: azimuth.floor_mod(360.0), elevation, range: 1000.0, range_rate: 0.0 }
}

// Returns 600 seconds of a pass that moves at a steady rate, 20 degrees up.
pub fn sweep(from: F64, to: F64) -> List<Look> {
  List.filled_by(601, second => look_at(from + (to - from) * F64(second) / 600.0, 20.0))
}

// Returns 600 seconds of a straight flight, 500 km up at 7 km/s. It comes from the azimuth `from`,
// and at its closest is `miss` kilometers to one side of the station.
pub fn flyover(from: F64, miss: F64) -> List<Look> {
  List.filled_by(601, second => {
    ahead = 7.0 * F64(300 - second)
    look_at(from + miss.atan2(ahead).to_degrees(), 500.0.atan2(ahead.hypot(miss)).to_degrees())
  })
}

fn direction(azimuth: F64, elevation: F64) -> Vec3<F64> {
  (bearing, rise) = (azimuth.to_radians(), elevation.to_radians())
  vec3(bearing.sin() * rise.cos(), bearing.cos() * rise.cos(), rise.sin())
}

pub fn degrees_apart(one: Look, other: Look) -> F64 {
  (a, b) = (direction(one.azimuth, one.elevation), direction(other.azimuth, other.elevation))
  a.cross(b).length().atan2(a.dot(b)).to_degrees()
}

// The true angle between the antenna and the satellite, found with none of the planner's code.
pub fn degrees_off(antenna: Position, satellite: Look) -> F64 {
  degrees_apart(look_at(F64(antenna.azimuth) / 1000.0, F64(antenna.elevation) / 1000.0), satellite)
}

// Returns an orbit of any shape with any drag that's accepted, from a millionth to the most.
pub fn any_dragged_elements(edit rng: random.Rng) -> Elements {
  decay = 10.0.pow(any_number(edit rng, -6.0, 0.0)) * if rng.below(2) == 0 { 1.0 } else { -1.0 }
  elements = Elements { ..any_elements(edit rng), decay }

  // The bounds on an orbit's motion are tightest for a circle over the equator.
  if rng.below(3) > 0 { return elements }
  Elements { ..elements, eccentricity: 0.0, inclination: F64(180 * rng.below(2)) }
}

// Returns each gap's start, end and cause, which are shorter to write out than a Gap.
pub fn as_tuples(gaps: [Gap]) -> List<(UnixMs, UnixMs, Cause)> {
  gaps.map(gap => (gap.start, gap.end, gap.cause))
}
