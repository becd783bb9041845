// How a satellite looks from a station on the ground.

import vectors { Vec3, vec3 }
import ./orbit { Orbit, UnixMs }
import ./problem { Problem }

pub data Station {
  // Degrees north, from -90 to 90.
  latitude: F64,
  // Degrees east, from -360 to 360.
  longitude: F64,
  // Meters above sea level, from -500 to 9,000.
  altitude: F64,
  // The elevation at which a pass begins and ends. Degrees, from -5 to 90.
  horizon: F64,
}

pub spec fn Station.makes_sense(self) -> Bool {
  -90.0 <= @latitude <= 90.0
    and -360.0 <= @longitude <= 360.0
    and -500.0 <= @altitude <= 9000.0
    and -5.0 <= @horizon <= 90.0
}

pub fn Station.check(self) fails Problem {
  claim succeeds == @makes_sense()

  if not @latitude.abs() <= 90.0 { fail :bad_latitude }
  if not @longitude.abs() <= 360.0 { fail :bad_longitude }
  if not -500.0 <= @altitude <= 9000.0 { fail :bad_altitude }
  if not -5.0 <= @horizon <= 90.0 { fail :bad_horizon }
}

pub data Look {
  // Degrees clockwise from true north, at least 0 and less than 360.
  azimuth: F64,
  // Degrees above the level.
  elevation: F64,
  // The distance in kilometers.
  range: F64,
  // Kilometers a second, and positive while the satellite moves away.
  range_rate: F64,
}

// One satellite, as one station sees it.
pub type Sky {
  orbit: Orbit,
  place: Vec3<F64>,
  east: Vec3<F64>,
  north: Vec3<F64>,
  up: Vec3<F64>,
  horizon_sine: F64,
  // No less than the size of the clearance's second derivative, in kilometers a second squared.
  sharpest_bend: F64,
}

// The WGS 84 ellipsoid, which maps and GPS use.
const equator_radius = 6378.137
const flattening = 1.0 / 298.257223563

pub fn Sky.new(orbit: Orbit, station: Station) -> Sky fails Problem {
  claim succeeds == station.makes_sense()

  station.check()
  latitude = station.latitude.to_radians()
  longitude = station.longitude.to_radians()
  up = vec3(latitude.cos() * longitude.cos(), latitude.cos() * longitude.sin(), latitude.sin())
  east = vec3(-longitude.sin(), longitude.cos(), 0.0)

  // On an ellipsoid, the plumb line meets the Earth's axis a little way from the center.
  squash = flattening * (2.0 - flattening)
  to_axis = equator_radius / (1.0 - squash * up.z * up.z).sqrt()
  place = up * (to_axis + station.altitude / 1000.0) - vec3(0.0, 0.0, to_axis * squash * up.z)

  // The height above the level bends by at most the acceleration. The range bends by at most that,
  // plus the speed squared over the range.
  horizon_sine = station.horizon.to_radians().sin()
  extremes = orbit.extremes()
  least_range = extremes.least_radius - place.length()
  range_bend = extremes.top_acceleration + extremes.top_speed.powi(2) / least_range
  sharpest_bend = extremes.top_acceleration + horizon_sine.abs() * range_bend

  Sky { orbit, place, east, north: up.cross(east), up, horizon_sine, sharpest_bend }
}

pub fn Sky.look(self, time: UnixMs) -> Look {
  state = @orbit.state_at(time)
  line = state.position - @place
  (east, north) = (line.dot(@east), line.dot(@north))
  range = line.length()
  Look {
    azimuth: east.atan2(north).to_degrees().floor_mod(360.0),
    elevation: line.dot(@up).atan2(east.hypot(north)).to_degrees(),
    range,
    range_rate: line.dot(state.velocity) / range,
  }
}

// Returns a height in kilometers that's positive exactly when the satellite is above the horizon.
// Unlike the elevation, it's smooth even overhead, so there's a simple bound on how it can bend.
pub fn Sky.clearance(self, time: UnixMs) -> F64 {
  line = @orbit.state_at(time).position - @place
  line.dot(@up) - line.length() * @horizon_sine
}

// In kilometers. This is well above what rounding does to a clearance.
const rounding_error = 1e-7

// Returns whether the satellite has to stay on one side of the horizon between two times, given its
// clearance at each. A curve strays from its chord by at most its bend times the time squared,
// over 8.
pub fn Sky.rules_out_crossing(self, from: UnixMs, before: F64, to: UnixMs, after: F64) -> Bool {
  seconds = F64(to - from) / 1000.0
  stray = @sharpest_bend * seconds * seconds / 8.0 + rounding_error
  (before > stray and after > stray) or (before < -stray and after < -stray)
}
