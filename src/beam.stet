// How far one motor may be off, and still leave a satellite within some angle of the antenna.
//
// Here the antenna is upright, and each answer is rounded toward the satellite.

import ./area { Millidegrees, Range, half_circle }

// Returns the widest azimuth error, for an antenna at this elevation. It's none if the elevation
// is too far off by itself.
pub fn azimuth_error(
  radius: Millidegrees,
  satellite: Millidegrees,
  antenna: Millidegrees,
) -> Millidegrees? {
  spare = haversine(radius) - haversine(antenna - satellite)
  if spare < 0.0 { return none }
  azimuth_within(spare, to_radians(satellite).cos() * to_radians(antenna).cos())
}

// Returns the widest azimuth error for every antenna that's within `elevation_error` of the
// satellite's elevation. It grows toward the zenith, where every azimuth points at much the same
// place.
pub fn azimuth_leeway(
  radius: Millidegrees,
  satellite: Millidegrees,
  elevation_error: Millidegrees,
) -> Millidegrees {
  flattest_antenna = max(satellite.abs() - elevation_error, 0)
  azimuth_within(
    haversine(radius) - haversine(elevation_error),
    to_radians(satellite).cos() * to_radians(flattest_antenna).cos(),
  )
}

// Returns the elevations that will do for an antenna whose azimuth is this far off, if any will.
// They lie nearer to the zenith than the satellite does, since azimuths draw together there.
pub fn elevations(
  radius: Millidegrees,
  satellite: Millidegrees,
  azimuth_off: Millidegrees,
) -> Range? {
  // This is the satellite's shadow on the plane that the antenna tilts in.
  (ahead, up) =
    (to_radians(satellite).cos() * to_radians(azimuth_off).cos(), to_radians(satellite).sin())
  share = to_radians(radius).cos() / ahead.hypot(up)
  if share > 1.0 { return none }
  (middle, half) = (up.atan2(ahead), share.acos())
  Range { low: -rounded_down(half - middle), high: rounded_down(middle + half) }
}

// Solves the haversine formula for the azimuth.
fn azimuth_within(spare: F64, scale: F64) -> Millidegrees {
  if spare >= scale { half_circle } else { rounded_down(2.0 * (spare / scale).sqrt().asin()) }
}

fn haversine(angle: Millidegrees) -> F64 { (to_radians(angle) / 2.0).sin().powi(2) }

fn to_radians(angle: Millidegrees) -> F64 { (F64(angle) / 1000.0).to_radians() }

fn rounded_down(radians: F64) -> Millidegrees {
  (radians.to_degrees() * 1000.0).floor().to_int() else panic("an angle in the sky is finite")
}
