// Which antenna positions point at a satellite.
//
// Several do. The antenna can be a whole turn further round, or half a turn round and flipped. Each
// of these ways is a *lane*: lane n adds n half turns to the azimuth, and the odd lanes are
// flipped. A pass's azimuths are unwrapped, so a lane never jumps at north. So an antenna that
// stays in one lane only turns as the satellite does, and to swing around is to move over by two
// lanes.

import ./area { Area, Millidegrees, Position, Range, full_turn, half_turn }
import ./rotator { Goal, Rotator }
import ./sky { Look }

// How far from the satellite the antenna may point, and still be on it.
pub type Tolerance = Millidegrees where 10 <= it <= 90_000

pub type Lane = Int

// Where the satellite is at one second, and how far each motor may be from that.
pub data Aim {
  azimuth: Millidegrees,
  elevation: Millidegrees,
  azimuth_leeway: Millidegrees,
  elevation_leeway: Millidegrees,
}

// Returns an aim for each look, with the azimuths unwrapped.
pub fn aims_along(looks: [Look], tolerance: Tolerance) -> List<Aim> {
  claim result.size == looks.size and result == aims_for(looks, tolerance)

  // A lane never jumps, so an antenna that stays in one has no cause to swing.
  claim every i in 1..result.size { (result[i].azimuth - result[i - 1].azimuth).abs() <= 180_000 }

  var aims = List<Aim>()
  for at, look in looks {
    invariant aims == aims_for(looks[..at], tolerance)
    invariant every i in 1..aims.size { (aims[i].azimuth - aims[i - 1].azimuth).abs() <= 180_000 }

    aims.push(aim_at(look, tolerance, aims.last()?.azimuth))
  }

  aims
}

// The same aims, in a form that claims can use.
pub spec fn aims_for(looks: [Look], tolerance: Tolerance) -> [Aim] {
  claim result.size == looks.size

  look = looks.last() else return []
  before = aims_for(looks[..looks.size - 1], tolerance)
  before + [aim_at(look, tolerance, before.last()?.azimuth)]
}

// `previous` is the azimuth of the aim before.
fn aim_at(look: Look, tolerance: Tolerance, previous: Millidegrees?) -> Aim {
  // Both motors may be off at once, so each gets about 1 over the square root of 2 of the
  // tolerance.
  elevation_leeway = tolerance * 7 / 10
  bearing = to_millidegrees(look.azimuth)
  from = previous else bearing
  Aim {
    azimuth: from + shortest_turn(from, bearing),
    elevation: to_millidegrees(look.elevation),
    azimuth_leeway: azimuth_leeway(look.elevation, elevation_leeway, tolerance),
    elevation_leeway,
  }
}

// Returns the widest azimuth error that keeps the antenna within the tolerance, by the haversine
// formula. It grows toward the zenith, where every azimuth points at much the same place.
fn azimuth_leeway(
  elevation: F64,
  elevation_leeway: Millidegrees,
  tolerance: Tolerance,
) -> Millidegrees {
  // Rounding the aim uses up to a millidegree of the tolerance.
  spare = haversine(to_radians(tolerance - 1)) - haversine(to_radians(elevation_leeway))
  satellite = elevation.abs().to_radians()
  flattest_antenna = max(satellite - to_radians(elevation_leeway), 0.0)
  scale = satellite.cos() * flattest_antenna.cos()
  if spare >= scale { return half_turn }
  to_millidegrees((2.0 * (spare / scale).sqrt().asin()).to_degrees() - 0.0005)  // Rounded down.
}

fn haversine(angle: F64) -> F64 { (angle / 2.0).sin().powi(2) }

fn to_radians(angle: Millidegrees) -> F64 { (F64(angle) / 1000.0).to_radians() }

fn to_millidegrees(degrees: F64) -> Millidegrees {
  (degrees * 1000.0).round().to_int() else panic("an angle in the sky is finite")
}

fn shortest_turn(from: Millidegrees, to: Millidegrees) -> Millidegrees {
  (to - from + half_turn).floor_mod(full_turn) - half_turn
}

pub fn is_flipped(lane: Lane) -> Bool { lane.floor_mod(2) == 1 }

pub spec fn Aim.is_in_lane(self, antenna: Position, lane: Int) -> Bool {
  height = if lane % 2 == 0 { antenna.elevation } else { 180_000 - antenna.elevation }
  (antenna.azimuth - lane * 180_000 - @azimuth).abs() <= @azimuth_leeway
    and (height - @elevation).abs() <= @elevation_leeway
}

pub spec fn Aim.is_in_any_lane(self, antenna: Position) -> Bool {
  any lane: Lane { @is_in_lane(antenna, lane) }
}

pub fn Aim.goal(self, lane: Lane) -> Goal {
  claim every antenna: Position { result.window.has(antenna) == @is_in_lane(antenna, lane) }

  ideal = Position {
    azimuth: @azimuth + lane * half_turn,
    elevation: if is_flipped(lane) { half_turn - @elevation } else { @elevation },
  }

  window = Area {
    azimuth: Range.around(ideal.azimuth, @azimuth_leeway),
    elevation: Range.around(ideal.elevation, @elevation_leeway),
  }

  Goal { window, ideal }
}

// Returns the first and last lanes whose windows have an azimuth between the stops.
pub fn Aim.lanes(self, rotator: Rotator) -> (Lane, Lane) {
  claim every lane: Lane, antenna: Position {
    if rotator.is_within_stops(antenna) and @is_in_lane(antenna, lane) {
      result.0 <= lane <= result.1
    }
  }

  (
    (rotator.azimuth.low_stop - @azimuth - @azimuth_leeway).ceil_div(half_turn),
    (rotator.azimuth.high_stop - @azimuth + @azimuth_leeway).floor_div(half_turn),
  )
}

// Some position between the stops is on the satellite.
pub spec fn Aim.can_be_met(self, rotator: Rotator) -> Bool {
  any antenna: Position, lane: Lane {
    rotator.is_within_stops(antenna) and @is_in_lane(antenna, lane)
  }
}

pub fn Aim.is_in_reach(self, rotator: Rotator) -> Bool {
  claim result == @can_be_met(rotator)

  (first, last) = @lanes(rotator)
  for lane in first..last + 1 {
    window = @goal(lane).window.overlap(rotator.travel())
    if window.is_empty() { continue }

    spec corner = Position { azimuth: window.azimuth.low, elevation: window.elevation.low }
    prove rotator.is_within_stops(corner) and @is_in_lane(corner, lane)

    return true
  }

  false
}

// Returns the lane that this antenna is nearest to, without turning it over.
pub fn Aim.nearest_lane(self, antenna: Position) -> Lane {
  flip = if antenna.elevation > half_turn / 2 { 1 } else { 0 }
  ahead = antenna.azimuth - @azimuth - flip * half_turn
  flip + 2 * (ahead + half_turn).floor_div(full_turn)
}

// Returns whether an antenna at this position is on the satellite.
pub fn Aim.is_met_by(self, antenna: Position) -> Bool {
  claim result == @is_in_any_lane(antenna)

  is_met = @is_near(antenna.azimuth, antenna.elevation)
    or @is_near(antenna.azimuth + half_turn, half_turn - antenna.elevation)

  // If it's in any lane, it's in the nearest one of its kind.
  spec upright = 2 * (antenna.azimuth - @azimuth + 180_000).floor_div(360_000)
  spec flipped = 2 * (antenna.azimuth - @azimuth).floor_div(360_000) + 1
  prove is_met == (@is_in_lane(antenna, upright) or @is_in_lane(antenna, flipped))

  is_met
}

fn Aim.is_near(self, azimuth: Millidegrees, elevation: Millidegrees) -> Bool {
  shortest_turn(@azimuth, azimuth).abs() <= @azimuth_leeway
    and (elevation - @elevation).abs() <= @elevation_leeway
}
