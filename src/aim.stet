// Which antenna positions point at a satellite.
//
// Several do. The antenna can be a full circle further round, or half a circle round and flipped.
// Each of these ways is a *lane*: lane n adds n half circles to the azimuth, and the odd lanes are
// flipped. A pass's azimuths are unwrapped, so a lane never jumps at north. So an antenna that
// stays in one lane only turns as the satellite does, and to swing around is to move over by two
// lanes.

import ./area { Area, Millidegrees, Position, Range, full_circle, half_circle }
import ./beam
import ./rotator { Goal, Rotator }
import ./sky { Look }

// How far from the satellite the antenna may point, and still be on it.
pub type Tolerance = Millidegrees where 10 <= it <= 90_000

pub type Lane = Int

// Where the satellite is at one second, and how far each motor may be from that.
pub data Aim {
  azimuth: Millidegrees,
  elevation: Millidegrees,
  azimuth_leeway: Millidegrees,
  elevation_leeway: Millidegrees,
  // The lanes in which that isn't enough to reach a stop, though the tolerance is.
  edges: List<Edge> = [],
}

// A lane's window, when it's a line along a stop.
pub data Edge { lane: Lane, window: Area }

// Returns an aim for each look, with the azimuths unwrapped.
pub fn aims_along(rotator: Rotator, looks: [Look], tolerance: Tolerance) -> List<Aim> {
  claim result.size == looks.size and result == aims_for(rotator, looks, tolerance)

  // A lane never jumps, so an antenna that stays in one has no cause to swing.
  claim every i in 1..result.size { (result[i].azimuth - result[i - 1].azimuth).abs() <= 180_000 }

  var aims = List<Aim>()
  aims.reserve_exact(looks.size)
  for look in looks {
    aims.push(aim_at(rotator, look, tolerance, aims.last()?.azimuth))
  }

  aims
}

// The same aims, in a form that claims can use.
pub spec fn aims_for(rotator: Rotator, looks: [Look], tolerance: Tolerance) -> [Aim] {
  claim result.size == looks.size

  look = looks.last() else return []
  before = aims_for(rotator, looks[..looks.size - 1], tolerance)
  before + [aim_at(rotator, look, tolerance, before.last()?.azimuth)]
}

// `previous` is the azimuth of the aim before.
fn aim_at(rotator: Rotator, look: Look, tolerance: Tolerance, previous: Millidegrees?) -> Aim {
  // Rounding the aim uses up to a millidegree of the tolerance.
  radius = tolerance - 1

  // Both motors may be off at once, so each gets about 1 over the square root of 2 of the
  // tolerance.
  elevation_leeway = tolerance * 7 / 10
  (bearing, elevation) = (to_millidegrees(look.azimuth), to_millidegrees(look.elevation))
  from = previous else bearing
  aim = Aim {
    azimuth: from + shortest_rotation(from, bearing),
    elevation,
    azimuth_leeway: beam.azimuth_leeway(radius, elevation, elevation_leeway),
    elevation_leeway,
  }

  Aim { ..aim, edges: aim.find_edges(rotator, radius) }
}

// A motor that's held at a stop may use all of the tolerance, and the other then gets what's left.
fn Aim.find_edges(self, rotator: Rotator, radius: Millidegrees) -> List<Edge> {
  travel = rotator.travel()
  var edges = List<Edge>()
  (first, last) = @lanes_at(travel.azimuth.widened(half_circle))
  for lane in first..=last {
    if @is_open(rotator, lane) { continue }
    if @along_stop(travel, radius, lane) is some(window) and not window.is_empty() {
      edges.reserve_exact(1)  // There's seldom a second, and a pass can have millions of aims.
      edges.push(Edge { lane, window })
    }
  }

  edges
}

// Returns the positions that are within `radius` of the satellite, on the stop that it's past.
fn Aim.along_stop(self, travel: Area, radius: Millidegrees, lane: Lane) -> Area? {
  // An antenna that's further round than this, or over the top, is in another lane.
  ideal = @goal(lane).ideal
  room = travel.overlap(Area {
    azimuth: Range.around(ideal.azimuth, half_circle),
    elevation: if is_flipped(lane) { past_zenith } else { up_to_zenith },
  })

  if room.is_empty() { return none }
  nearest = room.nearest(ideal)
  var line = Area.at(nearest)
  if nearest.azimuth == ideal.azimuth {
    leeway = try beam.azimuth_error(radius, @elevation, tilted(lane, nearest.elevation))
    line.azimuth = Range.around(ideal.azimuth, leeway)
  } else {
    upright = try beam.elevations(radius, @elevation, nearest.azimuth - ideal.azimuth)
    flipped = Range { low: half_circle - upright.high, high: half_circle - upright.low }
    line.elevation = if is_flipped(lane) { flipped } else { upright }
  }

  line.overlap(room)
}

const up_to_zenith = Range { low: -90_000, high: 90_000 }
const past_zenith = Range { low: 90_001, high: 270_000 }

// Converts an elevation in the sky to the rotator's scale, or back.
fn tilted(lane: Lane, elevation: Millidegrees) -> Millidegrees {
  if is_flipped(lane) { half_circle - elevation } else { elevation }
}

fn to_millidegrees(degrees: F64) -> Millidegrees {
  (degrees * 1000.0).round().to_int() else panic("an angle in the sky is finite")
}

fn shortest_rotation(from: Millidegrees, to: Millidegrees) -> Millidegrees {
  (to - from + half_circle).floor_mod(full_circle) - half_circle
}

pub fn is_flipped(lane: Lane) -> Bool { lane.floor_mod(2) == 1 }

pub spec fn Aim.is_in_lane(self, antenna: Position, lane: Int) -> Bool {
  if @edges.first_where(edge => edge.lane == lane) is some(edge) { return edge.window.has(antenna) }
  height = if lane % 2 == 0 { antenna.elevation } else { 180_000 - antenna.elevation }
  (antenna.azimuth - lane * 180_000 - @azimuth).abs() <= @azimuth_leeway
    and (height - @elevation).abs() <= @elevation_leeway
}

pub spec fn Aim.is_in_any_lane(self, antenna: Position) -> Bool {
  any lane: Lane { @is_in_lane(antenna, lane) }
}

pub fn Aim.goal(self, lane: Lane) -> Goal {
  claim every antenna: Position { result.window.has(antenna) == @is_in_lane(antenna, lane) }

  ideal = Position { azimuth: @azimuth + lane * half_circle, elevation: tilted(lane, @elevation) }
  if @edges.first_where(edge => edge.lane == lane) is some(edge) {
    return Goal { window: edge.window, ideal }
  }

  window = Area {
    azimuth: Range.around(ideal.azimuth, @azimuth_leeway),
    elevation: Range.around(ideal.elevation, @elevation_leeway),
  }

  Goal { window, ideal }
}

// Returns the first and last lanes whose windows may have an azimuth between the stops.
pub fn Aim.lanes(self, rotator: Rotator) -> (Lane, Lane) {
  claim every lane: Lane, antenna: Position {
    if rotator.is_within_stops(antenna) and @is_in_lane(antenna, lane) {
      result.0 <= lane <= result.1
    }
  }

  @lanes_at(rotator.travel().azimuth)
}

// Returns a first and a last lane, outside which no window has any of these azimuths.
fn Aim.lanes_at(self, azimuths: Range) -> (Lane, Lane) {
  claim every lane: Lane, antenna: Position {
    if azimuths.low <= antenna.azimuth <= azimuths.high and @is_in_lane(antenna, lane) {
      result.0 <= lane <= result.1
    }
  }

  var first = (azimuths.low - @azimuth - @azimuth_leeway).ceil_div(half_circle)
  var last = (azimuths.high - @azimuth + @azimuth_leeway).floor_div(half_circle)
  spec usual = (first, last)
  for edge in @edges {
    invariant first <= usual.0 and usual.1 <= last

    (first, last) = (min(first, edge.lane), max(last, edge.lane))
  }

  (first, last)
}

// Returns whether any of a lane's window is between the stops.
pub fn Aim.is_open(self, rotator: Rotator, lane: Lane) -> Bool {
  not @goal(lane).window.overlap(rotator.travel()).is_empty()
}

// Some position between the stops is on the satellite.
pub spec fn Aim.can_be_met(self, rotator: Rotator) -> Bool {
  any antenna: Position, lane: Lane {
    rotator.is_within_stops(antenna) and @is_in_lane(antenna, lane)
  }
}

pub fn Aim.is_in_reach(self, rotator: Rotator) -> Bool {
  claim result == @can_be_met(rotator)

  (first, last) = @lanes(rotator)
  for lane in first..last + 1 {
    window = @goal(lane).window.overlap(rotator.travel())
    if window.is_empty() { continue }

    spec corner = Position { azimuth: window.azimuth.low, elevation: window.elevation.low }
    prove rotator.is_within_stops(corner) and @is_in_lane(corner, lane)

    return true
  }

  false
}

// Returns the lane that this antenna is nearest to, without turning it over.
pub fn Aim.nearest_lane(self, antenna: Position) -> Lane {
  flip = if antenna.elevation > half_circle / 2 { 1 } else { 0 }
  ahead = antenna.azimuth - @azimuth - flip * half_circle
  flip + 2 * (ahead + half_circle).floor_div(full_circle)
}

// Returns whether an antenna at this position is on the satellite.
pub fn Aim.is_met_by(self, antenna: Position) -> Bool {
  claim result == @is_in_any_lane(antenna)

  (first, last) = @lanes_at(Range.around(antenna.azimuth, 0))
  for lane in first..last + 1 {
    if @goal(lane).window.has(antenna) { return true }
  }

  false
}
