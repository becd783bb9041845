// The satellites and requests that the worked cases start from.

import ../src/area { Millidegrees, Position }
import ../src/orbit { Elements, Span, UnixMs }
import ../src/planning { Request }
import ../src/samples { at, epoch, geostationary, home, hour, low, rotator_with }
import ../src/sharing { Satellite, ScheduleRequest }

pub fn satellite_with(elements: Elements) -> Satellite {
  Satellite { elements, downlink: 435_000_000, uplink: 145_900_000 }
}

// The two low ones overlap, and the third is always up.
pub const a = satellite_with(Elements { ..low, decay: 0.00002 })

pub const b =
  satellite_with(Elements { ..low, inclination: 52.0, ascending_node: 0.0, mean_anomaly: 40.0 })

pub const g = satellite_with(Elements {
  ..geostationary,
  ascending_node: 0.0,
  argument_of_perigee: 0.0,
  mean_anomaly: 126.0,
})

pub const a_pass = Span { start: at(3, 11, 58_269), end: at(3, 23, 18_372) }
pub const b_pass = Span { start: at(3, 7, 15_349), end: at(3, 16, 40_982) }

pub fn without_uplinks(satellites: [Satellite]) -> List<Satellite> {
  satellites.map(satellite => Satellite { ..satellite, uplink: 0 })
}

pub fn request_for(satellites: [Satellite]) -> ScheduleRequest {
  ScheduleRequest {
    satellites,
    station: home,
    span: Span { start: at(3, 0), end: at(4, 0) },
    rotator: rotator_with(0, 450, 90),
    antenna: Position { azimuth: 0, elevation: 0 },
    tolerance: 5000,
    shortest_turn: 60,
  }
}

// B goes out of reach at this stop, and all of A's pass is in reach.
pub fn on_balcony(satellites: [Satellite], low_stop: Millidegrees) -> ScheduleRequest {
  var request = request_for(satellites)
  request.rotator.azimuth.low_stop = low_stop
  request.antenna.azimuth = 300_000
  request
}

// Returns the request for a plan of just one of the satellites, with no least move.
pub fn alone(request: ScheduleRequest, number: Int) -> Request {
  Request {
    elements: request.satellites[number].elements,
    station: request.station,
    span: request.span,
    frequency: request.satellites[number].downlink,
    rotator: request.rotator,
    antenna: request.antenna,
    tolerance: request.tolerance,
  }
}

// A has one low pass in this hour.
pub const plan_of_a = alone(request_for([a]), 0)

// Most of a day, on a rotator with no overlap.
pub const day_plan = Request {
  elements: low,
  station: home,
  span: Span { start: epoch + hour, end: epoch + 23 * hour },
  frequency: 435_000_000,
  rotator: rotator_with(0, 360, 90),
  antenna: Position { azimuth: 0, elevation: 0 },
  tolerance: 5000,
}

pub fn during(start: UnixMs, end: UnixMs) -> Request {
  Request { ..day_plan, span: Span { start, end } }
}
