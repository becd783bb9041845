// Random requests, for the tests that take a seed.

import random
import ../satpass { trusted_span }
import ../src/area { Position }
import ../src/orbit { Elements, Span }
import ../src/planning { Request }
import ../src/rotator { Axis, Rotator }
import ../src/samples { at, day, epoch, home, hour, low, minute, station_under }
import ../src/sharing { Satellite, ScheduleRequest }
import ../src/sky { Station }
import ./requests { during, g }

pub fn one_of<T: Copy + Owned>(edit rng: random.Rng, choices: [T]) -> T {
  choices[rng.below(choices.size)]
}

fn any_axis(edit rng: random.Rng, lowest: Int, highest: Int) -> Axis {
  (one, other) = (lowest + rng.below(highest - lowest), lowest + rng.below(highest - lowest))
  speed = 1 + rng.below(if rng.below(4) == 0 { 90_000 } else { 6000 })
  Axis { low_stop: min(one, other), high_stop: max(one, other), speed }
}

pub fn any_plan_request(edit rng: random.Rng) -> Request {
  rotator = Rotator {
    azimuth: any_axis(edit rng, -720_000, 720_000),
    elevation: Axis { ..any_axis(edit rng, 60_000, 200_000), low_stop: rng.below(20_000) - 10_000 },
  }

  // The station is near where the satellite will be, so that there's a pass.
  elements = samples.any_elements(edit rng)
  station =
    station_under(elements, epoch + 2 * minute, samples.any_number(edit rng, 0.0, 3.0).powi(2))
  Request {
    ..during(epoch - rng.below(10 * minute), epoch + 2 * minute),
    elements,
    station,
    rotator,
    antenna: Position { azimuth: rotator.azimuth.high_stop, elevation: rotator.elevation.low_stop },
    tolerance: 10 + rng.below(20_000),
  }
}

// Returns a request for any satellite, horizon and frequency, at any time that's trusted. The
// satellite is nearly overhead two minutes before the span ends.
pub fn any_sky_request(edit rng: random.Rng) -> Request {
  elements = Elements { ..samples.any_elements(edit rng), epoch: epoch + rng.below(4000 * day) }
  trusted = trusted_span(elements)
  time = trusted.start + hour + rng.below(trusted.end - trusted.start - 2 * hour)
  station = Station {
    ..station_under(elements, time, samples.any_number(edit rng, -0.3, 0.3)),
    altitude: samples.any_number(edit rng, -500.0, 9000.0),
    horizon: samples.any_number(edit rng, -5.0, 60.0),
  }

  frequency = 1 + rng.below(3 * 10.pow(6 + rng.below(7)))
  Request { ..during(time - rng.below(hour), time + 2 * minute), elements, station, frequency }
}

fn any_satellite(edit rng: random.Rng) -> Satellite {
  if rng.below(8) == 0 { return g }
  elements = Elements {
    ..low,
    epoch: if rng.below(12) == 0 { epoch - 20 * day } else { epoch },
    inclination: samples.any_number(edit rng, 48.0, 70.0),
    ascending_node: samples.any_number(edit rng, 0.0, 90.0),
    mean_anomaly: samples.any_number(edit rng, -40.0, 70.0),
  }

  Satellite {
    elements,
    downlink: 1 + rng.below(10.pow(10)),
    uplink: rng.below(2) * rng.below(10.pow(10)),
  }
}

fn any_speed(edit rng: random.Rng) -> Int {
  300 + rng.below(if rng.below(4) == 0 { 89_000 } else { 6000 })
}

// Returns a request whose passes mostly overlap, on a rotator that may be slow or cramped.
pub fn any_schedule_request(edit rng: random.Rng) -> ScheduleRequest {
  low_stop = rng.below(360_000) - 180_000
  width = [120_000, 270_000, 360_000, 360_000, 450_000, 540_000][rng.below(6)]
  ScheduleRequest {
    satellites: List.filled_by(2 + rng.below(4), _ => any_satellite(edit rng)),
    station: Station { ..home, horizon: samples.any_number(edit rng, -2.0, 15.0) },
    span: Span { start: at(3, 0, rng.below(12 * minute)), end: at(3, 12, rng.below(20 * minute)) },
    rotator: Rotator {
      azimuth: Axis { low_stop, high_stop: low_stop + width, speed: any_speed(edit rng) },
      elevation: Axis {
        low_stop: 0,
        high_stop: [30_000, 90_000, 180_000][rng.below(3)],
        speed: any_speed(edit rng),
      },
    },
    antenna: Position { azimuth: low_stop + rng.below(width), elevation: rng.below(30_000) },
    tolerance: 500 + rng.below(15_000),
    shortest_turn: 1 + rng.below(if rng.below(2) == 0 { 5 } else { 200 }),
  }
}
