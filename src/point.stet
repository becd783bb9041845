// What a controller is told for each second that it follows a satellite.

import ./area { Position }
import ./orbit { UnixMs }
import ./radio { Correction }
import ./sky { Look, Sky }

// One second of a pass.
pub data Point {
  time: UnixMs,
  satellite: Look,
  // Where the antenna should be at `time`. Send the rotator there a second earlier.
  antenna: Position,
  doppler: Correction,
}

pub spec fn follow_model(points: [Point], sky: Sky) -> Bool {
  opaque
  every point in points { identical(point.satellite, sky.look(point.time)) }
}

pub spec fn are_tuned(points: [Point], downlink: Int, uplink: Int) -> Bool {
  opaque
  every point in points {
    point.doppler.suits(point.satellite.range_rate, downlink, uplink)
  }
}
