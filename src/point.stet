// What a controller is told for each second that it follows a satellite.

import ./area { Position }
import ./orbit { UnixMs }
import ./radio { Correction }
import ./sky { Look }

// One second of a pass.
pub data Point {
  time: UnixMs,
  satellite: Look,
  // Where the antenna should be at `time`. Send the rotator there a second earlier.
  antenna: Position,
  doppler: Correction,
}
