// Says when a satellite is out of reach for too long to keep the antenna.

import ./aim { Aim }
import ./rotator { Rotator }

// The point is in an unbroken run of 120 or more that are out of reach.
pub spec fn is_idle(rotator: Rotator, aims: [Aim], point: Int) -> Bool {
  opaque
  any first in 0..aims.size - 119 {
    first <= point < first + 120
      and every i in first..first + 120 { not aims[i].can_be_met(rotator) }
  }
}
