// Corrects a frequency for the Doppler shift.

// A frequency in hertz. Radio ends at 3 THz.
pub type Frequency = Int where 1 <= it <= 3_000_000_000_000

// What to add to the nominal frequency, in hertz.
pub data Correction {
  // Listen this far from it, to hear a satellite that sends on it.
  receive: Int,
  // Send this far from it, so that the satellite hears it.
  transmit: Int,
}

// The frequencies that a satellite sends and listens on.
pub data Link { downlink: Frequency, uplink: Frequency? }

// A plan has one frequency, and corrects it both to receive and to transmit.
pub fn Link.both_ways(frequency: Frequency) -> Link {
  Link { downlink: frequency, uplink: frequency }
}

// It's for the downlink to receive, and for the uplink to transmit, or 0 without one.
pub spec fn Correction.suits(self, range_rate: F64, downlink: Int, uplink: Int) -> Bool {
  opaque
  heard = Frequency.of(downlink) else return false
  @receive == to_receive(heard, range_rate)
    and @transmit
      == if Frequency.of(uplink) is some(sent) { to_transmit(sent, range_rate) } else { 0 }
}

// `range_rate` is in kilometers a second, and is positive while the satellite moves away.
pub fn Link.correction(self, range_rate: F64) -> Correction {
  claim result.suits(range_rate, @downlink, @uplink else 0)

  Correction {
    receive: to_receive(@downlink, range_rate),
    transmit: if @uplink is some(uplink) { to_transmit(uplink, range_rate) } else { 0 },
  }
}

const light_speed = 299_792.458

fn to_receive(frequency: Frequency, range_rate: F64) -> Int {
  whole_hertz(-F64(frequency) * range_rate / light_speed)
}

fn to_transmit(frequency: Frequency, range_rate: F64) -> Int {
  whole_hertz(F64(frequency) * range_rate / (light_speed - range_rate))
}

fn whole_hertz(shift: F64) -> Int {
  shift.round().to_int() else panic("a satellite is far slower than light")
}
