// Corrects a frequency for the Doppler shift.

// A frequency in hertz. Radio ends at 3 THz.
pub type Frequency = Int where 1 <= it <= 3_000_000_000_000

// What to add to the nominal frequency, in hertz.
pub data Correction {
  // Listen this far from it, to hear a satellite that sends on it.
  receive: Int,
  // Send this far from it, so that the satellite hears it.
  transmit: Int,
}

const light_speed = 299_792.458

// `range_rate` is in kilometers a second, and is positive while the satellite moves away.
pub fn correction(frequency: Frequency, range_rate: F64) -> Correction {
  Correction {
    receive: whole_hertz(-F64(frequency) * range_rate / light_speed),
    transmit: whole_hertz(F64(frequency) * range_rate / (light_speed - range_rate)),
  }
}

// The frequencies that a satellite sends and listens on.
pub data Link { downlink: Frequency, uplink: Frequency? }

// It's for the downlink to receive, and for the uplink to transmit, or 0 without one.
pub spec fn Correction.suits(self, range_rate: F64, downlink: Int, uplink: Int) -> Bool {
  opaque
  heard = Frequency.of(downlink) else return false
  @receive == correction(heard, range_rate).receive
    and @transmit
      == if Frequency.of(uplink) is some(sent) { correction(sent, range_rate).transmit } else { 0 }
}

pub fn Link.correction(self, range_rate: F64) -> Correction {
  claim result.suits(range_rate, @downlink, @uplink else 0)

  Correction {
    receive: correction(@downlink, range_rate).receive,
    transmit: if @uplink is some(uplink) { correction(uplink, range_rate).transmit } else { 0 },
  }
}

fn whole_hertz(shift: F64) -> Int {
  shift.round().to_int() else panic("a satellite is far slower than light")
}
