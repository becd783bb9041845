fn correction(frequency: Frequency, range_rate: F64) -> Correction {
  Link.both_ways(frequency).correction(range_rate)
}

test "an approaching satellite is heard high, and is called low" {
  expect correction(435_000_000, -7.0) == Correction { receive: 10_157, transmit: -10_157 }
  expect correction(145_800_000, 7.0) == Correction { receive: -3404, transmit: 3404 }
  expect correction(435_000_000, 0.0) == Correction { receive: 0, transmit: 0 }
}

test "a corrected signal reaches the satellite on its frequency" {
  sent = 24_000_000_000 + correction(24_000_000_000, 7.5).transmit
  expect sent + correction(sent, 7.5).receive == 24_000_000_000
}

test "a link is corrected for its downlink to receive, and for its uplink to transmit" {
  (uplink, transmit) = each((some(145_800_000), -3404), (none, 0))
  link = Link { downlink: 435_000_000, uplink: uplink.map(hertz => Frequency(hertz)) }
  expect link.correction(-7.0) == Correction { receive: 10_157, transmit }
}
