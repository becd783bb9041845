import random
import ./rotator { Axis }
import ./samples { as_tuples, flyover, rotator_with, sweep }
import ./sky { Look }
import ./tracking

// Returns each gap's start and end in milliseconds, and its cause.
fn gaps_of(
  rotator: Rotator,
  looks: [Look],
  seconds_to_park: Size = 3600,
) -> List<(Int, Int, Cause)> {
  aims = aim.aims_along(rotator, looks, 5000)
  (now, pass) = (Position { azimuth: 0, elevation: 0 }, Span { start: 0, end: 600_400 })
  as_tuples(tracking.full_path_with_gaps(rotator, now, seconds_to_park, pass, aims).gaps)
}

test "a pass that's followed throughout has no gaps" {
  expect gaps_of(rotator_with(0, 450, 90), sweep(300.0, 420.0)).is_empty()
}

test "a swing is announced" {
  [(start, end, cause)] = gaps_of(rotator_with(0, 360, 90), sweep(300.0, 420.0)) else panic("one")
  expect cause == :swing and end - start == 57_000
}

// The tolerance reaches 5.3 degrees past the stop here, and the satellite moves 0.2 a second.
test "a wait at a stop is announced, from rise or until set" {
  expect gaps_of(rotator_with(0, 360, 90), sweep(-8.0, 112.0)) == [(0, 14_000, :beyond_stop)]
  expect gaps_of(rotator_with(0, 360, 90), sweep(248.0, 368.0))
    == [(586_000, 600_400, :beyond_stop)]
  expect gaps_of(rotator_with(0, 90, 90), sweep(150.0, 250.0)) == [(0, 600_400, :beyond_stop)]
  expect gaps_of(rotator_with(0, 360, 10), sweep(150.0, 250.0)) == [(0, 600_400, :beyond_stop)]
}

test "the zenith is announced, if the rotator can't keep up there" {
  [(start, end, cause)] = gaps_of(rotator_with(0, 360, 90), flyover(90.0, 5.0)) else panic("one")
  expect cause == :too_slow and 280_000 < start < end < 320_000
}

test "an antenna that can't park in time is announced as late" {
  // It needs 96.3 degrees at rise, and gains 5.8 a second.
  rotator = rotator_with(0, 360, 90)
  expect gaps_of(rotator, sweep(100.0, 220.0), 0) == [(0, 17_000, :too_slow)]
  expect gaps_of(rotator, sweep(100.0, 220.0), 16) == [(0, 1000, :too_slow)]
  expect gaps_of(rotator, sweep(100.0, 220.0), 17).is_empty()
}

test "an antenna that has to go the long way round to park is just late, and doesn't swing" {
  // The antenna is at the low stop, and the pass is well clear of both.
  expect gaps_of(rotator_with(0, 360, 90), sweep(300.0, 240.0), 0) == [(0, 49_000, :too_slow)]
}

test "a gap that can't be avoided doesn't bring on a swing that can" {
  // This goes from 80 degrees through north to 280, and is higher than the rotator can tilt.
  looks = flyover(90.0, -350.0)
  [(_, _, cause)] = gaps_of(rotator_with(0, 450, 40), looks) else panic("one gap")
  expect cause == :beyond_stop
}

// Returns the cause of the one gap in a pass with these azimuths, and the antenna's, in degrees.
fn cause_with(satellite: [Int], antenna: [Int]) -> Cause {
  rotator = rotator_with(0, 300, 90)
  aims = aim.aims_along(rotator, satellite.map(azimuth => samples.look_at(F64(azimuth), 0.0)), 1000)
  path =
    antenna.map(azimuth => Allotment.planned(Position { azimuth: azimuth * 1000, elevation: 0 }))
  [gap] = find_gaps(rotator, Span { start: 0, end: 9000 }, aims, path) else panic("one")
  gap.cause
}

test cause_with {
  [10, 100, 190], [10, 90, 190]              => :too_slow
  [10, 100, 191], [10, 90, 191]              => :swing
  [191, 100, 10], [191, 90, 10]              => :swing
  [10, 330, 290], [10, 150, 290]             => :beyond_stop
  [10, 330, 295, 290], [10, 100, 200, 290]   => :swing
  [280, 290, 310, 290], [280, 285, 300, 290] => :beyond_stop
}

// Each letter is a second: the antenna is on the satellite (o), off it (x), or taken by another
// (-).
fn shared_gaps(seconds: Str) -> List<(Int, Int, Cause)> {
  rotator = rotator_with(0, 360, 90)
  aims = aim.aims_along(rotator, List.filled(seconds.size, samples.look_at(100.0, 0.0)), 1000)
  path = seconds.bytes.map(letter => match letter {
    'o' => Allotment.planned(Position { azimuth: 100_000, elevation: 0 })
    'x' => Allotment.planned(Position { azimuth: 90_000, elevation: 0 })
    else => Allotment.taken
  })

  as_tuples(find_gaps(rotator, Span { start: 0, end: seconds.size * 1000 - 500 }, aims, path))
}

test shared_gaps {
  "-"      => [(0, 500, :busy)]
  "--o"    => [(0, 2000, :busy)]
  "oo-"    => [(1000, 2500, :busy)]
  "o--xxo" => [(0, 5000, :busy)]
  "xo-oxo" => [(0, 1000, :too_slow), (1000, 3000, :busy), (3000, 5000, :too_slow)]
}

// Returns a sweep that's at least 10 degrees from each of these stops.
fn any_sweep_between(edit rng: random.Rng, low_stop: Int, high_stop: Int) -> List<Look> {
  (low, high) = (F64(low_stop + 10), F64(high_stop - 10))
  sweep(samples.any_number(edit rng, low, high), samples.any_number(edit rng, low, high))
}

test "a stop isn't blamed for a gap in a pass that's clear of the stops" (seed: u32) {
  var rng = random.new(seed)
  low_stop = -rng.below(180)
  high_stop = low_stop + 180 + rng.below(181)
  quick = rotator_with(low_stop, high_stop, 90)
  rotator = Rotator {
    azimuth: Axis {
      ..quick.azimuth,
      speed: 100 + rng.below(if rng.below(2) == 0 { 500 } else { 6000 }),
    },
    elevation: Axis { ..quick.elevation, speed: 10 + rng.below(3000) },
  }

  looks = any_sweep_between(edit rng, low_stop, high_stop)
  for (_, _, cause) in gaps_of(rotator, looks, rng.below(20)) { expect cause != :beyond_stop }
}

test "the motors aren't blamed for a gap if they're quick and have time to park" (seed: u32) {
  var rng = random.new(seed)
  low_stop = -rng.below(180)
  rotator = rotator_with(low_stop, low_stop + 180 + rng.below(271), rng.below(90))
  from = samples.any_number(edit rng, 0.0, 360.0)
  looks = sweep(from, from + samples.any_number(edit rng, -180.0, 180.0))
  for (_, _, cause) in gaps_of(rotator, looks) { expect cause != :too_slow }
}
