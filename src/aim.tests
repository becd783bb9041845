import random
import ./rotator { Axis }
import ./samples { any_number, degrees_off, look_at }

const unhindered = Rotator {
  azimuth: Axis { low_stop: -720_000, high_stop: 720_000, speed: 1 },
  elevation: Axis { low_stop: -90_000, high_stop: 270_000, speed: 1 },
}

test "azimuths carry on through north, in either direction" {
  looks = [350.0, 359.9996, 10.0, 5.0, 355.0].map(azimuth => look_at(azimuth, 20.0))
  expect aims_along(unhindered, looks, 5000).map(aim => aim.azimuth)
    == [350_000, 360_000, 370_000, 365_000, 355_000]
  expect aims_along(unhindered, looks[2..], 5000).map(aim => aim.azimuth) == [10_000, 5000, -5000]
}

test "the azimuth matters less as the satellite climbs" {
  looks = [0.0, 60.0, 90.0].map(elevation => look_at(0.0, elevation))
  expect aims_along(unhindered, looks, 5000).map(aim => aim.azimuth_leeway / 100) == [35, 67, 1800]
}

test "an antenna is on the satellite in any lane, and not a millidegree outside one" {
  aim = aims_along(unhindered, [look_at(100.0, 30.0)], 5000)[0]
  (azimuth, elevation) =
    each((100_000, 30_000), (460_000, 30_000), (280_000, 150_000), (-80_000, 150_000))
  side = each(-1, 1)
  expect aim.is_met_by(Position { azimuth, elevation: elevation + side * 3500 })
  expect not aim.is_met_by(Position { azimuth, elevation: elevation + side * 3501 })
  expect not aim.is_met_by(Position {
    azimuth: azimuth + side * (aim.azimuth_leeway + 1),
    elevation,
  })

  expect not aim.is_met_by(Position { azimuth: azimuth + half_circle, elevation })
}

test "all of a window is within the tolerance" (seed: u32, tolerance: Tolerance) {
  var rng = random.new(seed)
  for elevation in [any_number(edit rng, -5.0, 90.0), any_number(edit rng, 85.0, 90.0), 0.0, 90.0] {
    look = look_at(any_number(edit rng, 0.0, 360.0), elevation)
    window = aims_along(unhindered, [look], tolerance)[0].goal(rng.below(7) - 3).window
    for azimuth in [window.azimuth.low, window.azimuth.high] {
      for tenths in 0..=10 {
        height = window.elevation.low + (window.elevation.high - window.elevation.low) * tenths / 10
        expect degrees_off(Position { azimuth, elevation: height }, look) <= F64(tolerance) / 1000.0
      }
    }
  }
}

fn any_axis(edit rng: random.Rng, lowest: Int, highest: Int) -> Axis {
  low_stop = lowest + rng.below(highest - lowest)
  Axis { low_stop, high_stop: low_stop + rng.below(2) * rng.below(highest - low_stop), speed: 1 }
}

fn any_rotator(edit rng: random.Rng) -> Rotator {
  Rotator {
    azimuth: any_axis(edit rng, -200_000, 200_000),
    elevation: any_axis(edit rng, -90_000, 270_000),
  }
}

fn any_look(edit rng: random.Rng) -> Look {
  lowest = if rng.below(4) == 0 { 85.0 } else { -5.0 }
  look_at(any_number(edit rng, 0.0, 360.0), any_number(edit rng, lowest, 90.0))
}

// Returns positions all over an area, including its corners.
fn grid_over(area: Area) -> List<Position> {
  List.filled_by(121, i => Position {
    azimuth: area.azimuth.low + (area.azimuth.high - area.azimuth.low) * (i / 11) / 10,
    elevation: area.elevation.low + (area.elevation.high - area.elevation.low) * (i % 11) / 10,
  })
}

test "all of a window that lies along a stop is within the tolerance" (
  seed: u32,
  tolerance: Tolerance,
) {
  var rng = random.new(seed)
  for _ in 0..50 {
    look = any_look(edit rng)
    for edge in aims_along(any_rotator(edit rng), [look], tolerance)[0].edges {
      for antenna in grid_over(edge.window) {
        expect degrees_off(antenna, look) <= F64(tolerance) / 1000.0
      }
    }
  }
}

test "a satellite is in reach if any position between the stops is within the tolerance" (
  seed: u32,
) {
  var rng = random.new(seed)
  for _ in 0..50 {
    (rotator, look) = (any_rotator(edit rng), any_look(edit rng))
    nearest = grid_over(rotator.travel()).map(antenna => degrees_off(antenna, look)).min()
      else panic("a grid has positions")

    // Rounding the aim and the window takes a few millidegrees.
    if Tolerance.of((nearest * 1000.0).to_int_clamped(0, 180_000) + 4) is some(tolerance) {
      expect aims_along(rotator, [look], tolerance)[0].is_in_reach(rotator)
    }
  }
}

test "the lanes are those that reach between the stops" {
  axis = Axis { low_stop: 0, high_stop: 450_000, speed: 1 }
  rotator = Rotator { azimuth: axis, elevation: axis }
  (azimuth, lanes) = each((90_000, (0, 2)), (93_000, (0, 2)), (93_001, (0, 1)), (357_000, (-2, 0)))
  aim = Aim { azimuth, elevation: 0, azimuth_leeway: 3000, elevation_leeway: 3000 }
  expect aim.lanes(rotator) == lanes
}
