import random
import ./samples { any_elements, day, elliptical, epoch, geostationary, hour, low, minute }

// Turns a vector about the pole.
fn turned(v: Vec3<F64>, angle: F64) -> Vec3<F64> {
  vec3(v.x * angle.cos() - v.y * angle.sin(), v.x * angle.sin() + v.y * angle.cos(), v.z)
}

fn position_among_stars(orbit: Orbit, time: UnixMs) -> Vec3<F64> {
  turned(orbit.state_at(time).position, earth_rotation.after(F64(time - j2000) / 1000.0))
}

test "sidereal time matches Meeus's example, of 1987-04-10 at 19:21" {
  angle = earth_rotation.after(F64(545_080_860_000 - j2000) / 1000.0)
  expect angle.floor_mod(tau).to_degrees().is_near(128.7378734, 1e-4)
}

test "the model stays within 20 km of SGP4 for a day, on Spacetrack Report 3's test satellite" {
  start = 339_291_684_114
  orbit = Orbit.new(Elements {
    epoch: start,
    inclination: 72.8435,
    ascending_node: 115.9689,
    eccentricity: 0.0086731,
    argument_of_perigee: 52.6988,
    mean_anomaly: 110.5714,
    mean_motion: 16.05824518,
    decay: 0.00073094,
  })

  (hours, published) = each(
    (0, vec3(2328.97, -5995.22, 1719.97)),
    (6, vec3(2456.11, -6071.94, 1222.90)),
    (12, vec3(2567.56, -6112.50, 713.96)),
    (18, vec3(2663.09, -6115.48, 196.40)),
    (24, vec3(2742.55, -6079.67, -326.38)),
  )
  expect (position_among_stars(orbit, start + hours * hour) - published).length() < 20.0
}

test "a sun-synchronous orbit's plane turns once a year" {
  orbit = Orbit.new(Elements { ..low, inclination: 98.19, mean_motion: 14.571 })
  per_day = (orbit.node_longitude.rate + earth_rotation.rate).to_degrees() * 86_400.0
  expect per_day.is_near(360.0 / 365.2422, 0.005)
}

test "a geostationary satellite stays where it is" {
  orbit = Orbit.new(geostationary)
  start = orbit.state_at(epoch).position
  expect start.length().is_near(42_165.0, 2.0)
  expect (orbit.state_at(epoch + each(6, 13, 24) * hour).position - start).length() < 5.0
}

test "an ellipse goes from its perigee to its apogee in half a period" {
  orbit = Orbit.new(elliptical)
  expect orbit.state_at(epoch).position.length().is_near(26_557.0 * 0.28, 5.0)
  apogee = orbit.state_at(epoch + 359 * minute).position
  expect apogee.length().is_near(26_557.0 * 1.72, 20.0)
  expect (apogee.z / apogee.length()).asin().to_degrees().is_near(63.4, 0.01)
}

test "the velocity is the rate at which the position changes" (seed: u32) {
  var rng = random.new(seed)
  orbit = Orbit.new(any_elements(edit rng))
  time = epoch + rng.below(6 * day) - 3 * day
  moved = orbit.state_at(time + 10).position - orbit.state_at(time - 10).position
  expect (moved / 0.02 - orbit.state_at(time).velocity).length() < 1e-6
}

test "Kepler's equation is solved for the longest ellipses too" {
  eccentricity = each(0.0, 0.001, 0.5, 0.91)
  mean = each(0.0, 1e-12, 0.01, pi, 6.28, -0.3, 1400.0)
  anomaly = eccentric_anomaly(mean, eccentricity)
  expect (anomaly - eccentricity * anomaly.sin()).is_near(mean.floor_mod(tau), 1e-13)
}

test "elements are trusted for 14 days, or for less under heavy drag" {
  (decay, days) = each((0.0, 14), (-0.0, 14), (0.00005, 14), (0.0004, 5), (-0.01, 1))
  expect Orbit.new(Elements { ..low, decay }).trusted
    == Span { start: epoch - days * day, end: epoch + days * day }
}

test "elements that make no sense are refused" {
  nan = F64.nan()
  expect Orbit.new(Elements { ..low, epoch: each(-1, Int.max_value()) }) fails :bad_epoch
  for bad in [nan, -400.0, 400.0, F64.infinity()] {
    expect Orbit.new(Elements { ..low, inclination: bad }) fails :bad_inclination
    expect Orbit.new(Elements { ..low, ascending_node: bad }) fails :bad_orbit_angle
    expect Orbit.new(Elements { ..low, argument_of_perigee: bad }) fails :bad_orbit_angle
    expect Orbit.new(Elements { ..low, mean_anomaly: bad }) fails :bad_orbit_angle
    expect Orbit.new(Elements { ..low, eccentricity: bad }) fails :bad_eccentricity
    expect Orbit.new(Elements { ..low, mean_motion: bad }) fails :bad_mean_motion
    expect Orbit.new(Elements { ..low, decay: bad }) fails :bad_decay
  }

  expect Orbit.new(Elements { ..low, eccentricity: 1.0 }) fails :bad_eccentricity
  expect Orbit.new(Elements { ..low, mean_motion: 0.0 }) fails :bad_mean_motion
  expect Orbit.new(Elements { ..low, mean_motion: 16.5 }) fails :orbit_too_low
  expect Orbit.new(Elements { ..low, eccentricity: 0.1 }) fails :orbit_too_low
}

test "the perigee has to be 150 km up" {
  // A circular orbit at that height takes 5,249 seconds.
  circle = Elements { ..low, eccentricity: 0.0 }
  expect Orbit.new(Elements { ..circle, mean_motion: 86_400.0 / 5250.0 }) succeeds
  expect Orbit.new(Elements { ..circle, mean_motion: 86_400.0 / 5248.0 }) fails :orbit_too_low
}

// The proof that no pass is missed rests on these bounds.
test "an orbit's motion is within its extremes for as long as it's trusted" (seed: u32) {
  var rng = random.new(seed)
  orbit = Orbit.new(samples.any_dragged_elements(edit rng))
  (trusted, extremes) = (orbit.trusted, orbit.extremes())
  for time in trusted.start..=trusted.end by (trusted.end - trusted.start) / 1000 {
    state = orbit.state_at(time)
    change = orbit.state_at(time + 500).velocity - orbit.state_at(time - 500).velocity
    expect state.position.length() >= extremes.least_radius - 1e-9
    expect state.velocity.length() <= extremes.top_speed + 1e-9
    expect change.length() <= extremes.top_acceleration
  }
}
