// The orbit model: a Kepler ellipse that the Earth's bulge slowly turns, with one term for drag.
// Inside, lengths are in kilometers, angles in radians and times in seconds.

import math { pi, tau }
import time
import vectors { Vec3, vec3 }
import ./problem { Problem }

// Milliseconds since the start of 1970, in UTC.
pub type UnixMs = Int

// A stretch of time, which includes both of its ends.
pub data Span { start: UnixMs, end: UnixMs }

// Mean elements, with the meanings and units that they have in a two-line element set.
pub data Elements {
  // The time that the elements describe, in the years 1970 to 9999.
  epoch: UnixMs,
  // Degrees, from 0 to 180.
  inclination: F64,
  // The right ascension of the ascending node. Degrees, from -360 to 360.
  ascending_node: F64,
  // At least 0, and less than 1.
  eccentricity: F64,
  // Degrees, from -360 to 360.
  argument_of_perigee: F64,
  // Degrees, from -360 to 360.
  mean_anomaly: F64,
  // Revolutions a day, from 0.5 to 20.
  mean_motion: F64,
  // Half of the mean motion's rate of change. Revolutions a day squared, from -1 to 1.
  decay: F64,
}

// A position and a velocity, on axes that turn with the Earth. x points to longitude 0 on the
// equator, and z to the north pole.
pub data State { position: Vec3<F64>, velocity: Vec3<F64> }

// An angle that changes at a steady rate.
type Drift { at_epoch: F64, rate: F64 }

fn Drift.after(self, seconds: F64) -> F64 { @at_epoch + @rate * seconds }

pub type Orbit {
  epoch: UnixMs,
  // The times at which the model can be believed.
  pub readonly trusted: Span,
  semi_major_axis: F64,
  eccentricity: F64,
  inclination: F64,
  node_longitude: Drift,
  perigee: Drift,
  mean_anomaly: Drift,
  decay: F64,
}

// These are WGS 72's values, which published elements are fitted with.
const earth_gravity = 398_600.8
const earth_radius = 6378.135
const earth_j2 = 1.082616e-3

const seconds_per_day = 86_400.0
const ms_per_day = 86_400_000
const lowest_perigee = 150.0

// The Earth's angle from the equinox (Greenwich mean sidereal time), from noon on 2000-01-01.
const j2000 = 946_728_000_000

const earth_rotation = Drift {
  at_epoch: 280.46061837.to_radians(),
  rate: 360.98564736629.to_radians() / seconds_per_day,
}

pub fn Orbit.new(elements: Elements) -> Orbit fails Problem {
  // Elements are never trusted for more than 14 days on either side of their epoch.
  claim if succeeds {
    elements.epoch - 14 * 24 * 3_600_000 <= result.trusted.start
      and result.trusted.end <= elements.epoch + 14 * 24 * 3_600_000
  }

  elements.check()
  eccentricity = elements.eccentricity
  inclination = elements.inclination.to_radians()
  motion = elements.mean_motion * tau / seconds_per_day
  kepler_axis = (earth_gravity / (motion * motion)).cbrt()
  if kepler_axis * (1.0 - eccentricity) < earth_radius + lowest_perigee { fail :orbit_too_low }

  // The first-order effects of the bulge. A published mean motion already includes its effect on
  // the mean anomaly.
  roundness = 1.0 - eccentricity * eccentricity
  bulge = 0.75 * earth_j2 * (earth_radius / (kepler_axis * roundness)).powi(2)
  tilt = inclination.cos()
  shrinkage = bulge * roundness.sqrt() * (3.0 * tilt * tilt - 1.0) / 3.0

  greenwich = earth_rotation.after(F64(elements.epoch - j2000) / 1000.0)
  age = oldest_trusted_age(elements.decay)
  Orbit {
    epoch: elements.epoch,
    trusted: Span { start: elements.epoch - age, end: elements.epoch + age },
    semi_major_axis: kepler_axis * (1.0 - shrinkage),
    eccentricity,
    inclination,
    node_longitude: Drift {
      at_epoch: (elements.ascending_node.to_radians() - greenwich).floor_mod(tau),
      rate: -2.0 * bulge * motion * tilt - earth_rotation.rate,
    },
    perigee: Drift {
      at_epoch: elements.argument_of_perigee.to_radians(),
      rate: bulge * motion * (5.0 * tilt * tilt - 1.0),
    },
    mean_anomaly: Drift { at_epoch: elements.mean_anomaly.to_radians(), rate: motion },
    decay: elements.decay * tau / (seconds_per_day * seconds_per_day),
  }
}

pub spec fn Elements.makes_sense(self) -> Bool {
  0 <= @epoch < 253_402_300_800_000  // That's when the year 10000 starts.
    and 0.0 <= @inclination <= 180.0
    and -360.0 <= @ascending_node <= 360.0
    and 0.0 <= @eccentricity < 1.0
    and -360.0 <= @argument_of_perigee <= 360.0
    and -360.0 <= @mean_anomaly <= 360.0
    and 0.5 <= @mean_motion <= 20.0
    and -1.0 <= @decay <= 1.0
}

// Each test is written so that NaN fails it.
fn Elements.check(self) fails Problem {
  claim succeeds == @makes_sense()

  if not 0 <= @epoch <= time.max_millis { fail :bad_epoch }
  if not 0.0 <= @inclination <= 180.0 { fail :bad_inclination }
  for angle in [@ascending_node, @argument_of_perigee, @mean_anomaly] {
    if not angle.abs() <= 360.0 { fail :bad_orbit_angle }
  }

  if not 0.0 <= @eccentricity < 1.0 { fail :bad_eccentricity }
  if not 0.5 <= @mean_motion <= 20.0 { fail :bad_mean_motion }
  if not @decay.abs() <= 1.0 { fail :bad_decay }
}

const longest_trust = 14 * ms_per_day
const most_drag_revolutions = 0.01

// Drag changes with the Sun's activity, so the drag term is a guess. Elements are trusted until it
// has moved the satellite by a hundredth of an orbit, which in a low orbit is about a minute.
fn oldest_trusted_age(decay: F64) -> Int {
  days = (most_drag_revolutions / decay.abs()).sqrt()
  (days * F64(ms_per_day)).to_int_clamped(0, longest_trust)
}

pub fn Orbit.check_age(self, span: Span) fails Problem {
  claim succeeds == (@trusted.start <= span.start and span.end <= @trusted.end)

  if span.end > @trusted.end { fail :elements_too_old }
  if span.start < @trusted.start { fail :elements_too_new }
}

pub fn Orbit.state_at(self, time: UnixMs) -> State {
  seconds = F64(time - @epoch) / 1000.0
  mean_anomaly = @mean_anomaly.after(seconds) + @decay * seconds * seconds
  motion = @mean_anomaly.rate + 2.0 * @decay * seconds
  anomaly = eccentric_anomaly(mean_anomaly, @eccentricity)
  anomaly_rate = motion / (1.0 - @eccentricity * anomaly.cos())

  // The ellipse's axes: `major` points to the perigee, and `minor` a right angle further on.
  node = @node_longitude.after(seconds)
  perigee = @perigee.after(seconds)
  to_node = vec3(node.cos(), node.sin(), 0.0)
  normal = vec3(to_node.y * @inclination.sin(), -to_node.x * @inclination.sin(), @inclination.cos())
  to_perigee = to_node * perigee.cos() + normal.cross(to_node) * perigee.sin()
  major = to_perigee * @semi_major_axis
  minor = normal.cross(major) * (1.0 - @eccentricity * @eccentricity).sqrt()

  position = major * (anomaly.cos() - @eccentricity) + minor * anomaly.sin()
  along_ellipse = (minor * anomaly.cos() - major * anomaly.sin()) * anomaly_rate
  spin = normal * @perigee.rate + vec3(0.0, 0.0, @node_longitude.rate)
  State { position, velocity: along_ellipse + spin.cross(position) }
}

// Bounds on a satellite's motion, on the same axes as a State, for as long as it's trusted.
pub data Extremes { least_radius: F64, top_speed: F64, top_acceleration: F64 }

// Motion along the ellipse is at its most violent at the perigee, and the effect of the axes'
// turning is greatest at the apogee. Adding the two is safe, though they never happen together.
pub fn Orbit.extremes(self) -> Extremes {
  motion = @mean_anomaly.rate + 2.0 * @decay.abs() * F64(@trusted.end - @epoch) / 1000.0
  spin = @node_longitude.rate.abs() + @perigee.rate.abs()
  apogee = @semi_major_axis * (1.0 + @eccentricity)
  distance_per_radian = @semi_major_axis * ((1.0 + @eccentricity) / (1.0 - @eccentricity)).sqrt()
  speed = distance_per_radian * motion
  gravity = @semi_major_axis * (motion / (1.0 - @eccentricity)).powi(2)
  drag = distance_per_radian * 2.0 * @decay.abs()
  Extremes {
    least_radius: @semi_major_axis * (1.0 - @eccentricity),
    top_speed: speed + spin * apogee,
    top_acceleration: gravity + drag + 2.0 * spin * speed + spin * spin * apogee,
  }
}

// Solves Kepler's equation by Newton's method, which converges from pi for every ellipse.
fn eccentric_anomaly(mean_anomaly: F64, eccentricity: F64) -> F64 {
  mean = mean_anomaly.floor_mod(tau)
  var anomaly = pi
  for _ in 0..50 {
    error = anomaly - eccentricity * anomaly.sin() - mean
    correction = error / (1.0 - eccentricity * anomaly.cos())
    anomaly -= correction
    if correction.abs() < 1e-9 { return anomaly }
  }

  panic("Newton's method converges on Kepler's equation")
}
