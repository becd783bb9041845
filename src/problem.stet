// The reasons for refusing a request, or for leaving a satellite out of a schedule.

// Each `bad_` case names an input that's outside the range in its field's comment, or is NaN.
pub type Problem =
  | bad_epoch
  | bad_inclination
  | bad_orbit_angle
  | bad_eccentricity
  | bad_mean_motion
  | bad_decay
  | orbit_too_low
  | bad_latitude
  | bad_longitude
  | bad_altitude
  | bad_horizon
  | bad_frequency
  | bad_span
  | elements_too_old
  | elements_too_new
  | bad_azimuth_stops
  | bad_elevation_stops
  | bad_speed
  | bad_tolerance
  | antenna_past_stop
  | bad_satellite_count
  | bad_shortest_turn
  | bad_least_move

pub table Problem.message(self) -> Str {
  :bad_epoch           => "the epoch must be in the years 1970 to 9999"
  :bad_inclination     => "the inclination must be from 0 to 180 degrees"
  :bad_orbit_angle     => "the node, perigee and mean anomaly must be from -360 to 360 degrees"
  :bad_eccentricity    => "the eccentricity must be at least 0 and less than 1"
  :bad_mean_motion     => "the mean motion must be from 0.5 to 20 revolutions a day"
  :bad_decay           => "the decay must be from -1 to 1 revolutions a day squared"
  :orbit_too_low       => "the orbit dips below 150 km, where the model doesn't hold"
  :bad_latitude        => "the latitude must be from -90 to 90 degrees"
  :bad_longitude       => "the longitude must be from -360 to 360 degrees"
  :bad_altitude        => "the altitude must be from -500 to 9,000 meters"
  :bad_horizon         => "the horizon must be from -5 to 90 degrees"
  :bad_frequency       => "the frequency must be from 1 Hz to 3 THz"
  :bad_span            => "the span ends before it starts"
  :elements_too_old    => "the elements are too old for this span, so get newer ones"
  :elements_too_new    => "the span starts too long before the elements' epoch"
  :bad_azimuth_stops   => "the azimuth stops must be in order, and from -720 to 720 degrees"
  :bad_elevation_stops => "the elevation stops must be in order, and from -90 to 270 degrees"
  :bad_speed           => "each speed must be from 0.001 to 90 degrees a second"
  :bad_tolerance       => "the tolerance must be from 0.01 to 90 degrees"
  :antenna_past_stop   => "the antenna's position is past one of its stops"
  :bad_satellite_count => "there must be from 1 to 100 satellites"
  :bad_shortest_turn   => "the shortest turn must be from 1 to 3,600 seconds"
  :bad_least_move      => "the least move must be from 0 to 20 degrees"
}
