// One pass as the station sees it, which is the same for a plan and a schedule.

import ./aim { Aim }
import ./area { Position }
import ./orbit { Span, UnixMs }
import ./overshoot
import ./point { Point }
import ./radio { Link }
import ./search
import ./sky { Look, Sky }
import ./sparing
import ./terms { Terms }
import ./timing

// Returns whether the satellite is also up just before this pass, and just after it.
pub fn cut_ends(sky: Sky, up: Span) -> (Bool, Bool) {
  (search.is_up(sky, up.start - 1), search.is_up(sky, up.end + 1))
}

// The pass runs from a rise to a set, or else says that an end of the span cut it.
pub spec fn has_true_ends(
  sky: Sky,
  span: Span,
  up: Span,
  is_rise_cut: Bool,
  is_set_cut: Bool,
) -> Bool {
  span.start <= up.start <= min(up.end, span.end)
    and is_up(sky, up.start)
    and is_up(sky, up.end)
    and is_rise_cut == is_up(sky, up.start - 1)
    and is_set_cut == is_up(sky, up.end + 1)
    and (not is_rise_cut or up.start == span.start)
    and (not is_set_cut or up.end == span.end)
}

// This takes any time that a claim can name, even one that's too large for `search.is_up`.
pub spec fn is_up(sky: Sky, time: Int) -> Bool {
  opaque
  Int.min_value() <= time <= Int.max_value() and search.is_up(sky, time)
}

// It has a look and an aim for each point.
pub data Sighting { up: Span, looks: List<Look>, aims: List<Aim>, link: Link }

pub spec fn Sighting.has_each_point(self) -> Bool {
  @up.start <= @up.end and @looks.size == @aims.size == (@up.end - @up.start) / 1000 + 1
}

pub fn Sighting.new(terms: Terms, sky: Sky, up: Span, link: Link) -> Sighting {
  proved require up.start <= up.end
  claim result.up == up and result.link == link and result.has_each_point()
  claim every i, look in result.looks { identical(look, sky.look(up.start + i * 1000)) }
  claim identical(result.looks, looks_from(sky, up.start, result.looks.size))
  claim result.aims == aim.aims_for(terms.rotator, result.looks, terms.tolerance)

  count = timing.point_count(up)
  var looks = List<Look>()
  looks.reserve_exact(count)
  for i in 0..count { looks.push(sky.look(timing.time_of(up, i))) }

  aims = aim.aims_along(terms.rotator, looks, terms.tolerance)
  Sighting { up, looks, aims, link }
}

pub spec fn looks_from(sky: Sky, rise: UnixMs, count: Int) -> [Look] {
  time = rise + (count - 1) * 1000
  if count <= 0 or time > Int.max_value() { return [] }
  looks_from(sky, rise, count - 1) + [sky.look(time)]
}

pub fn Sighting.peak_elevation(self) -> F64 {
  highest = @looks.max_by(look => look.elevation) else panic("a pass has a point")
  highest.elevation
}

// Returns the points of a planned path that starts at the point `first`, with the motors held back
// by the least move.
pub fn Sighting.points_along(self, terms: Terms, first: Int, planned: [Position]) -> List<Point> {
  spec own = @aims[first..first + planned.size]
  spec path = result.map(point => point.antenna)

  proved require @has_each_point() and 0 <= first < first + planned.size <= @aims.size
  proved require terms.rotator.has_speed() and terms.rotator.can_drive(planned)
  claim result.size == planned.size and every i, point in result {
    point.time == @up.start + (first + i) * 1000 and identical(point.satellite, @looks[first + i])
  }

  claim point.are_tuned(result, @link.downlink, @link.uplink else 0)
  claim sparing.is_held_back(terms.least_move, own, planned, path)
  claim sparing.waits_if_it_can(terms.rotator, terms.least_move, own, planned, path)
  claim terms.rotator.can_drive(path) and overshoot.trails(own, planned, path)

  aims = @aims[first..first + planned.size]
  held = sparing.hold_back(terms.rotator, terms.least_move, aims, planned)
  List.filled_by(held.size, i => Point {
    time: timing.time_of(@up, first + i),
    satellite: @looks[first + i],
    antenna: held[i],
    doppler: @link.correction(@looks[first + i].range_rate),
  })
}
