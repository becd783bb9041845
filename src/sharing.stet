// Makes one schedule for several satellites that share a rotator.
//
// It sees a pass as a plan does. But it takes the passes in order of how much they're wanted, and
// each gets only the time that's still free, which timeline.stet keeps track of.

import ./aim { Aim, Tolerance }
import ./area { Millidegrees, Position }
import ./gaps { Gap }
import ./orbit { Elements, Orbit, Span, UnixMs }
import ./point
import ./problem { Problem }
import ./radio { Frequency, Link }
import ./rotator { Rotator }
import ./search
import ./sighting { Sighting }
import ./sky { Sky, Station }
import ./terms { Terms }
import ./timeline { ShortestTurn, Timeline, Turn, has_turn }

pub data Satellite {
  elements: Elements,
  // The nominal frequency that it sends on, in hertz, from 1 Hz to 3 THz.
  downlink: Int,
  // The one that it listens on, in the same range, or 0 for none.
  uplink: Int,
}

pub data ScheduleRequest {
  // From 1 to 100, with the most wanted first.
  satellites: List<Satellite>,
  station: Station,
  // When to look for passes. A satellite is left out unless this is within its `trusted_span`.
  span: Span,
  rotator: Rotator,
  // Where the antenna is at the span's start. It has to be within the stops.
  antenna: Position,
  // How far off a satellite the antenna may point. Millidegrees, from 10 to 90,000.
  tolerance: Millidegrees,
  // A turn that loses points to a more wanted one has to be on the satellite for this long, unless
  // it carries on a contact at the span's start. Seconds, from 1 to 3,600.
  shortest_turn: Int,
  // In mid-turn, a motor waits until it has this far to go, unless that would lose the satellite or
  // need more than its speed. Millidegrees, from 0 to 20,000.
  least_move: Millidegrees = 0,
}

// A pass in a schedule, which may have several turns or none.
pub data ListedPass {
  // Its satellite's position in the request, from 0.
  satellite: Int,
  // The first and last milliseconds at which the satellite is up.
  rise: UnixMs,
  set: UnixMs,
  // It was already up when the span began, so `rise` is the span's start.
  is_rise_cut: Bool,
  // It stays up for another day, or beyond the trusted time, so `set` is the span's end.
  is_set_cut: Bool,
  // The highest elevation among all of its points, followed or not, in degrees.
  peak_elevation: F64,
  // When the antenna will be off the satellite, in order.
  gaps: List<Gap>,
}

pub data LeftOut {
  // Its position in the request, from 0.
  satellite: Int,
  problem: Problem,
}

pub data Schedule {
  // In order of rise, and then of the request's list.
  passes: List<ListedPass>,
  // In order. They never overlap.
  turns: List<Turn>,
  // In the order of the request's list.
  left_out: List<LeftOut>,
}

const most_satellites = 100

// This is `satpass.schedule`, which has its claims.
pub fn make_schedule(request: ScheduleRequest) -> Schedule fails Problem {
  var timeline = request.empty_timeline()
  (targets, left_out) = request.targets()

  // A turn names its pass by its position, so the passes are put in order first.
  var passes = list_passes(targets, request.span)
  spec listed = passes
  follow_all(targets, edit passes, edit timeline)

  // Following the passes doesn't change which they are.
  prove every i, pass in listed { passes[i].matches(pass) }
  prove every target in targets {
    lists_all(passes, target.number, target.sky, target.trusted, request.span)
  }

  Schedule { passes, turns: timeline.turns, left_out }
}

pub spec fn ScheduleRequest.makes_sense(self) -> Bool {
  1 <= @satellites.size <= 100
    and @station.makes_sense()
    and @span.start <= @span.end
    and @rotator.makes_sense()
    and @rotator.is_within_stops(@antenna)
    and 10 <= @tolerance <= 90_000
    and 1 <= @shortest_turn <= 3600
    and 0 <= @least_move <= 20_000
}

pub spec fn ScheduleRequest.accepts(self, number: Int) -> Bool {
  0 <= number < @satellites.size
    and @trusted_for(number) returns trusted
    and trusted.start <= @span.start
    and @span.end <= trusted.end
    and 1 <= @satellites[number].downlink <= 3_000_000_000_000
    and 0 <= @satellites[number].uplink <= 3_000_000_000_000
}

// Only the claims call these two, so that a slip in `make_schedule` can't change what they're
// about.
pub fn ScheduleRequest.trusted_for(self, number: Int) -> Span fails Problem {
  Orbit.new(@satellites[number].elements).trusted
}

pub fn ScheduleRequest.sky_for(self, number: Int) -> Sky fails Problem {
  Sky.new(Orbit.new(@satellites[number].elements), @station)
}

pub spec fn lists_all(
  passes: [ListedPass],
  satellite: Int,
  sky: Sky,
  trusted: Span,
  span: Span,
) -> Bool {
  not search.is_bend_bounded(sky, trusted) or every time in span.start..span.end + 1 {
    if search.is_up(sky, time) {
      any pass in passes {
        pass.satellite == satellite and pass.rise <= time <= pass.set
      }
    }
  }
}

pub spec fn ListedPass.has_true_ends(self, sky: Sky, span: Span) -> Bool {
  sighting.has_true_ends(sky, span, Span { start: @rise, end: @set }, @is_rise_cut, @is_set_cut)
}

pub spec fn are_in_order(passes: [ListedPass]) -> Bool {
  every i in 1..passes.size {
    (passes[i - 1].rise, passes[i - 1].satellite) <= (passes[i].rise, passes[i].satellite)
  }
}

pub spec fn ListedPass.announces(
  self,
  number: Int,
  turns: [Turn],
  sky: Sky,
  rotator: Rotator,
  tolerance: Int,
) -> Bool {
  checked = Tolerance.of(tolerance) else return false
  aims = @aims(sky, rotator, checked)
  timeline.announces(@gaps, turns, number, @rise, aims)
    and gaps.blames_stops(@gaps, rotator, @rise, aims)
}

pub spec fn ListedPass.makes_use_of(
  self,
  turn: Turn,
  sky: Sky,
  rotator: Rotator,
  tolerance: Int,
) -> Bool {
  opaque
  checked = Tolerance.of(tolerance) else return false
  aims = @aims(sky, rotator, checked)
  turn.meets_satellite(@rise, aims) and turn.is_never_idle(rotator, @rise, aims)
}

spec fn ListedPass.aims(self, sky: Sky, rotator: Rotator, tolerance: Tolerance) -> [Aim] {
  aim.aims_for(rotator, sighting.looks_from(sky, @rise, (@set - @rise) / 1000 + 1), tolerance)
}

// The two are the same, but for what `follow` fills in.
spec fn ListedPass.matches(self, other: ListedPass) -> Bool {
  identical(self, ListedPass { ..other, peak_elevation: @peak_elevation, gaps: @gaps })
}

// Checks all that doesn't belong to one satellite.
fn ScheduleRequest.empty_timeline(self) -> Timeline fails Problem {
  if not 1 <= @satellites.size <= most_satellites { fail :bad_satellite_count }
  shortest_turn = ShortestTurn.of(@shortest_turn) else fail :bad_shortest_turn
  @station.check()
  terms = Terms.new(@rotator, @antenna, @span, @tolerance, @least_move, only_orbit: none)
  Timeline { terms, shortest_turn }
}

// A satellite that isn't left out.
type Target { number: Int, sky: Sky, trusted: Span, link: Link }

spec fn Target.covers(self, span: Span) -> Bool {
  Int.min_value() < @trusted.start <= span.start and span.end <= @trusted.end < Int.max_value()
}

spec fn Target.is_from(self, request: ScheduleRequest) -> Bool {
  request.accepts(@number)
    and @covers(request.span)
    and request.trusted_for(@number) returns trusted
    and trusted == @trusted
    and request.sky_for(@number) returns sky
    and identical(sky, @sky)
    and @link.downlink == request.satellites[@number].downlink
    and (@link.uplink else 0) == request.satellites[@number].uplink
}

fn ScheduleRequest.targets(self) -> (List<Target>, List<LeftOut>) {
  proved require @station.makes_sense()
  claim every target in result.0 { target.is_from(self) }
  claim every number in 0..@satellites.size {
    @accepts(number) == any target in result.0 { target.number == number }
  }

  claim every number in 0..@satellites.size {
    @accepts(number) != any left in result.1 { left.satellite == number }
  }

  var targets = List<Target>(), left_out = List<LeftOut>()
  for number in 0..@satellites.size {
    target = @target(number) catch problem {
      left_out.push(LeftOut { satellite: number, problem })
      continue
    }

    targets.push(target)
  }

  (targets, left_out)
}

fn ScheduleRequest.target(self, number: Int) -> Target fails Problem {
  proved require @station.makes_sense() and 0 <= number < @satellites.size
  claim succeeds == @accepts(number)
  claim if succeeds { result.number == number and result.is_from(self) }

  satellite = @satellites[number]
  orbit = Orbit.new(satellite.elements)
  downlink = Frequency.of(satellite.downlink) else fail :bad_frequency
  uplink = Frequency.of(satellite.uplink)
  if uplink is none and satellite.uplink != 0 { fail :bad_frequency }
  orbit.check_age(@span)

  Target {
    number,
    sky: Sky.new(orbit, @station),
    trusted: orbit.trusted,
    link: Link { downlink, uplink },
  }
}

fn list_passes(targets: [Target], span: Span) -> List<ListedPass> {
  proved require span.start <= span.end and every target in targets { target.covers(span) }
  claim are_in_order(result)
  claim every target in targets {
    lists_all(result, target.number, target.sky, target.trusted, span)
  }

  claim every pass in result {
    any target in targets {
      pass.satellite == target.number and pass.has_true_ends(target.sky, span)
    }
  }

  var passes = List<ListedPass>()
  for at, target in targets {
    invariant every done in targets[..at] {
      lists_all(passes, done.number, done.sky, done.trusted, span)
    }

    passes.append(target.passes(span))
  }

  passes.sort_by(pass => (pass.rise, pass.satellite))
  passes
}

// Their peaks and gaps are left for `follow`, so that only one pass's looks are held at a time.
fn Target.passes(self, span: Span) -> List<ListedPass> {
  proved require span.start <= span.end and @covers(span)
  claim lists_all(result, @number, @sky, @trusted, span)
  claim every pass in result { pass.satellite == @number and pass.has_true_ends(@sky, span) }

  search.passes(@sky, span, @trusted).map(up => {
    (is_rise_cut, is_set_cut) = sighting.cut_ends(@sky, up)
    ListedPass {
      satellite: @number,
      rise: up.start,
      set: up.end,
      is_rise_cut,
      is_set_cut,
      peak_elevation: 0.0,
      gaps: [],
    }
  })
}

// Gives out the turns, and fills in each pass's peak and gaps.
fn follow_all(targets: [Target], edit passes: List<ListedPass>, edit timeline: Timeline) {
  spec terms = old timeline.terms

  proved require timeline.is_sound() and timeline.turns.is_empty()
  proved require every pass in passes { timeline.terms.start <= pass.rise <= pass.set }
  claim timeline.is_sound() and timeline.terms == terms
  claim are_owned(targets, terms, old passes, timeline.turns)
  claim every number, pass in passes {
    if any target in targets { target.number == pass.satellite } {
      is_done(targets, terms, pass, number, timeline.turns)
    }
  }

  claim passes.size == old passes.size
    and every i in 0..passes.size { passes[i].matches((old passes)[i]) }

  for at, target in targets {
    for number in 0..passes.size {
      invariant are_owned(targets, terms, old passes, timeline.turns)
      invariant every i, pass in passes {
        if (i < number and pass.satellite == target.number)
            or any done in targets[..at] { done.number == pass.satellite } {
          is_done(targets, terms, pass, i, timeline.turns)
        }
      }

      // Only peaks and gaps are filled in, so a turn's pass stays the one that it was made for.
      invariant passes.size == old passes.size
        and every i in 0..passes.size { passes[i].matches((old passes)[i]) }

      if passes[number].satellite == target.number {
        target.follow(edit passes[number], number, edit timeline)
      }
    }
  }
}

// Adds a pass's turns, and fills in its peak and its gaps.
fn Target.follow(self, edit pass: ListedPass, number: Int, edit timeline: Timeline) {
  spec terms = old timeline.terms

  proved require timeline.is_sound() and timeline.terms.start <= pass.rise <= pass.set
  claim timeline.is_sound() and timeline.terms == terms
  claim pass.matches(old pass)
  claim pass.announces(number, timeline.turns, @sky, terms.rotator, terms.tolerance)
  claim every turn in old timeline.turns { has_turn(timeline.turns, turn) }
  claim every turn in timeline.turns {
    has_turn(old timeline.turns, turn) or (turn.pass == number and @owns(turn, pass, terms))
  }

  seen = Sighting.new(timeline.terms, @sky, Span { start: pass.rise, end: pass.set }, @link)
  pass.peak_elevation = seen.peak_elevation()
  pass.gaps = timeline.add_pass(number, seen)
}

spec fn Target.owns(self, turn: Turn, pass: ListedPass, terms: Terms) -> Bool {
  turn.is_within(Span { start: pass.rise, end: pass.set })
    and point.follow_model(turn.points, @sky)
    and point.are_tuned(turn.points, @link.downlink, @link.uplink else 0)
    and pass.makes_use_of(turn, @sky, terms.rotator, terms.tolerance)
}

// A pass has its turns and its gaps, as one of these targets sees it.
spec fn is_done(
  targets: [Target],
  terms: Terms,
  pass: ListedPass,
  number: Int,
  turns: [Turn],
) -> Bool {
  any target in targets {
    target.number == pass.satellite
      and pass.announces(number, turns, target.sky, terms.rotator, terms.tolerance)
  }
}

spec fn are_owned(targets: [Target], terms: Terms, passes: [ListedPass], turns: [Turn]) -> Bool {
  every turn in turns {
    passes.get(turn.pass) is some(pass) and any target in targets {
      target.number == pass.satellite and target.owns(turn, pass, terms)
    }
  }
}
