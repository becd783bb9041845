// Makes one schedule for several satellites that share a rotator.

import ./aim { Tolerance }
import ./area { Millidegrees, Position }
import ./gaps { Gap, ms_per_point }
import ./orbit { Elements, Orbit, Span, UnixMs }
import ./problem { Problem }
import ./radio { Frequency, Link }
import ./rotator { Rotator }
import ./search
import ./sky { Sky, Station }
import ./timeline { ShortestTurn, Sighting, Terms, Turn }

pub data Satellite {
  elements: Elements,
  // The nominal frequency that it sends on, in hertz, from 1 Hz to 3 THz.
  downlink: Int,
  // The one that it listens on, in the same range, or 0 for none.
  uplink: Int,
}

pub data ScheduleRequest {
  // From 1 to 100, with the most wanted first.
  satellites: List<Satellite>,
  station: Station,
  // When to look for passes. A satellite is left out unless this is within its `trusted_span`.
  span: Span,
  rotator: Rotator,
  // Where the antenna is at the span's start. It has to be within the stops.
  antenna: Position,
  // How far off a satellite the antenna may point. Millidegrees, from 10 to 90,000.
  tolerance: Millidegrees,
  // A turn with only part of its pass has to be on the satellite for this long. Seconds, from 1 to
  // 3,600.
  shortest_turn: Int,
}

// A pass in a schedule, which may have several turns or none.
pub data ListedPass {
  // Its satellite's position in the request, from 0.
  satellite: Int,
  // The first and last milliseconds at which the satellite is up.
  rise: UnixMs,
  set: UnixMs,
  // It was already up when the span began, so `rise` is the span's start.
  is_rise_cut: Bool,
  // It stays up for another day, or beyond the trusted time, so `set` is the span's end.
  is_set_cut: Bool,
  // The highest elevation among all of its points, followed or not, in degrees.
  peak_elevation: F64,
  // When the antenna will be off the satellite, in order.
  gaps: List<Gap>,
}

pub data LeftOut {
  // Its position in the request, from 0.
  satellite: Int,
  problem: Problem,
}

pub data Schedule {
  // In order of rise, and then of the request's list.
  passes: List<ListedPass>,
  // In order. They never overlap.
  turns: List<Turn>,
  // In the order of the request's list.
  left_out: List<LeftOut>,
}

const most_satellites = 100

// Shares the rotator among the passes that are under way at some time in the request's span.
//
// Turns may go on after the span, but know nothing of the passes that rise then. So start the next
// schedule at this span's end, from where the antenna is then, and leave the rest of this one.
export fn schedule(request: ScheduleRequest) -> Schedule fails Problem {
  // A request is refused just when something that belongs to no one satellite makes no sense.
  claim succeeds == request.makes_sense()

  // Turns never overlap, and within or between them the rotator is never sent past a stop or faster
  // than it can move.
  claim if succeeds {
    timeline.can_be_driven(request.rotator, request.antenna, request.span.start, result.turns)
  }

  terms = request.terms()

  (targets, left_out) = request.targets()

  // A turn names its pass by its position, so the passes are put in order first.
  var passes = list_passes(targets, request.span)
  var turns = List<Turn>()
  for target in targets {
    invariant terms.allow(turns)
    invariant every pass in passes { terms.start <= pass.rise <= pass.set }

    for number in 0..passes.size {
      invariant terms.allow(turns)
      invariant every pass in passes { terms.start <= pass.rise <= pass.set }

      if passes[number].satellite == target.number {
        target.follow(edit passes[number], number, terms, edit turns)
      }
    }
  }

  Schedule { passes, turns, left_out }
}

spec fn ScheduleRequest.makes_sense(self) -> Bool {
  1 <= @satellites.size <= 100
    and @station.makes_sense()
    and @span.start <= @span.end
    and @rotator.makes_sense()
    and @rotator.is_within_stops(@antenna)
    and 10 <= @tolerance <= 90_000
    and 1 <= @shortest_turn <= 3600
}

// Checks all that doesn't belong to one satellite.
fn ScheduleRequest.terms(self) -> Terms fails Problem {
  if not 1 <= @satellites.size <= most_satellites { fail :bad_satellite_count }
  shortest_turn = ShortestTurn.of(@shortest_turn) else fail :bad_shortest_turn
  @station.check()
  tolerance = Tolerance.of(@tolerance) else fail :bad_tolerance
  @rotator.check()
  if not @rotator.travel().has(@antenna) { fail :antenna_past_stop }
  if @span.end < @span.start { fail :bad_span }

  Terms { rotator: @rotator, antenna: @antenna, start: @span.start, tolerance, shortest_turn }
}

// A satellite that isn't left out.
type Target { number: Int, sky: Sky, trusted: Span, link: Link }

spec fn Target.covers(self, span: Span) -> Bool {
  @trusted.start <= span.start and span.end <= @trusted.end < Int.max_value()
}

fn ScheduleRequest.targets(self) -> (List<Target>, List<LeftOut>) {
  claim every target in result.0 { target.covers(@span) }

  var targets = List<Target>(), left_out = List<LeftOut>()
  for number in 0..@satellites.size {
    target = @target(number) catch problem {
      left_out.push(LeftOut { satellite: number, problem })
      continue
    }

    targets.push(target)
  }

  (targets, left_out)
}

fn ScheduleRequest.target(self, number: Int) -> Target fails Problem {
  satellite = @satellites[number]
  orbit = Orbit.new(satellite.elements)
  downlink = Frequency.of(satellite.downlink) else fail :bad_frequency
  uplink = Frequency.of(satellite.uplink)
  if uplink is none and satellite.uplink != 0 { fail :bad_frequency }
  orbit.check_age(@span)

  Target {
    number,
    sky: Sky.new(orbit, @station),
    trusted: orbit.trusted,
    link: Link { downlink, uplink },
  }
}

fn list_passes(targets: [Target], span: Span) -> List<ListedPass> {
  proved require span.start <= span.end and every target in targets { target.covers(span) }
  claim every pass in result { span.start <= pass.rise <= pass.set }

  var passes = List<ListedPass>()
  for target in targets { passes.append(target.passes(span)) }
  passes.sort_by(pass => (pass.rise, pass.satellite))
  passes
}

// Their peaks and gaps are left for `follow`, so that only one pass's looks are held at a time.
fn Target.passes(self, span: Span) -> List<ListedPass> {
  proved require span.start <= span.end and @covers(span)
  claim every pass in result { span.start <= pass.rise <= pass.set }

  search.passes(@sky, span, @trusted).map(up => ListedPass {
    satellite: @number,
    rise: up.start,
    set: up.end,
    is_rise_cut: search.is_up(@sky, up.start - 1),
    is_set_cut: search.is_up(@sky, up.end + 1),
    peak_elevation: 0.0,
    gaps: [],
  })
}

// Adds a pass's turns, and fills in its peak and its gaps.
fn Target.follow(self, edit pass: ListedPass, number: Int, terms: Terms, edit turns: List<Turn>) {
  proved require terms.allow(turns) and terms.start <= pass.rise <= pass.set
  claim terms.allow(turns)
  claim identical(pass, ListedPass {
    ..old pass,
    peak_elevation: pass.peak_elevation,
    gaps: pass.gaps,
  })

  up = Span { start: pass.rise, end: pass.set }
  looks = List.filled_by(
    (up.end - up.start) / ms_per_point + 1,
    i => @sky.look(up.start + i * ms_per_point),
  )
  highest = looks.max_by(look => look.elevation) else panic("a pass has a point")
  pass.peak_elevation = highest.elevation
  pass.gaps = timeline.add_pass(edit turns, terms, Sighting { number, up, looks, link: @link })
}
