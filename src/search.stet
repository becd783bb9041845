// Finds when a satellite rises and sets, to the millisecond.
//
// There's no fixed step for a pass to slip through. The search only steps over a stretch of time
// when the orbit's physics rules out a crossing there, and otherwise halves the step. The same
// halving narrows the bracket around a real crossing.

import ./orbit { Span, UnixMs }
import ./sky { Sky }

pub fn is_up(sky: Sky, time: UnixMs) -> Bool { sky.clearance(time) > 0.0 }

// What the search assumes of the physics: that `rules_out_crossing` is never wrong in this span.
pub spec fn is_bend_bounded(sky: Sky, span: Span) -> Bool {
  every from in span.start..span.end + 1 {
    every to in from..span.end + 1 {
      if sky.rules_out_crossing(from, sky.clearance(from), to, sky.clearance(to)) {
        every time in from..to + 1 { is_up(sky, time) == is_up(sky, from) }
      }
    }
  }
}

const first_step = 60_000

// Returns the last time, up to `until`, at which the satellite hasn't yet crossed the horizon.
pub fn last_before_crossing(sky: Sky, from: UnixMs, until: UnixMs) -> UnixMs {
  require from <= until
  claim from <= result <= until
  claim is_up(sky, result) == is_up(sky, from)
  claim result == until or is_up(sky, result + 1) != is_up(sky, from)
  claim if is_bend_bounded(sky, Span { start: from, end: until }) {
    every time in from..result + 1 { is_up(sky, time) == is_up(sky, from) }
  }

  var time = from, clearance = sky.clearance(from), step = first_step
  while time < until {
    invariant from <= time <= until and step >= 1
    invariant identical(clearance, sky.clearance(time)) and is_up(sky, time) == is_up(sky, from)
    invariant if is_bend_bounded(sky, Span { start: from, end: until }) {
      every earlier in from..time + 1 { is_up(sky, earlier) == is_up(sky, from) }
    }

    step = min(step, until - time)
    next = sky.clearance(time + step)
    is_same_side = (next > 0.0) == (clearance > 0.0)
    if is_same_side and (step == 1 or sky.rules_out_crossing(time, clearance, time + step, next)) {
      time += step
      clearance = next
      step *= 2
    } else if step == 1 {
      return time
    } else {
      step /= 2
    }
  }

  until
}

// It's within the span, and runs from a rise to a set unless an end of the span cuts it.
pub spec fn is_time_up(sky: Sky, span: Span, pass: Span) -> Bool {
  span.start <= pass.start <= pass.end <= span.end
    and is_up(sky, pass.start)
    and is_up(sky, pass.end)
    and (pass.start == span.start or not is_up(sky, pass.start - 1))
    and (pass.end == span.end or not is_up(sky, pass.end + 1))
}

// Returns each stretch of the span in which the satellite is up, in order.
pub fn times_up(sky: Sky, span: Span) -> List<Span> {
  claim every pass in result { is_time_up(sky, span, pass) }
  claim every i in 1..result.size { result[i - 1].end < result[i].start }

  // No pass is missed, and none is made up.
  claim if is_bend_bounded(sky, span) {
    every time in span.start..span.end + 1 {
      is_up(sky, time) == any pass in result { pass.start <= time <= pass.end }
    }
  }

  var found = List<Span>(), start = span.start
  while start <= span.end {
    invariant every pass in found { is_time_up(sky, span, pass) and pass.end < start }
    invariant start == span.start or start > span.end or is_up(sky, start - 1) != is_up(sky, start)

    invariant if is_bend_bounded(sky, span) {
      every time in span.start..start {
        is_up(sky, time) == any pass in found { pass.start <= time <= pass.end }
      }
    }

    end = last_before_crossing(sky, start, span.end)
    if is_up(sky, start) { found.push(Span { start, end }) }
    start = end + 1
  }

  found
}

// Returns the passes that are under way at some time in the span, in order. The last may go on
// after it.
pub fn passes(sky: Sky, span: Span, trusted: Span) -> List<Span> {
  proved require trusted.start <= span.start <= span.end <= trusted.end < Int.max_value()
  claim every pass in result { is_pass(sky, span, pass) and pass.end <= trusted.end }
  claim every i in 1..result.size { result[i - 1].end < result[i].start }
  claim if is_bend_bounded(sky, trusted) {
    every time in span.start..span.end + 1 {
      if is_up(sky, time) {
        any pass in result { pass.start <= time <= pass.end }
      }
    }
  }

  claim if is_bend_bounded(sky, trusted) {
    every pass in result {
      every time in pass.start..pass.end + 1 { is_up(sky, time) }
    }
  }

  var found = times_up(sky, span)
  if found.last() is some(last) and last.end == span.end {
    found[found.size - 1] = until_set(sky, last, trusted)
  }

  found
}

// It rises in the span, or is cut at its start. It ends when it sets, or is cut at the span's end.
pub spec fn is_pass(sky: Sky, span: Span, pass: Span) -> Bool {
  span.start <= pass.start <= min(pass.end, span.end)
    and is_up(sky, pass.start)
    and is_up(sky, pass.end)
    and (pass.start == span.start or not is_up(sky, pass.start - 1))
    and (pass.end == span.end or (pass.end < Int.max_value() and not is_up(sky, pass.end + 1)))
}

const longest_overrun = 24 * 3_600_000

// Follows a pass beyond the end of the span, since its end decides where the antenna should start.
// Some satellites never set, so a pass that goes on for another day is left as it is.
fn until_set(sky: Sky, up: Span, trusted: Span) -> Span {
  proved require trusted.start <= up.start <= up.end <= trusted.end and is_up(sky, up.end)
  claim result.start == up.start and up.end <= result.end <= trusted.end and is_up(sky, result.end)
  claim result.end == up.end or not is_up(sky, result.end + 1)
  claim if is_bend_bounded(sky, trusted) {
    every time in up.end..result.end + 1 { is_up(sky, time) }
  }

  limit = min(up.end + longest_overrun, trusted.end)
  set = last_before_crossing(sky, up.end, limit)
  if set < limit { Span { ..up, end: set } } else { up }
}
