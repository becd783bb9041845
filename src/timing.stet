// Converts between a point's number and its time. Point 0 is at the start of its pass, and the rest
// follow a second apart.
//
// The claims work these out for themselves, so that a slip here can't change what they say.

import ./orbit { Span, UnixMs }

const ms_per_point = 1000

pub fn point_count(pass: Span) -> Int { (pass.end - pass.start) / ms_per_point + 1 }

pub fn time_of(pass: Span, point: Int) -> UnixMs { pass.start + point * ms_per_point }

// Returns the first point that isn't before this time, counting on past the pass's end if need be.
pub fn first_point_from(pass: Span, time: UnixMs) -> Int {
  if time <= pass.start { 0 } else { (time - pass.start).ceil_div(ms_per_point) }
}

// Returns the time that the points in `first..end` take. It ends at the last of them, or with the
// pass if that has no more.
pub fn span_of(pass: Span, first: Int, end: Int) -> Span {
  Span {
    start: time_of(pass, first),
    end: if time_of(pass, end) > pass.end { pass.end } else { time_of(pass, end - 1) },
  }
}

// Only whole seconds count toward parking.
pub fn whole_seconds(from: UnixMs, to: UnixMs) -> Size { Size((to - from) / 1000) }
