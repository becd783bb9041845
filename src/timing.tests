// Its points are at 500, 1,500 and 2,500.
const pass = Span { start: 500, end: 2900 }

test "a pass has a point at its start, and one for each whole second after it" {
  (end, count) = each((500, 1), (1499, 1), (1500, 2), (2900, 3))
  expect point_count(Span { ..pass, end }) == count
}

test "the first point from a time may be at that very time" {
  (time, point) = each((-9000, 0), (500, 0), (501, 1), (1500, 1), (1501, 2), (2901, 3))
  expect first_point_from(pass, time) == point
}

test "a run of points ends at its last, or with the pass if that has no more" {
  expect span_of(pass, 0, 1) == Span { start: 500, end: 500 }
  expect span_of(pass, 0, 2) == Span { start: 500, end: 1500 }
  expect span_of(pass, 1, 3) == Span { start: 1500, end: 2900 }
}
