import ./gaps { Cause }
import ./radio { Link }
import ./samples { as_tuples, look_at, rotator_with }
import ./sky { Look }

// The rotator turns 6 degrees a second, and a tolerance of a degree allows it 0.7.
const usual = Terms {
  rotator: rotator_with(0, 300, 90),
  antenna: Position { azimuth: 100_000, elevation: 0 },
  start: 0,
  tolerance: 1000,
  least_move: 0,
}

// Each turn's pass, start and end, and each pass's gaps.
data Outcome { turns: List<(Int, UnixMs, UnixMs)>, gaps: List<List<(UnixMs, UnixMs, Cause)>> }

fn seen_as(up: Span, looks: [Look]) -> Sighting {
  aims = aim.aims_along(usual.rotator, looks, usual.tolerance)
  Sighting { up, looks, aims, link: Link { downlink: 435_000_000, uplink: none } }
}

// A rise, a set, and an azimuth at which the satellite stays.
type Still = (UnixMs, UnixMs, Int)

fn still_pass(still: Still) -> Sighting {
  (start, end, azimuth) = still
  seen_as(Span { start, end }, List.filled((end - start) / 1000 + 1, look_at(F64(azimuth), 0.0)))
}

fn add_all(passes: [Sighting], shortest_turn: ShortestTurn) -> Outcome {
  var timeline = Timeline { terms: usual, shortest_turn }
  var gaps = List<List<(UnixMs, UnixMs, Cause)>>()
  for number, pass in passes { gaps.push(as_tuples(timeline.add_pass(number, pass))) }

  Outcome { turns: timeline.turns.map(turn => (turn.pass, turn.start, turn.end)), gaps }
}

fn share(passes: [Still], shortest_turn: ShortestTurn = 1) -> Outcome {
  add_all(passes.map(still_pass), shortest_turn)
}

// Adds a pass from time 0 after the `wanted` ones. Its satellite stays at each azimuth for that
// many points. Returns just its turns and its gaps.
fn share_moving(
  wanted: [Still],
  stays: [(Int, Int)],
) -> (List<(UnixMs, UnixMs)>, List<(UnixMs, UnixMs, Cause)>) {
  looks = stays.flat_map(((azimuth, count)) => List.filled(count, look_at(F64(azimuth), 0.0)))
  moving = seen_as(Span { start: 0, end: (looks.size - 1) * 1000 }, looks)
  outcome = add_all(wanted.map(still_pass) + [moving], shortest_turn: 60)
  own_turns = outcome.turns.filter(turn => turn.0 == wanted.size)
  (own_turns.map(((_, start, end)) => (start, end)), outcome.gaps[wanted.size])
}

test "a pass gets a turn in each free stretch, and comes back from where the antenna was left" {
  outcome = share([(50_000, 60_500, 160), (100_000, 110_000, 100), (0, 200_700, 100)])
  expect outcome.turns == [
    (2, 0, 40_000),
    (0, 50_000, 60_500),
    (2, 61_000, 99_000),
    (1, 100_000, 110_000),
    (2, 111_000, 200_700),
  ]

  expect outcome.gaps == [[], [], [(40_000, 71_000, :busy), (99_000, 111_000, :busy)]]
}

test "a point at the very start or end of a turn isn't free" {
  expect share([(0, 5000, 100), (0, 9000, 100), (9000, 9999, 100)]).turns
    == [(0, 0, 5000), (1, 6000, 9000)]
}

test "a pass of under a second can come between two points of another" {
  outcome = share([(5200, 5300, 100), (0, 9000, 100)])
  expect outcome.turns == [(1, 0, 5000), (0, 5200, 5300), (1, 6000, 9000)]
  expect outcome.gaps == [[], []]
}

test "only the points that are on the satellite count toward the shortest turn" {
  // The second pass has 20 points after the first, and takes 10 of them to get there.
  passes = [(0, 10_000, 100), (0, 30_000, 166)]
  expect share(passes, shortest_turn: 10).gaps[1] == [(0, 21_000, :busy)]
  expect share(passes, shortest_turn: 11).gaps[1] == [(0, 30_000, :busy)]
}

test "a turn that's dropped doesn't move the antenna" {
  outcome = share([(0, 10_000, 100), (0, 30_000, 166), (31_000, 40_000, 100)], shortest_turn: 11)

  expect outcome.turns == [(0, 0, 10_000), (2, 31_000, 40_000)] and outcome.gaps[2].is_empty()
}

test "a whole pass keeps its turn if the antenna gets there at all, and its gap either way" {
  expect share([(0, 30_000, 280)], shortest_turn: 3600)
    == Outcome { turns: [(0, 0, 30_000)], gaps: [[(0, 30_000, :too_slow)]] }
  expect share([(0, 29_999, 280)], shortest_turn: 3600)
    == Outcome { turns: [], gaps: [[(0, 29_999, :too_slow)]] }
}

test "a short contact is kept only if it's under way at the very start, and it still gives way" {
  wanted = (10_000, 20_000, 160)
  expect share([wanted, (0, 15_000, 100)], shortest_turn: 60).turns
    == [(1, 0, 0), (0, 10_000, 20_000)]

  later = (12_000, 20_000, 160)
  expect share([later, each((1, 15_000, 100), (0, 15_000, 102))], shortest_turn: 60).turns
    == [(0, 12_000, 20_000)]
}

test "a pass that's out of reach takes no time, and isn't busy" {
  outcome = share([(0, 9000, 330), (0, 9000, 100), (0, 9000, 330)])
  expect outcome.turns == [(1, 0, 9000)]
  expect outcome.gaps == [[(0, 9000, :beyond_stop)], [], [(0, 9000, :beyond_stop)]]
}

test "a whole part keeps its turn however short it is, and an idle gap isn't a swing" {
  expect share_moving([], [(330, 120), (10, 1), (330, 120), (290, 2)])
    == (
      [(120_000, 120_000), (241_000, 242_000)],
      [(0, 120_000, :beyond_stop), (120_000, 241_000, :beyond_stop)],
    )
}

test "a gap with idle points is only busy if it loses another point to a more wanted pass" {
  stays = [(100, 10), (330, 120), (100, 100)]
  expect share_moving([(20_000, 129_000, 100)], stays)
    == ([(0, 9000), (130_000, 229_000)], [(9000, 130_000, :beyond_stop)])
  expect share_moving([(20_000, 130_000, 100)], stays)
    == ([(0, 9000), (131_000, 229_000)], [(9000, 131_000, :busy)])

  // This leaves no time to park, but takes none of its points.
  expect share_moving([(40_000, 129_000, 166)], stays)
    == ([(0, 9000), (130_000, 229_000)], [(9000, 140_000, :beyond_stop)])
}

test "a part that loses points is dropped if it's short" {
  expect share_moving([(0, 120_000, 100)], [(330, 120), (100, 60)]) == ([], [(0, 179_000, :busy)])
}

test "a whole part that's never reached is dropped, and its gap isn't busy" {
  expect share_moving([(0, 119_000, 100)], [(330, 120), (280, 10)])
    == ([], [(0, 129_000, :beyond_stop)])
}
