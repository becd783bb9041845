// Plans a pass that no single lane can follow, so as to be on the satellite for as long as
// possible.
//
// The antenna may go over the top, wait at a stop, cut across the zenith or swing around. None of
// those is a special case. For each second and lane, the search keeps the best way to be on the
// satellite there, and that always extends a way to be on it earlier. The answer is only a
// proposal, since `Rotator.steer` makes the commands.

import ./aim { Aim, Lane }
import ./area { Area, Position }
import ./rotator { Goal, Rotator }

// A way to be on the satellite at one second.
type Visit {
  second: Int,
  lane: Lane,
  // Where the antenna can be, having come this way.
  area: Area,
  // How many seconds it has been on the satellite, including this one.
  hits: Int,
  lanes_crossed: Int,
  previous: Int?,
}

fn Visit.score(self) -> (Int, Int) { (@hits, -@lanes_crossed) }

// Compares two visits of the same second and lane. One that has had no gap only gives way to one
// that leaves all the same moves open, so that a way to avoid every gap isn't lost. After a gap,
// only the likeliest is kept, or a slow rotator would have too many.
fn Visit.can_replace(self, other: Visit) -> Bool {
  if other.hits == other.second + 1 {
    return @score() >= other.score() and @area.covers(other.area)
  }

  (@score(), @area.size()) >= (other.score(), other.area.size())
}

// The visits of one second, as positions in the list of them all.
type Layer { first: Int, end: Int, most_hits_so_far: Int }

// A second with no visits has no layer.
type Search { rotator: Rotator, start: Area, visits: List<Visit> = [], layers: List<Layer> = [] }

// Returns a goal for each aim, in whichever lane suits it. `now` is where the antenna stays if it
// can never be on the satellite.
pub fn goals_across_lanes(rotator: Rotator, now: Position, start: Area, aims: [Aim]) -> List<Goal> {
  claim result.size == aims.size

  var search = Search { rotator, start }
  for second, aim in aims { search.add_layer(second, aim) }

  // In a gap, the antenna may be anywhere, and heads for the lane that it will next be in.
  anywhere = rotator.travel()
  var goals = List.filled(aims.size, Goal { window: anywhere, ideal: now })
  var next = search.visits.find_max_by(visit => visit.score())
  var lane = search.visits[next else return goals].lane
  for second in reverse 0..aims.size {
    if next is some(at) and search.visits[at].second == second {
      lane = search.visits[at].lane
      next = search.visits[at].previous
      goals[second] = aims[second].goal(lane)
    } else {
      goals[second].ideal = aims[second].goal(lane).ideal
    }
  }

  goals
}

fn Search.add_layer(edit self, second: Int, aim: Aim) {
  first = @visits.size
  (first_lane, last_lane) = aim.lanes(@rotator)
  for lane in first_lane..=last_lane {
    window = aim.goal(lane).window.overlap(@rotator.travel())
    if not window.is_empty() { @visits.append(@best_visits(second, lane, window)) }
  }

  best = @visits[first..].max_by(visit => visit.hits) else return
  most_hits_so_far = max(best.hits, @layers.last()?.most_hits_so_far else 0)
  @layers.push(Layer { first, end: @visits.size, most_hits_so_far })
}

// Looking back, the search tries each of this many layers, and then skips more and more of them.
// That keeps it quick for a crawling rotator, and lengthens a gap by about one part in this many.
const exact_lookback = 128

// A pass can last for weeks. After this many seconds, the search only looks past the latest layer
// at intervals, which grow so that a detour ends late by at most one part in this many of the pass.
const exact_seconds = 6 * 3600

fn Search.best_visits(self, second: Int, lane: Lane, window: Area) -> List<Visit> {
  var kept = List<Visit>()
  from_start = @rotator.reach(@start, second).overlap(window)
  offer(edit kept, Visit {
    second,
    lane,
    area: from_start,
    hits: 1,
    lanes_crossed: 0,
    previous: none,
  })

  looks_far = second % (1 + second / exact_seconds) == 0
  depth = if looks_far { @layers.size } else { min(@layers.size, 1) }
  var back = 1
  while back <= depth {
    layer = @layers[@layers.size - back]
    if kept.any(visit => visit.hits > layer.most_hits_so_far + 1) { break }
    for at in layer.first..layer.end {
      earlier = @visits[at]
      offer(edit kept, Visit {
        second,
        lane,
        area: @rotator.reach(earlier.area, second - earlier.second).overlap(window),
        hits: earlier.hits + 1,
        lanes_crossed: earlier.lanes_crossed + (lane - earlier.lane).abs(),
        previous: at,
      })
    }

    back += 1 + back / exact_lookback
  }

  kept
}

// Only a slow rotator with a wide beam has more gap-free ways than this to one window. A crawling
// one can have thousands, and comparing them all would take hours.
const most_kept = 32

fn offer(edit kept: List<Visit>, visit: Visit) {
  if visit.area.is_empty() or kept.any(other => other.can_replace(visit)) { return }
  kept.retain(other => not visit.can_replace(other))
  kept.push(visit)
  if kept.size > most_kept {
    kept.sort_by(other => -other.area.size())
    kept.truncate(most_kept)
  }
}
