// Compares the search with trying every position, on a rotator that has only a few.

import random
import ./area { Position }
import ./rotator { Axis }

type World { rotator: Rotator, start: Area, goals: List<Goal> }

fn any_range(edit rng: random.Rng) -> Range { Range.around(rng.below(9) - 1, rng.below(3)) }

fn any_world(edit rng: random.Rng) -> World {
  rotator = Rotator {
    azimuth: Axis { low_stop: 0, high_stop: 6, speed: 1 + rng.below(2) },
    elevation: Axis { low_stop: 1, high_stop: 5, speed: 1 },
  }

  now = Position { azimuth: rng.below(7), elevation: 1 + rng.below(5) }
  goals = List.filled_by(rng.below(16), _ => Goal {
    window: Area { azimuth: any_range(edit rng), elevation: any_range(edit rng) },
    ideal: now,
  })

  World { rotator, start: rotator.reach(Area.at(now), rng.below(3)), goals }
}

fn World.most_possible_hits(self) -> Int {
  var places = List<Position>()
  for azimuth in 0..=6 {
    for elevation in 1..=5 { places.push(Position { azimuth, elevation }) }
  }

  var best = places.map(place => if @start.has(place) { 0 } else { -100 })
  for goal in @goals {
    var next = List.filled(places.size, -100)
    for i, from in places {
      hits = best[i] + if goal.window.has(from) { 1 } else { 0 }
      for k, to in places {
        if (to.azimuth - from.azimuth).abs() > @rotator.azimuth.speed { continue }
        if (to.elevation - from.elevation).abs() <= 1 { next[k] = max(next[k], hits) }
      }
    }

    best = next
  }

  best.max() else panic("there are places")
}

test "no path meets more goals than the ones that are kept" (seed: u32) {
  var rng = random.new(seed)
  world = any_world(edit rng)
  World { rotator, start, goals } = copy world
  most = world.most_possible_hits()
  expect goals_with_fewest_skipped(rotator, start, goals, most + 1, 1000) is none

  kept = goals_with_fewest_skipped(rotator, start, goals, most - rng.below(4), 1000)
    else panic("it can be done")
  path = rotator.steer(start, kept)
  expect List.filled_by(path.size, i => i).count(i => goals[i].window.has(path[i])) == most
}

test "with too many ways to compare, the search still doesn't give up on what can be done" (
  seed: u32,
) {
  var rng = random.new(seed)
  world = any_world(edit rng)
  most = world.most_possible_hits()
  expect goals_with_fewest_skipped(world.rotator, world.start, world.goals, most, 1 + rng.below(3))
    is not none
}
