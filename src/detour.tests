// Compares the search with trying every position, in a world whose angles are multiples of 45
// degrees.

import random
import ./orbit { Span }
import ./rotator { Axis }
import ./tracking

const unit = 45_000

type World { rotator: Rotator, now: Position, aims: List<Aim> }

fn any_world(edit rng: random.Rng, most_leeway: Int) -> World {
  low_stop = -rng.below(5) * unit
  rotator = Rotator {
    azimuth: Axis {
      low_stop,
      high_stop: low_stop + (6 + rng.below(6)) * unit,
      speed: (1 + rng.below(2)) * unit,
    },
    elevation: Axis { low_stop: 0, high_stop: (2 + 2 * rng.below(2)) * unit, speed: unit },
  }

  var aims = List<Aim>(), azimuth = rng.below(8) * unit
  for _ in 0..1 + rng.below(12) {
    azimuth += (rng.below(5) - 1) * unit
    aims.push(Aim {
      azimuth,
      elevation: rng.below(3) * unit,
      azimuth_leeway: rng.below(most_leeway + 1) * unit,
      elevation_leeway: rng.below(most_leeway + 1) * unit,
    })
  }

  World { rotator, now: Position { azimuth: rng.below(3) * unit, elevation: 0 }, aims }
}

fn World.planned_hits(self, seconds_to_park: Int) -> Int {
  start = @rotator.reach(Area.at(@now), seconds_to_park)
  path = @rotator.steer(start, goals_across_lanes(@rotator, @now, start, @aims))
  List.filled_by(path.size, i => i).count(i => @aims[i].is_met_by(path[i]))
}

// If a lane is given, only a hit in that lane counts.
fn is_hit(aim: Aim, antenna: Position, lane: Lane?) -> Bool {
  aim.goal(lane else return aim.is_met_by(antenna)).window.has(antenna)
}

fn World.most_possible_hits(self, seconds_to_park: Int, lane: Lane? = none) -> Int {
  var best = Map.of_pairs([((@now.azimuth, @now.elevation), 0)])
  for second, aim in @aims {
    time = if second == 0 { seconds_to_park } else { 1 }
    var next = Map<(Int, Int), Int>()
    for azimuth in @rotator.azimuth.low_stop..=@rotator.azimuth.high_stop by unit {
      for elevation in 0..=@rotator.elevation.high_stop by unit {
        hit = if is_hit(aim, Position { azimuth, elevation }, lane) { 1 } else { 0 }
        for (from_azimuth, from_elevation), hits in best {
          if (azimuth - from_azimuth).abs() > @rotator.azimuth.speed * time { continue }
          if (elevation - from_elevation).abs() > @rotator.elevation.speed * time { continue }
          next[(azimuth, elevation)] = max(hits + hit, next.get((azimuth, elevation)) else 0)
        }
      }
    }

    best = next
  }

  best.values().max() else panic("the antenna is somewhere")
}

test "with no leeway, no path is on the satellite for longer than the detour that's found" (
  seed: u32,
) {
  var rng = random.new(seed)
  world = any_world(edit rng, 0)
  seconds_to_park = rng.below(12)
  expect world.planned_hits(seconds_to_park) == world.most_possible_hits(seconds_to_park)
}

test "a detour has a gap only if every path has one" (seed: u32) {
  var rng = random.new(seed)
  world = any_world(edit rng, 2)
  seconds_to_park = rng.below(12)
  expect (world.planned_hits(seconds_to_park) == world.aims.size)
    == (world.most_possible_hits(seconds_to_park) == world.aims.size)
}

// Returns whether the plan swings, though a path that keeps to one lane could do as well.
fn swings_needlessly(seed: u32) -> Bool {
  var rng = random.new(seed)
  world = any_world(edit rng, 1 + seed % 2)
  (aims, pass) = (world.aims, Span { start: 0, end: 12_000 })
  path = tracking.full_path_with_gaps(world.rotator, world.now, 20, pass, aims).path
  hits = List.filled_by(path.size, i => i).filter(i => aims[i].is_met_by(path[i]))
  lanes = List.filled_by(24, i => i - 16)
  is_near = lanes.any(
    lane => hits.all(i => is_hit(aims[i], path[i], lane) or is_hit(aims[i], path[i], lane + 1))
  )
  not is_near and lanes.any(lane => world.most_possible_hits(20, lane) >= hits.size)
}

test "a plan that swings is on the satellite for longer than any path in one lane" (seed: u32) {
  expect not swings_needlessly(seed)
}

test "a plan doesn't swing needlessly where the search for detours underrates a lane" {
  expect not swings_needlessly(each(905, 2934))
}

test "with no leeway, a detour only swings or turns over if that gains time" (seed: u32) {
  var rng = random.new(seed)
  world = any_world(edit rng, 0)
  (aims, travel) = (world.aims, world.rotator.travel())
  path = world.rotator.steer(travel, goals_across_lanes(world.rotator, world.now, travel, aims))
  hits = List.filled_by(path.size, i => i).filter(i => aims[i].is_met_by(path[i]))
  lanes = List.filled_by(24, i => i - 16)
  expect lanes.any(lane => hits.all(i => is_hit(aims[i], path[i], lane)))
    or lanes.all(lane => world.most_possible_hits(20, lane) < hits.size)
}
