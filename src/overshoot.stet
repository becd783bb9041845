// Keeps an antenna that's off the satellite from turning further than it has to.

import ./aim { Aim }
import ./area { Position }

// While the antenna is off the satellite, it never turns one way and then back.
pub spec fn never_turns_back(aims: [Aim], path: [Position]) -> Bool {
  opaque
  path.size == aims.size and every from in 0..path.size {
    every to in from..path.size {
      if is_off_between(aims, path, from, to) { turns_one_way(path, from, to) }
    }
  }
}

spec fn is_off_between(aims: [Aim], path: [Position], from: Int, to: Int) -> Bool {
  every i in 0..min(aims.size, path.size) {
    if from < i < to { not aims[i].is_in_any_lane(path[i]) }
  }
}

spec fn turns_one_way(path: [Position], from: Int, to: Int) -> Bool {
  0 <= from <= to < path.size and every i in from..to + 1 {
    is_between(path[from].azimuth, path[i].azimuth, path[to].azimuth)
  }
}

spec fn is_between(one: Int, middle: Int, other: Int) -> Bool {
  one <= middle <= other or other <= middle <= one
}
