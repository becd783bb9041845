import ./samples { look_at, rotator_with }
import ./sky { Look }

// The runs of points are in reach and out of it by turns, and the first is in reach.
fn parts_with(runs: [Int]) -> List<(Int, Int)> {
  rotator = rotator_with(0, 300, 90)
  var looks = List<Look>()
  for i, count in runs {
    looks.grow_by(count, look_at(if i % 2 == 0 { 100.0 } else { 330.0 }, 0.0))
  }

  parts_of(rotator, aim.aims_along(rotator, looks, 1000)).map(part => (part.first, part.end))
}

test parts_with {
  [1]                    => [(0, 1)]
  [0, 119]               => [(0, 119)]
  [0, 120]               => []
  [0, 120, 1]            => [(120, 121)]
  [1, 120]               => [(0, 1)]
  [0, 119, 1, 119]       => [(0, 239)]
  [5, 120, 1, 300, 2, 9] => [(0, 5), (125, 126), (426, 437)]
}
