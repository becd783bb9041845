// Antenna positions, and rectangles of them. They're whole numbers, so that no rounding can carry a
// command past a stop.

// Thousandths of a degree.
pub type Millidegrees = Int

pub const half_circle = 180_000
pub const full_circle = 360_000

// A position on the rotator's own scales. Azimuth 0 is true north, and 370,000 faces the same way
// as 10,000. Above an elevation of 90,000 the antenna is flipped, and points behind itself.
pub data Position { azimuth: Millidegrees, elevation: Millidegrees }

// Returns how far the two motors turn in all, to get from one position to the other.
pub fn Position.distance_to(self, other: Position) -> Millidegrees {
  (other.azimuth - @azimuth).abs() + (other.elevation - @elevation).abs()
}

// This includes both ends, and is empty if `low` is above `high`.
pub data Range { low: Millidegrees, high: Millidegrees }

pub fn Range.around(center: Millidegrees, radius: Millidegrees) -> Range {
  Range { low: center - radius, high: center + radius }
}

pub fn Range.widened(self, margin: Millidegrees) -> Range {
  Range { low: @low - margin, high: @high + margin }
}

fn Range.overlap(self, other: Range) -> Range {
  Range { low: max(@low, other.low), high: min(@high, other.high) }
}

fn Range.joined(self, other: Range) -> Range {
  Range { low: min(@low, other.low), high: max(@high, other.high) }
}

pub data Area { azimuth: Range, elevation: Range }

pub fn Area.at(position: Position) -> Area {
  Area {
    azimuth: Range.around(position.azimuth, 0),
    elevation: Range.around(position.elevation, 0),
  }
}

pub fn Area.is_empty(self) -> Bool {
  @azimuth.low > @azimuth.high or @elevation.low > @elevation.high
}

// Returns how many positions it has.
pub fn Area.size(self) -> Int {
  require not @is_empty()

  (@azimuth.high - @azimuth.low + 1) * (@elevation.high - @elevation.low + 1)
}

pub fn Area.has(self, position: Position) -> Bool {
  @azimuth.low <= position.azimuth <= @azimuth.high
    and @elevation.low <= position.elevation <= @elevation.high
}

pub fn Area.covers(self, other: Area) -> Bool {
  @azimuth.low <= other.azimuth.low
    and other.azimuth.high <= @azimuth.high
    and @elevation.low <= other.elevation.low
    and other.elevation.high <= @elevation.high
}

pub fn Area.overlap(self, other: Area) -> Area {
  Area { azimuth: @azimuth.overlap(other.azimuth), elevation: @elevation.overlap(other.elevation) }
}

// Returns the smallest area that covers both.
pub fn Area.joined(self, other: Area) -> Area {
  Area { azimuth: @azimuth.joined(other.azimuth), elevation: @elevation.joined(other.elevation) }
}

pub fn Area.nearest(self, position: Position) -> Position {
  require not @is_empty()

  Position {
    azimuth: position.azimuth.clamp(@azimuth.low, @azimuth.high),
    elevation: position.elevation.clamp(@elevation.low, @elevation.high),
  }
}
