// Boxes in space, and two ways to measure how far away they are.
//
// A *gap* is a straight line, so it doesn't depend on how a model is turned. A *cube distance* is
// taken along the axis where it's greatest, so what's within one is a cube.
pub type Place = [Int; 3]
pub data Extent { low: Place, high: Place }

pub fn Extent.at(place: Place) -> Extent { Extent { low: place, high: place } }

pub fn Extent.around(corners: [Place; 3]) -> Extent {
  Extent.at(corners[0]).union(Extent.at(corners[1])).union(Extent.at(corners[2]))
}

pub fn Extent.union(self, other: Extent) -> Extent {
  var both = self
  for axis in 0..3 {
    both.low[axis] = min(@low[axis], other.low[axis])
    both.high[axis] = max(@high[axis], other.high[axis])
  }

  both
}

pub fn Extent.squared_gap(self, other: Extent) -> F64 {
  var sum = 0.0
  for axis in 0..3 {
    gap = F64(max(0, max(other.low[axis] - @high[axis], @low[axis] - other.high[axis])))
    sum += gap * gap
  }

  sum
}

pub fn Extent.has_gap_within(self, other: Extent, range: F64) -> Bool {
  @squared_gap(other) <= range * range
}

// Measures to the nearest part of the box.
pub fn Extent.cube_distance(self, place: Place) -> Int {
  var greatest = 0
  for axis in 0..3 {
    greatest = max(greatest, max(@low[axis] - place[axis], place[axis] - @high[axis]))
  }

  greatest
}

pub fn cube_distance(a: Place, b: Place) -> Int { Extent.at(a).cube_distance(b) }
