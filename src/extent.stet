// Boxes in space, and the gaps between them.
pub type Place = [Int; 3]
pub data Extent { low: Place, high: Place }

pub fn Extent.at(place: Place) -> Extent { Extent { low: place, high: place } }

pub fn Extent.around(corners: [Place; 3]) -> Extent {
  Extent.at(corners[0]).union(Extent.at(corners[1])).union(Extent.at(corners[2]))
}

pub fn Extent.union(self, other: Extent) -> Extent {
  var both = self
  for axis in 0..3 {
    both.low[axis] = min(@low[axis], other.low[axis])
    both.high[axis] = max(@high[axis], other.high[axis])
  }

  both
}

// The gap is measured in a straight line, so it doesn't depend on how a model is turned.
pub fn Extent.squared_gap(self, other: Extent) -> F64 {
  var sum = 0.0
  for axis in 0..3 {
    gap = F64(max(0, max(other.low[axis] - @high[axis], @low[axis] - other.high[axis])))
    sum += gap * gap
  }

  sum
}

pub fn Extent.is_near(self, other: Extent, range: F64) -> Bool {
  @squared_gap(other) <= range * range
}
