// A scanned surface, as polygons. Everything here is numbered from 0, in the order of the file.
import ./grid { Point, Spot }

// Two corners are the same vertex only if they name the same position and the same spot. So the two
// sides of a texture seam are different Corners, however close their spots are. `--join` works by
// making corners name the same ones.
pub data Corner { position: u32, spot: u32 }

// A face's corners are those from `start` up to `end` in the model's list. They're without repeats,
// unless that would leave fewer than three.
pub data Face { start: Size, end: Size, photograph: u32, line: Int } where start + 3 <= end

pub data Model {
  positions: List<Point> = [],
  spots: List<Spot> = [],
  photographs: List<Text> = [],
  corners: List<Corner> = [],
  faces: List<Face> = [],
}

pub fn Model.corners_of(self, face: Face) -> [Corner] { @corners[face.start..face.end] }

// Drops each corner of a face that has the same numbers as the one before it, and a last one that
// has the first's. It doesn't matter which lines they name.
pub fn Model.without_repeats(self, written: [Corner]) -> List<Corner> {
  var kept = copy written
  kept.dedup_by(corner => @numbers_of(corner))
  if kept is [first, .., last] and @numbers_of(last) == @numbers_of(first) { _ = kept.pop() }
  kept
}

fn Model.numbers_of(self, corner: Corner) -> (Point, Spot) {
  (@positions[corner.position], @spots[corner.spot])
}
