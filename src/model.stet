// A scanned surface, as polygons. Everything here is numbered from 0, in the order of the file.
import ./grid { Point, Spot }

// Two corners are the same vertex only if they name the same position and the same spot. So the two
// sides of a texture seam are different Corners, however close their spots are.
pub data Corner { position: u32, spot: u32 }

// A face's corners are those from `start` up to `end` in the model's list.
pub data Face { start: Size, end: Size, photograph: u32, line: Int } where start + 3 <= end

pub data Model {
  positions: List<Point> = [],
  spots: List<Spot> = [],
  photographs: List<Text> = [],
  corners: List<Corner> = [],
  faces: List<Face> = [],
}

pub fn Model.corners_of(self, face: Face) -> [Corner] { @corners[face.start..face.end] }
