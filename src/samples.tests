// Models for the tests of several modules.
import ./model { Model }
import ./obj

// The last line needn't be ended here.
pub fn read_model(text: Str) -> Model {
  var reader = obj.Reader.new()
  for line in text.lines() { reader.add_lines("{line}\n") }
  reader.finish()
}

// Returns a wall of unit squares that stands at y = 0, with its left edge at x = `left`.
pub fn wall(columns: Int, rows: Int, left: Int = 0) -> Text {
  placed_wall(columns, rows, (column, row) => "{left + column} 0 {row}")
}

// Returns a wall of squares. `position` gives the numbers of the corner at a column and a row.
pub fn placed_wall(columns: Int, rows: Int, position: fn(Int, Int) -> Text) -> Text {
  wall_corners(columns, rows, position)
    + wall_faces(columns, rows, List.filled_by(columns * rows, number => number))
}

// Returns just a wall's `v` and `vt` lines, by rows.
pub fn wall_corners(columns: Int, rows: Int, position: fn(Int, Int) -> Text) -> Text {
  var text = ""
  for row in 0..=rows {
    for column in 0..=columns {
      text.add("v {position(column, row)}\nvt {column}e-3 {row}e-3\n")
    }
  }

  text
}

// Returns some faces of the wall whose corners came last. Squares count from 0, by rows. The
// indices count backward, so that walls can be joined into one file.
pub fn wall_faces(columns: Int, rows: Int, squares: [Int], spot_shift: Int = 0) -> Text {
  var text = ""
  for square in squares {
    low = square + square / columns - (columns + 1) * (rows + 1)
    corners = [low, low + 1, low + columns + 2, low + columns + 1]
    text.add("f {corners.map(corner => "{corner}/{corner + spot_shift}").join(" ")}\n")
  }

  text
}

// Returns a model in which each position has a spot of its own. Faces count positions from 1.
pub fn faces_on(positions: [Text], faces: [List<Int>]) -> Text {
  var text = ""
  for at, position in positions { text.add("v {position}\nvt {at}e-2 {at * at}e-2\n") }
  for face in faces {
    text.add("f {face.map(corner => "{corner}/{corner}").join(" ")}\n")
  }

  text
}

pub fn one_face(positions: [Text]) -> Text {
  faces_on(positions, [List.filled_by(positions.size, at => at + 1)])
}

// These panels are a meter wide. In each, three corners are in line but for the scan's last digit.
pub const upright_ell: List<Text> = [
  "0 0 0", "0.866025 0.5 0", "0.866025 0.5 0.5", "0.433013 0.25 0.5", "0.433013 0.25 1", "0 0 1",
]

pub const leaning_ell: List<Text> = [
  "0 0 0",
  "0.995588 0.087103 0.034899",
  "0.978204 0.085582 0.534595",
  "0.480411 0.04203 0.517145",
  "0.463027 0.04051 1.016841",
  "-0.034767 -0.003042 0.999391",
]

pub const turned_ell: List<Text> = [
  "0 0 0",
  "0.818653 0.573227 0.034899",
  "0.804359 0.563218 0.534595",
  "0.395033 0.276605 0.517145",
  "0.380739 0.266596 1.016841",
  "-0.028588 -0.020018 0.999391",
]

pub const five_cornered_square: List<Text> = ["0 0 0", "0.5 -0.000001 0", "1 0 0", "1 1 0", "0 1 0"]

pub const leaning_u: List<Text> = [
  "0 0 0",
  "0.328069 0.057847 0.011633",
  "0.656139 0.115695 0.023266",
  "0.984208 0.173542 0.034899",
  "0.949839 0.167482 1.03429",
  "0.621769 0.109635 1.022657",
  "0.644682 0.113675 0.356397",
  "0.316613 0.055827 0.344763",
  "0.2937 0.051787 1.011024",
  "-0.034369 -0.00606 0.999391",
]

// These walls are each one face, whose outline goes in and out along a bridge to each niche.
pub const one_niche: List<Text> = [
  "0 0 0",
  "2.591747 1.496346 0.209269",
  "2.410515 1.391711 3.201962",
  "-0.181233 -0.104635 2.992692",
  "-0.060411 -0.034878 0.997564",
  "0.803505 0.463904 1.067321",
  "0.743094 0.429026 2.064885",
  "1.607010 0.927808 2.134641",
  "1.667421 0.962686 1.137077",
]

pub const one_niche_face: List<Int> = [1, 2, 3, 4, 5, 6, 7, 8, 9, 6, 5]

pub const two_niches: List<Text> = [
  "0 0 0",
  "4.329468 2.499619 0.087262",
  "4.284125 2.473441 3.086805",
  "-0.045343 -0.026179 2.999543",
  "-0.015114 -0.008726 0.999848",
  "0.850779 0.491198 1.017300",
  "0.835665 0.482471 2.017148",
  "1.701559 0.982395 2.034600",
  "2.567452 1.482319 2.052053",
  "3.433346 1.982243 2.069505",
  "3.448460 1.990969 1.069657",
  "2.582566 1.491045 1.052205",
  "1.716673 0.991121 1.034753",
]

pub const two_niches_face: List<Int> = [1, 2, 3, 4, 5, 6, 7, 8, 9, 10, 11, 12, 9, 8, 13, 6, 5]
