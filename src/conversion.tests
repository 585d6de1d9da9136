// The claims only cover a conversion that returns, so these tests look for one that doesn't.
import random
import ./grid { Step }
import ./samples { read_model }

// With so few values, faces repeat corners, cross themselves and lie on top of each other.
const coordinates: List<Text> = [
  "-4e9", "-1", "0", "1e-8", "0.5", "1", "3999999999.99999999", "4e9",
]

fn awkward_model(edit rng: random.Rng) -> Model {
  var text = ""
  for _ in 0..12 {
    point = List.filled_by(3, _ => coordinates[rng.below(coordinates.size)])
    text.add("v {point.join(" ")}\nvt {point[..2].join(" ")}\n")
  }

  for _ in 0..rng.between(1, 40) {
    corners = List.filled_by(rng.between(3, 9), _ => "{rng.between(1, 12)}/{rng.between(1, 2)}")
    text.add("usemtl {rng.below(2)}\nf {corners.join(" ")}\n")
  }

  read_model(text)
}

test "any model converts, on any grid, into pieces that have nothing spare" (
  seed: u32,
  room: u8,
  is_joined: Bool,
) {
  var rng = random.new(seed)
  steps: [Step; 3] = [0.00000001, 1, 1_000_000]
  settings = Settings {
    max_vertices: Int(room) % 30 + 3,
    grid: steps[rng.below(3)],
    spot_grid: steps[rng.below(3)],
    coarse: steps.get(room % 4),
    join: if is_joined { true } else { none },
  }

  converted = Conversion.of(awkward_model(edit rng), [], settings)
  for piece in converted.pieces + (converted.copies?.pieces else []) {
    file = PieceFile.of(converted.surface, piece)
    expect not file.triangles.is_empty()
    expect Set.of(piece.vertices).size == file.vertices.size
    expect Set.of(file.triangles.flat_map(([a, b, c]) => [a, b, c])).size == file.vertices.size
  }
}
