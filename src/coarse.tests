import random
import ./conversion { Conversion }
import ./documents { Settings }
import ./grid { Step }
import ./samples { read_model, wall }

fn convert(
  text: Str,
  max_vertices: Int = 999,
  step: Step = 1,
  attached: [Note] = [],
) -> Conversion {
  settings = Settings { max_vertices, grid: step, spot_grid: 0.00000001, coarse: 0.00000001 }
  Conversion.of(read_model(text), attached, settings)
}

fn copies_in(converted: Conversion) -> Copies { converted.copies else panic("they were asked for") }

fn edges(piece: Piece) -> Set<(u32, u32)> {
  Set.of(piece.triangles.flat_map(triangle => {
    [a, b, c] = triangle.source.corners
    [(a.position, b.position), (b.position, c.position), (c.position, a.position)]
  }))
}

fn outline(piece: Piece) -> Set<(u32, u32)> {
  all = edges(piece)
  all.filter(((from, to)) => not all.has((to, from)))
}

test "a flat wall keeps just its outlines, whatever its holes and pieces" (seed: u32) {
  var rng = random.new(seed)
  lines = wall(rng.between(1, 12), rng.between(1, 12))
  text = lines.lines().filter(line => line[0] != 'f' or rng.below(20) > 0).join("\n")
  converted = convert("{text}\nf 1/1 1/1 1/1", max_vertices: rng.between(3, 200))
  for number, thinned in copies_in(converted).pieces {
    expect outline(thinned) == outline(converted.pieces[number])
    expect thinned.vertices.size == Set.of(outline(thinned).map(edge => edge.0)).size
  }
}

// Returns four triangles around the origin, where a position's spot is its x and y.
fn diamond(radius: Str, peak: Str = "0") -> Text {
  var text = "v 0 0 {peak}\nvt 0 0\n"
  for place in ["{radius} 0", "0 {radius}", "-{radius} 0", "0 -{radius}"] {
    text.add("v {place} 0\nvt {place}\n")
  }

  text + "f 1/1 2/2 3/3\nf 1/1 3/3 4/4\nf 1/1 4/4 5/5\nf 1/1 5/5 2/2\n"
}

test "the distance is exact on the largest wall and the finest grid" {
  (peak, triangles) = each(("0", 2), ("1e-8", 2), ("2e-8", 4))
  expect copies_in(convert(diamond("4e9", peak), step: 0.00000001)).pieces[0].triangles.size
    == triangles
}

test "a vertex stays if another piece or flake touches it, from whichever line" {
  (material, position) = (each("", "usemtl fin\n"), each(1, 6))
  flake = "v 0 0 0\nv 0 0 1\nv 1 0 1\n{material}f {position}/2 7/3 8/4"
  expect copies_in(convert(diamond("1") + flake)).pieces[0].vertices
    .any(corner => corner.position == 0)
}

test "a copy doesn't make an edge that a folded flap already has" {
  flaps = "v 0 9 9\nvt 0 9\nf 2/2 6/6 4/4\nv 9 0 9\nvt 9 0\nf 3/3 7/7 5/5"
  expect copies_in(convert(diamond("1") + flaps)).pieces[0].triangles.size == 6
}

test "a note on one tiny face keeps its triangles" {
  converted = convert(wall(9, 9), attached: notes.read(`[{"faces":[41,41]}]`))
  copies = copies_in(converted)
  expect copies.notes[0].triangles.map(((_, at)) => copies.pieces[0].triangles[at].source)
    == converted.notes[0].triangles.map(((_, at)) => converted.pieces[0].triangles[at].source)
  expect copies.pieces[0].vertices.size == 36 + 4
}
