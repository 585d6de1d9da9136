import math
import random
import ./outlines { doubled_area, is_tiled_by, seen }
import ./samples {
  faces_on, five_cornered_square, leaning_ell, leaning_u, one_face, one_niche, one_niche_face,
  read_model, two_niches, two_niches_face, turned_ell, upright_ell,
}

// Returns one face with these corners, on a grid of whole units.
fn face_at(positions: [Text]) -> Surface {
  vertices = positions.map(position => "v {position}\n").join("")
  corners = List.filled_by(positions.size, at => "{at + 1}/1").join(" ")
  Surface.of(read_model("{vertices}vt 0.26 0.74\nf {corners}"), 1, 0.1)
}

fn flaw(triangles: Size, surviving: Size, is_folded: Bool = false) -> Flaw {
  Flaw { face: 0, line: triangles + 4, triangles, surviving, is_folded }
}

test "a sound face keeps all its triangles, and positions and spots each have their own grid" {
  surface = face_at(["0.4 0 0", "2.5 0 0", "3 0 3", "0 -0.6 3"])
  expect surface.positions == [[0, 0, 0], [3, 0, 0], [3, 0, 3], [0, -1, 3]]
  expect surface.spots == [[3, 7]]
  expect surface.triangles.size == 2
  expect surface.flaws.is_empty()
}

test "a face collapses if it rounds to a point or onto a line" {
  expect face_at(["0 0 0", "0.4 0 0", "0 0.4 0"]).flaws == [flaw(1, surviving: 0)]
  expect face_at(["0 0 0", "2 2.3 2", "5 5 5"]).flaws == [flaw(1, surviving: 0)]
  expect face_at(["0 0 0", "2 2.3 2", "5 5 5"]).triangles.is_empty()
}

test "a face can lose just some of its triangles" {
  surface = face_at(["0 0 0", "5 0 0", "5 0.3 0", "0 5 0"])
  expect surface.flaws == [flaw(2, surviving: 1)]
  expect surface.triangles.size == 1
}

test "a flat triangle that gains area on the grid is kept, since it fills a crack" {
  expect face_at(["0 0 0", "1 0.5 0", "2 1 0"]).triangles.size == 1
}

test "a flat triangle has no back, whichever way it rounds" {
  middle = each("0 1 0.5", "1 0 0.5", "1 0.5 0")
  end = middle.replace("1", "2").replace("0.5", "1")
  expect face_at(["0 0 0", middle, end]).flaws.is_empty()
  expect face_at([end, middle, "0 0 0"]).flaws.is_empty()
}

test "a triangle that's edge on isn't backward" {
  expect face_at(["0 0 0", "10 0 0", "5 0.49 0.3"]).flaws == [flaw(1, surviving: 0)]
  expect face_at(["0 0 0.4", "10 0 0.4", "5 0.49 0.6"]).flaws.is_empty()
}

test "a face that crosses itself is kept and flagged" {
  expect face_at(["0 0 0", "2 2 0", "2 0 0", "0 2 0"]).flaws
    == [flaw(2, surviving: 2, is_folded: true)]
}

test "a face that crosses itself as scanned is flagged, even if rounding untangles it" {
  expect face_at(["0 0 0", "4 1.3 0", "2.5 3.8 0", "3.3 0.9 0"]).flaws
    == [flaw(2, surviving: 2, is_folded: true)]
}

// There are 9 positions and 3 spots, and each is on two lines. Some are only a billionth apart.
fn twice_written_points() -> Text {
  positions = List.filled_by(9, at => "v {at % 3}e-9 {at / 3} {at % 3 / 2}\n")
  spots: List<Text> = ["vt 0 0\n", "vt 1e-9 0\n", "vt 0 1e-9\n"]
  (positions + spots).join("").repeat(2)
}

fn surface_with(corners: [(Int, Int)]) -> Surface {
  face = corners.map(((position, spot)) => "{position + 1}/{spot + 1}").join(" ")
  Surface.of(read_model("{twice_written_points()}f {face}\n"), 1, 1)
}

// Returns up to two repeats of a corner, each of which may name the other lines.
fn repeats_of(corner: (Int, Int), edit rng: random.Rng) -> List<(Int, Int)> {
  List.filled_by(rng.below(3), _ => (corner.0 + 9 * rng.below(2), corner.1 + 3 * rng.below(2)))
}

test "any face is cut and counted as if its repeats weren't there" (seed: u32) {
  var rng = random.new(seed)
  for _ in 0..40 {
    plain = List.filled_by(rng.between(1, 7), _ => (rng.below(9), rng.below(3)))
    if plain.size > 1 and outlines.edges(plain).any(((a, b)) => a == b) { continue }
    written = plain.flat_map(corner => [corner] + repeats_of(corner, edit rng))
      + repeats_of(plain[0], edit rng)
    if written.size < 3 { continue }
    surface = surface_with(written)
    counts = surface.flaws.map(found => (found.triangles, found.surviving))
    if plain.size < 3 {
      expect counts == [(written.size - 2, 0)] and not surface.flaws[0].is_folded
    } else {
      expect surface == surface_with(plain)
      expect (counts.first() else (surface.triangles.size, 0)).0 == plain.size - 2
    }
  }
}

test "no triangle of a leaning panel faces into the wall" {
  text = each(
    one_face(leaning_ell),
    faces_on(one_niche, [one_niche_face]),
    faces_on(two_niches, [two_niches_face]),
  )
  surface = Surface.of(read_model(text), 0.0001, 0.1)
  for triangle in surface.triangles {
    [a, b, c] = triangle.corners.map(corner => surface.positions[corner.position])
      else panic("a triangle has three corners")
    expect (b[0] - a[0]) * (c[2] - a[2]) > (b[2] - a[2]) * (c[0] - a[0])
  }
}

fn sound_axes(scanned: [Point], step: Step) -> List<Int> {
  outlines.sound_axes(scanned, scanned.map(point => grid.snap_point(point, step)))
    .filter(axis => outlines.far_fuller_axes(scanned, axis).is_empty())
}

fn surface_of(scanned: [Point], step: Step) -> Surface {
  positions = Set.of(scanned).keys()
  face = scanned.map(point => (positions.find(point) else panic("it has them all")) + 1)
  text = faces_on(positions.map(([x, y, z]) => "{x}e-9 {y}e-9 {z}e-9"), [face])
  Surface.of(read_model(text), step, 0.1)
}

fn corners_on_grid(surface: Surface) -> List<List<Point>> {
  surface.triangles.map(
    triangle => triangle.corners.map(corner => surface.positions[corner.position])
  )
}

fn expect_whole(scanned: [Point], step: Step) {
  surface = surface_of(scanned, step)
  expect surface.flaws.is_empty()
  expect surface.triangles.size == scanned.size - 2
  axis = sound_axes(scanned, step)[0]
  expect is_tiled_by(
    seen(scanned.map(point => grid.snap_point(point, step)), axis),
    corners_on_grid(surface).map(corners => seen(corners, axis)),
  )
}

// A face is a few steps wide, so rounding moves its corners far, and puts many of them in line. It
// leans any way, often so that two axes show as much of it, and may be warped.
test "any sound face comes through whole" (seed: u32, is_warped: Bool) {
  var rng = random.new(seed), face = List<Point>()
  steps: [Step; 3] = [0.00000001, 0.00000002, 0.00000005]
  step = steps[rng.below(3)]
  (depth_axis, lean_u, lean_v) = (rng.below(3), rng.between(-2, 2), rng.between(-2, 2))
  for _ in 0..60 {
    (u, v) = (rng.between(-40, 40), rng.between(-40, 40))
    var point: Point = [0; 3]
    point[depth_axis] = lean_u * u + lean_v * v + if is_warped { rng.below(20) } else { 3 }
    point[(depth_axis + 1) % 3] = 2 * u
    point[(depth_axis + 2) % 3] = 2 * v
    var grown = copy face
    grown.insert(rng.below(face.size + 1), point)
    if grown.size < 3 {
      face = grown
    } else if not sound_axes(grown, step).is_empty() {
      expect_whole(grown, step)
      face = grown
    }
  }
}

// Each position is moved a little off the lattice, so that corners are nearly in line, and may
// round to either side. A face has slits, niches, bent bridges and bridges that share an end.
test "any sound face with bridges comes through whole" (seed: u32) {
  var rng = random.new(seed)
  (depth_axis, lean_u, lean_v) = (rng.below(3), rng.between(-2, 2), rng.between(-2, 2))
  spacing = rng.between(10, 30)
  lattice: List<Point> = List.filled_by(25, at => {
    (u, v) = (at % 5 * spacing + rng.below(3), at / 5 * spacing + rng.below(3))
    var point: Point = [lean_u * u + lean_v * v + rng.below(3); 3]
    point[(depth_axis + 1) % 3] = 2 * u
    point[(depth_axis + 2) % 3] = 2 * v
    point
  })

  for outline in outlines.glued_outlines(edit rng) {
    start = rng.below(outline.size)
    var face = (outline[start..] + outline[..start]).map(((u, v)) => lattice[u + 5 * v])
    if rng.below(2) == 0 { face.reverse() }
    if not sound_axes(face, 0.00000001).is_empty() { expect_whole(face, 0.00000001) }
  }
}

// A face is a step or two wide, and leans any way, so rounding often turns its triangles over.
test "no triangle is written facing backward unless its face is folded" (seed: u32) {
  var rng = random.new(seed)
  for _ in 0..100 {
    face: List<Point> =
      List.filled_by(rng.between(3, 6), _ => [3 * rng.below(7), 3 * rng.below(7), 3 * rng.below(7)])
    if Set.of(face).size < face.size { continue }
    surface = surface_of(face, 0.00000001)
    is_folded = surface.flaws.any(found => found.is_folded)
    fullest = outlines.fullest_axes(face)
    axes = fullest + fullest.flat_map(axis => outlines.far_fuller_axes(face, axis))
    verdicts = axes.map(axis => {
      way = doubled_area(seen(face, axis)).sign()
      corners_on_grid(surface).any(corners => doubled_area(seen(corners, axis)) * way < 0)
    })

    expect is_folded or verdicts.has(false)
    if face.size == 3 {
      expect verdicts.has(is_folded)
      expect not is_folded or sound_axes(face, 0.00000001).is_empty()
    }
  }
}

// Along x it's a simple sliver, with the most net area. Along y it's far larger, and crosses
// itself.
test "a tangled face is flagged, even if it looks sound when it's seen edge on" {
  face: List<Point> = [
    [60, 8, 14],
    [-10, -17, -44],
    [-62, -24, -58],
    [-46, -34, -68],
    [-42, -21, -78],
    [18, 50, 66],
    [-20, 42, 50],
    [-64, 6, -16],
    [28, 24, 38],
  ]
  expect surface_of(face, 0.00000001).flaws.map(found => found.is_folded) == [true]
}

test "a vast, thin L comes through whole" {
  (far, near) = (1_000_000_000_000_000_000, 999_999_999_999_999_990)
  ell: List<Point> = [
    [far, far, 0],
    [far, 0, 0],
    [0, 0, 0],
    [0, 10, 0],
    [near, 10, 0],
    [near, far, 0],
  ]
  start = each(0..6)
  expect surface_of(ell[start..] + ell[..start], 0.00000001).flaws.is_empty()
}

// The face is a band that zigzags across the whole range of coordinates, and is one step high.
test "a face is seen from the right side, however little of its box it fills" (seed: u32) {
  var rng = random.new(seed), band = List<Point>()
  far = 4_000_000_000_000_000_000
  for column in -3..=rng.below(4) {
    (x, y) = (column * (far / 3), rng.between(-far, far - 10))
    band.push([x, y, 0])
    band.insert(0, [x, y + 10, 0])
  }

  start = rng.below(band.size)
  face = band[start..] + band[..start]
  expect surface_of(face, 0.00000001).flaws.is_empty()
  expect surface_of(face.reversed(), 0.00000001).flaws.is_empty()
}

// Returns a triangle's height above its longest side.
fn width(corners: [Point]) -> F64 {
  longest = List
      .filled_by(3, at => {
        [0, 1, 2].sum(axis => (corners[at][axis] - corners[(at + 1) % 3][axis]).pow(2))
      })
      .max()
    else panic("a triangle has sides")
  squared_area = [0, 1, 2].sum(axis => F64(doubled_area(seen(corners, axis))).powi(2))
  (squared_area / F64(longest)).sqrt()
}

fn panels() -> List<List<Point>> {
  plain: List<List<Text>> = [upright_ell, leaning_ell, turned_ell, five_cornered_square, leaning_u]
  bridged: List<Text> = [
    faces_on(one_niche, [one_niche_face]),
    faces_on(two_niches, [two_niches_face]),
  ]
  (plain.map(panel => one_face(panel)) + bridged).map(text => {
    scan = read_model(text)
    scan.corners.map(corner => scan.positions[corner.position])
  })
}

fn expect_no_hairline(panel: [Point]) {
  for start in 0..panel.size {
    face = panel[start..] + panel[..start]
    expect_whole(face, 0.0001)
    triangles = corners_on_grid(surface_of(face, 0.0001))
    for corners in triangles { expect width(corners) >= 100.0 }
    expect corners_on_grid(surface_of(face + face[..1], 0.0001)) == triangles
  }
}

test "a roomy panel has no hairline, whichever corner is written first" {
  expect_no_hairline(panels()[each(0..panels().size)])
}

// Turns a point about an axis, and keeps six decimal places, as a scan does.
fn turned(point: Point, axis: Int, angle: F64) -> Point {
  (u, v) = ((axis + 1) % 3, (axis + 2) % 3)
  (x, y) = (F64(point[u] / 1000), F64(point[v] / 1000))
  var moved = point
  moved[u] = 1000 * ((x * angle.cos() - y * angle.sin()).round().to_int() else panic("it's small"))
  moved[v] = 1000 * ((x * angle.sin() + y * angle.cos()).round().to_int() else panic("it's small"))
  moved
}

test "a roomy panel has no hairline at any angle" (seed: u32) {
  var rng = random.new(seed)
  for panel in panels() {
    var points = panel
    for axis in 0..3 {
      angle = rng.float() * math.tau
      points = points.map(point => turned(point, axis, angle))
    }

    expect_no_hairline(points)
  }
}
