// Lays a proposed triangle over a full piece, by their spots on the photograph, and says whether it
// may stand in for the part that it covers.
//
// Where the proposal overlaps one of the piece's triangles, both are flat, so the gap between them
// is widest at a corner of the overlap. That's a vertex of the piece, or a point where two edges
// cross. A photograph may show the same spot in several places, so the overlapping triangles are
// found by spreading across the piece from a corner of the proposal.
import ./geometry { Flat, Normal, are_opposite, offset, turn }
import ./grid { Point }
import ./star { Indices, Wedge }
import ./tolerance { Tolerance, agree }

pub type Overlay {
  pub readonly points: List<Point>,
  pub readonly spots: List<Flat>,
  pub readonly triangles: List<Indices>,
  pub readonly fans: List<List<u32>>,  // the triangles at each vertex
  pub readonly has_star: List<Bool>,

  // For each triangle, the one beyond the edge that leaves each corner. Only an edge that has a
  // star at one end has one, since a proposal mustn't cross any other.
  beyond: List<[u32?; 3]>,

  // Proposals are numbered, so that what one has seen needn't be cleared for the next.
  proposal: Int = 0,
  vertex_seen_by: List<Int>,
  triangle_seen_by: List<Int>,
  waiting: List<u32> = [],
}

pub fn Overlay.new(
  take points: List<Point>,
  take spots: List<Flat>,
  take triangles: List<Indices>,
) -> Overlay {
  var fans = List.filled(points.size, List<u32>())
  for triangle, indices in triangles {
    for vertex in indices { fans[vertex].push(u32(triangle)) }
  }

  var has_star = List.filled(points.size, false)
  var beyond = List<[u32?; 3]>.filled(triangles.size, [none, none, none])
  for vertex, fan in fans {
    hub = u32(vertex)
    wedges = fan.map(triangle => Wedge.of(triangle, triangles[triangle], hub))
    around = star.arrange(hub, wedges, spots) else continue
    has_star[hub] = true
    for at, wedge in around {
      next = around[(at + 1) % around.size].triangle
      beyond[wedge.triangle][corner_at(wedge.to, triangles[wedge.triangle])] = next
      beyond[next][corner_at(hub, triangles[next])] = wedge.triangle
    }
  }

  vertex_seen_by = List.filled(points.size, 0)
  triangle_seen_by = List.filled(triangles.size, 0)
  Overlay { points, spots, triangles, fans, has_star, beyond, vertex_seen_by, triangle_seen_by }
}

fn corner_at(vertex: u32, indices: Indices) -> Size {
  indices.find(vertex) else panic("a wedge has its triangle's vertices")
}

pub fn Overlay.accepts(edit self, proposed: Indices, tolerance: Tolerance) -> Bool {
  @faces_the_right_way(proposed) and @is_close(proposed, tolerance)
}

fn Overlay.normal(self, indices: Indices) -> Normal {
  geometry.normal(@points[indices[0]], @points[indices[1]], @points[indices[2]])
}

fn Overlay.faces_the_right_way(self, proposed: Indices) -> Bool {
  normal = @normal(proposed)
  proposed.all(vertex => @fans[vertex].any(full => agree(normal, @normal(@triangles[full]))))
}

// A proposal, with its corners in counterclockwise order on the photograph.
data Cover { points: [Point; 3], spots: [Flat; 3], area: i128, tolerance: Tolerance }

// How much of each corner of a cover goes into a spot. They add up to its `area`, and one is
// negative if the spot is beyond the side that's across from that corner.
type Weights = [i128; 3]

fn Cover.weights(self, spot: Flat) -> Weights {
  [a, b, c] = @spots
  [turn(b, c, spot), turn(c, a, spot), turn(a, b, spot)]
}

fn is_covered(weights: Weights) -> Bool { weights.all(weight => weight >= 0) }

fn Overlay.is_close(edit self, proposed: Indices, tolerance: Tolerance) -> Bool {
  [a, b, c] = proposed
  area = turn(@spots[a], @spots[b], @spots[c])
  if area == 0 { return false }
  corners = if area > 0 { proposed } else { [a, c, b] }
  cover = Cover {
    points: map_three(corners, vertex => @points[vertex]),
    spots: map_three(corners, vertex => @spots[vertex]),
    area: area.abs(),
    tolerance,
  }

  @proposal += 1
  @waiting.clear()

  // The piece may lap over itself at this corner. Then the proposal has to suit every layer.
  for triangle in @fans[a] {
    wedge = Wedge.of(triangle, @triangles[triangle], a)
    if turn(@spots[a], @spots[wedge.from], @spots[b]).sign() != -area.sign()
        and turn(@spots[a], @spots[b], @spots[wedge.to]).sign() == area.sign()
        and turn(@spots[a], @spots[wedge.from], @spots[wedge.to]).sign() == area.sign() {
      @waiting.push(triangle)
    }
  }

  if @waiting.is_empty() { return false }
  while @waiting.pop() is some(triangle) {
    if @triangle_seen_by[triangle] != @proposal and not @visit(triangle, cover) { return false }
  }

  true
}

// Measures the gap over one triangle, and adds the neighbors that the cover reaches to `waiting`.
fn Overlay.visit(edit self, triangle: u32, cover: Cover) -> Bool {
  @triangle_seen_by[triangle] = @proposal
  indices = @triangles[triangle]
  weights = map_three(indices, vertex => cover.weights(@spots[vertex]))
  for at, vertex in indices {
    if @vertex_seen_by[vertex] == @proposal or not is_covered(weights[at]) { continue }
    @vertex_seen_by[vertex] = @proposal
    offsets = map_three(cover.points, corner => offset(@points[vertex], corner))
    if not cover.tolerance.allows(offsets, weights[at], cover.area) { return false }
  }

  for at in 0..3 {
    next = (at + 1) % 3
    neighbor = @beyond[triangle][at]
    if neighbor is some(other) and @triangle_seen_by[other] == @proposal { continue }
    match @follow_edge(indices[at], indices[next], weights[at], weights[next], cover) {
      :misses => {}
      :is_close => @waiting.push(neighbor else return false)
      :is_far => return false
    }
  }

  true
}

type Passage = misses | is_close | is_far

// Says whether an edge of the piece passes through the inside of the cover, and if so, whether it's
// close wherever it crosses a side.
fn Overlay.follow_edge(
  self,
  from: u32,
  to: u32,
  start: Weights,
  end: Weights,
  cover: Cover,
) -> Passage {
  if [0, 1, 2].any(corner => start[corner] <= 0 and end[corner] <= 0) { return :misses }
  if is_covered(start) and is_covered(end) { return :is_close }
  lefts = map_three(cover.spots, spot => turn(@spots[from], @spots[to], spot))
  if lefts.all(left => left >= 0) or lefts.all(left => left <= 0) { return :misses }

  for corner in 0..3 {
    (p, q) = ((corner + 1) % 3, (corner + 2) % 3)
    if not (are_opposite(start[corner], end[corner]) and are_opposite(lefts[p], lefts[q])) {
      continue
    }

    // The crossing divides each line as its two ends' distances from the other line do.
    offsets = map_three(
      [cover.points[p], cover.points[q], @points[to]],
      point => offset(@points[from], point),
    )
    weights = [lefts[q].abs(), lefts[p].abs(), -start[corner].abs()]
    if not cover.tolerance.allows(offsets, weights, weights[0] + weights[1]) { return :is_far }
  }

  :is_close
}

inline fn map_three<T: Plain, U: Plain>(items: [T; 3], f: fn(T) -> U) -> [U; 3] {
  [f(items[0]), f(items[1]), f(items[2])]
}
