// Takes vertices out of a piece one at a time, for as long as any can go. A vertex goes if its star
// can be filled without it, by triangles that suit the full piece. They're never judged against an
// earlier, thinner one, so errors don't add up.
import ./geometry { Flat, turn }
import ./grid { Point }
import ./overlay { Overlay }
import ./rim { Ear, Rim }
import ./star { Indices, Wedge }
import ./tolerance { Tolerance }

type Thinning {
  full: Overlay,
  triangles: List<Indices?>,
  is_free: List<Bool>,    // whether each vertex is still there, and may go
  fans: List<List<u32>>,  // the triangles that are now at each free vertex

  // The edges whose ends both lack a star. Only these could be made a second time, as where a
  // triangle is folded back over the rim. An edge at a star has the photograph to itself.
  fixed_edges: Set<(Point, Point)> = Set(),
}

// Returns what has become of each of the piece's triangles. One that's left is in the place of one
// that it was joined to, by way of vertices that `may_go`.
pub fn thin(take full: Overlay, may_go: [Bool], tolerance: Tolerance) -> List<Indices?> {
  triangles = full.triangles.map(indices => some(indices))
  is_free = List.filled_by(may_go.size, vertex => may_go[vertex] and full.has_star[vertex])
  var thinning = Thinning { triangles, is_free, fans: full.fans, full }
  for at in 0..thinning.triangles.size { thinning.record_edges(thinning.full.triangles[at]) }
  thinning.thin(tolerance)
  take thinning.triangles
}

// A vertex whose neighbor has just gone waits for the next round, and small stars go first. That
// thins the piece evenly, and keeps one star from swallowing the rest a vertex at a time.
fn Thinning.thin(edit self, tolerance: Tolerance) {
  var waiting = List<u32>.filled_by(@fans.size, vertex => u32(vertex))
  var is_put_off = List.filled(@fans.size, false)
  while not waiting.is_empty() {
    var round = replace(edit waiting, [])
    round.sort_by_int(vertex => @fans[vertex].size)
    for vertex in round { is_put_off[vertex] = false }
    for hub in round {
      if is_put_off[hub] or not @is_free[hub] { continue }
      around = @star(hub)
      ears = @find_ears(hub, around, tolerance) else continue
      @remove(hub, around, ears)
      for wedge in around {
        if not replace(edit is_put_off[wedge.from], true) { waiting.push(wedge.from) }
      }
    }
  }
}

fn Thinning.star(self, hub: u32) -> List<Wedge> {
  wedges = @fans[hub].map(at => Wedge.of(at, @triangles[at] else panic("fans are current"), hub))
  star.arrange(hub, wedges, @full.spots) else panic("a star stays one as its neighbors go")
}

fn Thinning.find_ears(edit self, hub: u32, around: [Wedge], tolerance: Tolerance) -> List<Ear>? {
  is_mirrored = turn(@full.spots[hub], @full.spots[around[0].from], @full.spots[around[0].to]) < 0
  outline = Rim {
    points: around.map(wedge => @full.points[wedge.from]),
    spots: around.map(wedge => {
      spot = @full.spots[wedge.from]
      if is_mirrored { Flat { x: spot.y, y: spot.x } } else { spot }
    }),
  }

  outline.fill(ear => {
    proposed = indices_of(ear, around)
    is_last = ear[0] == 0 and ear[2] == around.size - 1  // Its base is a side of the rim.
    (is_last or not @has_fixed_edge(proposed[0], proposed[2]))
      and @full.accepts(proposed, tolerance)
  })
}

fn indices_of(ear: Ear, around: [Wedge]) -> Indices {
  [around[ear[0]].from, around[ear[1]].from, around[ear[2]].from]
}

fn Thinning.remove(edit self, hub: u32, around: [Wedge], ears: [Ear]) {
  @is_free[hub] = false
  for wedge in around {
    @triangles[wedge.triangle] = none
    for vertex in [wedge.from, wedge.to] {
      if @is_free[vertex] { @fans[vertex].retain(at => at != wedge.triangle) }
    }
  }

  for ear in ears {
    (at, indices) = (around[ear[1]].triangle, indices_of(ear, around))
    @triangles[at] = indices
    @record_edges(indices)
    for vertex in indices {
      if @is_free[vertex] { @fans[vertex].push(at) }
    }
  }
}

fn Thinning.fixed_edge(self, from: u32, to: u32) -> (Point, Point)? {
  if @full.has_star[from] or @full.has_star[to] { return none }
  (a, b) = (@full.points[from], @full.points[to])
  if a < b { (a, b) } else { (b, a) }
}

fn Thinning.has_fixed_edge(self, from: u32, to: u32) -> Bool {
  @fixed_edge(from, to) is some(edge) and @fixed_edges.has(edge)
}

fn Thinning.record_edges(edit self, indices: Indices) {
  for at in 0..3 {
    if @fixed_edge(indices[at], indices[(at + 1) % 3]) is some(edge) { @fixed_edges.add(edge) }
  }
}
