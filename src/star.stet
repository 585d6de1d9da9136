// The triangles around one vertex, where they make a plain disc on the photograph.
import ./geometry { Flat, turn }

// A triangle, as three indices into a piece's vertices.
pub type Indices = [u32; 3]

// A triangle at the hub, and the side that's across from the hub.
pub data Wedge { triangle: u32, from: u32, to: u32 }

pub fn Wedge.of(triangle: u32, indices: Indices, hub: u32) -> Wedge {
  [a, b, c] = indices
  (from, to) = if a == hub { (b, c) } else if b == hub { (c, a) } else { (a, b) }
  Wedge { triangle, from, to }
}

// Puts a hub's wedges in order, so that each begins where the one before it ends. Returns none
// unless they close, and go once around the hub on the photograph, all the same way. So it's none
// on an outline, a hole or a seam, where the surface branches, and where the photograph is folded
// or has no area.
pub fn arrange(hub: u32, take wedges: List<Wedge>, spots: [Flat]) -> List<Wedge>? {
  wedges.sort_by(wedge => wedge.from)
  var star = List<Wedge>(), next = try wedges.first()
  star.reserve(wedges.size)
  for count in 1..=wedges.size {
    star.push(next)
    next = try wedges.get(wedges.partition_point(wedge => wedge.from < next.to))
    if next.from != star[count - 1].to or (next == star[0]) != (count == wedges.size) {
      return none
    }
  }

  if goes_once_around(spots[hub], star, spots) { star } else { none }
}

fn goes_once_around(hub: Flat, star: [Wedge], spots: [Flat]) -> Bool {
  direction = turn(hub, spots[star[0].from], spots[star[0].to]).sign()
  direction != 0
    and star.all(wedge => turn(hub, spots[wedge.from], spots[wedge.to]).sign() == direction)
    and star.count(wedge => spots[wedge.from] < hub and hub < spots[wedge.to]) == 1
}
