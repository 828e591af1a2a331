// Replaces a ring of many points with a few straight edges. It begins with the corners and only
// ever adds points, so no corner can be lost.
import ./grid { Point, find_clash }
import ./plane { distance_to_segment }

// `corners` are positions in the ring, and `tolerance` is how far an edge may stray from it.
pub fn simplify(ring: [Point], corners: [Int], tolerance: F64) -> List<Point> {
  require ring.size > 0
  claim every corner in corners { 0 <= corner < ring.size and result.has(ring[corner]) }
  claim every point in result { ring.has(point) }

  var kept: List<Int> = if corners.is_empty() { [0] } else { corners.sorted() }
  while next_to_keep(ring, kept, tolerance) is some(position) {
    invariant every corner in corners { kept.has(corner) }

    kept.push(position)
    kept.sort()
  }

  kept.map(position => ring[position])
}

// A point at which to bend an edge that strays too far, or else one that runs into another edge.
fn next_to_keep(ring: [Point], kept: [Int], tolerance: F64) -> Int? {
  for edge in 0..kept.size {
    if farthest_from(ring, kept, edge, tolerance) is some(position) { return position }
  }

  (one, other) = try find_clash(kept.map(position => ring[position]))
  if farthest_from(ring, kept, one, 0.0) is some(position) { return position }
  farthest_from(ring, kept, other, 0.0)
}

// Of the points that an edge replaces, the farthest from it, if that's beyond the tolerance.
fn farthest_from(ring: [Point], kept: [Int], edge: Int, tolerance: F64) -> Int? {
  (first, last) = (kept[edge], kept[(edge + 1) % kept.size])
  (start, end) = (ring[first].place(), ring[last].place())
  var farthest: Int? = none
  var greatest = tolerance
  for step in 1..=(last - first - 1).floor_mod(ring.size) {
    position = (first + step) % ring.size
    distance = distance_to_segment(ring[position].place(), start, end)
    if distance > greatest {
      farthest = position
      greatest = distance
    }
  }

  farthest
}
