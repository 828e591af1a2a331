// Replaces a ring of many points with a few straight edges. It begins with the corners and never
// takes one away, so no corner can be lost.
import ./grid { Point, find_clash, places }
import ./plane { area, distance_to_segment, signed_area }
import ./steady { steady }

// A shape with more square units than this has a tolerance that's wider than a shake.
const largest_steadied_area = 100_000.0
const least_area_share = 2.0 / 3.0

// `corners` are positions in the ring, and `tolerance` is how far an edge may stray from a curve.
pub fn simplify(ring: [Point], corners: [Int], tolerance: F64) -> List<Point> {
  require ring.size > 0
  claim every corner in corners { 0 <= corner < ring.size and result.has(ring[corner]) }
  claim every point in result { ring.has(point) }

  line = places(ring)
  kept = follow(ring, if corners.is_empty() { [0] } else { corners.sorted() }, tolerance)
  if area(line) <= largest_steadied_area {
    // An edge is only bent again where it has run into another.
    steadied =
      follow(ring, steady(line, corners, kept), F64.infinity()).map(position => ring[position])

    // A shape that's hardly wider than a shake can have been flattened, or turned inside out.
    if signed_area(places(steadied)) > least_area_share * area(line) { return steadied }
  }

  kept.map(position => ring[position])
}

// Adds positions until the edges between them keep to the ring, and clear of each other.
fn follow(ring: [Point], start: [Int], tolerance: F64) -> List<Int> {
  claim every position in start { result.has(position) }

  var kept: List<Int> = start
  while next_to_keep(ring, kept, tolerance) is some(position) {
    kept.push(position)
    kept.sort()
  }

  kept
}

// A point at which to bend an edge that strays too far, or else one that runs into another edge.
fn next_to_keep(ring: [Point], kept: [Int], tolerance: F64) -> Int? {
  for edge in 0..kept.size {
    if farthest_from(ring, kept, edge, tolerance) is some(position) { return position }
  }

  (one, other) = try find_clash(kept.map(position => ring[position]))
  if farthest_from(ring, kept, one, 0.0) is some(position) { return position }
  farthest_from(ring, kept, other, 0.0)
}

// Of the points that an edge replaces, the farthest from it, if that's beyond the tolerance.
fn farthest_from(ring: [Point], kept: [Int], edge: Int, tolerance: F64) -> Int? {
  (first, last) = (kept[edge], kept[(edge + 1) % kept.size])
  (start, end) = (ring[first].place(), ring[last].place())
  var farthest: Int? = none
  var greatest = tolerance
  for step in 1..=(last - first - 1).floor_mod(ring.size) {
    position = (first + step) % ring.size
    distance = distance_to_segment(ring[position].place(), start, end)
    if distance > greatest {
      farthest = position
      greatest = distance
    }
  }

  farthest
}
