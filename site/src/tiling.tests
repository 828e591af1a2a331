import random
import ./helpers { box, frame, pierced, polygon }

// Whether facets that have no holes tile an outline that has none.
fn tile(facets: [List<Point>], rim: [Point]) -> Bool {
  is_tiling(facets.map(facet => [facet]), pierced(rim, []))
}

test "facets that fill an outline pass, even if one isn't convex" {
  outline = polygon([(0, 0), (5, 0), (10, 0), (10, 10), (0, 10), (0, 5)])
  elbow = polygon([(5, 0), (10, 0), (10, 10), (0, 10), (0, 5), (5, 5)])
  expect tile([box(0, 0, 5, 5), elbow], outline)
  expect tile([outline], outline)
}

test "a gap or an overlap is refused" {
  upper = polygon([(0, 0), (10, 0), (10, 10)])
  lower = polygon([(0, 0), (10, 10), (0, 10)])
  expect tile([upper, lower], box(0, 0, 10, 10))
  expect not tile([upper], box(0, 0, 10, 10))
  expect not tile([upper, lower, lower], box(0, 0, 10, 10))
  expect not tile([], box(0, 0, 10, 10))
}

test "a fan whose hub is outside is refused, though all its edges pair up" {
  square = box(0, 0, 10, 10)
  for hub in polygon([(15, 5), (10, 5)]) {
    fan: List<List<Point>> = sides(square).map(side => [side.from, side.to, hub])
    expect not tile(fan, square)
  }
}

test "an edge that two neighbors each share half of is refused" {
  upper = polygon([(0, 0), (10, 0), (10, 10)])
  left = polygon([(0, 0), (5, 5), (0, 10)])
  bottom = polygon([(5, 5), (10, 10), (0, 10)])
  expect not tile([upper, left, bottom], box(0, 0, 10, 10))
}

fn ring_between(outer: [Point], inner: [Point]) -> Rings { [outer, inner.reversed()] }

test "a facet may run right round a hole, but may not cover any of it" {
  (rim, middle, hole) = (frame().corners, box(300, 300, 700, 700), frame().holes[0])
  expect is_tiling([ring_between(rim, hole)], frame())
  expect is_tiling([ring_between(rim, middle), ring_between(middle, hole)], frame())
  expect not is_tiling([[rim]], frame())
  expect not is_tiling([ring_between(rim, hole), [hole]], frame())
  expect not is_tiling([ring_between(rim, middle)], frame())
  expect not is_tiling([ring_between(rim, hole)], pierced(rim, []))
}

test "a facet whose hole is outside it is refused, though all its edges pair up" {
  (rim, island) = (frame().corners, box(220, 220, 260, 260))
  expect not is_tiling([ring_between(rim, island), ring_between(island, frame().holes[0])], frame())
}

test "a facet may have many holes, even if they're in line with each other" (seed: u16) {
  var rng = random.new(seed)
  var outline = pierced(box(0, 0, 500, 500), [])
  for _ in 0..200 {
    (x, y) = (rng.between(1, 8) * 50, rng.between(1, 8) * 50)
    corners = List.filled_by(rng.between(3, 5), _ => (x + rng.below(3) * 50, y + rng.below(3) * 50))
    outline = outline.with_hole(polygon(corners)) else continue
  }

  expect is_tiling([[outline.corners] + outline.holes.map(hole => hole.reversed())], outline)
}
