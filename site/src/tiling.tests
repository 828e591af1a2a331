import ./helpers { box, polygon }

test "facets that fill an outline pass, even if one isn't convex" {
  outline = polygon([(0, 0), (5, 0), (10, 0), (10, 10), (0, 10), (0, 5)])
  elbow = polygon([(5, 0), (10, 0), (10, 10), (0, 10), (0, 5), (5, 5)])
  expect is_tiling([box(0, 0, 5, 5), elbow], outline)
  expect is_tiling([outline], outline)
}

test "a gap or an overlap is refused" {
  upper = polygon([(0, 0), (10, 0), (10, 10)])
  lower = polygon([(0, 0), (10, 10), (0, 10)])
  expect is_tiling([upper, lower], box(0, 0, 10, 10))
  expect not is_tiling([upper], box(0, 0, 10, 10))
  expect not is_tiling([upper, lower, lower], box(0, 0, 10, 10))
  expect not is_tiling([], box(0, 0, 10, 10))
}

test "a fan whose hub is outside is refused, though all its edges pair up" {
  square = box(0, 0, 10, 10)
  for hub in polygon([(15, 5), (10, 5)]) {
    fan: List<List<Point>> = sides(square).map(side => [side.from, side.to, hub])
    expect not is_tiling(fan, square)
  }
}

test "an edge that two neighbors each share half of is refused" {
  upper = polygon([(0, 0), (10, 0), (10, 10)])
  left = polygon([(0, 0), (5, 5), (0, 10)])
  bottom = polygon([(5, 5), (10, 10), (0, 10)])
  expect not is_tiling([upper, left, bottom], box(0, 0, 10, 10))
}
