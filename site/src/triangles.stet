// Cuts a polygon into triangles, by clipping one ear after another.
import ./grid { Edge, Point, Rings, sides, turn }
import ./plane { arc }

// The triangles of a shape whose rings never meet. Those of any other may not fill it.
pub fn triangulate(shape: Rings) -> List<List<Point>> {
  var rest = bridged(shape)
  var triangles = List<List<Point>>()
  while find_ear(rest) is some(tip) {
    triangles.push(triangle_at(rest, tip))
    _ = rest.remove(tip)
  }

  triangles
}

// One polygon for a whole shape, which goes along a bridge to each hole, round it and back. The
// holes are taken from the right, so that none that's still to come can hide one from the polygon.
pub fn bridged(shape: Rings) -> List<Point> {
  var polygon = copy shape[0]
  holes = shape[1..].map(hole => from_rightmost(hole)).sorted()
  for i, hole in reverse holes {
    obstacles = sides(polygon) + holes[..=i].flat_map(ring => sides(ring))
    landing = find_landing(polygon, hole[0], obstacles) else continue
    polygon = polygon[..=landing] + hole + hole[..1] + polygon[landing..]
  }

  polygon
}

fn from_rightmost(ring: [Point]) -> List<Point> {
  var rightmost = 0
  for i, corner in ring {
    if corner > ring[rightmost] { rightmost = i }
  }

  arc(ring, rightmost, rightmost - 1)
}

// The position of a corner that can be reached straight from a point inside the polygon.
fn find_landing(polygon: [Point], from: Point, obstacles: [Edge]) -> Int? {
  for i, to in polygon {
    if not faces(triangle_at(polygon, i), from) { continue }
    in_the_way = obstacles.filter(side => side.touches(Edge { from, to }))
    if in_the_way.all(side => [from, to].has(side.from) or [from, to].has(side.to)) { return i }
  }

  none
}

// Whether a point lies in the angle inside the middle one of three corners.
fn faces(corners: [Point], point: Point) -> Bool {
  (a, b, c) = (corners[0], corners[1], corners[2])
  (is_inside_first, is_inside_second) = (turn(a, b, point) > 0, turn(b, c, point) > 0)
  if turn(a, b, c) > 0 {
    is_inside_first and is_inside_second
  } else {
    is_inside_first or is_inside_second
  }
}

fn triangle_at(polygon: [Point], tip: Int) -> List<Point> {
  [polygon[(tip - 1).floor_mod(polygon.size)], polygon[tip], polygon[(tip + 1) % polygon.size]]
}

fn find_ear(polygon: [Point]) -> Int? {
  for tip in 0..polygon.size {
    ear = triangle_at(polygon, tip)
    if is_clockwise_triangle(ear)
        and polygon.all(corner => not holds(ear, corner) or ear.has(corner)) {
      return tip
    }
  }

  none
}

pub fn is_clockwise_triangle(polygon: [Point]) -> Bool {
  polygon.size == 3 and turn(polygon[0], polygon[1], polygon[2]) > 0
}

fn holds(triangle: [Point], point: Point) -> Bool {
  (a, b, c) = (triangle[0], triangle[1], triangle[2])
  turn(a, b, point) >= 0 and turn(b, c, point) >= 0 and turn(c, a, point) >= 0
}
