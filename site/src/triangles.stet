// Cuts a polygon into triangles, by clipping one ear after another.
import ./grid { Point, turn }

// The triangles of a simple polygon. Those of any other may not fill it.
pub fn triangulate(polygon: [Point]) -> List<List<Point>> {
  var rest: List<Point> = polygon
  var triangles = List<List<Point>>()
  while find_ear(rest) is some(tip) {
    triangles.push(triangle_at(rest, tip))
    _ = rest.remove(tip)
  }

  triangles
}

fn triangle_at(polygon: [Point], tip: Int) -> List<Point> {
  [polygon[(tip - 1).floor_mod(polygon.size)], polygon[tip], polygon[(tip + 1) % polygon.size]]
}

fn find_ear(polygon: [Point]) -> Int? {
  for tip in 0..polygon.size {
    ear = triangle_at(polygon, tip)
    if is_clockwise_triangle(ear)
        and polygon.all(corner => not holds(ear, corner) or ear.has(corner)) {
      return tip
    }
  }

  none
}

pub fn is_clockwise_triangle(polygon: [Point]) -> Bool {
  polygon.size == 3 and turn(polygon[0], polygon[1], polygon[2]) > 0
}

fn holds(triangle: [Point], point: Point) -> Bool {
  (a, b, c) = (triangle[0], triangle[1], triangle[2])
  turn(a, b, point) >= 0 and turn(b, c, point) >= 0 and turn(c, a, point) >= 0
}
