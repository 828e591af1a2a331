import ./grid { is_simple, places }
import ./helpers { at, box, polygon }
import ./plane { area, subdivide }

fn silhouette_of(corners: [Point]) -> List<Point> {
  line = subdivide(places(corners + corners[..min(1, corners.size)]), 5.0)
  silhouette(line[..max(0, line.size - 1)]).ring
}

test "a line that's drawn either way round comes out clockwise" {
  square = box(100, 100, 300, 300)
  for ring in [silhouette_of(square), silhouette_of(square.reversed())] {
    expect is_simple(ring)
    expect area(places(ring)).is_near(40_000.0, 0.1)
  }
}

test "a star that's drawn in one stroke keeps its five points, and loses the lines inside it" {
  tips = polygon([(500, 100), (735, 824), (120, 376), (880, 376), (265, 824)])
  ring = silhouette_of(tips)
  expect tips.all(tip => ring.has(tip))
  expect area(places(ring)).is_near(1.1226 * 400.0 * 400.0, 500.0)
}

test "a figure of eight keeps both of its loops" {
  corners = polygon([(100, 300), (900, 700), (900, 300), (100, 700)])
  ring = silhouette_of(corners)
  expect is_simple(ring) and corners.all(corner => ring.has(corner))
}

test "a small curl at a corner is dropped" {
  ring = silhouette_of(polygon([(100, 100), (520, 100), (500, 80), (500, 500), (100, 500)]))
  expect not ring.has(at(520, 100))
  expect area(places(ring)).is_near(160_000.0, 50.0)
}

test "a corner is kept where its curl is dropped, whichever corner that is" {
  var corners = polygon([(102, 102), (520, 102), (498, 80), (498, 498), (102, 498)])
  var crossing = at(498, 102)
  for _ in 0..4 {
    expect silhouette_of(corners).any(point => (point.place() - crossing.place()).length() < 0.02)
    (corners, crossing) = (corners.map(quarter_turned), quarter_turned(crossing))
  }
}

fn quarter_turned(point: Point) -> Point { Point { x: at(600, 0).x - point.y, y: point.x } }

type Peg = Int where 0 <= it <= 5

test "any scribble gives a simple ring or nothing" (pegs: List<(Peg, Peg)>) {
  ring = silhouette_of(pegs.map(((x, y)) => at(30 * x, 30 * y)))
  expect ring.size < 3 or is_simple(ring)
}
