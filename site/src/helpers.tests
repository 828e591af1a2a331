// Shapes, sketches and measures that several files of tests share.
import random
import vectors { vec2 }
import ./grid { Point, Vector, places }
import ./outline { Outline }
import ./plane { arc, distance_to_segment, subdivide }
import ./sketch { Sketch }
import ./tracing { trace_outline }

// A point, in the tray's units.
pub fn at(x: Int, y: Int) -> Point { Point.near(vec2(F64(x), F64(y))) }

pub fn polygon(corners: [(Int, Int)]) -> List<Point> { corners.map(((x, y)) => at(x, y)) }

pub fn box(left: Int, top: Int, right: Int, bottom: Int) -> List<Point> {
  polygon([(left, top), (right, top), (right, bottom), (left, bottom)])
}

pub fn outline_of(corners: [(Int, Int)]) -> Outline {
  Outline.of(polygon(corners)) else panic("the test's outline isn't simple")
}

pub fn pierced(rim: [Point], holes: [List<Point>]) -> Outline {
  var outline = Outline.of(rim) else panic("the test's outline isn't simple")
  for hole in holes {
    outline = outline.with_hole(hole) else panic("the test's hole isn't clear in the stone")
  }

  outline
}

// A box with a square hole in its middle, which leaves 200 units all round.
pub fn frame() -> Outline { pierced(box(200, 200, 800, 800), [box(400, 400, 600, 600)]) }

// The direction that's this many degrees clockwise from the right.
pub fn toward(degrees: F64) -> Vector {
  vec2(degrees.to_radians().cos(), degrees.to_radians().sin())
}

// Turned about the middle of the tray.
pub fn turned(place: Vector, degrees: Int) -> Vector {
  (place - 500.0).rotate(toward(F64(degrees))) + 500.0
}

// A polygon with equal sides, which runs clockwise.
pub fn regular(corners: Int, middle: Vector, radius: F64, degrees: Int = 0) -> List<Point> {
  spokes(corners, degrees).map(way => Point.near(middle + way * radius))
}

// Its points are `outer` units from its middle, and its clefts are `inner`. It begins at a point.
pub fn star(points: Int, middle: Vector, outer: F64, inner: F64, degrees: Int = 0) -> List<Vector> {
  ways = spokes(2 * points, degrees)
  List.filled_by(ways.size, i => middle + ways[i] * [outer, inner][i % 2])
}

// A star with four to six points of uneven length, from any of its corners and either way round.
pub fn spiky(seed: Int) -> List<Vector> {
  var rng = random.new(seed)
  size = 2 * rng.between(4, 6)
  (tilt, way) = (rng.float() * 360.0, if rng.below(2) == 0 { 1.0 } else { -1.0 })
  first = rng.below(2)
  List.filled_by(size, i => {
    radius = if i % 2 == first { 340.0 + rng.float() * 120.0 } else { 100.0 + rng.float() * 30.0 }
    (toward(tilt + way * F64(i) * 360.0 / F64(size)) * radius + 500.0).map(n => n.round())
  })
}

// Part of a circle of radius 300, which drifts outward by 12 units each time round.
pub fn spiral(degrees: Int) -> List<Vector> {
  List.filled_by(degrees, i => toward(F64(i)) * (300.0 + F64(i) / 30.0) + 500.0)
}

// Directions that are evenly spaced, clockwise from the first.
fn spokes(count: Int, degrees: Int) -> List<Vector> {
  List.filled_by(count, i => toward(F64(degrees) + F64(i) * 360.0 / F64(count)))
}

// Places all over the tray, this many units apart, and clear of any line between round numbers.
pub fn samples(spacing: Int) -> List<Vector> {
  across = 1000 / spacing
  List.filled_by(across * across, i => {
    vec2(F64(i % across) + 0.3183, F64(i / across) + 0.7071) * F64(spacing)
  })
}

// Whether a polygon winds round a place, which is how SVG decides what to fill.
pub fn is_inside(place: Vector, polygon: [Vector]) -> Bool { turns_round(place, polygon) != 0 }

pub fn turns_round(place: Vector, polygon: [Vector]) -> Int {
  var winding = 0
  for i, from in polygon {
    to = polygon[(i + 1) % polygon.size]
    side = (to - from).cross(place - from)
    if from.y <= place.y < to.y and side > 0.0 { winding += 1 }
    if to.y <= place.y < from.y and side < 0.0 { winding -= 1 }
  }

  winding
}

// Whether a place is inside the first of some rings, and in none of the others.
pub fn is_in_shape(place: Vector, rings: [List<Point>]) -> Bool {
  is_inside(place, places(rings[0])) and not rings[1..].any(ring => is_inside(place, places(ring)))
}

// How far a place is from the nearest side of a polygon.
pub fn room_at(place: Vector, polygon: [Vector]) -> F64 {
  distances = List.filled_by(polygon.size, i => {
    distance_to_segment(place, polygon[i], polygon[(i + 1) % polygon.size])
  })

  distances.min() else panic("a polygon has sides")
}

// A stroke through some places, by a hand that shakes and a mouse that reports whole units.
pub fn shaky(path: [Vector], seed: Int) -> List<Vector> {
  var rng = random.new(seed)
  subdivide(path, 3.0)
    .map(place => (place + vec2(rng.float() - 0.5, rng.float() - 0.5) * 3.0).map(n => n.round()))
}

pub fn drawn(path: [Vector], seed: Int = 0) -> Sketch { Sketch {}.with_stroke(shaky(path, seed)) }

// A stroke through some places, by a hand that doesn't shake.
pub fn stroke(path: [(Int, Int)]) -> Sketch { Sketch { line: places(polygon(path)) } }

pub fn tapped(corners: [Point]) -> Sketch {
  var sketch = Sketch {}
  for corner in corners { sketch.tap(corner.place()) }
  sketch
}

// There's a corner within `slack` units of each that was meant, and there's no other.
pub fn has_just(corners: [Point], meant: [Vector], slack: F64) -> Bool {
  corners.size == meant.size
    and meant.all(place => corners.any(corner => (corner.place() - place).length() <= slack))
}

pub fn expect_corners(line: [Vector], meant: [Vector]) {
  expect trace_outline(Sketch { line }).corners.sorted() == meant.map(Point.near).sorted()
}

// Two squares, 300 and `small` units wide, joined by a bar that's `waist` units wide.
pub fn dumbbell(small: Int, waist: Int) -> Outline {
  upper: List<(Int, Int)> = [
    (100, 150),
    (400, 150),
    (400, waist / 2),
    (600, waist / 2),
    (600, small / 2),
    (600 + small, small / 2),
  ]
  outline_of(upper.map(((x, y)) => (x, 500 - y)) + upper.reversed().map(((x, y)) => (x, 500 + y)))
}

// A jagged outline with its corners on a lattice. On a coarse lattice many edges are parallel or in
// line, and so many meetings happen at the same moment.
pub fn random_outline(seed: Int, spacing: Int, tries: Int) -> Outline {
  var rng = random.new(seed)
  var corners = box(400, 400, 600, 600)
  for _ in 0..tries {
    var changed = copy corners
    place = at(rng.between(0, 1000 / spacing) * spacing, rng.between(0, 1000 / spacing) * spacing)
    changed.insert(rng.below(corners.size), place)
    if Outline.of(changed) is not none { corners = changed }
  }

  Outline.of(corners) else panic("each change was checked")
}

// An outline made of square blocks, in which nearly every meeting is head on.
pub fn random_blocks(seed: Int) -> Outline {
  var rng = random.new(seed)
  var corners = box(400, 400, 500, 500)
  for _ in 0..60 {
    i = rng.below(corners.size)
    (from, to) = (corners[i].place(), corners[(i + 1) % corners.size].place())
    outward = (from - to).perpendicular()
    grown = without_spurs(
      corners[..=i] + [Point.near(from + outward), Point.near(to + outward)] + corners[i + 1..]
    )
    if Outline.of(grown) is not none { corners = grown }
  }

  Outline.of(corners) else panic("each change was checked")
}

fn without_spurs(take ring: List<Point>) -> List<Point> {
  for i in 0..ring.size {
    if ring.size > 4 and ring[i] == ring[(i + 2) % ring.size] {
      return without_spurs(arc(ring, i + 3, i))
    }
  }

  ring
}

// The same outline with whichever fit of some holes on a lattice: boxes, diamonds and jagged ones.
pub fn with_random_holes(take outline: Outline, seed: Int, spacing: Int) -> Outline {
  var rng = random.new(seed)
  (places_across, longest) = (1000 / spacing, max(200 / spacing, 2))
  for _ in 0..[20, 100, 400][seed % 3] {
    (x, y) = (rng.between(0, places_across), rng.between(0, places_across))
    (width, height) = (rng.between(1, longest), rng.between(1, longest))
    steps: List<(Int, Int)> = match rng.below(3) {
      0 => [(0, 0), (width, 0), (width, height), (0, height)]
      1 => [(0, -height), (width, 0), (0, height), (-width, 0)]
      else =>
        List.filled_by(rng.between(3, 7), _ => (rng.between(0, longest), rng.between(0, longest)))
    }

    hole = steps.map(((right, down)) => at((x + right) * spacing, (y + down) * spacing))
    if outline.with_hole(hole) is some(more) { outline = more }
  }

  outline
}
