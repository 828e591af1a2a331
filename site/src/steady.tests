import random
import vectors { vec2 }
import ./gem { Cut, Gem }
import ./grid { Point, places }
import ./helpers { has_just, polygon, regular, shaky, star, tapped, toward }
import ./plane { center, subdivide }
import ./sketch { Sketch }
import ./tracing { trace_outline }

const middle = vec2(500.0, 500.0)

// A shake can move a corner by up to this many units.
const slack = 8.9

fn corners_from(line: [Vector]) -> List<Point> {
  trace_outline(Sketch {}.with_stroke(line)).corners
}

// A shape in the middle of the tray, turned, with the area of a square that's `size` units wide.
fn placed(shape: [Vector], size: Int, degrees: Int) -> List<Vector> {
  (from, scale) = (center(shape), F64(size) / area(shape).sqrt())

  // `turned` rounds differently, which would change the lines that the fingerprints are of.
  along = toward(F64(degrees)) * scale
  shape.map(
    place => middle + along * (place.x - from.x) + along.perpendicular() * (place.y - from.y)
  )
}

// Once round a shape, by a hand that strays up to 1.5 units to either side.
fn wobbly(shape: [Vector], seed: Int) -> List<Vector> {
  var rng = random.new(seed)
  path = subdivide(shape + shape[..1], F64(3 + seed % 8))
  List.filled_by(path.size, i => {
    along = (path[min(i + 1, path.size - 1)] - path[max(i - 1, 0)]).normalize_or_zero()
    path[i] + along.perpendicular() * (rng.float() * 3.0 - 1.5)
  })
}

type Figure = triangle | square | pentagon | bar | letter_l | star

fn Figure.corners(self) -> List<Vector> {
  places(match self {
    :triangle => polygon([(0, 0), (100, 0), (50, 70)])
    :square => regular(4, middle, 100.0)
    :pentagon => regular(5, middle, 100.0)
    :bar => polygon([(0, 0), (100, 0), (100, 30), (0, 30)])
    :letter_l => polygon([(0, 0), (40, 0), (40, 60), (80, 60), (80, 100), (0, 100)])
    :star => star(5, middle, 100.0, 45.0).map(Point.near)
  })
}

// From about the smallest that can be cut to just under 100,000 square units.
fn small_size(seed: Int) -> Int { [55, 60, 70, 85, 100, 140, 200, 260, 314][seed % 9] }

fn has_one_edge_a_side(figure: Figure, seed: Int) -> Bool {
  meant = placed(figure.corners(), small_size(seed), seed)
  line = wobbly(if seed % 5 < 2 { meant.reversed() } else { meant }, seed)
  has_just(corners_from(line), meant, slack)
}

// These seeds give each size with each spacing of the shakes, both ways round. They're fixed, since
// in about one drawing in 1,000 a corner is found in the wrong place, and then has to be kept.
test "a small shape that's drawn within 1.5 units of straight has one edge a side" {
  figure = each(Figure.all)
  for seed in 0..360 { expect has_one_edge_a_side(figure, seed) }
}

test "a side is one edge though its ends stray to one side, and its middle to the other" {
  (size, way) = (each(55, 100, 300), each(-1.5, 1.5))
  meant = placed(Figure.square.corners(), size, 20)
  var line = List<Vector>()
  for i, from in meant {
    to = meant[(i + 1) % 4]
    aside = (to - from).normalize_or_zero().perpendicular() * way
    line.extend([
      from,
      from.mix(to, 0.1) + aside,
      from.mix(to, 0.5) - aside,
      from.mix(to, 0.9) + aside,
    ])
  }

  expect has_just(corners_from(line + line[..1]), meant, slack)
}

test "a side that's bent by more than a shake stays bent, however gently" {
  house = places(polygon([(400, 400), (450, each(394, 406)), (500, 400), (500, 480), (400, 480)]))
  expect corners_from(house + house[..1]).sorted() == house.map(Point.near).sorted()
}

test "a tap stays a corner, even in the middle of a small shape's straight side" {
  taps = polygon([(400, 400), (440, 401), (480, 400), (480, 480), (400, 480)])
  var sketch = tapped(taps[..3])
  for place in places(polygon([(481, 420), (479, 450), (480, 480), (440, 481), (400, 480)])) {
    sketch.draw_to(place)
  }

  expect trace_outline(sketch).corners.sorted() == taps.sorted()
}

test "a straight side is one edge, though it runs into a curve at each end" {
  (radius, seed) = (each(20.0, 45.0), each(0..40))
  ends = places(regular(40, middle, radius))
  pill = ends[..=20].map(place => place + vec2(0.0, 75.0))
    + (ends[20..] + ends[..1]).map(place => place - vec2(0.0, 75.0))
  expect corners_from(wobbly(pill, seed)).all(corner => (corner.place().y - 500.0).abs() > 50.0)
}

fn longest_edge(corners: [Vector]) -> F64 {
  lengths =
    List.filled_by(corners.size, i => (corners[i] - corners[(i + 1) % corners.size]).length())
  lengths.max() else panic("an outline has edges")
}

test "a circle of any small size has 12 edges or more, and no flat" {
  for radius in 29..=180 {
    circle = places(regular(90, middle, F64(radius), degrees: radius))
    corners = places(corners_from((circle + circle[..1]).map(place => place.map(n => n.round()))))
    expect corners.size >= 12 and longest_edge(corners) < 0.8 * F64(radius)
  }
}

// With an edge for every shake, the two smallest would have well over 26.
test "a small circle that shakes is still round, and doesn't keep every shake" {
  radius = each(30.0, 35.0, 50.0, 100.0)
  for seed in 0..80 {
    circle = places(regular(60, middle, radius, degrees: seed))
    corners = places(corners_from(wobbly(circle, seed)))
    expect 12 <= corners.size <= 26 and longest_edge(corners) < 0.8 * radius
    expect area(corners).is_near(area(circle), area(circle) / 10.0)
  }
}

test "a bar that's hardly wider than a shake isn't flattened or turned inside out" (seed: u16) {
  var rng = random.new(seed)
  (width, bow) = (3.0 + rng.float() * 3.0, rng.float() * 10.0 - 5.0)
  upper = List.filled_by(31, i => {
    vec2(50.0 + F64(i) * 30.0, 500.0 + bow * (F64(i) / 15.0 - 1.0).powi(2))
  })

  bar = upper + upper.reversed().map(place => place + vec2(0.0, width))
  outline = trace_outline(Sketch { line: bar + bar[..1] })
  expect area(places(outline.corners)) > area(bar) / 2.0
  expect Gem.cut(outline, Cut {}) is not none
}

// The sum of the corners of shapes that shake too much for every side to be one edge.
fn fingerprint(size: Int) -> Int {
  var total = 0
  for figure in Figure.all {
    for seed in 0..10 {
      line = shaky(wobbly(placed(figure.corners(), size, seed), seed), seed)
      total += corners_from(line).sum(corner => corner.x + 3 * corner.y)
    }
  }

  total
}

// These shapes are too large to be steadied. The sums are the program's own, so they only show a
// change, and not that the corners are right.
test "120 shaky shapes of over 100,000 square units keep the corners that were recorded" {
  expect fingerprint(320) == 9_792_927_389 and fingerprint(400) == 6_841_949_733
}
