import random
import vectors { vec2 }
import ./grid { places }
import ./helpers { at, box, drawn, expect_corners, polygon, room_at, spiky, spiral, stroke, tapped }
import ./plane { distance_to_segment }
import ./sketch { Sketch }
import ./tracing { trace_outline }

test "a circle that overshoots its start has no spike, and stays close to the line" (seed: u16) {
  corners = places(trace_outline(drawn(spiral(400), seed: seed)).corners)
  expect 12 <= corners.size <= 32
  expect spiral(400).all(place => room_at(place, corners) < 22.0)
  expect spiral(360)[40..].all(place => room_at(place, corners) < 10.0)
}

test "a line is closed once it's back near its start, or has gone past it" {
  expect not drawn(spiral(8)).is_closed()
  expect not drawn(spiral(300)).is_closed()
  expect drawn(spiral(352)).is_closed()
  expect drawn(spiral(420)).is_closed()
}

// All of a shape but for the last `gap` units of its last edge.
fn stopping_short(corners: [Vector], gap: Int) -> List<Vector> {
  corners + [corners[0] + (corners[corners.size - 1] - corners[0]).normalize_or_zero() * F64(gap)]
}

fn expect_untrimmed(sketch: Sketch) {
  closed = close_line(sketch.line, sketch.taps)
  expect sketch.line.all(place => closed.has(place))
}

type Gap = Int where 0 <= it <= 200

test "a line that stops short keeps every corner, even one where it begins or ends" (
  seed: u16,
  gap: Gap,
) {
  meant = spiky(seed)
  path = stopping_short(meant, gap)
  for line in [path, path.reversed()] { expect_corners(line, meant) }
}

// Nearer than this to a sharp point, a shake can really carry one side across the other.
type ClearGap = Gap where it >= 30

test "nothing is trimmed from a shaky line that stops short" (seed: u16, gap: ClearGap) {
  path = stopping_short(spiky(seed), gap)
  for line in [path, path.reversed()] { expect_untrimmed(drawn(line, seed: seed)) }
}

test "a line that meets or nears itself on its way round can still stop short" (gap: ClearGap) {
  pentagram = polygon([(500, 100), (735, 824), (120, 376), (880, 376), (265, 824)])
  fish = polygon([(100, 380), (500, 750), (900, 500), (500, 250), (100, 620)])
  crown = polygon([
    (400, 400), (425, 150), (450, 400), (900, 400), (900, 900), (100, 900), (100, 400), (350, 400),
    (375, 150),
  ])

  for shape in [pentagram, fish, crown] {
    sketch = Sketch { line: stopping_short(places(shape), gap) }
    expect_untrimmed(sketch)
    if gap != 70 { expect sketch.is_closed() == (gap < 70) }
  }
}

test "wherever the pen is lifted, an unfinished shape is only cut within 70 units of the ring" (
  seed: u16,
) {
  meant = spiky(seed)
  line = drawn(meant + meant[..1], seed: seed).line
  for lifted in line.size / 2..line.size by 7 {
    is_at_ring = (line[lifted] - line[0]).length() <= 70.0
    expect Sketch { line: line[..=lifted] }.is_closed() == is_at_ring
  }
}

// A line round a square from 300 to 700, with its own beginning and end at the top left.
fn round_square(beginning: (Int, Int), end: [(Int, Int)]) -> Sketch {
  stroke([beginning, (700, 300), (700, 700), (300, 700)] + end)
}

test "a line that ends 70 units from its beginning is closed, but one that ends 71 away isn't" {
  expect round_square((300, 300), [(300, 370)]).is_closed()
  expect not round_square((300, 300), [(300, 371)]).is_closed()
}

test "a line that stops a hair from its first edge stays open, but one that crosses it doesn't" {
  short = round_square((150, 300), [(300, 301)])
  expect not short.is_closed()
  expect_untrimmed(short)
  for y in [300, 299, 150] {
    across = round_square((150, 300), [(300, y)])
    expect across.is_closed()
    expect_corners(across.line, places(box(300, 300, 700, 700)))
  }
}

test "a line that never comes to the ring stays open, though it runs beside its first edge" {
  expect not round_square((150, 300), [(300, 320), (400, 320)]).is_closed()
}

test "a flick of the pen as it lifts doesn't cost the first corner" {
  for flick in [(470, 262), (455, 255), (474, 270), (488, 264)] {
    sketch = stroke([(500, 220), (800, 800), (200, 800), (479, 260), flick])
    expect sketch.is_closed() and trace_outline(sketch).corners.has(at(500, 220))
  }
}

test "a line that goes by the ring without touching itself loses its overshoot" {
  sketch = stroke([(300, 300), (700, 300), (700, 700), (290, 700), (290, 200)])
  expect sketch.is_closed()
  expect_corners(sketch.line, places(box(290, 300, 700, 700)))
}

type Percent = Int where 1 <= it <= 200

// A lap that ends where it began, and then some percent of it again.
fn going_round(lap: [Vector], again: Int) -> List<Vector> {
  List.filled_by(lap.size + lap.size * again / 100, i => lap[i % (lap.size - 1)])
}

test "a line that goes over its beginning again is closed, whatever corners it goes round" (
  seed: u16,
  again: Percent,
) {
  meant = spiky(seed)
  lap = subdivide(meant + meant[..1], 5.0)
  line = going_round(lap, again)
  expect Sketch { line }.is_closed()
  expect_corners(line, meant)
}

test "a star that's drawn almost twice over is closed, and keeps its clefts" {
  meant = spiky(3)
  lap = subdivide(meant + meant[..1], 5.0)
  line = lap + lap[1..lap.size * 4 / 5]
  expect Sketch { line }.is_closed()
  expect_corners(line, meant)
}

// Once round a shape and `again` points further, from `early` points before its first corner, by a
// hand that has drifted by the time that it comes round.
fn overshooting(corners: [Vector], early: Int, again: Int, drift: Vector) -> List<Vector> {
  lap = subdivide(corners + corners[..1], 5.0)[1..]
  List.filled_by(early + lap.size + again + 1, i => {
    lap[(i - early - 1).floor_mod(lap.size)] + drift * min(F64(i) / F64(lap.size), 1.0)
  })
}

test "a thin band stays open while its inner side is drawn back along its outer side" (
  drawn_back: Percent,
) {
  outer = spiral(350)
  inner = outer.reversed().map(place => place.mix(vec2(500.0, 500.0), 0.07))
  expect not Sketch { line: outer + inner[..100 + drawn_back] }.is_closed()
}

type Early = Int where 0 <= it <= 15
type Again = Int where 14 <= it <= 60
type Drift = Int where -12 <= it <= 12

fn expect_points_kept(seed: Int, early: Int, again: Int, drift: Vector) {
  meant = spiky(seed)
  sketch = Sketch { line: overshooting(meant, early, again, drift) }
  expect sketch.is_closed()
  corners = places(trace_outline(sketch).corners)
  for i, tip in meant {
    // The join makes a turn of its own, and of two within 12 units only the sharper counts.
    reach = if i == 0 { 12.0 } else { 9.0 }
    expect corners.any(corner => distance_to_segment(corner, tip, tip + drift) < reach)
  }
}

test "a point that's drawn twice is kept, though the two passes cross below its tip" (
  seed: u16,
  early: Early,
  again: Again,
  x: Drift,
  y: Drift,
) {
  expect_points_kept(seed, early, again, vec2(F64(x), F64(y)))
}

test "a cleft that's drawn twice is kept, though the passes are joined right beside it" {
  expect_points_kept(2, 1, 14, vec2(10.0, 10.0))
}

// A box whose upper side has six narrow teeth, which point in or out.
fn comb(seed: Int) -> List<Vector> {
  var rng = random.new(seed)
  var corners: List<(Int, Int)> = [(200, 300)]
  for _ in 0..6 {
    (left, half) = (corners[corners.size - 1].0 + rng.between(25, 60), rng.between(12, 25))
    height = rng.between(30, 120) * if rng.below(2) == 0 { 1 } else { -1 }
    corners.extend([(left, 300), (left + half, 300 - height), (left + 2 * half, 300)])
  }

  places(polygon(corners + [(900, 300), (900, 800), (200, 800)]))
}

test "a line that begins among narrow teeth, and goes over some again, keeps them all" (
  seed: u16,
  again: Again,
) {
  meant = comb(seed)
  start = 20 + seed % 130
  line = overshooting(meant, 0, start + again, vec2(0.0, 0.0))[start..]
  corners = trace_outline(Sketch { line }).corners
  expect meant.all(corner => corners.has(Point.near(corner)))
}

test "a triangle that's gone over again a little to one side keeps its first point" {
  corners =
    trace_outline(stroke([(500, 100), (600, 800), (400, 800), (512, 100), (540, 300)])).corners
  expect corners.has(at(500, 100)) or corners.has(at(512, 100))
}

test "a second pass that ends just short of a sharp point doesn't cost that point" {
  meant = spiky(3615)
  corners =
    places(trace_outline(Sketch { line: overshooting(meant, 0, 55, vec2(7.0, 0.0)) }).corners)
  expect corners.any(corner => (corner - meant[1]).length() < 2.0)
}

test "a line that begins with a tap and runs past it keeps every corner" (
  seed: u16,
  again: Percent,
) {
  meant = spiky(seed)
  lap = subdivide(meant + meant[..1], 5.0)
  sketch = Sketch { line: going_round(lap, again), taps: [Point.near(meant[0])] }
  expect trace_outline(sketch).corners.sorted() == meant.map(Point.near).sorted()
}

test "a line that begins with a tap and goes by it keeps the tap, and loses its overshoot" {
  var sketch = tapped([at(300, 300)])
  for place in places(polygon([(700, 300), (700, 700), (280, 700), (280, 200)])) {
    sketch.draw_to(place)
  }

  expect sketch.is_closed()
  expect trace_outline(sketch).corners.sorted()
    == polygon([(280, 300), (280, 700), (300, 300), (700, 300), (700, 700)])
}
