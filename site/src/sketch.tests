import random
import vectors { vec2 }
import ./gem { Cut, Gem }
import ./grid { sides }
import ./helpers { box, polygon }
import ./plane { distance_to_segment }

// A line through some places, by a hand that shakes and a mouse that reports whole units.
fn drawn(path: [Vector], seed: Int = 0) -> Sketch {
  var rng = random.new(seed)
  var sketch = Sketch {}
  for place in subdivide(path, 3.0) {
    sketch.draw_to((place + vec2(rng.float() - 0.5, rng.float() - 0.5) * 3.0).map(n => n.round()))
  }

  sketch
}

fn tapped(corners: [Point]) -> Sketch {
  var sketch = Sketch {}
  for corner in corners { sketch.tap(corner.place()) }
  sketch
}

// Part of a circle of radius 300, which drifts outward by 12 units each time round.
fn spiral(degrees: Int) -> List<Vector> {
  List.filled_by(degrees, i => {
    angle = F64(i).to_radians()
    vec2(angle.cos(), angle.sin()) * (300.0 + F64(i) / 30.0) + 500.0
  })
}

fn distance_to(outline: Outline, place: Vector) -> F64 {
  distances = sides(outline.corners)
    .map(side => distance_to_segment(place, side.from.place(), side.to.place()))
  distances.min() else panic("an outline has sides")
}

test "a shaky letter L comes out with its six corners and no others" (seed: u16) {
  meant = places(polygon([(200, 100), (400, 100), (400, 700), (800, 700), (800, 900), (200, 900)]))
  corners = places(drawn(meant + meant[..1], seed: seed).outline().corners)
  expect corners.size == 6
  expect meant.all(place => corners.any(corner => (corner - place).length() < 9.0))
}

test "a turn of 50 degrees is a corner, but one of 15 isn't, and nor is a curve" {
  house =
    polygon([(100, 500), (500, 313), (900, 500), (900, 800), (500, 853), (100, 800), (100, 505)])
  ring = subdivide(places(house), 5.0)
  expect find_corners(ring).map(i => Point.near(ring[i])) == house[..4] + house[5..6]
  expect find_corners(spiral(360).map(place => (place - 500.0).normalize_or_zero() * 60.0))
    .is_empty()
}

test "a tapped corner is kept, however gentle it is" {
  corners = polygon([(100, 100), (500, 98), (900, 100), (900, 900), (100, 900)])
  expect tapped(corners).outline().corners.sorted() == corners.sorted()
}

test "a circle that overshoots its start has no spike, and stays close to the line" (seed: u16) {
  outline = drawn(spiral(400), seed: seed).outline()
  expect 12 <= outline.corners.size <= 32
  expect spiral(400).all(place => distance_to(outline, place) < 22.0)
  expect spiral(360)[40..].all(place => distance_to(outline, place) < 10.0)
}

test "a line is closed once it's back near its start, or has gone past it" {
  expect not drawn(spiral(8)).is_closed()
  expect not drawn(spiral(300)).is_closed()
  expect drawn(spiral(352)).is_closed()
  expect drawn(spiral(420)).is_closed()
}

test "taps close a shape only on its first corner" {
  square = box(100, 100, 500, 500)
  expect not tapped(square + polygon([(100, 150)])).is_closed()
  expect tapped(square + polygon([(110, 110)])).is_closed()
  expect tapped(square + polygon([(110, 110)])).outline().corners.sorted() == square.sorted()
}

test "nothing, a dot, a straight line and a tiny loop are refused" {
  for path in [
    polygon([]),
    polygon([(5, 5)]),
    polygon([(100, 100), (600, 300)]),
    box(100, 100, 130, 130),
  ] {
    expect drawn(places(path)).outline() fails Refusal.too_small
  }
}

test "a saw with too many teeth is refused, and doesn't lose any" {
  teeth = List.filled_by(140, i => {
    angle = (F64(i) * 360.0 / 140.0).to_radians()
    vec2(angle.cos(), angle.sin()) * (400.0 + F64(i % 2) * 60.0) + 500.0
  })

  expect drawn(teeth).outline() fails Refusal.too_intricate
}

fn scribble(seed: Int) -> Sketch {
  var rng = random.new(seed)
  drawn(
    List.filled_by(3 + seed % 10, _ => vec2(rng.float(), rng.float()) * 600.0 + 200.0),
    seed: seed,
  )
}

test "a scribble that holds some area becomes a gem" (seed: u16, cut: Cut) {
  outline = scribble(seed).outline() catch :too_small { return }
  expect Gem.cut(outline, cut) is not none
}

test "a scribble in which two ridges meet at a hair's angle becomes a gem" {
  expect Gem.cut(scribble(5595).outline(), Cut { tiers: 4 }) is not none
}
