import random
import vectors { vec2 }
import ./grid { Point, is_simple, places }
import ./helpers { box, has_just, pierced, polygon, spiral, tapped, toward }
import ./plane { arc, center, subdivide }
import ./sketch { Sketch }
import ./tracing { trace_hole, trace_outline }

fn stroke_round(path: [Vector]) -> Sketch { Sketch {}.with_stroke(path + path[..1]) }

test "a turn of 50 degrees is a corner, but one of 15 isn't, and nor is a curve" {
  house =
    polygon([(100, 500), (500, 313), (900, 500), (900, 800), (500, 853), (100, 800), (100, 505)])
  ring = subdivide(places(house), 5.0)
  expect find_corners(ring).map(i => Point.near(ring[i])) == house[..4] + house[5..6]
  expect find_corners(spiral(360).map(place => (place - 500.0).normalize_or_zero() * 60.0))
    .is_empty()
}

test "a corner between two curves is found at its very tip" {
  // A lens, made of two arcs of a circle.
  radius = each(60.0, 100.0, 300.0)
  upper = List.filled_by(61, i => {
    angle = F64(2 * i - 60).to_radians()
    vec2(angle.sin(), 0.5 - angle.cos()) * radius
  })

  ring = subdivide(upper + upper[1..60].map(place => -place), 5.0)
  expect find_corners(ring).map(i => ring[i]) == [upper[0], upper[60]]
}

test "a bar of 300 by 20 that's drawn with a shake isn't cut as a parallelogram" {
  shakes = List.filled_by(16, i => if i is 0 | 15 { 0 } else { 2 * (i % 2) - 1 })
  upper = List.filled_by(16, i => (350 + 20 * i, 500 - shakes[i]))
  lower = List.filled_by(16, i => (650 - 20 * i, 520 + shakes[i]))
  corners = trace_outline(stroke_round(places(polygon(upper + lower)))).corners
  expect has_just(corners, places(box(350, 500, 650, 520)), 2.0)
}

test "each end of a bar of 300 by 18 is one edge" {
  bar = places(box(350, 500, 650, 518))
  expect has_just(trace_outline(stroke_round(bar)).corners, bar, 0.0)
}

test "a square with two bevels has just its six corners, drawn or tapped, as a gem or a hole" {
  corners = polygon([(400, 400), (490, 400), (500, 410), (500, 490), (490, 500), (400, 500)])
  meant = places(corners)
  sketch = if each(false, true) { tapped(corners + corners[..1]) } else { stroke_round(meant) }
  expect has_just(trace_outline(sketch).corners, meant, 0.0)
  expect has_just(trace_hole(sketch, pierced(box(200, 200, 800, 800), [])).holes[0], meant, 0.0)
}

type Feature = bar | bevel | step | notch | stairs | teeth | blunt_point | round_end

// A shape about `width` units wide, with sides that are `short` and a turn of `degrees` by some.
fn Feature.corners(self, short: F64, degrees: Int, width: F64) -> List<Vector> {
  (gentle, steep) = (toward(F64(min(degrees, 90 - 36))) * short, toward(F64(degrees)) * short)
  (right, down) = (vec2(short, 0.0), vec2(0.0, short))
  (rising, falling) = (toward(-45.0) * short, toward(45.0) * short)
  moves: List<Vector> = match self {
    :bar => [vec2(width + 200.0, 0.0), down, vec2(-width - 200.0, 0.0)]
    :bevel => [vec2(width, 0.0), gentle]
    :step => [vec2(width / 2.0, 0.0), steep, vec2(width / 2.0, 0.0)]
    :notch => [vec2(width / 2.0, 0.0), down, right, -down, vec2(width / 2.0, 0.0)]
    :stairs => [vec2(width, 0.0), down, right, down, right]
    :teeth => [vec2(width, 0.0), falling, rising, falling, rising, vec2(50.0, 0.0)]
    :blunt_point => [vec2(width, 0.0), toward(-50.0) * 80.0, right, toward(50.0) * 80.0]
    :round_end => [vec2(width + 60.0, 0.0), falling, down, -rising, vec2(-width - 60.0, 0.0)]
  }

  var path: List<Vector> = [vec2(0.0, 0.0)]
  for move in moves { path.push(path[path.size - 1] + move) }
  end = path[path.size - 1]
  if self is :bar | :round_end { return path }
  path + [vec2(end.x, end.y + width), vec2(0.0, end.y + width)][..]
}

// One of any size, turned to any angle, and begun at any corner, either way round.
fn with_short_sides(feature: Feature, seed: Int, shortest: F64, degrees: Int) -> List<Vector> {
  var rng = random.new(seed)
  short = shortest + rng.float().powi(2) * 34.0
  shape = feature.corners(short, degrees, [70.0, 120.0, 250.0, 400.0][seed % 4])
  (middle, way) = (center(shape), toward(F64(rng.below(360))))
  var turned = shape.map(place => (place - middle).rotate(way) + 500.0)
  if rng.below(2) == 0 { turned.reverse() }
  first = rng.below(turned.size)
  arc(turned, first, first - 1)
}

type Turn = Int where 36 <= it <= 120

test "a side of over 12 units keeps both of its corners, and gets none between them" (
  feature: Feature,
  seed: u16,
  degrees: Turn,
) {
  meant = with_short_sides(feature, seed, 12.1, degrees)
  expect has_just(trace_outline(stroke_round(meant)).corners, meant, 0.001)
}

// Each place between two corners is up to a unit to one side, and all are rounded.
fn wavering(meant: [Vector], seed: Int) -> List<Vector> {
  var rng = random.new(seed), line = List<Vector>()
  for i, from in meant {
    to = meant[(i + 1) % meant.size]
    aside = (to - from).normalize_or_zero().perpendicular()
    side = subdivide([from, to], F64(6 + seed % 15))
    line.push(from)
    for place in side[1..side.size - 1] { line.push(place + aside * (rng.float() * 2.0 - 1.0)) }
  }

  line.map(place => place.map(n => n.round()))
}

fn survives_a_shake(feature: Feature, seed: Int, slack: F64) -> Bool {
  meant = with_short_sides(feature, seed, 14.0, [45, 90][seed % 2])
  has_just(trace_outline(stroke_round(wavering(meant, seed))).corners, meant, slack)
}

// The seeds of these two are fixed, since now and then a shake can't be told from a corner.
test "a short side between right angles keeps them, though the hand shakes" {
  feature = each(Feature.bar, Feature.notch, Feature.stairs)
  for seed in 0..100 { expect survives_a_shake(feature, seed, 2.0) }
}

test "a shake costs any other short side a corner in at most 2 drawings of 100" {
  feature = each(Feature.all)
  expect List.filled_by(100, seed => survives_a_shake(feature, seed, 4.0)).count(kept => kept) >= 98
}

// A polygon that doesn't meet itself, with many corners that are from 3 to 40 units apart.
fn nibbled(seed: Int) -> List<Point> {
  var rng = random.new(seed)
  var corners = box(300, 300, [400, 800][seed % 2], 700)
  for _ in 0..40 {
    i = 1 + rng.below(corners.size - 2)
    place = corners[i].place() + toward(F64(rng.below(360))) * (3.0 + rng.float() * 37.0)
    changed = corners[..=i] + [Point.near(place.map(n => n.round()))] + corners[i + 1..]
    is_apart = corners.all(corner => (corner.place() - place).length() > 4.0)
    if is_apart and (corners[0].place() - place).length() > 32.0 and is_simple(changed) {
      corners = changed
    }
  }

  corners
}

test "a shape that's only tapped out has just its taps, however near they are" (seed: u16) {
  taps = nibbled(seed)
  expect trace_outline(tapped(taps + taps[..1])).corners.sorted() == taps.sorted()
}

// Whether each side is over 12 units, each turn is a corner, and no other side comes by it.
fn is_all_corners(corners: [Vector]) -> Bool {
  for i, corner in corners {
    (before, after) = (item_at(corners, i - 1), item_at(corners, i + 1))
    degrees = degrees_between(corner - before, after - corner).abs()
    if (after - corner).length() <= 12.0 or not (36.0 <= degrees <= 165.0) { return false }
    for other in i + 1..i + corners.size - 1 {
      gap = distance_to_segment(corner, item_at(corners, other), item_at(corners, other + 1))
      if gap < 4.0 { return false }
    }
  }

  is_simple(corners.map(Point.near))
}

// A box with spikes and dents beside its corners, begun at any of those.
fn chipped(seed: Int) -> List<Vector> {
  var rng = random.new(seed)
  var corners = places(box(300, 300, [380, 500, 800][seed % 3], 500))
  for _ in 0..seed % 40 {
    i = rng.below(corners.size)
    place = item_at(corners, i + rng.below(2)) + (vec2(rng.float(), rng.float()) - 0.5) * 50.0
    changed = corners[..=i] + [place.map(n => n.round())] + corners[i + 1..]
    if is_all_corners(changed) { corners = changed }
  }

  arc(corners, seed % corners.size, seed - 1)
}

test "a clean line keeps every spike and dent, however shallow, even where it begins" {
  set_time_limit(2m)
  for seed in 0..1000 {
    meant = chipped(seed)
    expect has_just(trace_outline(stroke_round(meant)).corners, meant, 0.001)
  }
}
