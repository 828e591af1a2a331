import random
import vectors { vec2 }
import ./gem { Cut, Gem }
import ./grid { Vector, sides }
import ./helpers {
  at, box, drawn, expect_corners, frame, is_inside, pierced, polygon, random_blocks, random_outline,
  regular, samples, spiral, star, tapped, toward,
}
import ./plane { arc, distance_to_segment }

fn expect_letter_l(seed: Int) {
  meant = places(polygon([(200, 100), (400, 100), (400, 700), (800, 700), (800, 900), (200, 900)]))
  corners = places(trace_outline(drawn(meant + meant[..1], seed: seed)).corners)
  expect corners.size == 6
  expect meant.all(place => corners.any(corner => (corner - place).length() < 9.0))
}

test "a shaky letter L comes out with its six corners and no others" (seed: u16) {
  expect_letter_l(seed)
}

test "a corner isn't beveled where a shake makes the line turn most sharply beside its tip" {
  expect_letter_l(
    each(230, 568, 648, 1107, 1413, 1419, 1462, 1772, 1963, 2008, 2048, 2444, 2617, 42027)
  )
}

test "a tapped corner is kept, however gentle it is" {
  corners = polygon([(100, 100), (500, 98), (900, 100), (900, 900), (100, 900)])
  expect trace_outline(tapped(corners)).corners.sorted() == corners.sorted()
}

test "any outline that's tapped out keeps every tap, from any corner and either way round" (
  seed: u16,
  is_backward: Bool,
) {
  meant = random_outline(seed, [5, 20, 100][seed % 3], seed % 80).corners
  first = seed % meant.size
  taps = arc(if is_backward { meant.reversed() } else { meant }, first, first - 1)

  // A tap that's this near the first would close the shape.
  if taps[1..].any(tap => (tap.place() - taps[0].place()).length() <= 30.0) { return }
  sketch = tapped(taps + taps[..1])
  expect sketch.is_closed()
  corners = trace_outline(sketch).corners
  expect taps.all(tap => corners.has(tap))
  expect area(places(corners)).is_near(area(places(meant)), 1.0)
}

test "a tapped point is kept, though its sides are a twentieth of a degree apart" {
  taps = polygon([(400, 400), (600, 400), (0, 25), (770, 505), (600, 600)])
  expect trace_outline(tapped(taps)).corners.has(at(0, 25))
}

test "any blocks that are drawn by a shaky hand keep every corner" (seed: u16) {
  blocks = random_blocks(seed).corners
  meant = places(arc(blocks, seed % blocks.size, seed - 1))
  corners = places(trace_outline(drawn(meant + meant[..1], seed: seed)).corners)
  for i, place in meant {
    (previous, next) = (meant[(i - 1).floor_mod(meant.size)], meant[(i + 1) % meant.size])
    if (place - previous).cross(next - place) == 0.0 { continue }
    expect corners.any(corner => (corner - place).length() < 9.0)
  }
}

type Reach = Int where 1 <= it <= 40

// A figure of eight that crosses itself at (500, 500), with a corner `reach` units from there.
fn eight(seed: Int, reach: Int) -> List<Vector> {
  var rng = random.new(seed)
  offsets: List<(Int, Int)> = [(-300, 0), (reach, 0), (250, -300), (0, -300), (0, 300)]
  (across, way) = (toward(rng.float() * 360.0), if rng.below(2) == 0 { 1.0 } else { -1.0 })
  corners = offsets.map(((x, y)) => vec2(F64(x), way * F64(y)).rotate(across) + 500.0)
  arc(corners, 2 + seed % 3, 1 + seed % 3)
}

test "a figure of eight keeps every tap, however near it is to the crossing" (
  seed: u16,
  reach: Reach,
) {
  taps = eight(seed, reach).map(Point.near)
  corners = trace_outline(tapped(taps)).corners
  expect taps.all(tap => corners.has(tap))
}

test "a figure of eight keeps a drawn corner that's near the crossing" (seed: u16, reach: Reach) {
  meant = eight(seed, reach)
  outline = trace_outline(Sketch { line: meant + meant[..1] })
  expect meant.all(corner => outline.corners.has(Point.near(corner)))
}

test "a fish keeps its tail, whether it's drawn or tapped" {
  fish = polygon([(50, 500), (400, 200), (900, 580), (900, 420), (400, 800)])
  for sketch in [tapped(fish), Sketch { line: places(fish + fish[..1]) }] {
    outline = trace_outline(sketch)
    expect fish.all(corner => outline.corners.has(corner))
    expect Gem.cut(outline, Cut {})?.top_count() == 2
  }
}

// A square of 600 units whose line runs on past one corner, to make a loop of `reach` squared / 2.
fn looped_square(reach: Int, seed: Int) -> List<Vector> {
  corners =
    places(polygon([(200, 200), (800, 200), (800, 800 + reach), (800 + reach, 800), (200, 800)]))
  turned = corners.map(place => if seed % 2 == 0 { place } else { vec2(1000.0 - place.x, place.y) })
  arc(turned, seed / 2 % 2, seed / 2 % 2 - 1)
}

type TappedReach = Int where 3 <= it <= 200
type DrawnReach = Int where 75 <= it <= 200

test "a loop that's tapped out keeps its taps, however small it is" (reach: TappedReach, seed: u8) {
  taps = looped_square(reach, seed).map(Point.near)
  corners = trace_outline(tapped(taps)).corners
  expect taps.all(tap => corners.has(tap))
}

test "a loop that's big enough to be cut alone is kept, and gets a top" (
  reach: DrawnReach,
  seed: u16,
) {
  meant = looped_square(reach, seed)
  outline = trace_outline(drawn(meant + meant[..1], seed: seed))
  expect meant.all(place => places(outline.corners).any(corner => (corner - place).length() < 9.0))
  expect Gem.cut(outline, Cut {})?.top_count() == 2
}

// How near a corner comes to a side that it isn't on.
fn least_gap(corners: [Point]) -> F64 {
  var least = F64.infinity()
  for side in sides(corners) {
    for corner in corners.filter(corner => corner != side.from and corner != side.to) {
      least = min(least, distance_to_segment(corner.place(), side.from.place(), side.to.place()))
    }
  }

  least
}

test "however a tapped line crosses itself, the taps that are farthest out are kept" (seed: u16) {
  var rng = random.new(seed)
  taps = List.filled_by(4 + seed % 6, _ => Point.near(vec2(rng.float(), rng.float()) * 1000.0))
  if taps[1..].any(tap => (tap.place() - taps[0].place()).length() <= 30.0) { return }
  sketch = tapped(taps)

  // A tap that lands on another part of the line gives way.
  if least_gap(taps) < 1.0 { return }
  corners = (trace_outline(sketch) catch :too_small { return }).corners
  for degrees in 0..360 by 10 {
    outward = toward(F64(degrees))
    expect corners.has(
      sketch.taps.max_by(tap => tap.place().dot(outward)) else panic("there are taps")
    )
  }
}

test "a tap that lands on another edge leaves the shape on both sides of it" {
  square = box(200, 200, 800, 800)
  corners = trace_outline(tapped(square[..3] + [at(each(495..=505), 200)] + square[3..])).corners
  expect square.all(corner => corners.has(corner))
}

// Taps on a few pegs, so that they often land on each other and on the lines between them.
fn on_pegs(seed: Int) -> List<Point> {
  var rng = random.new(seed)
  List.filled_by(4 + seed % 4, _ => at(100 + 200 * rng.below(5), 100 + 200 * rng.below(5)))
}

test "a tapped line that touches itself loses no more than its small curls" (seed: u16) {
  taps = on_pegs(seed)
  outline = trace_outline(tapped(taps)) catch :too_small { return }
  enclosed = samples(20).filter(place => is_inside(place, places(taps)))
  expect enclosed.count(place => not is_inside(place, places(outline.corners))) * 10
    <= enclosed.size
}

test "a tapped line that goes back over itself becomes a gem" {
  taps: List<(Int, Int)> = each(
    [(300, 300), (900, 600), (100, 200), (500, 100)],
    [(900, 600), (500, 400), (400, 100), (900, 400), (800, 700), (900, 600), (100, 200)],
  )
  expect Gem.cut(trace_outline(tapped(polygon(taps))), Cut {}) is not none
}

// Taps on pegs, some of which go out to a peg and straight back.
fn retracing(seed: Int) -> List<Point> {
  var rng = random.new(seed)
  var taps = List<Point>()
  for _ in 0..7 {
    taps.push(at(100 + 100 * rng.below(9), 100 + 100 * rng.below(9)))
    if taps.size >= 2 and rng.below(2) == 0 { taps.push(taps[taps.size - 2]) }
  }

  taps
}

test "a line that retraces itself leaves no gap too fine for the grid, and is cut" (
  seed: u16,
  cut: Cut,
) {
  outline = trace_outline(tapped(retracing(seed))) catch :too_small { return }
  expect least_gap(outline.corners) > 0.001
  expect Gem.cut(outline, cut) is not none
}

test "a line that's retraced still closes off the part of the shape that it touches" {
  taps =
    polygon([(300, 900), (900, 900), (300, 300), (500, 900), (100, 100), (900, 900), (700, 900)])
  expect area(places(trace_outline(tapped(taps)).corners)).is_near(160_000.0, 1.0)
}

test "nothing, a dot, a straight line and a tiny loop are refused" {
  for path in [
    polygon([]),
    polygon([(5, 5)]),
    polygon([(100, 100), (600, 300)]),
    box(100, 100, 130, 130),
  ] {
    expect trace_outline(drawn(places(path))) fails Refusal.too_small
  }
}

test "a saw with too many teeth is refused, and doesn't lose any" {
  teeth = star(70, vec2(500.0, 500.0), 400.0, 460.0)
  expect trace_outline(drawn(teeth)) fails Refusal.too_intricate
}

fn scribble(seed: Int) -> Sketch {
  var rng = random.new(seed)
  drawn(
    List.filled_by(3 + seed % 10, _ => vec2(rng.float(), rng.float()) * 600.0 + 200.0),
    seed: seed,
  )
}

test "a scribble that holds some area becomes a gem" (seed: u16, cut: Cut) {
  outline = trace_outline(scribble(seed)) catch :too_small { return }
  expect Gem.cut(outline, cut) is not none
}

test "a scribble in which two ridges meet at a hair's angle becomes a gem" {
  expect Gem.cut(trace_outline(scribble(5595)), Cut { tiers: 4 }) is not none
}

test "a hole is simplified just as an outline is, whichever way round it's drawn" (seed: u16) {
  stone = pierced(box(0, 0, 1000, 1000), [])
  meant = places(star(5, vec2(500.0, 500.0), 300.0, 130.0, degrees: seed).map(Point.near))
  for path in [meant + meant[..1], meant[..1] + meant.reversed(), spiral(400)] {
    sketch = drawn(path, seed: seed)
    expect trace_hole(sketch, stone) == pierced(stone.corners, [trace_outline(sketch).corners])
  }
}

test "a tapped hole keeps a corner, however gentle it is" {
  corners = polygon([(250, 250), (500, 248), (750, 250), (750, 350), (250, 350)])
  expect trace_hole(tapped(corners), frame()).holes[1].sorted() == corners.sorted()
}

fn round_stone(corners: Int) -> Outline { pierced(regular(corners, vec2(500.0, 500.0), 400.0), []) }

test "a hole is refused for the first reason that applies" {
  (speck, outside) = (tapped(box(0, 0, 40, 40)), tapped(box(0, 0, 100, 100)))
  expect trace_hole(speck, round_stone(117)) fails Refusal.too_small
  expect trace_hole(outside, round_stone(117)) fails Refusal.too_many_in_all
  expect trace_hole(outside, round_stone(116)) fails Refusal.not_in_stone
}

test "a round hole gets longer edges before it's refused for its corners, as an outline does" {
  sketch = drawn(spiral(360))
  room = trace_outline(sketch).corners.size - 1
  expect trace_hole(sketch, round_stone(max_corners - room)).holes[0].size <= room
  expect trace_hole(sketch, round_stone(max_corners - 4)) fails Refusal.too_many_in_all
}

test "a tiny loop is too small, as a hole or a gem, however its corners fall" {
  (width, height) = (each(10..40), each(0, 5, 10))
  sketch = drawn(places(polygon([
    (300, 300),
    (300 + width, 300),
    (300 + width / 2, 300 + height),
    (300, 300),
  ])))
  expect trace_outline(sketch) fails Refusal.too_small
  expect trace_hole(sketch, frame()) fails Refusal.too_small
}

test "a line of 400,000 units is cut, and one that's any longer is too tangled, even as a hole" {
  set_time_limit(2m)
  square = places(box(300, 300, 700, 700))
  laps = List.filled_by(4 * 250 + 1, i => square[i % 4])
  expect_corners(laps, square)

  longer = Sketch { line: laps + [vec2(301.0, 300.0)] }
  expect longer.is_closed()
  expect trace_outline(longer) fails Refusal.too_tangled
  expect trace_hole(longer, frame()) fails Refusal.too_tangled
}
