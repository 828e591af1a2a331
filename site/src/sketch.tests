import random
import vectors { vec2 }
import ./corners { find_corners }
import ./gem { Cut, Gem }
import ./grid { places, sides }
import ./helpers {
  at, box, drawn, frame, is_inside, pierced, polygon, random_blocks, random_outline, regular,
  room_at, samples, shaky, star, tapped, toward,
}
import ./outline { Outline, max_corners }
import ./plane { arc, area, distance_to_segment, subdivide }
import ./refusal { Refusal }
import ./seam { close_line }
import ./tracing { trace_hole, trace_outline }

// Part of a circle of radius 300, which drifts outward by 12 units each time round.
fn spiral(degrees: Int) -> List<Vector> {
  List.filled_by(degrees, i => toward(F64(i)) * (300.0 + F64(i) / 30.0) + 500.0)
}

fn expect_letter_l(seed: Int) {
  meant = places(polygon([(200, 100), (400, 100), (400, 700), (800, 700), (800, 900), (200, 900)]))
  corners = places(trace_outline(drawn(meant + meant[..1], seed: seed)).corners)
  expect corners.size == 6
  expect meant.all(place => corners.any(corner => (corner - place).length() < 9.0))
}

test "a shaky letter L comes out with its six corners and no others" (seed: u16) {
  expect_letter_l(seed)
}

test "a corner isn't beveled where a shake makes the line turn most sharply beside its tip" {
  expect_letter_l(
    each(230, 568, 648, 1107, 1413, 1419, 1462, 1772, 1963, 2008, 2048, 2444, 2617, 42027)
  )
}

test "a turn of 50 degrees is a corner, but one of 15 isn't, and nor is a curve" {
  house =
    polygon([(100, 500), (500, 313), (900, 500), (900, 800), (500, 853), (100, 800), (100, 505)])
  ring = subdivide(places(house), 5.0)
  expect find_corners(ring).map(i => Point.near(ring[i])) == house[..4] + house[5..6]
  expect find_corners(spiral(360).map(place => (place - 500.0).normalize_or_zero() * 60.0))
    .is_empty()
}

test "a corner between two curves is found at its very tip" {
  // A lens, made of two arcs of a circle.
  radius = each(60.0, 100.0, 300.0)
  upper = List.filled_by(61, i => {
    angle = F64(2 * i - 60).to_radians()
    vec2(angle.sin(), 0.5 - angle.cos()) * radius
  })

  ring = subdivide(upper + upper[1..60].map(place => -place), 5.0)
  expect find_corners(ring).map(i => ring[i]) == [upper[0], upper[60]]
}

test "a tapped corner is kept, however gentle it is" {
  corners = polygon([(100, 100), (500, 98), (900, 100), (900, 900), (100, 900)])
  expect trace_outline(tapped(corners)).corners.sorted() == corners.sorted()
}

test "any outline that's tapped out keeps every tap, from any corner and either way round" (
  seed: u16,
  is_backward: Bool,
) {
  meant = random_outline(seed, [5, 20, 100][seed % 3], seed % 80).corners
  first = seed % meant.size
  taps = arc(if is_backward { meant.reversed() } else { meant }, first, first - 1)

  // A tap that's this near the first would close the shape.
  if taps[1..].any(tap => (tap.place() - taps[0].place()).length() <= 30.0) { return }
  sketch = tapped(taps + taps[..1])
  expect sketch.is_closed()
  corners = trace_outline(sketch).corners
  expect taps.all(tap => corners.has(tap))
  expect area(places(corners)).is_near(area(places(meant)), 1.0)
}

test "a tapped point is kept, though its sides are a twentieth of a degree apart" {
  taps = polygon([(400, 400), (600, 400), (0, 25), (770, 505), (600, 600)])
  expect trace_outline(tapped(taps)).corners.has(at(0, 25))
}

test "any blocks that are drawn by a shaky hand keep every corner" (seed: u16) {
  blocks = random_blocks(seed).corners
  meant = places(arc(blocks, seed % blocks.size, seed - 1))
  corners = places(trace_outline(drawn(meant + meant[..1], seed: seed)).corners)
  for i, place in meant {
    (previous, next) = (meant[(i - 1).floor_mod(meant.size)], meant[(i + 1) % meant.size])
    if (place - previous).cross(next - place) == 0.0 { continue }
    expect corners.any(corner => (corner - place).length() < 9.0)
  }
}

test "a circle that overshoots its start has no spike, and stays close to the line" (seed: u16) {
  corners = places(trace_outline(drawn(spiral(400), seed: seed)).corners)
  expect 12 <= corners.size <= 32
  expect spiral(400).all(place => room_at(place, corners) < 22.0)
  expect spiral(360)[40..].all(place => room_at(place, corners) < 10.0)
}

test "a line is closed once it's back near its start, or has gone past it" {
  expect not drawn(spiral(8)).is_closed()
  expect not drawn(spiral(300)).is_closed()
  expect drawn(spiral(352)).is_closed()
  expect drawn(spiral(420)).is_closed()
}

// A star with four to six points of uneven length, from any of its corners and either way round.
fn spiky(seed: Int) -> List<Vector> {
  var rng = random.new(seed)
  size = 2 * rng.between(4, 6)
  (tilt, way) = (rng.float() * 360.0, if rng.below(2) == 0 { 1.0 } else { -1.0 })
  first = rng.below(2)
  List.filled_by(size, i => {
    radius = if i % 2 == first { 340.0 + rng.float() * 120.0 } else { 100.0 + rng.float() * 30.0 }
    (toward(tilt + way * F64(i) * 360.0 / F64(size)) * radius + 500.0).map(n => n.round())
  })
}

// All of a shape but for the last `gap` units of its last edge.
fn stopping_short(corners: [Vector], gap: Int) -> List<Vector> {
  corners + [corners[0] + (corners[corners.size - 1] - corners[0]).normalize_or_zero() * F64(gap)]
}

fn expect_corners(line: [Vector], meant: [Vector]) {
  expect trace_outline(Sketch { line }).corners.sorted() == meant.map(Point.near).sorted()
}

fn expect_untrimmed(sketch: Sketch) {
  closed = close_line(sketch.line, sketch.taps)
  expect sketch.line.all(place => closed.has(place))
}

type Gap = Int where 0 <= it <= 200

test "a line that stops short keeps every corner, even one where it begins or ends" (
  seed: u16,
  gap: Gap,
) {
  meant = spiky(seed)
  path = stopping_short(meant, gap)
  for line in [path, path.reversed()] { expect_corners(line, meant) }
}

// Nearer than this to a sharp point, a shake can really carry one side across the other.
type ClearGap = Gap where it >= 30

test "nothing is trimmed from a shaky line that stops short" (seed: u16, gap: ClearGap) {
  path = stopping_short(spiky(seed), gap)
  for line in [path, path.reversed()] { expect_untrimmed(drawn(line, seed: seed)) }
}

test "a line that meets or nears itself on its way round can still stop short" (gap: ClearGap) {
  pentagram = polygon([(500, 100), (735, 824), (120, 376), (880, 376), (265, 824)])
  fish = polygon([(100, 380), (500, 750), (900, 500), (500, 250), (100, 620)])
  crown = polygon([
    (400, 400), (425, 150), (450, 400), (900, 400), (900, 900), (100, 900), (100, 400), (350, 400),
    (375, 150),
  ])

  for shape in [pentagram, fish, crown] {
    sketch = Sketch { line: stopping_short(places(shape), gap) }
    expect_untrimmed(sketch)
    if gap != 70 { expect sketch.is_closed() == (gap < 70) }
  }
}

test "wherever the pen is lifted, an unfinished shape is only cut within 70 units of the ring" (
  seed: u16,
) {
  meant = spiky(seed)
  line = drawn(meant + meant[..1], seed: seed).line
  for lifted in line.size / 2..line.size by 7 {
    is_at_ring = (line[lifted] - line[0]).length() <= 70.0
    expect Sketch { line: line[..=lifted] }.is_closed() == is_at_ring
  }
}

fn stroke(path: [(Int, Int)]) -> Sketch { Sketch { line: places(polygon(path)) } }

// A line round a square from 300 to 700, with its own beginning and end at the top left.
fn round_square(beginning: (Int, Int), end: [(Int, Int)]) -> Sketch {
  stroke([beginning, (700, 300), (700, 700), (300, 700)] + end)
}

test "a line that ends 70 units from its beginning is closed, but one that ends 71 away isn't" {
  expect round_square((300, 300), [(300, 370)]).is_closed()
  expect not round_square((300, 300), [(300, 371)]).is_closed()
}

test "a line that stops a hair from its first edge stays open, but one that crosses it doesn't" {
  short = round_square((150, 300), [(300, 301)])
  expect not short.is_closed()
  expect_untrimmed(short)
  for y in [300, 299, 150] {
    across = round_square((150, 300), [(300, y)])
    expect across.is_closed()
    expect_corners(across.line, places(box(300, 300, 700, 700)))
  }
}

test "a line that never comes to the ring stays open, though it runs beside its first edge" {
  expect not round_square((150, 300), [(300, 320), (400, 320)]).is_closed()
}

test "a flick of the pen as it lifts doesn't cost the first corner" {
  for flick in [(470, 262), (455, 255), (474, 270), (488, 264)] {
    sketch = stroke([(500, 220), (800, 800), (200, 800), (479, 260), flick])
    expect sketch.is_closed() and trace_outline(sketch).corners.has(at(500, 220))
  }
}

test "a line that goes by the ring without touching itself loses its overshoot" {
  sketch = stroke([(300, 300), (700, 300), (700, 700), (290, 700), (290, 200)])
  expect sketch.is_closed()
  expect_corners(sketch.line, places(box(290, 300, 700, 700)))
}

type Percent = Int where 1 <= it <= 200

// A lap that ends where it began, and then some percent of it again.
fn going_round(lap: [Vector], again: Int) -> List<Vector> {
  List.filled_by(lap.size + lap.size * again / 100, i => lap[i % (lap.size - 1)])
}

test "a line that goes over its beginning again is closed, whatever corners it goes round" (
  seed: u16,
  again: Percent,
) {
  meant = spiky(seed)
  lap = subdivide(meant + meant[..1], 5.0)
  line = going_round(lap, again)
  expect Sketch { line }.is_closed()
  expect_corners(line, meant)
}

test "a star that's drawn almost twice over is closed, and keeps its clefts" {
  meant = spiky(3)
  lap = subdivide(meant + meant[..1], 5.0)
  line = lap + lap[1..lap.size * 4 / 5]
  expect Sketch { line }.is_closed()
  expect_corners(line, meant)
}

// Once round a shape and `again` points further, from `early` points before its first corner, by a
// hand that has drifted by the time that it comes round.
fn overshooting(corners: [Vector], early: Int, again: Int, drift: Vector) -> List<Vector> {
  lap = subdivide(corners + corners[..1], 5.0)[1..]
  List.filled_by(early + lap.size + again + 1, i => {
    lap[(i - early - 1).floor_mod(lap.size)] + drift * min(F64(i) / F64(lap.size), 1.0)
  })
}

test "a thin band stays open while its inner side is drawn back along its outer side" (
  drawn_back: Percent,
) {
  outer = spiral(350)
  inner = outer.reversed().map(place => place.mix(vec2(500.0, 500.0), 0.07))
  expect not Sketch { line: outer + inner[..100 + drawn_back] }.is_closed()
}

type Early = Int where 0 <= it <= 15
type Again = Int where 14 <= it <= 60
type Drift = Int where -12 <= it <= 12

fn expect_points_kept(seed: Int, early: Int, again: Int, drift: Vector) {
  meant = spiky(seed)
  sketch = Sketch { line: overshooting(meant, early, again, drift) }
  expect sketch.is_closed()
  corners = places(trace_outline(sketch).corners)
  for i, tip in meant {
    // The join makes a turn of its own, and of two within 12 units only the sharper counts.
    reach = if i == 0 { 12.0 } else { 9.0 }
    expect corners.any(corner => distance_to_segment(corner, tip, tip + drift) < reach)
  }
}

test "a point that's drawn twice is kept, though the two passes cross below its tip" (
  seed: u16,
  early: Early,
  again: Again,
  x: Drift,
  y: Drift,
) {
  expect_points_kept(seed, early, again, vec2(F64(x), F64(y)))
}

test "a cleft that's drawn twice is kept, though the passes are joined right beside it" {
  expect_points_kept(2, 1, 14, vec2(10.0, 10.0))
}

// A box whose upper side has six narrow teeth, which point in or out.
fn comb(seed: Int) -> List<Vector> {
  var rng = random.new(seed)
  var corners: List<(Int, Int)> = [(200, 300)]
  for _ in 0..6 {
    (left, half) = (corners[corners.size - 1].0 + rng.between(25, 60), rng.between(12, 25))
    height = rng.between(30, 120) * if rng.below(2) == 0 { 1 } else { -1 }
    corners.extend([(left, 300), (left + half, 300 - height), (left + 2 * half, 300)])
  }

  places(polygon(corners + [(900, 300), (900, 800), (200, 800)]))
}

test "a line that begins among narrow teeth, and goes over some again, keeps them all" (
  seed: u16,
  again: Again,
) {
  meant = comb(seed)
  start = 20 + seed % 130
  line = overshooting(meant, 0, start + again, vec2(0.0, 0.0))[start..]
  corners = trace_outline(Sketch { line }).corners
  expect meant.all(corner => corners.has(Point.near(corner)))
}

test "a triangle that's gone over again a little to one side keeps its first point" {
  corners =
    trace_outline(stroke([(500, 100), (600, 800), (400, 800), (512, 100), (540, 300)])).corners
  expect corners.has(at(500, 100)) or corners.has(at(512, 100))
}

test "a second pass that ends just short of a sharp point doesn't cost that point" {
  meant = spiky(3615)
  corners =
    places(trace_outline(Sketch { line: overshooting(meant, 0, 55, vec2(7.0, 0.0)) }).corners)
  expect corners.any(corner => (corner - meant[1]).length() < 2.0)
}

test "a line that begins with a tap and runs past it keeps every corner" (
  seed: u16,
  again: Percent,
) {
  meant = spiky(seed)
  lap = subdivide(meant + meant[..1], 5.0)
  sketch = Sketch { line: going_round(lap, again), taps: [Point.near(meant[0])] }
  expect trace_outline(sketch).corners.sorted() == meant.map(Point.near).sorted()
}

test "a line that begins with a tap and goes by it keeps the tap, and loses its overshoot" {
  var sketch = tapped([at(300, 300)])
  for place in places(polygon([(700, 300), (700, 700), (280, 700), (280, 200)])) {
    sketch.draw_to(place)
  }

  expect sketch.is_closed()
  expect trace_outline(sketch).corners.sorted()
    == polygon([(280, 300), (280, 700), (300, 300), (700, 300), (700, 700)])
}

test "taps close a shape only on its first corner" {
  square = box(100, 100, 500, 500)
  expect not tapped(square + polygon([(100, 150)])).is_closed()
  expect tapped(square + polygon([(110, 110)])).is_closed()
  expect trace_outline(tapped(square + polygon([(110, 110)]))).corners.sorted() == square.sorted()
}

// A shape in pieces that join end to end. The breaks are at corners or halfway along edges, and are
// well apart, since a line is closed as soon as its ends come near each other.
fn pieces_of(corners: [Vector], seed: Int) -> List<List<Vector>> {
  var rng = random.new(seed), lap = List<Vector>(), breaks = List<Int>()
  for i, corner in corners {
    lap.extend([corner, corner.mix(corners[(i + 1) % corners.size], 0.5)])
  }

  var positions = List.filled_by(lap.size, i => i)
  rng.shuffle(edit positions)
  for i in positions {
    is_apart = breaks.all(other => (lap[other] - lap[i]).length() > 100.0)
    if is_apart and breaks.size < 2 + seed % 5 { breaks.push(i) }
  }

  breaks.sort()
  pieces = List.filled_by(breaks.size, i => arc(lap, breaks[i], breaks[(i + 1) % breaks.size]))
  arc(pieces, seed % pieces.size, seed - 1)
}

// Each stroke begins at either end of the line so far, or is drawn backward into the loose end.
fn strokes_of(corners: [Vector], seed: Int) -> List<List<Vector>> {
  var rng = random.new(seed), pieces = pieces_of(corners, seed), strokes = List<List<Vector>>()
  var loose_end: Vector? = none
  while not pieces.is_empty() {
    piece = if rng.below(2) == 0 {
      pieces.remove(0)
    } else {
      pieces.remove(pieces.size - 1).reversed()
    }

    is_backward = piece[0] == loose_end and rng.below(2) == 0
    strokes.push(if is_backward { piece.reversed() } else { piece })
    loose_end = piece.last()
  }

  strokes
}

// The shape has to be closed by the last stroke, and not before.
fn outline_from(strokes: [List<Vector>]) -> Outline {
  var sketch = Sketch {}
  for i, path in strokes {
    sketch = sketch.with_stroke(path)
    expect sketch.is_closed() == (i == strokes.size - 1)
  }

  trace_outline(sketch)
}

test "a shape that's drawn in strokes has just its own corners, whichever end each begins at" (
  seed: u16,
) {
  meant = spiky(seed)
  expect outline_from(strokes_of(meant, seed)).corners.sorted() == meant.map(Point.near).sorted()
}

test "shaky strokes keep every corner and make one top, whichever end each begins at" (seed: u16) {
  triangle = polygon([(500, 250), (200, 800), (800, 800)])
  heart = polygon([
    (500, 400), (560, 290), (700, 260), (810, 380), (500, 860), (190, 380), (300, 260), (440, 290),
  ])

  for meant in [places(triangle), places(heart)] {
    outline = outline_from(strokes_of(meant, seed).map(path => shaky(path, seed)))
    corners = places(outline.corners)
    expect meant.all(place => corners.any(corner => (corner - place).length() < 12.0))
    expect area(corners).is_near(area(meant), area(meant) / 20.0)
    expect Gem.cut(outline, Cut {})?.top_count() == 1
  }
}

// The rules for joining a stroke, in whole numbers.
fn joined_plainly(line: [(Int, Int)], path: [(Int, Int)]) -> List<(Int, Int)> {
  (ring, loose) = (line[0], line[line.size - 1])
  (begins, finishes) = (path[0], path[path.size - 1])
  reach = 70 * 70
  if squared(begins, ring) <= reach and squared(begins, ring) < squared(begins, loose) {
    if path.any(place => squared(place, ring) > reach) { return line.reversed() + path }
  }

  if squared(begins, ring) > reach and squared(begins, loose) > reach {
    if squared(finishes, loose) <= reach and squared(finishes, loose) < squared(finishes, ring) {
      return line + path.reversed()
    }
  }

  line + path
}

fn squared(one: (Int, Int), other: (Int, Int)) -> Int {
  (one.0 - other.0).pow(2) + (one.1 - other.1).pow(2)
}

test "a stroke is joined by the rules, on each side of 70 units and of a tie" {
  // These are on the ring or a loose end, 70 or 71 units from one, or as near to one as to the
  // other.
  spots: List<(Int, Int)> = [
    (300, 300), (258, 244), (229, 300), (349, 300), (350, 300), (351, 300), (350, 340), (400, 300),
    (442, 356), (471, 300), (800, 300), (800, 370), (800, 371), (500, 900),
  ]
  line: List<(Int, Int)> =
    each([(300, 300), (300, 100), (400, 300)], [(300, 300), (800, 300)], [(300, 300)])
  for begins in spots {
    for finishes in spots {
      for by_way_of in [(310, 290), (600, 600)] {
        path = [begins, by_way_of, finishes]
        expect stroke(line).with_stroke(places(polygon(path))).line
          == without_repeats(stroke(joined_plainly(line, path)).line)
      }
    }
  }
}

fn without_repeats(line: [Vector]) -> List<Vector> {
  var kept = List<Vector>()
  for place in line {
    if kept.last() != place { kept.push(place) }
  }

  kept
}

test "a tap is joined to the loose end, even where a stroke would carry on from the ring" {
  var sketch = stroke([(300, 300), (700, 300), (700, 700)])
  sketch.tap(vec2(300.0, 350.0))
  expect sketch.line == stroke([(300, 300), (700, 300), (700, 700), (300, 350)]).line
}

test "a stroke can carry on from the first tap, and then a tap on the ring closes the shape" {
  corners = polygon([(500, 98), (900, 100), (900, 900), (100, 900), (100, 100)])
  var sketch = tapped(corners[..3]).with_stroke(places([corners[0], corners[4], corners[3]]))
  expect not sketch.is_closed()
  sketch.tap(vec2(890.0, 890.0))
  expect sketch.is_closed() and trace_outline(sketch).corners.sorted() == corners.sorted()
}

type Reach = Int where 1 <= it <= 40

// A figure of eight that crosses itself at (500, 500), with a corner `reach` units from there.
fn eight(seed: Int, reach: Int) -> List<Vector> {
  var rng = random.new(seed)
  offsets: List<(Int, Int)> = [(-300, 0), (reach, 0), (250, -300), (0, -300), (0, 300)]
  (across, way) = (toward(rng.float() * 360.0), if rng.below(2) == 0 { 1.0 } else { -1.0 })
  corners = offsets.map(((x, y)) => vec2(F64(x), way * F64(y)).rotate(across) + 500.0)
  arc(corners, 2 + seed % 3, 1 + seed % 3)
}

test "a figure of eight keeps every tap, however near it is to the crossing" (
  seed: u16,
  reach: Reach,
) {
  taps = eight(seed, reach).map(Point.near)
  corners = trace_outline(tapped(taps)).corners
  expect taps.all(tap => corners.has(tap))
}

test "a figure of eight keeps a drawn corner that's near the crossing" (seed: u16, reach: Reach) {
  meant = eight(seed, reach)
  outline = trace_outline(Sketch { line: meant + meant[..1] })
  expect meant.all(corner => outline.corners.has(Point.near(corner)))
}

test "a fish keeps its tail, whether it's drawn or tapped" {
  fish = polygon([(50, 500), (400, 200), (900, 580), (900, 420), (400, 800)])
  for sketch in [tapped(fish), Sketch { line: places(fish + fish[..1]) }] {
    outline = trace_outline(sketch)
    expect fish.all(corner => outline.corners.has(corner))
    expect Gem.cut(outline, Cut {})?.top_count() == 2
  }
}

// A square of 600 units whose line runs on past one corner, to make a loop of `reach` squared / 2.
fn looped_square(reach: Int, seed: Int) -> List<Vector> {
  corners =
    places(polygon([(200, 200), (800, 200), (800, 800 + reach), (800 + reach, 800), (200, 800)]))
  turned = corners.map(place => if seed % 2 == 0 { place } else { vec2(1000.0 - place.x, place.y) })
  arc(turned, seed / 2 % 2, seed / 2 % 2 - 1)
}

type TappedReach = Int where 3 <= it <= 200
type DrawnReach = Int where 75 <= it <= 200

test "a loop that's tapped out keeps its taps, however small it is" (reach: TappedReach, seed: u8) {
  taps = looped_square(reach, seed).map(Point.near)
  corners = trace_outline(tapped(taps)).corners
  expect taps.all(tap => corners.has(tap))
}

test "a loop that's big enough to be cut alone is kept, and gets a top" (
  reach: DrawnReach,
  seed: u16,
) {
  meant = looped_square(reach, seed)
  outline = trace_outline(drawn(meant + meant[..1], seed: seed))
  expect meant.all(place => places(outline.corners).any(corner => (corner - place).length() < 9.0))
  expect Gem.cut(outline, Cut {})?.top_count() == 2
}

// How near a corner comes to a side that it isn't on.
fn least_gap(corners: [Point]) -> F64 {
  var least = F64.infinity()
  for side in sides(corners) {
    for corner in corners.filter(corner => corner != side.from and corner != side.to) {
      least = min(least, distance_to_segment(corner.place(), side.from.place(), side.to.place()))
    }
  }

  least
}

test "however a tapped line crosses itself, the taps that are farthest out are kept" (seed: u16) {
  var rng = random.new(seed)
  taps = List.filled_by(4 + seed % 6, _ => Point.near(vec2(rng.float(), rng.float()) * 1000.0))
  if taps[1..].any(tap => (tap.place() - taps[0].place()).length() <= 30.0) { return }
  sketch = tapped(taps)

  // A tap that lands on another part of the line gives way.
  if least_gap(taps) < 1.0 { return }
  corners = (trace_outline(sketch) catch :too_small { return }).corners
  for degrees in 0..360 by 10 {
    outward = toward(F64(degrees))
    expect corners.has(
      sketch.taps.max_by(tap => tap.place().dot(outward)) else panic("there are taps")
    )
  }
}

test "a tap that lands on another edge leaves the shape on both sides of it" {
  square = box(200, 200, 800, 800)
  corners = trace_outline(tapped(square[..3] + [at(each(495..=505), 200)] + square[3..])).corners
  expect square.all(corner => corners.has(corner))
}

// Taps on a few pegs, so that they often land on each other and on the lines between them.
fn on_pegs(seed: Int) -> List<Point> {
  var rng = random.new(seed)
  List.filled_by(4 + seed % 4, _ => at(100 + 200 * rng.below(5), 100 + 200 * rng.below(5)))
}

test "a tapped line that touches itself loses no more than its small curls" (seed: u16) {
  taps = on_pegs(seed)
  outline = trace_outline(tapped(taps)) catch :too_small { return }
  enclosed = samples(20).filter(place => is_inside(place, places(taps)))
  expect enclosed.count(place => not is_inside(place, places(outline.corners))) * 10
    <= enclosed.size
}

test "a tapped line that goes back over itself becomes a gem" {
  taps: List<(Int, Int)> = each(
    [(300, 300), (900, 600), (100, 200), (500, 100)],
    [(900, 600), (500, 400), (400, 100), (900, 400), (800, 700), (900, 600), (100, 200)],
  )
  expect Gem.cut(trace_outline(tapped(polygon(taps))), Cut {}) is not none
}

// Taps on pegs, some of which go out to a peg and straight back.
fn retracing(seed: Int) -> List<Point> {
  var rng = random.new(seed)
  var taps = List<Point>()
  for _ in 0..7 {
    taps.push(at(100 + 100 * rng.below(9), 100 + 100 * rng.below(9)))
    if taps.size >= 2 and rng.below(2) == 0 { taps.push(taps[taps.size - 2]) }
  }

  taps
}

test "a line that retraces itself leaves no gap too fine for the grid, and is cut" (
  seed: u16,
  cut: Cut,
) {
  outline = trace_outline(tapped(retracing(seed))) catch :too_small { return }
  expect least_gap(outline.corners) > 0.001
  expect Gem.cut(outline, cut) is not none
}

test "nothing, a dot, a straight line and a tiny loop are refused" {
  for path in [
    polygon([]),
    polygon([(5, 5)]),
    polygon([(100, 100), (600, 300)]),
    box(100, 100, 130, 130),
  ] {
    expect trace_outline(drawn(places(path))) fails Refusal.too_small
  }
}

test "a saw with too many teeth is refused, and doesn't lose any" {
  teeth = star(70, vec2(500.0, 500.0), 400.0, 460.0)
  expect trace_outline(drawn(teeth)) fails Refusal.too_intricate
}

fn scribble(seed: Int) -> Sketch {
  var rng = random.new(seed)
  drawn(
    List.filled_by(3 + seed % 10, _ => vec2(rng.float(), rng.float()) * 600.0 + 200.0),
    seed: seed,
  )
}

test "a scribble that holds some area becomes a gem" (seed: u16, cut: Cut) {
  outline = trace_outline(scribble(seed)) catch :too_small { return }
  expect Gem.cut(outline, cut) is not none
}

test "a scribble in which two ridges meet at a hair's angle becomes a gem" {
  expect Gem.cut(trace_outline(scribble(5595)), Cut { tiers: 4 }) is not none
}

test "a hole is simplified just as an outline is, whichever way round it's drawn" (seed: u16) {
  stone = pierced(box(0, 0, 1000, 1000), [])
  meant = places(star(5, vec2(500.0, 500.0), 300.0, 130.0, degrees: seed).map(Point.near))
  for path in [meant + meant[..1], meant[..1] + meant.reversed(), spiral(400)] {
    sketch = drawn(path, seed: seed)
    expect trace_hole(sketch, stone) == pierced(stone.corners, [trace_outline(sketch).corners])
  }
}

test "a tapped hole keeps a corner, however gentle it is" {
  corners = polygon([(250, 250), (500, 248), (750, 250), (750, 350), (250, 350)])
  expect trace_hole(tapped(corners), frame()).holes[1].sorted() == corners.sorted()
}

fn round_stone(corners: Int) -> Outline { pierced(regular(corners, vec2(500.0, 500.0), 400.0), []) }

test "a hole is refused for the first reason that applies" {
  (speck, outside) = (tapped(box(0, 0, 40, 40)), tapped(box(0, 0, 100, 100)))
  expect trace_hole(speck, round_stone(117)) fails Refusal.too_small
  expect trace_hole(outside, round_stone(117)) fails Refusal.too_many_in_all
  expect trace_hole(outside, round_stone(116)) fails Refusal.not_in_stone
}

test "a round hole gets longer edges before it's refused for its corners, as an outline does" {
  sketch = drawn(spiral(360))
  room = trace_outline(sketch).corners.size - 1
  expect trace_hole(sketch, round_stone(max_corners - room)).holes[0].size <= room
  expect trace_hole(sketch, round_stone(max_corners - 4)) fails Refusal.too_many_in_all
}

test "a tiny loop is too small, as a hole or a gem, however its corners fall" {
  (width, height) = (each(10..40), each(0, 5, 10))
  sketch = drawn(places(polygon([
    (300, 300),
    (300 + width, 300),
    (300 + width / 2, 300 + height),
    (300, 300),
  ])))
  expect trace_outline(sketch) fails Refusal.too_small
  expect trace_hole(sketch, frame()) fails Refusal.too_small
}

test "a line of 400,000 units is cut, and one that's any longer is too tangled, even as a hole" {
  set_time_limit(2m)
  square = places(box(300, 300, 700, 700))
  laps = List.filled_by(4 * 250 + 1, i => square[i % 4])
  expect_corners(laps, square)

  longer = Sketch { line: laps + [vec2(301.0, 300.0)] }
  expect longer.is_closed()
  expect trace_outline(longer) fails Refusal.too_tangled
  expect trace_hole(longer, frame()) fails Refusal.too_tangled
}

test "a line that's retraced still closes off the part of the shape that it touches" {
  taps =
    polygon([(300, 900), (900, 900), (300, 300), (500, 900), (100, 100), (900, 900), (700, 900)])
  expect area(places(trace_outline(tapped(taps)).corners)).is_near(160_000.0, 1.0)
}
