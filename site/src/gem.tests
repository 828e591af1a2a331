import random
import ./chambers { chambers }
import ./grid { double_area, is_simple }
import ./helpers {
  box, drawn, dumbbell, frame, is_in_shape, is_inside, outline_of, pierced, polygon, random_blocks,
  random_outline, regular, room_at, samples, star, toward, turned, with_random_holes,
}
import ./resize { resize }
import ./tracing { trace_hole, trace_outline }

fn gem_of(outline: Outline, cut: Cut) -> Gem { Gem.cut(outline, cut) else panic("it wasn't cut") }

test "each style divides a square's eight bands in its own way, and leaves the top whole" {
  square = outline_of([(0, 0), (200, 0), (200, 200), (0, 200)])
  expect gem_of(square, Cut { style: :step }).facets.size == 8 + 1
  expect gem_of(square, Cut { style: :brilliant }).facets.size == 8 * 3 + 1
  expect gem_of(square, Cut { style: :scissor }).facets.size == 8 * 4 + 1
}

// This shares nothing with the proved check, and asks for some things that it doesn't.
fn expect_well_cut(gem: Gem) {
  expect gem.top_count() >= 1 and not gem.underside(:scissor).is_empty()
  expect gem.facets.flat_map(facet => facet.rings).sum(ring => double_area(ring))
    == double_area(gem.outline.corners) - gem.outline.holes.sum(hole => double_area(hole))
  for facet in gem.facets {
    expect is_simple(facet.corners())
    expect facet.rings[1..].all(ring => facet.wall is none and is_simple(ring.reversed()))
    wall = facet.wall else continue
    expect facet.corners().all(corner => wall.depth_of(corner.place()) > -0.01)
  }
}

type Lattice = blocks | coarse | medium | fine

fn outline_on(lattice: Lattice, seed: Int) -> Outline {
  match lattice {
    :blocks => random_blocks(seed)
    :coarse => random_outline(seed, 100, seed % 400)
    :medium => random_outline(seed, 20, seed % 400)
    :fine => random_outline(seed, 1, seed % 400)
  }
}

test "any outline can be given any cut" (lattice: Lattice, seed: u16, cut: Cut) {
  expect_well_cut(gem_of(outline_on(lattice, seed), cut))
}

test "the edges move together, so facets that meet agree on how far in they are" (
  lattice: Lattice,
  seed: u16,
) {
  var depths = Map<Point, F64>()
  for facet in gem_of(outline_on(lattice, seed), Cut {}).facets {
    wall = facet.wall else continue
    for corner in facet.corners() {
      depth = wall.depth_of(corner.place())
      expect (depths.get_or_insert(corner, depth) - depth).abs() < 0.01
    }
  }
}

fn tops_of(gem: Gem) -> List<List<Vector>> {
  gem.facets.filter(facet => facet.wall is none).map(top => places(top.corners()))
}

fn turned_dumbbell(small: Int, waist: Int, degrees: Int) -> Outline {
  corners =
    dumbbell(small, waist).corners.map(corner => Point.near(turned(corner.place(), degrees)))
  Outline.of(corners) else panic("turning keeps it simple")
}

type Degrees = Int where 0 <= it < 360
type Tens = Int where 2 <= it <= 30

test "a waist of exactly 60% has a top on each side, at any angle and in any cut" (
  tens: Tens,
  degrees: Degrees,
  cut: Cut,
) {
  tops = tops_of(gem_of(turned_dumbbell(10 * tens, 6 * tens, degrees), cut))
  spans = tops.map(top => top.map(corner => turned(corner, -degrees).x).sorted()).sorted()
  expect spans.size == 2
  expect spans[0].all(x => x < 400.0) and spans[1].all(x => x > 600.0)
}

test "a waist whose notches miss each other by a hair is still cut" {
  expect gem_of(turned_dumbbell(230, 138, 2), Cut { tiers: 1, top_percent: 20 }).top_count() == 2
}

test "a waist of 62% lies under one top, if that's as wide as can be" (degrees: Degrees) {
  expect gem_of(turned_dumbbell(200, 124, degrees), Cut { top_percent: 80 }).top_count() == 1
}

test "a slim star with six points has a flat top" {
  slim = outline_of([
    (900, 500), (569, 540), (700, 846), (500, 580), (300, 846), (431, 540),
    (100, 500), (431, 460), (300, 154), (500, 420), (700, 154), (569, 460),
  ])
  expect gem_of(slim, Cut {}).top_count() == 1
}

// On whole units, as a pointer would give them.
fn rounded(corners: [Vector]) -> List<Point> {
  corners.map(corner => Point.near(corner.map(n => n.round())))
}

// A star with no flaw but the grid's, as a link can hold, so that all of its notches meet at once.
fn flawless_star(points: Int, degrees: Int) -> Outline {
  pierced(star(points, vec2(500.0, 500.0), 400.0, 80.0, degrees: degrees).map(Point.near), [])
}

test "a flawless star has an underside to flash from" {
  expect not gem_of(flawless_star(19, 14), Cut {}).underside(:brilliant).is_empty()
}

test "a star with many points has an underside, at any angle" (degrees: Degrees, style: Style) {
  expect not gem_of(flawless_star(13 + degrees % 8, degrees), Cut {}).underside(style).is_empty()
}

type StarPoints = Int where 3 <= it <= 12

test "a star has no waist, so it has just one top, which is in its middle" (
  points: StarPoints,
  degrees: Degrees,
  cut: Cut,
) {
  for inner in 30..=150 by 12 {
    corners = rounded(star(points, vec2(500.0, 500.0), 280.0, F64(inner), degrees: degrees))
    tops = tops_of(gem_of(Outline.of(corners) else panic("a star is simple"), cut))
    expect tops.size == 1 and is_inside(vec2(500.0, 500.0), tops[0])
  }
}

// There are tops enough to go round, and none of them spans a narrow waist.
fn expect_a_top_for_each_chamber(outline: Outline, cut: Cut) {
  middles = chambers(outline)
  tops = gem_of(outline, cut).facets.filter(facet => facet.wall is none)
  expect tops.size >= middles.size
  expect tops.all(top => middles.count(middle => is_in_shape(middle, top.rings)) <= 1)
}

test "the model finds the chambers of a dumbbell" {
  expect chambers(dumbbell(200, 100)).map(middle => (middle.x / 50.0).round()).sorted()
    == [5.0, 14.0]
  expect chambers(dumbbell(200, 130)).size == 1
}

test "any outline gets a top on each side of each narrow waist" (
  lattice: Lattice,
  seed: u16,
  cut: Cut,
) {
  for top_percent in [cut.top_percent, max_top_percent] {
    expect_a_top_for_each_chamber(outline_on(lattice, seed), Cut { ..cut, top_percent })
  }
}

test "a side is as wide as the circle that fits in it, though its notches close it up sooner" {
  cross = outline_of([
    (50, 350), (350, 350), (350, 464), (500, 464), (500, 450), (650, 450), (650, 300), (750, 300),
    (750, 450), (900, 450), (900, 550), (750, 550), (750, 700), (650, 700), (650, 550), (500, 550),
    (500, 536), (350, 536), (350, 650), (50, 650),
  ])
  for outline in [cross, random_outline(258, 20, 108)] {
    expect chambers(outline).size >= 2
    expect_a_top_for_each_chamber(outline, Cut { top_percent: 80 })
  }
}

test "a star and a square that are joined by a narrow bar get a top each" (cut: Cut) {
  points = each(3..=9)
  for inner in 50..=110 by 12 {
    bar = inner / 3
    handle = polygon([
      (450, 500 - bar), (700, 500 - bar), (700, 380), (950, 380),
      (950, 620), (700, 620), (700, 500 + bar), (450, 500 + bar),
    ])

    corners = rounded(star(points, vec2(300.0, 500.0), 280.0, F64(inner)))[1..] + handle
    tops = tops_of(gem_of(Outline.of(corners) else panic("it's simple"), cut))
    expect tops.size == 2 and tops.count(top => center(top).x < 400.0) == 1
  }
}

// Three round beads in a row, whose two waists are from 20% to 50% as wide as their smaller sides.
// Returns the line round them, and their middles.
fn beads(seed: Int) -> (List<Vector>, List<Vector>) {
  var rng = random.new(seed)
  radii = List.filled_by(3, _ => 70.0 + rng.float() * 70.0)
  var xs: List<F64> = [70.0 + radii[0]]
  for i in 1..3 {
    waist = min(radii[i - 1], radii[i]) * (0.2 + rng.float() * 0.3)
    xs.push(xs[i - 1] + half_chord(radii[i - 1], waist) + half_chord(radii[i], waist))
  }

  var upper = List<Vector>()
  for step in 0..=300 {
    x = 70.0 + (xs[2] + radii[2] - 70.0) * F64(step) / 300.0
    heights = List.filled_by(3, i => half_chord(radii[i], x - xs[i]))
    upper.push(vec2(x, 500.0 - max(heights[0], max(heights[1], heights[2]))))
  }

  line = upper + upper.reversed().map(place => vec2(place.x, 1000.0 - place.y))
  degrees = rng.below(360)
  (line.map(place => turned(place, degrees)), xs.map(x => turned(vec2(x, 500.0), degrees)))
}

fn half_chord(radius: F64, offset: F64) -> F64 {
  max(radius * radius - offset * offset, 0.0).sqrt()
}

fn expect_a_top_for_each_bead(seed: Int, cut: Cut) {
  (line, middles) = beads(seed)
  tops = tops_of(gem_of(trace_outline(drawn(line, seed: seed)), cut))
  expect tops.size == 3
  for middle in middles {
    own = tops.filter(top => (center(top) - middle).length() < 35.0)
    expect own.size == 1
    expect middles.all(other => other == middle or not is_inside(other, own[0]))
  }
}

test "beads that are drawn by a shaky hand get one top each" (seed: u16, cut: Cut) {
  expect_a_top_for_each_bead(seed, cut)
}

test "a bead gets its top, though a nick in its rim makes a cleft that reaches its middle" {
  expect_a_top_for_each_bead(8192, Cut { style: :step, tiers: 1, top_percent: 20 })
}

test "a scribble gets a top on each side of each narrow waist" (seed: u16) {
  var rng = random.new(seed)
  path = List.filled_by(4 + seed % 6, _ => vec2(rng.float(), rng.float()) * 800.0 + 100.0)
  outline = trace_outline(drawn(path, seed: seed)) catch :too_small { return }
  expect_a_top_for_each_chamber(outline, Cut { top_percent: 80 })
}

// A stone that's roomy or jagged, with holes on the same lattice as its rim.
fn pierced_on(lattice: Lattice, seed: Int) -> Outline {
  spacing = [100, 50, 20, 1][Int(lattice)]
  rim = match seed % 4 {
    0 => pierced(box(0, 0, 1000, 1000), [])
    1 => pierced(regular(3 + seed / 4 % 20, vec2(500.0, 500.0), 480.0), [])
    else => if lattice is :blocks {
      random_blocks(seed)
    } else {
      random_outline(seed, spacing, seed % 24)
    }
  }

  with_random_holes(rim, seed, if lattice is :blocks and seed % 4 > 1 { 25 } else { spacing })
}

test "a stone with holes can be given any cut, and no facet covers any of a hole" (
  lattice: Lattice,
  seed: u16,
  cut: Cut,
) {
  outline = pierced_on(lattice, seed)
  gem = gem_of(outline, cut)
  expect_well_cut(gem)
  for place in samples(100) + outline.holes.map(hole => center(places(hole)) + vec2(0.03, 0.07)) {
    expect gem.facets.count(facet => is_in_shape(place, facet.rings))
      == Int(is_in_shape(place, [outline.corners] + outline.holes))
  }
}

test "a frame has one top, which runs right round its hole, in every cut" {
  cut = Cut { style: each(Style.all), tiers: each(1, 2, 3, 4), top_percent: each(20, 45, 80) }
  tops = gem_of(frame(), cut).facets.filter(facet => facet.wall is none)
  expect tops.map(top => top.rings.size) == [2]
}

test "a hole's edges get the same tiers and style as the rim's" {
  (style, facets_per_band) = each((Style.step, 1), (Style.brilliant, 3), (Style.scissor, 4))
  expect gem_of(frame(), Cut { style, tiers: 3 }).facets.size == 8 * 3 * facets_per_band + 1
}

// A bar 300 units wide, with a hole that leaves a way of each of these widths past it.
fn bar_with_ways(upper: Int, lower: Int, degrees: Int) -> Outline {
  rings = [box(100, 350, 900, 650), box(400, 350 + upper, 600, 650 - lower)].map(
    ring => ring.map(corner => Point.near(turned(corner.place(), degrees)))
  )
  pierced(rings[0], [rings[1]])
}

test "two parts get a top each if every way past a hole is narrow" (degrees: Degrees, cut: Cut) {
  for (upper, lower) in [(30, 30), (30, 180), (180, 100)] {
    tops = tops_of(gem_of(bar_with_ways(upper, lower, degrees), cut))
    spans = tops.map(top => top.map(corner => turned(corner, -degrees).x).sorted()).sorted()
    expect spans.size == 2
    expect spans[0].all(x => x < 400.0) and spans[1].all(x => x > 600.0)
  }
}

test "one broad way past a hole keeps two parts under one top" (degrees: Degrees) {
  expect gem_of(bar_with_ways(30, 220, degrees), Cut { top_percent: 45 }).top_count() == 1
  expect gem_of(bar_with_ways(30, 186, degrees), Cut { top_percent: 80 }).top_count() == 1
}

test "a stone with holes gets a top on each side of each narrow waist" (
  lattice: Lattice,
  seed: u16,
  cut: Cut,
) {
  expect_a_top_for_each_chamber(pierced_on(lattice, seed), Cut { ..cut, top_percent: 80 })
}

test "a part among holes is as wide as its widest place, though its ridges are as high elsewhere" {
  outline = pierced(box(0, 0, 1000, 1000), [
    box(300, 600, 500, 700),
    box(100, 600, 200, 700),
    box(600, 600, 800, 700),
    box(300, 300, 400, 400),
    box(400, 100, 500, 200),
  ])
  expect chambers(outline).size == 2
  expect_a_top_for_each_chamber(outline, Cut { top_percent: 80 })
}

// A round stone that's drawn by a shaky hand, with whichever fit of some loops and scribbles in it.
fn drawn_with_holes(seed: Int, tries: Int) -> Outline {
  var rng = random.new(seed)
  rim = places(regular(60, vec2(500.0, 500.0), 450.0))
  var outline = trace_outline(drawn(rim + rim[..1], seed: seed))
  for _ in 0..tries {
    (middle, size) = (vec2(rng.float(), rng.float()) * 500.0 + 250.0, 40.0 + rng.float() * 160.0)
    path = if rng.below(2) == 0 {
      places(regular(30, middle, size))
    } else {
      List.filled_by(
        rng.between(3, 7),
        _ => middle + (vec2(rng.float(), rng.float()) - 0.5) * 2.0 * size,
      )
    }

    outline = trace_hole(drawn(path + path[..1], seed: seed), outline) catch _ { continue }
  }

  outline
}

test "holes that are drawn by a shaky hand can be given any cut" (seed: u16, cut: Cut) {
  expect_well_cut(gem_of(drawn_with_holes(seed, 4), cut))
}

// Shrunk and turned, so that the grid spoils each of its many ties by a hair.
fn askew(outline: Outline, degrees: Int) -> Outline {
  rings = ([outline.corners] + outline.holes).map(ring => {
    ring.map(corner => Point.near(turned((corner.place() - 500.0) * 0.7 + 500.0, degrees)))
  })

  var shrunk = pierced(rings[0], [])
  for hole in rings[1..] { shrunk = shrunk.with_hole(hole) else continue }
  shrunk
}

test "a slanting lattice of 26 holes is cut, though every tremor spoils some sliver of it" {
  set_time_limit(2m)
  outline = askew(pierced_on(:medium, 3632), 908)
  expect outline.holes.size == 26
  expect_well_cut(gem_of(outline, Cut { style: :scissor, tiers: 3, top_percent: 75 }))
}

test "a gem can be cut at each size that Smaller gives it" (lattice: Lattice, seed: u16, cut: Cut) {
  var outline = if seed % 2 == 0 {
    outline_on(lattice, seed / 2)
  } else {
    pierced_on(lattice, seed / 2)
  }

  for _ in 0..=seed % 13 {
    outline = resize(outline, :smaller) catch :rim_too_small | :holes_too_near { break }
  }

  expect_well_cut(gem_of(outline, cut))
}

// Each side has a top, and no top reaches past both ends of a waist that runs from left to right.
fn has_a_top_each_side(gem: Gem, left: F64, right: F64) -> Bool {
  tops = tops_of(gem)
  is_on_left = tops.map(top => top.any(corner => corner.x < left))
  is_on_right = tops.map(top => top.any(corner => corner.x > right))
  is_on_left.has(true)
    and is_on_right.has(true)
    and List.filled_by(tops.size, i => is_on_left[i] and is_on_right[i]).all(both => not both)
}

test "a ragged side that holds a circle 224 wide pinches off at a waist of 128" {
  outline = outline_of([
    (400, 564), (339, 634), (239, 576), (184, 654), (118, 622), (66, 567), (155, 496), (68, 425),
    (130, 383), (197, 340), (242, 353), (320, 359), (400, 436), (550, 436), (550, 300), (950, 300),
    (950, 700), (550, 700), (550, 564),
  ])
  for top_percent in min_top_percent..=max_top_percent by 5 {
    expect has_a_top_each_side(gem_of(outline, Cut { top_percent }), 400.0, 550.0)
  }
}

// A side with clefts of any depth, from the lower corner of a waist at 400 round to the upper one.
// Those of the last kind are all a little too blunt to be blunted, and so move in fastest.
fn ragged_side(seed: Int, half_waist: F64) -> List<Vector> {
  var rng = random.new(seed)
  (count, depth) = (rng.between(5, 16), [50.0, 90.0, 130.0, 0.0][seed % 4])
  (middle, inner) = (vec2(260.0, 500.0), 60.0 + rng.float() * 50.0)
  var corners: List<Vector> = [vec2(400.0, 500.0 + half_waist)]
  if depth == 0.0 {
    for degrees in [[90, 180, 270], [75, 180, 285], [80, 200, 290]][seed / 4 % 3] {
      (out, slope) = (toward(F64(degrees)), 0.703 + rng.float() * 0.06)
      for side in [-1.0, 0.0, 1.0] {
        corners.push(
          middle + out * (inner + side.abs() * 90.0) + out.perpendicular() * (side * 90.0 * slope)
        )
      }
    }
  } else {
    for i in 0..count {
      out = toward(F64(55 + 250 * i / (count - 1)))
      corners.push(middle + out * (inner + 20.0 + rng.float() * depth))
    }
  }

  corners + [vec2(400.0, 500.0 - half_waist)]
}

// The radius of a circle that fits in a polygon, by trying finer and finer samples round the best.
fn roomiest(polygon: [Vector]) -> F64 {
  var best = samples(8).filter(place => is_inside(place, polygon))
  for step in [3.0, 1.0, 0.3, 0.1] {
    best = best.sorted_by(place => -room_at(place, polygon))[..20].flat_map(place => {
      List.filled_by(25, i => place + vec2(F64(i % 5 - 2), F64(i / 5 - 2)) * step)
    })
  }

  best.map(place => room_at(place, polygon)).max() else panic("there are samples")
}

// A ragged side and a box that's at least as roomy, with a waist between them of up to 60% of the
// ragged side. It runs from 400 to 400 + `length`.
fn ragged_dumbbell(seed: Int, length: F64) -> Outline? {
  radius = roomiest(ragged_side(seed, 0.0))
  half_waist = radius * [0.6, 0.6, 0.57, 0.5, 0.3][seed % 5]
  side = ragged_side(seed, half_waist)
  if roomiest(side) < radius { return none }

  (left, half) = (400.0 + length, radius * [1.0, 1.3, 1.7][seed % 3])
  upper: List<Vector> = [vec2(left, -half_waist), vec2(left, -half), vec2(left + 2.0 * half, -half)]
  other = upper + upper.reversed().map(place => vec2(place.x, -place.y))
  Outline.of((side + other.map(place => place + vec2(0.0, 500.0))).map(Point.near))
}

fn expect_a_top_each_side(seed: Int, cut: Cut) {
  length = [150.0, 40.0, 5.0][seed / 15 % 3]
  outline = ragged_dumbbell(seed, length) else return
  expect has_a_top_each_side(gem_of(outline, cut), 400.0, 400.0 + length)
}

test "a side has its own top beyond a waist of up to 60%, however ragged it is" {
  set_time_limit(2m)
  for seed in 0..600 {
    expect_a_top_each_side(seed, Cut { top_percent: max_top_percent })
  }
}

test "a ragged side has its own top in any cut" (seed: u16, cut: Cut) {
  expect_a_top_each_side(seed, cut)
}

test "a side is as wide as its circle, though that only touches it where two edges are in line" {
  expect_a_top_for_each_chamber(random_blocks(each(251, 499, 671, 785)), Cut { top_percent: 80 })
}
