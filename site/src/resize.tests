import vectors { vec2 }
import ./grid { Vector, places }
import ./helpers {
  at, box, frame, outline_of, pierced, polygon, random_outline, regular, room_at, with_random_holes,
}
import ./plane { Bounds, area }

fn solid(rim: [Point]) -> Outline { pierced(rim, []) }

test "a gem is resized about the middle of the box round its rim" {
  triangle = outline_of([(400, 300), (800, 700), (400, 700)])
  expect resize(triangle, :smaller) == outline_of([(440, 340), (760, 660), (440, 660)])
  expect resize(triangle, :larger) == outline_of([(350, 250), (850, 750), (350, 750)])
}

test "holes grow and shrink with the gem" {
  first = pierced(box(200, 200, 800, 800), [box(350, 400, 550, 600), box(600, 700, 660, 760)])
  smaller = pierced(box(260, 260, 740, 740), [box(380, 420, 540, 580), box(580, 660, 628, 708)])
  expect resize(first, :smaller) == smaller and resize(smaller, :larger) == first
}

test "Larger may take a corner right to any side of the tray, and no further" {
  expect resize(solid(box(100, 100, 900, 900)), :larger) == solid(box(0, 0, 1000, 1000))
  for rim in [
    box(99, 400, 899, 600),
    box(101, 400, 901, 600),
    box(400, 99, 600, 899),
    box(400, 101, 600, 901),
  ] {
    expect resize(solid(rim), :larger) fails Refusal.off_tray
  }
}

test "Smaller may leave the rim exactly as small as can be cut, whatever its holes take away" {
  // This comes to 100 by 25, at places that floats can't hold.
  (left, top) = (1_000_000 + each(0..20) * 123_457, 3_000_001)
  for (height, is_enough) in [(312_500, true), (312_490, false)] {
    (right, bottom) = (left + 1_250_000, top + height)
    rim = [(left, top), (right, top), (right, bottom), (left, bottom)].map(((x, y)) => Point {
      x,
      y,
    })

    x = left / 10_000
    outline = pierced(rim, [box(x + 20, 314, x + 100, 317)])
    if is_enough {
      expect resize(outline, :smaller).holes.size == 1
    } else {
      expect resize(outline, :smaller) fails Refusal.rim_too_small
    }
  }
}

test "a linked gem that's too small to draw can still be made larger" {
  speck = solid(box(492, 492, 508, 508))
  expect resize(speck, :larger) == solid(box(490, 490, 510, 510))
  expect resize(speck, :smaller) fails Refusal.rim_too_small
}

test "Smaller may leave a hole exactly 10 units from the rim or another hole, and no nearer" {
  for hole in [box(210, 300, 300, 400), box(610, 400, 700, 600)] {
    tight = pierced(frame().corners, frame().holes + [hole])
    expect resize(resize(tight, :larger), :smaller) == tight
    expect resize(tight, :smaller) fails Refusal.holes_too_near
  }

  expect resize(
    pierced(frame().corners, [box(212, 300, 300, 400)]),
    :smaller,
  ) fails Refusal.holes_too_near
}

test "a linked hole or notch that's too fine for the grid to shrink is refused, and isn't lost" {
  (x, y) = (3_000_000, 3_200_000)
  speck = [Point { x, y }, Point { x: x + 1, y }, Point { x, y: y + 1 }].map(corner => Point {
    x: corner.x - 1,
    y: corner.y - 1,
  })

  expect resize(pierced(frame().corners, [speck]), :smaller) fails Refusal.too_fine

  slit = [Point { x: x - 1, y: 2_000_000 }, Point { x, y }, Point { x, y: 2_000_000 }]
  rim = frame().corners
  expect resize(solid(rim[..1] + slit + rim[1..]), :smaller) fails Refusal.too_fine
}

// Resizing in floats, which is applied to the first outline however many presses it takes.
fn scaled_plainly(outline: Outline, factor: F64) -> List<List<Vector>> {
  bounds = Bounds.of(places(outline.corners))
  middle = (bounds.low + bounds.high) / 2.0
  outline.rings().map(ring => places(ring).map(corner => middle + (corner - middle) * factor))
}

fn expect_scaled(resized: Outline, first: Outline, factor: F64) {
  (rings, meant) = (resized.rings(), scaled_plainly(first, factor))
  expect rings.map(ring => ring.size) == meant.map(ring => ring.size)
  for i, ring in rings {
    for j, corner in ring { expect (corner.place() - meant[i][j]).length() < 0.01 }
  }
}

// Its corners are anywhere on the grid, so that every press has to round them.
fn uneven(seed: Int) -> Outline {
  rim = if seed % 2 == 0 {
    regular(3 + seed % 17, vec2(480.0, 510.0), 470.0, degrees: seed)
  } else {
    random_outline(seed, 1, seed % 30).corners
  }

  if seed % 3 == 0 { solid(rim) } else { with_random_holes(solid(rim), seed * 3, 20) }
}

test "whatever is pressed, a gem keeps its shape, or is refused for a reason that's true" (
  seed: u16,
  presses: List<Resizing>,
) {
  first = uneven(seed)
  var outline = copy first, factor = 1.0
  for way in presses {
    next = factor * if way is :smaller { 0.8 } else { 1.25 }
    meant = scaled_plainly(first, next)
    outline = resize(outline, way) catch reason {
      expect match reason {
        :off_tray => meant[0].any(corner => (corner - 500.0).max_abs_component() > 500.0)
        :rim_too_small => way is :smaller and area(meant[0]) < 2501.0
        :holes_too_near => way is :smaller and least_gap(meant) < 10.01
        else => false
      }

      continue
    }

    factor = next
    expect_scaled(outline, first, factor)
  }
}

// How near a corner of one ring comes to another ring.
fn least_gap(rings: [List<Vector>]) -> F64 {
  var least = F64.infinity()
  for i, ring in rings {
    for corner in (rings[..i] + rings[i + 1..]).flat_map(other => other) {
      least = min(least, room_at(corner, ring))
    }
  }

  least
}

test "a gem that fills the tray can be made as small as can be, and then as large as it was" (
  seed: u16,
) {
  inner = regular(3, vec2(500.0, 500.0), 400.0, degrees: seed)[0]
  first = solid(
    polygon([(0, 0), (1000, 0), (1000, 1000)])
      + [Point { x: inner.x, y: 9_000_000 + inner.y / 10 }, at(0, 1000)]
  )

  var outline = copy first
  for _ in 0..13 { outline = resize(outline, :smaller) }
  expect resize(outline, :smaller) fails Refusal.rim_too_small
  for _ in 0..13 { outline = resize(outline, :larger) }
  expect_scaled(outline, first, 1.0)
}

test "Smaller undoes Larger exactly" (seed: u16) {
  outline = resize(uneven(seed), :smaller) catch :holes_too_near { return }
  expect resize(resize(outline, :larger), :smaller) == outline
}
