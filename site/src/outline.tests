import random
import vectors { vec2 }
import ./grid { places }
import ./helpers { at, box, frame, is_inside, pierced, polygon, random_outline, regular, room_at }
import ./plane { subdivide }

test "a hole has to be in the stone, and 10 units from the rim and from any other" {
  expect frame().with_hole(
    each(
      box(700, 300, 900, 400),
      box(850, 300, 950, 400),
      box(300, 300, 700, 700),
      box(100, 100, 900, 900),
      box(450, 450, 550, 550),
      box(400, 400, 600, 600),
      box(300, 480, 700, 520),
      box(209, 300, 300, 400),
      box(609, 400, 700, 600),
    )
  ) is none
  for hole in [box(210, 300, 300, 400), box(610, 400, 700, 600)] {
    expect frame().with_hole(hole)?.holes == [box(400, 400, 600, 600), hole]
  }
}

test "a gap of exactly 10 units passes on a slant, and one step less doesn't" {
  // The first tip faces the rim's long side, and the second faces a corner of the other hole.
  slanting = pierced(polygon([(0, 0), (800, 600), (0, 600)]), [box(50, 300, 100, 350)])
  for (x, y) in [(394, 308), (106, 358)] {
    foot = polygon([(x + 20, y + 100), (x, y + 100)])
    expect slanting.with_hole([at(x, y)] + foot) is not none
    expect slanting.with_hole([Point { ..at(x, y), y: at(x, y).y - 1 }] + foot) is none
  }
}

test "the rim and the holes have at most 120 corners in all" {
  (rim, holes) = each((117, 0), (118, 0), (113, 1), (114, 1))
  outline = pierced(regular(rim, vec2(500.0, 500.0), 400.0), [box(300, 300, 400, 400)][..holes])
  more = outline.with_hole(polygon([(500, 500), (600, 500), (500, 600)]))
  expect more?.corner_count() == if rim is 117 | 113 { some(120) } else { none }
}

// The least distance to the stone's edge from places all along a polygon, or 0 if any is outside.
fn sampled_gap(hole: [Point], outline: Outline) -> F64 {
  var least = F64.infinity()
  for place in subdivide(places(hole + hole[..1]), 1.0) {
    if not is_inside(place, places(outline.corners)) { return 0.0 }
    for ring in outline.rings() { least = min(least, room_at(place, places(ring))) }
    if outline.holes.any(other => is_inside(place, places(other))) { return 0.0 }
  }

  if outline.holes.any(other => is_inside(other[0].place(), places(hole))) { 0.0 } else { least }
}

test "holes are taken and refused as a walk along their edges would have it" (seed: u16) {
  var rng = random.new(seed)
  var outline = random_outline(seed, 20, seed % 8)
  for _ in 0..12 {
    middle = vec2(rng.float(), rng.float()) * 300.0 + 350.0
    hole = regular(rng.between(3, 5), middle, 5.0 + rng.float() * 60.0, degrees: rng.below(360))
    gap = sampled_gap(hole, outline)
    if outline.with_hole(hole) is some(more) {
      expect gap >= 10.0
      outline = more
    } else {
      expect gap < 10.02
    }
  }
}

test "a point inside a hole fills that one, and a point on its edge or in the stone fills none" {
  (rim, small) = (box(200, 200, 800, 800), box(210, 300, 300, 400))
  both = pierced(rim, [box(400, 400, 600, 600), small])
  expect both.filled_at(at(500, 500)) == pierced(rim, [small])
  expect both.filled_at(at(250, 350)) == frame()
  expect frame().filled_at(at(401, 599)) == Outline.of(rim)
  for point in polygon([(400, 400), (400, 500), (600, 500), (350, 500), (100, 100)]) {
    expect both.filled_at(point) is none
  }
}
