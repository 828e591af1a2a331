import ./grid { Point }
import ./helpers {
  at, box, dumbbell, frame, outline_of, pierced, polygon, random_blocks, random_outline,
  with_random_holes,
}
import ./tiling { is_tiling }

// Each top's corners, with everything in order from the left.
fn tops(outline: Outline, plan: Plan) -> List<List<Point>> {
  cut_bands(outline, plan)
    .filter(band => band.wall is none)
    .map(top => top.corners.sorted())
    .sorted()
}

test "a square gets even tiers, and a top of the width that was asked for" {
  square = outline_of([(0, 0), (200, 0), (200, 200), (0, 200)])
  plan = Plan { tiers: 2, top_share: 0.6 }
  bands = cut_bands(square, plan)
  expect bands.map(band => band.tier) == [0, 0, 0, 0, 1, 1, 1, 1, 2]
  expect bands[4..8].map(band => band.corners[0]) == box(20, 20, 180, 180)
  expect tops(square, plan) == [box(40, 40, 160, 160).sorted()]
}

test "each side of a waist gets a top that suits its own size" {
  // The ridge along the bar runs on to the middle of each top's nearer side.
  large = box(175, 425, 325, 575) + [at(325, 500)]
  small = box(620, 480, 660, 520) + [at(620, 500)]
  expect tops(dumbbell(80, 10), Plan { tiers: 3, top_share: 0.5 })
    == [large.sorted(), small.sorted()]
}

test "a narrow waist always has a top on each side, even if wide tops are asked for" {
  small = each(40, 120, 300)
  waist = small * each(5, 30, 55) / 100
  found = tops(dumbbell(small, waist), Plan { tiers: each(1, 4), top_share: each(0.2, 0.5, 0.8) })
  expect found.size == 2
  expect found[0].all(corner => corner.place().x < 400.0)
  expect found[1].all(corner => corner.place().x > 600.0)
}

test "a broad waist lies under one top" {
  expect tops(dumbbell(300, 240), Plan { tiers: 2, top_share: 0.5 }).size == 1
}

test "a sharp cleft, like a heart's, is no waist unless it nearly cuts the stone in two" {
  (cleft_end, count) = each((100, 1), (380, 2))
  cleft = outline_of([(0, 0), (290, 0), (300, cleft_end), (310, 0), (600, 0), (600, 400), (0, 400)])
  expect tops(cleft, Plan { tiers: 2, top_share: 0.5 }).size == count
}

fn is_tiled(outline: Outline, plan: Plan) -> Bool {
  bands = cut_bands(outline, plan) catch _ { return false }
  is_tiling(bands.map(band => band.rings()), outline)
}

fn plan_for(seed: Int) -> Plan {
  Plan { tiers: 1 + seed % 4, top_share: F64(2 + seed % 7) / 10.0 }
}

test "the bands of jagged and of blocky outlines tile them" {
  seed = each(0..60)
  expect is_tiled(random_blocks(seed), plan_for(seed))
  for spacing in [1, 20, 100, 200] {
    expect is_tiled(random_outline(seed, spacing, 10 * seed), plan_for(seed))
  }
}

test "a band that's too thin for the grid is left out" {
  (spacing, seed) = each((1, 1647), (20, 426), (20, 1075), (20, 1746), (20, 1822), (100, 1687))
  expect is_tiled(random_outline(seed, spacing, 20 + seed % 30 * 30), plan_for(seed))
}

test "a top runs right round a hole" {
  [top] = cut_bands(frame(), Plan { tiers: 1, top_share: 0.45 }).filter(band => band.wall is none)
    else panic("there isn't just one top")
  expect top.rings().map(ring => ring.sorted())
    == [box(255, 255, 745, 745).sorted(), box(345, 345, 655, 655).sorted()]
}

test "a hole that curls round some stone gives that its own top, which may have a hole too" {
  curl = polygon([
    (300, 300), (700, 300), (700, 490), (660, 490), (660, 340), (340, 340), (340, 660), (660, 660),
    (660, 510), (700, 510), (700, 700), (300, 700),
  ])
  outline = pierced(box(100, 100, 900, 900), [curl, box(480, 480, 520, 520)])
  plan = Plan { tiers: 2, top_share: 0.5 }
  found = cut_bands(outline, plan).filter(band => band.wall is none)
  expect is_tiled(outline, plan) and found.map(top => top.inner_rings.size) == [1, 1]
  expect found.any(top => top.corners.has(at(375, 375)) and top.inner_rings[0].has(at(445, 445)))
  expect found.any(top => top.corners.has(at(150, 150)) and top.inner_rings[0].has(at(250, 250)))
}

test "the bands round many holes tile the stone" {
  seed = each(0..30)
  for spacing in [1, 20, 50, 100] {
    expect is_tiled(
      with_random_holes(random_outline(seed, spacing, seed), seed, spacing),
      plan_for(seed),
    )
  }
}
