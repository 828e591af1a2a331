// Replaces a ring of many points with a few straight edges. It begins with the corners and never
// takes one away, so no corner can be lost. This is step 3 of the four in shake.stet.
import ./grid { Point, find_clash, places }
import ./plane { area, distance_to_segment, signed_area }
import ./steady { steady }

// A shape with more square units than this has a tolerance that's wider than a shake.
const largest_steadied_area = 100_000.0
const least_area_share = 2.0 / 3.0

// A small shape may have this many edges before its shakes are taken out.
const most_before_steadying = 1000

// `corners` are positions in the ring, and `tolerance` is how far an edge may stray from a curve.
// This gives up once it's clear that more than `room` corners are needed.
pub fn simplify(ring: [Point], corners: [Int], tolerance: F64, room: Int) -> List<Point>? {
  require ring.size > 0
  claim if result is some(points) {
    every corner in corners { 0 <= corner < ring.size and points.has(ring[corner]) }
  }

  claim if result is some(points) {
    every point in points { ring.has(point) }
  }

  line = places(ring)
  is_small = area(line) <= largest_steadied_area
  most = if is_small { most_before_steadying } else { room }
  kept = try follow(ring, if corners.is_empty() { [0] } else { corners.sorted() }, tolerance, most)

  // An edge is only bent again where it has run into another.
  if is_small and follow(ring, steady(line, corners, kept), F64.infinity(), most) is some(fewer) {
    steadied = fewer.map(position => ring[position])

    // A shape that's hardly wider than a shake can have been flattened, or turned inside out.
    if signed_area(places(steadied)) > least_area_share * area(line) { return steadied }
  }

  kept.map(position => ring[position])
}

// Adds positions until the edges between them keep to the ring, and clear of each other. There are
// none if that takes too many.
fn follow(ring: [Point], start: [Int], tolerance: F64, most: Int) -> List<Int>? {
  claim if result is some(kept) {
    every position in start { kept.has(position) }
  }

  var kept: List<Int> = start
  var unchecked = List.filled_by(start.size, edge => stretch_of(start, edge))
  while kept.size <= most {
    var bend: (Stretch, Int)? = none
    if unchecked.pop() is some(stretch) {
      bend = (stretch, farthest_from(ring, stretch, tolerance) else continue)
    } else {
      kept.sort()
      bend = bend_at_clash(ring, kept)
    }

    (stretch, position) = bend else return kept
    kept.push(position)
    unchecked.extend([
      Stretch { ..stretch, last: position },
      Stretch { ..stretch, first: position },
    ])
  }

  none
}

// The part of the ring that one edge replaces.
data Stretch { first: Int, last: Int }

fn stretch_of(kept: [Int], edge: Int) -> Stretch {
  Stretch { first: kept[edge], last: kept[(edge + 1) % kept.size] }
}

// An edge that runs into another, and a point at which to bend it.
fn bend_at_clash(ring: [Point], kept: [Int]) -> (Stretch, Int)? {
  (one, other) = try find_clash(kept.map(position => ring[position]))
  for stretch in [stretch_of(kept, one), stretch_of(kept, other)] {
    if farthest_from(ring, stretch, 0.0) is some(position) { return (stretch, position) }
  }

  none
}

// Of the points that an edge replaces, the farthest from it, if that's beyond the tolerance.
fn farthest_from(ring: [Point], stretch: Stretch, tolerance: F64) -> Int? {
  Stretch { first, last } = stretch
  (start, end) = (ring[first].place(), ring[last].place())
  var farthest: Int? = none
  var greatest = tolerance
  for step in 1..=(last - first - 1).floor_mod(ring.size) {
    position = (first + step) % ring.size
    distance = distance_to_segment(ring[position].place(), start, end)
    if distance > greatest {
      farthest = position
      greatest = distance
    }
  }

  farthest
}
