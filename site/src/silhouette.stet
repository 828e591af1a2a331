// Finds the outside of a closed line that may cross itself. A star that's drawn in one stroke comes
// out as a star, a figure of eight gets a waist, and a stray curl is dropped.
import random
import vectors { vec2 }
import ./corners { find_corners }
import ./grid { Edge, Point, Vector, double_area, find_clash, places, sides, steps_per_unit }
import ./meeting { never_meets_itself }
import ./plane { arc, area, distance_to_segment }

// These are in square units. Any shape with the first area can be cut, so a loop that has it is no
// slip of the hand. One with less than the second is only a line that was retraced.
const smallest_area = 2500.0
const sliver_area = 1.0

// A smaller loop is a slip if it has no tap, and less than this share of the area of the rest.
const stray_share = 0.04

// Where two loops meet at a point, the line is cut back this many units to open a waist.
const waist_reach = 22.0

// Any more, and shaking could carry one side of a very sharp point across the other.
const hair = 0.0002

// Shaking and rounding can leave a gap this wide where a line touched itself, and no cut fits that.
const graze = 0.002

// `ring` runs clockwise and never meets itself. It has under three points if the line holds no
// area. `spared` are the corners and taps beside a waist, which opening it may have blunted.
pub data Silhouette { ring: List<Point> = [], spared: List<Point> = [] }

pub fn silhouette(line: [Vector], taps: [Point] = []) -> Silhouette {
  if line.size < 3 { return Silhouette {} }
  deliberate = taps + find_corners(line).map(i => Point.near(line[i]))
  var found = untangle(walk_outside(line).map(place => Point.near(place)), taps, deliberate)
  if double_area(found.ring) < 0 { found.ring.reverse() }
  found
}

// Whether a clockwise polygon has too little area to be cut.
pub fn is_too_small(polygon: [Point]) -> Bool { double_area(polygon) < least_double_area }

const least_double_area = (2.0 * smallest_area * steps_per_unit * steps_per_unit).to_int_clamped()

// A place on a closed line, `share` of the way along one of its segments.
data Spot { segment: Int, share: F64 }

// Goes clockwise from the leftmost point, and turns outward at every crossing.
fn walk_outside(line: [Vector]) -> List<Vector> {
  shaken = shake(line)
  var start = 0
  for i, place in shaken {
    if place.x < shaken[start].x { start = i }
  }

  var is_forward = span(shaken, start - 1).cross(span(shaken, start)) > 0.0
  var spot = leaving(start, is_forward, line.size)
  var walk: List<Vector> = [line[start]]

  // No walk is this long, unless rounding has hidden a crossing and sent it round in circles.
  for _ in 0..8 * line.size {
    if next_crossing(shaken, spot, is_forward) is some(onto) {
      turns_inward = span(shaken, spot.segment).cross(span(shaken, onto.segment)) > 0.0
      is_forward = is_forward != turns_inward
      crossing = shaken[onto.segment] + span(shaken, onto.segment) * onto.share
      walk.push(unshaken(crossing, line, [spot.segment, onto.segment]))
      spot = onto
    } else {
      reached = (spot.segment + Int(is_forward)) % line.size
      if reached == start { break }
      spot = leaving(reached, is_forward, line.size)
      walk.push(line[reached])
    }
  }

  walk
}

// A mouse often passes through the same pixel twice. Moving each point by a hair turns every such
// touch into a clean crossing or a miss.
fn shake(line: [Vector]) -> List<Vector> {
  var rng = random.new(1)
  line.map(place => place + vec2(rng.float(), rng.float()) * hair)
}

// A crossing that grazes an end of one of its segments is really at that end.
fn unshaken(crossing: Vector, line: [Vector], segments: [Int]) -> Vector {
  for segment in segments {
    for end in [line[segment], line[(segment + 1) % line.size]] {
      if (end - crossing).length() < graze { return end }
    }
  }

  crossing
}

fn span(line: [Vector], segment: Int) -> Vector {
  line[(segment + 1) % line.size] - line[segment.floor_mod(line.size)]
}

fn leaving(point: Int, is_forward: Bool, size: Int) -> Spot {
  if is_forward {
    Spot { segment: point, share: 0.0 }
  } else {
    Spot { segment: (point - 1).floor_mod(size), share: 1.0 }
  }
}

// The nearest crossing ahead on a spot's own segment, as a spot on the segment that crosses it.
fn next_crossing(line: [Vector], from: Spot, is_forward: Bool) -> Spot? {
  var nearest: Spot? = none
  var least_gap = F64.infinity()
  for skip in 2..line.size - 1 {
    other = (from.segment + skip) % line.size
    share = crossing_share(line, from.segment, other)
    gap = if is_forward { share - from.share } else { from.share - share }
    if not (0.0 <= share <= 1.0 and 0.0 < gap < least_gap) { continue }
    other_share = crossing_share(line, other, from.segment)
    if 0.0 <= other_share <= 1.0 {
      nearest = Spot { segment: other, share: other_share }
      least_gap = gap
    }
  }

  nearest
}

// How far along a segment it meets the line of another.
fn crossing_share(line: [Vector], segment: Int, other: Int) -> F64 {
  (line[other] - line[segment]).cross(span(line, other))
    / span(line, segment).cross(span(line, other))
}

// Wherever a ring meets itself it makes two loops. If both belong to the shape, this opens a waist
// between them. Otherwise it drops the smaller, which is a slip of the hand or a hole.
fn untangle(take ring: List<Point>, taps: [Point], deliberate: [Point]) -> Silhouette {
  claim never_meets_itself(result.ring)

  var spared = List<Point>()
  while find_touch(ring) is some((earlier, later)) {
    // A point that the ring passes twice is a corner of both loops.
    is_shared = later + 1 - earlier < ring.size and ring[earlier] == ring[(later + 1) % ring.size]
    (one, other) = (arc(ring, earlier + 1, later + Int(is_shared)), arc(ring, later + 1, earlier))
    (larger, smaller) = if double_area(one).abs() > double_area(other).abs() {
      (one, other)
    } else {
      (other, one)
    }

    edges = sides(ring)
    pinch = pinch_between(edges[earlier], edges[later])
    if is_meant(smaller, larger, taps.filter(tap => tap != pinch)) {
      ring = open_waist(ring, pinch, deliberate)
      spared.append(deliberate.filter(point => distance(point, pinch) <= 2.0 * waist_reach))
    } else {
      ring = larger
    }
  }

  Silhouette { ring, spared }
}

// The positions of two sides that meet or all but meet, the earlier first.
fn find_touch(ring: [Point]) -> (Int, Int)? {
  claim if result is none { never_meets_itself(ring) }

  if find_clash(ring) is some(clash) { return clash }
  corners = places(ring)
  for i, corner in corners {
    (before, after) = ((i - 1).floor_mod(ring.size), (i + 1) % ring.size)

    // The straight sides of a needle come as near as this, and have to be left alone.
    if distance_to_segment(corner, corners[before], corners[after]) < graze { continue }
    for edge, start in corners {
      next = (edge + 1) % ring.size
      if edge == i or next == i or distance_to_segment(corner, start, corners[next]) >= graze {
        continue
      }

      side = if next == before { before } else { i }
      return (min(edge, side), max(edge, side))
    }
  }

  none
}

// Whether a loop is part of the shape. One that runs the other way round from the rest is a hole.
fn is_meant(curl: [Point], rest: [Point], taps: [Point]) -> Bool {
  share = F64(double_area(curl)) / F64(double_area(rest))
  least_area = if taps.any(tap => curl.has(tap)) { sliver_area } else { smallest_area }
  share > stray_share or (share > 0.0 and area(places(curl)) >= least_area)
}

// Of the ends of two edges that meet, the one that's nearest to the other edge.
fn pinch_between(one: Edge, other: Edge) -> Point {
  ends = [(one.from, other), (one.to, other), (other.from, one), (other.to, one)]
  ends.sorted_by(
    ((end, edge)) => distance_to_segment(end.place(), edge.from.place(), edge.to.place())
  )[0].0
}

fn open_waist(ring: [Point], pinch: Point, deliberate: [Point]) -> List<Point> {
  // The only corner or tap that can be lost is one at the very point where the loops meet.
  claim every point in ring {
    if deliberate.has(point) and point != pinch { result.has(point) }
  }

  ring.filter(
    point => point != pinch and (distance(point, pinch) > waist_reach or deliberate.has(point))
  )
}

fn distance(one: Point, other: Point) -> F64 { (one.place() - other.place()).length() }
