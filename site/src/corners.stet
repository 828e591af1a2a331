// Tells a deliberate corner from a curve, and from the shake of a hand. This is step 1 of the four
// in shake.stet.
import ./grid { Point, Vector, places }
import ./plane { arc, degrees_between, distance_to_segment, item_at, misfit, travel }
import ./short_sides { Side, find_short_sides }

// A turn is measured between points this many units before and after it, which evens out a shake.
const reach = 20.0
const gentlest_corner_degrees = 35.0

// The smallest circle that can be cut doesn't turn this much, even where the hand shakes.
const sharp_degrees = 70.0

// Of two turns that are closer than this, in units, only the sharper one is a corner.
const corner_spacing = 12.0

// A corner's tip is judged by this many units of the ring on each side, or up to the next corner.
const fitting_reach = 30.0

// A point that's this many units from the way between its neighbors is only off it by rounding.
const rounding = 0.0002

// The positions of the corners that were drawn. The line from one tap to the next is straight, so
// it has none, however sharply the ring turns close by.
pub fn find_drawn_corners(ring: [Point], taps: [Point]) -> List<Int> {
  (line, tapped) = (places(ring), Set.of(taps))
  is_tap = ring.map(point => tapped.has(point))
  find_corners(line)
    .filter(i => not [-1, 1].all(way => leads_straight_to_tap(line, is_tap, i, way)))
}

fn leads_straight_to_tap(ring: [Vector], is_tap: [Bool], from: Int, direction: Int) -> Bool {
  for steps in 0..ring.size {
    here = (from + direction * steps).floor_mod(ring.size)
    if is_tap[here] { return true }
    (before, after) = (item_at(ring, here - 1), item_at(ring, here + 1))
    if distance_to_segment(ring[here], before, after) > rounding { return false }
  }

  false
}

// The positions of a ring's corners, in order.
pub fn find_corners(ring: [Vector]) -> List<Int> {
  sides = find_short_sides(ring, gentlest_corner_degrees)
  blurred = Set.of(sides.flat_map(side => blurred_by(ring, side)))
  turns = sharp_turns(ring)
  var tips = Set<Int>()
  for i, turn in turns {
    if blurred.has(turn) { continue }
    tips.add(tip_near(ring, item_at(turns, i - 1), turn, item_at(turns, i + 1)))
  }

  for side in sides {
    tips.add(tip_near(ring, side.before, side.first, side.last))
    tips.add(tip_near(ring, side.first, side.last, side.after))
  }

  tips.keys().sorted()
}

// The positions at which a turn takes in part of a short side, and no other bend is nearer. The
// sharpest of those may be no corner at all.
fn blurred_by(ring: [Vector], side: Side) -> List<Int> {
  first = travel(ring, side.first, -1, reach, stop: halfway(ring, side.before, side.first))
  last = travel(ring, side.last, 1, reach, stop: halfway(ring, side.last, side.after))
  List.filled_by((last - first).floor_mod(ring.size) + 1, i => (first + i) % ring.size)
}

fn halfway(ring: [Vector], first: Int, last: Int) -> Int {
  (first + (last - first).floor_mod(ring.size) / 2) % ring.size
}

// The positions that turn enough to be a corner, and more than any other nearby.
fn sharp_turns(ring: [Vector]) -> List<Int> {
  turns = List.filled_by(ring.size, i => degrees_turned(ring, i))
  var corners = List<Int>()
  for i, degrees in turns {
    if degrees >= gentlest_corner_degrees and is_sharpest_nearby(ring, turns, i) { corners.push(i) }
  }

  corners
}

// A shake can make the sharpest turn fall beside a corner's tip, which would then be beveled. The
// tip is the point there from which two straight edges best follow the ring.
fn tip_near(ring: [Vector], before: Int, turn: Int, after: Int) -> Int {
  first = travel(ring, turn, -1, fitting_reach, stop: before)
  last = travel(ring, turn, 1, fitting_reach, stop: after)

  // On a tiny ring the two sides overlap, and the way from first to last would miss the turn.
  stretch = arc(ring, first, turn) + arc(ring, turn, last)[1..]
  var best = (turn - first).floor_mod(ring.size)
  for i in 1..stretch.size - 1 {
    is_near = (stretch[i] - ring[turn]).length() < corner_spacing
    if is_near and misfit_at(stretch, i) < misfit_at(stretch, best) { best = i }
  }

  (first + best) % ring.size
}

// How far a line strays from two straight edges that meet at one of its points.
fn misfit_at(line: [Vector], bend: Int) -> F64 { misfit(line[..=bend]) + misfit(line[bend..]) }

pub fn is_sharp(ring: [Vector], corner: Int) -> Bool {
  degrees_turned(ring, corner) >= sharp_degrees
}

fn degrees_turned(ring: [Vector], i: Int) -> F64 {
  arriving = ring[i] - ring[travel(ring, i, -1, reach)]
  leaving = ring[travel(ring, i, 1, reach)] - ring[i]
  degrees_between(arriving, leaving).abs()
}

fn is_sharpest_nearby(ring: [Vector], turns: [F64], i: Int) -> Bool {
  for direction in [-1, 1] {
    end = travel(ring, i, direction, corner_spacing)
    var other = (i + direction).floor_mod(ring.size)
    while other != end {
      if turns[other] > turns[i] or (turns[other] == turns[i] and other < i) { return false }
      other = (other + direction).floor_mod(ring.size)
    }
  }

  true
}
