// Tells a deliberate corner from a curve, and from the shake of a hand.
import math
import ./grid { Vector }
import ./plane { arc, degrees_between, distance_to_segment }

// A turn is measured between points this many units before and after it, which evens out a shake.
const reach = 20.0
const gentlest_corner_degrees = 35.0

// The smallest circle that can be cut doesn't turn this much, even where the hand shakes.
const sharp_degrees = 70.0

// Of two turns that are closer than this, in units, only the sharper one is a corner.
const corner_spacing = 12.0

// A corner's tip is judged by this many units of the ring on each side, or up to the next corner.
const fitting_reach = 30.0

// The positions of a ring's corners, in order.
pub fn find_corners(ring: [Vector]) -> List<Int> {
  turns = List.filled_by(ring.size, i => degrees_turned(ring, i))
  var corners = List<Int>()
  for i, degrees in turns {
    if degrees >= gentlest_corner_degrees and is_sharpest_nearby(ring, turns, i) { corners.push(i) }
  }

  corners.map(corner => tip_near(ring, corner, corners)).sorted()
}

// A shake can make the sharpest turn fall beside a corner's tip, which would then be beveled. The
// tip is the point there from which two straight edges best follow the ring.
fn tip_near(ring: [Vector], turn: Int, turns: [Int]) -> Int {
  (first, last) = (
    travel(ring, turn, -1, fitting_reach, stops: turns),
    travel(ring, turn, 1, fitting_reach, stops: turns),
  )

  // On a tiny ring the two sides overlap, and the way from first to last would miss the turn.
  stretch = arc(ring, first, turn) + arc(ring, turn, last)[1..]
  var best = (turn - first).floor_mod(ring.size)
  for i in 1..stretch.size - 1 {
    is_near = (stretch[i] - ring[turn]).length() < corner_spacing
    if is_near and misfit(stretch, i) < misfit(stretch, best) { best = i }
  }

  (first + best) % ring.size
}

// How far a line strays from two straight edges that meet at one of its points.
fn misfit(line: [Vector], bend: Int) -> F64 {
  math.sum_of(line[..bend], place => distance_to_segment(place, line[0], line[bend]).powi(2))
    + math.sum_of(
      line[bend..],
      place => distance_to_segment(place, line[bend], line[line.size - 1]).powi(2),
    )
}

pub fn is_sharp(ring: [Vector], corner: Int) -> Bool {
  degrees_turned(ring, corner) >= sharp_degrees
}

fn degrees_turned(ring: [Vector], i: Int) -> F64 {
  arriving = ring[i] - ring[travel(ring, i, -1, reach)]
  leaving = ring[travel(ring, i, 1, reach)] - ring[i]
  degrees_between(arriving, leaving).abs()
}

fn is_sharpest_nearby(ring: [Vector], turns: [F64], i: Int) -> Bool {
  for direction in [-1, 1] {
    end = travel(ring, i, direction, corner_spacing)
    var other = (i + direction).floor_mod(ring.size)
    while other != end {
      if turns[other] > turns[i] or (turns[other] == turns[i] and other < i) { return false }
      other = (other + direction).floor_mod(ring.size)
    }
  }

  true
}

// The first position that's at least `distance` along the ring, or else is one of the `stops`.
fn travel(ring: [Vector], from: Int, direction: Int, distance: F64, stops: [Int] = []) -> Int {
  var here = from, covered = 0.0
  while covered < distance {
    next = (here + direction).floor_mod(ring.size)
    covered += (ring[next] - ring[here]).length()
    here = next
    if here == from or stops.has(here) { break }
  }

  here
}
