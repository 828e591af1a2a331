// Finds the straight sides that are too short for their corners to be found one at a time. A turn
// is measured over a length that evens out a shake, and here that would take in the next corner.
// So a polygon is fitted to the ring, and each turn is only measured as far as that polygon's next.
// This is step 2 of the four in shake.stet.
import math
import ./grid { Vector }
import ./plane {
  arc, degrees_between, distance_to_segment, item_at, misfit, signed_area, stray, travel,
}
import ./shake { is_roundish }

// These are in units. A shake, or the gaps between a pointer's places, can make a side that's over
// 12 long seem 2 shorter, or seem to lean by a unit.
const shortest_side = 10.0
const longest_side = 36.0
const lean = 1.0
const arm_length = 30.0

// A side and its arms may stray this many units from straight. On a ring whose radius hardly
// varies, that much could be a circle that wavers, and staying round comes first.
const most_side_stray = 2.8
const most_side_stray_if_round = 0.4

// A bend has to stand out by this many units, and by more in a zigzag, or else it's only a shake.
const least_height = 3.5
const least_zigzag_height = 6.5

// Bends that are gentler than these are dropped, in two rounds, and the rest are measured again
// after each. Both are well short of a corner, as a bend right beside one takes some of its turn.
// With just the second round, a corner that a shake has split in two could lose both bends at once.
const least_bend_degrees = [15.0, 22.0]

// A line is clean, with no shake and no curve, if its mean squared distance from the polygon is at
// most this.
const clean_misfit = 0.01

// A piece of a circle leaves each of its ends at half the angle by which the polygon turns there.
const most_bow_share = 0.38

// One corner in place of two has to miss the line by this many times as much as they do, and as
// the whole polygon does over as many points.
const least_gain = 4.0
const least_gain_over_mean = 5.2

// Each piece of the polygon costs as much as this many units of line that are a unit away from it.
const piece_cost = 12.0
const longest_piece = 80.0

// The polygon begins at a corner of a trial fit to this many points.
const trial_points = 120

// These are positions in the ring: the side's ends, and the polygon's bends before and after those.
pub data Side { before: Int, first: Int, last: Int, after: Int }

// The ring turns clockwise by `degrees`, and stands `height` units out from the ends of its arms,
// which are at `back` and `ahead`.
data Bend { back: Int, position: Int, ahead: Int, degrees: F64, height: F64 }

// Those that turn by at least some degrees at each end.
pub fn find_short_sides(ring: [Vector], gentlest_degrees: F64) -> List<Side> {
  polygon = fit_polygon(ring)
  mean_misfit = misfit_per_point(ring, polygon)
  bends = find_bends(ring, polygon, mean_misfit <= clean_misfit)
  allowed_stray = if is_roundish(ring) { most_side_stray_if_round } else { most_side_stray }
  var sides = List<Side>()
  for i, from in bends {
    to = item_at(bends, i + 1)
    side = arc(ring, from.position, to.position)
    (arm, other_arm) = (arc(ring, from.back, from.position), arc(ring, to.position, to.ahead))
    if has_two_corners(side, from, to, gentlest_degrees)
        and [arm, side, other_arm].all(line => stray(line) <= allowed_stray)
        and not is_one_corner(arm, side, other_arm, mean_misfit) {
      (before, after) = (item_at(bends, i - 1).position, item_at(bends, i + 2).position)
      sides.push(Side { before, first: from.position, last: to.position, after })
    }
  }

  sides
}

fn misfit_per_point(ring: [Vector], polygon: [Int]) -> F64 {
  pieces = List.filled_by(polygon.size, i => arc(ring, polygon[i], item_at(polygon, i + 1)))
  math.sum_of(pieces, piece => misfit(piece)) / F64(ring.size)
}

fn has_two_corners(side: [Vector], from: Bend, to: Bend, gentlest_degrees: F64) -> Bool {
  length = (side[side.size - 1] - side[0]).length()
  if not (shortest_side <= length <= longest_side) { return false }

  // A rounded corner bows out the way that it turns.
  is_rounded = from.degrees * to.degrees > 0.0
    and bow_degrees(side, length) / ((from.degrees + to.degrees) / 2.0) > most_bow_share
  min(from.degrees.abs(), to.degrees.abs()) + (lean / length).to_degrees() >= gentlest_degrees
    and min(from.height, to.height) >= least_height
    and not is_rounded
}

// The angle at which a side leaves its ends, if it's a shallow arc. The area between such an arc
// and its chord is a sixth of that angle, in radians, times the square of the chord's length.
fn bow_degrees(side: [Vector], length: F64) -> F64 {
  (6.0 * signed_area(side) / (length * length)).to_degrees()
}

// Whether two edges would do about as well as three, as where a shake has blunted a corner.
fn is_one_corner(arm: [Vector], side: [Vector], other_arm: [Vector], mean_misfit: F64) -> Bool {
  allowed = max(
    least_gain * (misfit(arm) + misfit(side) + misfit(other_arm)),
    least_gain_over_mean * mean_misfit * F64(arm.size + side.size + other_arm.size),
  )

  for i in 0..side.size {
    if misfit(arm + side[1..=i]) + misfit(side[i..] + other_arm[1..]) <= allowed { return true }
  }

  false
}

// The corners of the polygon that are more than a shake. The gentlest go first, which lets the
// others be measured over longer arms.
fn find_bends(ring: [Vector], polygon: [Int], is_clean: Bool) -> List<Bend> {
  var bends = measure(ring, polygon)
  for degrees in least_bend_degrees {
    bends = keeping(ring, bends, i => bends[i].degrees.abs() >= degrees)
  }

  keeping(ring, bends, i => {
    not is_shake(item_at(bends, i - 1), bends[i], item_at(bends, i + 1), is_clean)
  })
}

// In a line that's otherwise clean, it takes a run of low teeth to be a shake.
fn is_shake(before: Bend, bend: Bend, after: Bend, is_clean: Bool) -> Bool {
  is_zigzag = before.degrees * bend.degrees < 0.0 and bend.degrees * after.degrees < 0.0
  is_hemmed_in = bend.back == before.position and bend.ahead == after.position
  height = if is_clean { max(bend.height, max(before.height, after.height)) } else { bend.height }
  is_zigzag and is_hemmed_in and height < least_zigzag_height
}

fn keeping(ring: [Vector], bends: [Bend], is_kept: fn(Int) -> Bool) -> List<Bend> {
  measure(ring, List.filled_by(bends.size, i => i).filter(is_kept).map(i => bends[i].position))
}

fn measure(ring: [Vector], positions: [Int]) -> List<Bend> {
  List.filled_by(positions.size, i => {
    position = positions[i]
    back = travel(ring, position, -1, arm_length, stop: item_at(positions, i - 1))
    ahead = travel(ring, position, 1, arm_length, stop: item_at(positions, i + 1))
    degrees = degrees_between(ring[position] - ring[back], ring[ahead] - ring[position])
    height = distance_to_segment(ring[position], ring[back], ring[ahead])
    Bend { back, position, ahead, degrees, height }
  })
}

// The positions of its corners, in order round the ring.
fn fit_polygon(ring: [Vector]) -> List<Int> {
  trial = fit_pieces(List.filled_by(trial_points, i => item_at(ring, i)))
  start = trial[trial.size / 2]
  lap = List.filled_by(ring.size + 1, i => item_at(ring, start + i))
  fit_pieces(lap).map(position => (start + position) % ring.size)
}

// The cheapest way to follow a line as far as some point, whose last piece begins at `from`.
data Fit { cost: F64, from: Int }

// The positions at which the pieces begin that follow a line most cheaply. None is shorter than a
// side can be, and a long side is followed in several.
fn fit_pieces(line: [Vector]) -> List<Int> {
  steps = List.filled_by(line.size - 1, i => (line[i + 1] - line[i]).length())
  var fits: List<Fit> = [Fit { cost: 0.0, from: 0 }]
  for end in 1..line.size {
    var best = Fit { cost: F64.infinity(), from: 0 }

    // These sums give the squared distance of the line from any straight one through its end.
    var length = 0.0, xx = 0.0, xy = 0.0, yy = 0.0
    for from in reverse 0..end {
      (step, middle) = (steps[from], line[from].mix(line[from + 1], 0.5) - line[end])
      length += step
      xx += step * middle.x * middle.x
      xy += step * middle.x * middle.y
      yy += step * middle.y * middle.y
      if length < shortest_side { continue }

      way = line[from] - line[end]
      off = (way.x * way.x * yy - 2.0 * way.x * way.y * xy + way.y * way.y * xx) / way.dot(way)
      cost = fits[from].cost + piece_cost + off
      if cost < best.cost { best = Fit { cost, from } }
      if length > longest_piece { break }
    }

    fits.push(best)
  }

  var starts = List<Int>(), here = line.size - 1
  while here > 0 {
    here = fits[here].from
    starts.push(here)
  }

  starts.reversed()
}
