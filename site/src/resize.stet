// Makes a gem smaller or larger, and keeps its shape.
import ./grid { Coordinate, Point, double_area, is_simple }
import ./outline { Outline, is_too_small }
import ./refusal { Refusal }

pub table Resizing | title: Str | times: Int | over: Int {
  smaller          | "Smaller"  | 4          | 5
  larger           | "Larger"   | 5          | 4
}

// Twice the middle of the upright box round a rim, as that may be between two points of the grid.
data Middle { double_x: Int, double_y: Int }

fn Middle.of(rim: [Point]) -> Middle {
  Middle {
    double_x: ends_added(rim.map(corner => corner.x)),
    double_y: ends_added(rim.map(corner => corner.y)),
  }
}

fn ends_added(values: [Coordinate]) -> Int {
  claim result == least_plus_most(values)

  sorted = values.sorted()
  sorted[0] + sorted[sorted.size - 1]
}

pub fn resize(outline: Outline, way: Resizing) -> Outline fails Refusal {
  claim if succeeds { is_resized(result, outline, way) }

  // The middle of the box stays exactly where it is.
  claim if succeeds { middle_of(result.corners) == middle_of(outline.corners) }

  // Smaller leaves at least 2,500 square units.
  claim if succeeds and way is :smaller {
    double_area(result.corners) >= 2 * 2500 * 10_000 * 10_000
  }

  middle = Middle.of(outline.corners)
  rim = scale(outline.corners, middle, way)
  spec scaled_rim = rim
  proof middle_stays(xs_of(outline.corners), xs_of(rim), way)
  proof middle_stays(ys_of(outline.corners), ys_of(rim), way)
  if way is :smaller and is_too_small(rim) { fail Refusal.rim_too_small }
  var resized = Outline.of(rim) else fail Refusal.too_fine
  for i, hole in outline.holes {
    invariant identical(resized.corners, scaled_rim) and resized.holes.size == i
    invariant every j in 0..i {
      is_scaled(resized.holes[j], outline.holes[j], middle_of(outline.corners), way)
    }

    scaled = scale(hole, middle, way)
    if not is_simple(scaled) { fail Refusal.too_fine }
    resized = resized.with_hole(scaled) else fail Refusal.holes_too_near
  }

  resized
}

fn scale(polygon: [Point], middle: Middle, way: Resizing) -> List<Point> fails Refusal {
  claim if succeeds {
    is_scaled(result, polygon, (middle.double_x, middle.double_y), way)
  }

  polygon.map(corner => Point {
    x: scale_along(corner.x, middle.double_x, way) else fail Refusal.off_tray,
    y: scale_along(corner.y, middle.double_y, way) else fail Refusal.off_tray,
  })
}

// A corner is rounded to the grid in the way that it's moving. So Smaller undoes Larger exactly,
// and Larger never takes a corner beyond where Smaller found it, which might be off the tray.
fn scale_along(from: Coordinate, double_middle: Int, way: Resizing) -> Coordinate? {
  move = (2 * from - double_middle) * (way.times - way.over)
  steps = move.abs().ceil_div(2 * way.over)
  Coordinate.of(if move < 0 { from - steps } else { from + steps })
}

// An outline has the same corners and holes as before, each of them where the resizing puts it.
pub spec fn is_resized(after: Outline, before: Outline, way: Resizing) -> Bool {
  middle = middle_of(before.corners)
  is_scaled(after.corners, before.corners, middle, way)
    and after.holes.size == before.holes.size
    and every i, hole in before.holes { is_scaled(after.holes[i], hole, middle, way) }
}

// Twice the middle of the upright box round a polygon.
spec fn middle_of(polygon: [Point]) -> (Int, Int) {
  (least_plus_most(xs_of(polygon)), least_plus_most(ys_of(polygon)))
}

spec fn xs_of(polygon: [Point]) -> [Coordinate] { polygon.map(corner => corner.x) }
spec fn ys_of(polygon: [Point]) -> [Coordinate] { polygon.map(corner => corner.y) }

spec fn least_plus_most(values: [Coordinate]) -> Int {
  (values.min() else 0) + (values.max() else 0)
}

spec fn is_scaled(after: [Point], before: [Point], middle: (Int, Int), way: Resizing) -> Bool {
  after.size == before.size and every i, corner in before {
    is_scaled_along(after[i].x, corner.x, middle.0, way)
      and is_scaled_along(after[i].y, corner.y, middle.1, way)
  }
}

// It's 4/5 or 5/4 as far from the middle, to within a step of the grid, or 0.0001 units.
spec fn is_scaled_along(after: Int, before: Int, double_middle: Int, way: Resizing) -> Bool {
  (now, was) = (2 * after - double_middle, 2 * before - double_middle)
  match way {
    :smaller => -10 < 5 * now - 4 * was < 10
    :larger => -8 < 4 * now - 5 * was < 8
  }
}

// The corners that were farthest out on each side move equally, and are still the farthest out.
proof fn middle_stays(before: [Coordinate], after: [Coordinate], way: Resizing) {
  require before.size > 0 and after.size == before.size
  require every i, from in before { scale_along(from, least_plus_most(before), way) == after[i] }
  claim least_plus_most(after) == least_plus_most(before)

  (low, high) = (before.min() else 0, before.max() else 0)
  (first, last) = (after[before.find(low) else 0], after[before.find(high) else 0])
  prove first + last == low + high
  prove every i in 0..after.size { min(first, last) <= after[i] <= max(first, last) }
}
