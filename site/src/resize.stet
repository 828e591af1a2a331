// Makes a gem smaller or larger, and keeps its shape.
import ./grid { Coordinate, Point, is_simple }
import ./outline { Outline }
import ./refusal { Refusal }
import ./silhouette { is_too_small }

pub table Resizing | title: Str | times: Int | over: Int {
  smaller          | "Smaller"  | 4          | 5
  larger           | "Larger"   | 5          | 4
}

// Twice the middle of the upright box round a rim, as that may be between two points of the grid.
data Middle { double_x: Int, double_y: Int }

fn Middle.of(rim: [Point]) -> Middle {
  Middle {
    double_x: ends_added(rim.map(corner => corner.x)),
    double_y: ends_added(rim.map(corner => corner.y)),
  }
}

fn ends_added(values: [Coordinate]) -> Int {
  sorted = values.sorted()
  sorted[0] + sorted[sorted.size - 1]
}

pub fn resize(outline: Outline, way: Resizing) -> Outline fails Refusal {
  middle = Middle.of(outline.corners)
  rim = scale(outline.corners, middle, way)
  if way is :smaller and is_too_small(rim) { fail Refusal.rim_too_small }
  var resized = Outline.of(rim) else fail Refusal.too_fine
  for hole in outline.holes {
    scaled = scale(hole, middle, way)
    if not is_simple(scaled) { fail Refusal.too_fine }
    resized = resized.with_hole(scaled) else fail Refusal.holes_too_near
  }

  resized
}

fn scale(polygon: [Point], middle: Middle, way: Resizing) -> List<Point> fails Refusal {
  polygon.map(corner => Point {
    x: scale_along(corner.x, middle.double_x, way) else fail Refusal.off_tray,
    y: scale_along(corner.y, middle.double_y, way) else fail Refusal.off_tray,
  })
}

// A corner is rounded to the grid in the way that it's moving. So Smaller undoes Larger exactly,
// and Larger never takes a corner beyond where Smaller found it, which might be off the tray.
fn scale_along(from: Coordinate, double_middle: Int, way: Resizing) -> Coordinate? {
  move = (2 * from - double_middle) * (way.times - way.over)
  steps = move.abs().ceil_div(2 * way.over)
  Coordinate.of(if move < 0 { from - steps } else { from + steps })
}
