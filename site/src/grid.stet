// Exact geometry. Points lie on a fine grid of whole numbers, so no answer here depends on
// rounding.
import vectors { Vec2, vec2 }
import ./meeting { meet, meet_only_at_corner, never_meets_itself, sides_stay_apart }
import ./winding { winding }

// The tray is a square this many units wide. Its y axis points down, as SVG's does.
pub const tray_size = 1000.0

pub const steps_per_unit = 10_000.0
const last_step = 10_000_000

// A place or a direction on the tray, in units.
pub type Vector = Vec2<F64>

pub type Coordinate = Int where 0 <= it <= last_step

pub data Point { x: Coordinate, y: Coordinate }
pub Point is Ordered

pub data Edge { from: Point, to: Point }
pub Edge is Ordered

// A shape that may have holes. Its first ring runs clockwise round it, and any others run the other
// way round its holes.
pub type Rings = List<List<Point>>

// The nearest point of the grid. A place that's off the tray is brought to its rim.
pub fn Point.near(place: Vector) -> Point {
  Point { x: nearest_step(place.x), y: nearest_step(place.y) }
}

fn nearest_step(units: F64) -> Coordinate {
  (units * steps_per_unit).round().to_int_clamped(0, last_step)
}

pub fn Point.place(self) -> Vector { vec2(F64(@x), F64(@y)) / steps_per_unit }

pub fn places(points: [Point]) -> List<Vector> { points.map(point => point.place()) }

// Twice the area of a triangle. It's positive if the corners run clockwise on the screen.
pub fn turn(a: Point, b: Point, c: Point) -> Int {
  (b.x - a.x) * (c.y - a.y) - (b.y - a.y) * (c.x - a.x)
}

pub fn Edge.reversed(self) -> Edge { Edge { from: @to, to: @from } }

// Whether two edges have any point in common, even an end.
pub fn Edge.touches(self, other: Edge) -> Bool {
  claim result == meet(self, other)

  proof meeting.seeming_is_meeting(self, other)
  max(@from.x, @to.x) >= min(other.from.x, other.to.x)
    and min(@from.x, @to.x) <= max(other.from.x, other.to.x)
    and max(@from.y, @to.y) >= min(other.from.y, other.to.y)
    and min(@from.y, @to.y) <= max(other.from.y, other.to.y)
    and not @has_to_one_side(other)
    and not other.has_to_one_side(self)
}

fn Edge.has_to_one_side(self, other: Edge) -> Bool {
  (first, second) = (turn(@from, @to, other.from), turn(@from, @to, other.to))
  (first > 0 and second > 0) or (first < 0 and second < 0)
}

pub fn Edge.holds(self, point: Point) -> Bool { @touches(Edge { from: point, to: point }) }

// A polygon's sides, of which the last leads back to the first corner.
pub fn sides(polygon: [Point]) -> List<Edge> {
  List.filled_by(polygon.size, i => Edge { from: polygon[i], to: polygon[(i + 1) % polygon.size] })
}

// Twice a polygon's area, in the grid's steps. It's positive if the corners run clockwise.
pub fn double_area(polygon: [Point]) -> Int {
  sides(polygon).sum(side => turn(polygon[0], side.from, side.to))
}

// Whether a polygon winds round a point.
pub fn encloses(polygon: [Point], point: Point) -> Bool {
  claim result == (winding(polygon, point) != 0)

  0 != sides(polygon).sum(side => {
    area = turn(side.from, side.to, point)
    Int(side.from.y <= point.y < side.to.y and area > 0)
      - Int(side.to.y <= point.y < side.from.y and area < 0)
  })
}

// The positions of two sides that cross, touch or fold back over each other, the earlier first.
pub fn find_clash(polygon: [Point]) -> (Int, Int)? {
  claim (result is none) == never_meets_itself(polygon)
  claim if result is some((earlier, later)) {
    0 <= earlier < later < polygon.size and not sides_stay_apart(polygon, earlier, later)
  }

  edges = sides(polygon)
  for later in 1..edges.size {
    for earlier in reverse 0..later {
      clashes = if earlier + 1 == later {
        folds_back(edges[earlier], edges[later])
      } else if earlier == 0 and later == edges.size - 1 {
        folds_back(edges[later], edges[earlier])
      } else {
        edges[earlier].touches(edges[later])
      }

      prove clashes != sides_stay_apart(polygon, earlier, later)
      if clashes { return (earlier, later) }
    }
  }

  none
}

fn folds_back(side: Edge, next: Edge) -> Bool {
  claim if side.to == next.from { result != meet_only_at_corner(side, next) }

  proof meeting.folding_is_meeting(side, next)
  side.holds(next.to) or next.holds(side.from)
}

// Whether a polygon runs clockwise round some area, and never meets itself.
pub fn is_simple(polygon: [Point]) -> Bool {
  claim result == (polygon.size >= 3 and double_area(polygon) > 0 and never_meets_itself(polygon))

  polygon.size >= 3 and double_area(polygon) > 0 and find_clash(polygon) is none
}
