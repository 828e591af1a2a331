// Exact geometry. Points lie on a fine grid of whole numbers, so no answer here depends on
// rounding.
import vectors { Vec2, vec2 }
import ./meeting { meet, meet_only_at_corner, never_meets_itself, sides_stay_apart }
import ./winding { winding }

// The tray is a square this many units wide. Its y axis points down, as SVG's does.
pub const tray_size = 1000.0

pub const steps_per_unit = 10_000.0
const last_step = 10_000_000

// What `double_area` gives for one square unit.
pub const double_square_unit = (2.0 * steps_per_unit * steps_per_unit).to_int_clamped()

// It's quickest to try each pair of up to this many sides.
const few_sides = 32

// More sides are split in two, if that leaves at most this percent of their pairs to try. A
// lopsided split is still worth making, but one that saves nothing could go on for ever.
const most_pairs_percent = 95

// A place or a direction on the tray, in units.
pub type Vector = Vec2<F64>

pub type Coordinate = Int where 0 <= it <= last_step

pub data Point { x: Coordinate, y: Coordinate }
pub Point is Ordered

pub data Edge { from: Point, to: Point }
pub Edge is Ordered

// A shape that may have holes. Its first ring runs clockwise round it, and any others run the other
// way round its holes.
pub type Rings = List<List<Point>>

// The nearest point of the grid. A place that's off the tray is brought to its rim.
pub fn Point.near(place: Vector) -> Point {
  Point { x: nearest_step(place.x), y: nearest_step(place.y) }
}

fn nearest_step(units: F64) -> Coordinate {
  (units * steps_per_unit).round().to_int_clamped(0, last_step)
}

pub fn Point.place(self) -> Vector { vec2(F64(@x), F64(@y)) / steps_per_unit }

pub fn places(points: [Point]) -> List<Vector> { points.map(point => point.place()) }

// Twice the area of a triangle. It's positive if the corners run clockwise on the screen.
pub fn turn(a: Point, b: Point, c: Point) -> Int {
  (b.x - a.x) * (c.y - a.y) - (b.y - a.y) * (c.x - a.x)
}

pub fn Edge.reversed(self) -> Edge { Edge { from: @to, to: @from } }

// Whether two edges have any point in common, even an end.
pub fn Edge.touches(self, other: Edge) -> Bool {
  claim result == meet(self, other)

  proof meeting.seeming_is_meeting(self, other)
  max(@from.x, @to.x) >= min(other.from.x, other.to.x)
    and min(@from.x, @to.x) <= max(other.from.x, other.to.x)
    and max(@from.y, @to.y) >= min(other.from.y, other.to.y)
    and min(@from.y, @to.y) <= max(other.from.y, other.to.y)
    and not @has_to_one_side(other)
    and not other.has_to_one_side(self)
}

fn Edge.has_to_one_side(self, other: Edge) -> Bool {
  (first, second) = (turn(@from, @to, other.from), turn(@from, @to, other.to))
  (first > 0 and second > 0) or (first < 0 and second < 0)
}

pub fn Edge.holds(self, point: Point) -> Bool { @touches(Edge { from: point, to: point }) }

// A polygon's sides, of which the last leads back to the first corner.
pub fn sides(polygon: [Point]) -> List<Edge> {
  List.filled_by(polygon.size, i => Edge { from: polygon[i], to: polygon[(i + 1) % polygon.size] })
}

// Twice a polygon's area, in the grid's steps. It's positive if the corners run clockwise.
pub fn double_area(polygon: [Point]) -> Int {
  sides(polygon).sum(side => turn(polygon[0], side.from, side.to))
}

// Whether a polygon winds round a point.
pub fn encloses(polygon: [Point], point: Point) -> Bool {
  claim result == (winding(polygon, point) != 0)

  0 != sides(polygon).sum(side => {
    area = turn(side.from, side.to, point)
    Int(side.from.y <= point.y < side.to.y and area > 0)
      - Int(side.to.y <= point.y < side.from.y and area < 0)
  })
}

// The positions of two sides that cross, touch or fold back over each other, the earlier first.
pub fn find_clash(polygon: [Point]) -> (Int, Int)? {
  claim (result is none) == never_meets_itself(polygon)
  claim if result is some((earlier, later)) {
    0 <= earlier < later < polygon.size and not sides_stay_apart(polygon, earlier, later)
  }

  edges = sides(polygon)
  found = first_clash(edges, List.filled_by(polygon.size, i => i))
  if found is some((earlier, later)) {
    prove not sides_stay_apart(polygon, earlier, later)
  }

  found
}

// The same, among just the sides at some positions. If there are many, they're split by a line
// across the tray, as two that lie to either side of it can't meet.
fn first_clash(edges: [Edge], positions: [Int]) -> (Int, Int)? {
  proved require every position in positions { 0 <= position < edges.size }
  proved require every j in 0..positions.size {
    every i in 0..j { positions[i] < positions[j] }
  }

  proved require every i in 0..edges.size { edges[i].to == edges[(i + 1) % edges.size].from }
  claim if result is some((earlier, later)) {
    0 <= earlier < later < edges.size and clash(edges, earlier, later)
  }

  claim if result is none {
    every later in positions {
      every earlier in positions {
        if earlier < later { not clash(edges, earlier, later) }
      }
    }
  }

  if positions.size > few_sides {
    for is_across in [true, false] {
      middle = positions.sum(i => edges[i].extent(is_across).0) / positions.size
      low = positions.filter(i => edges[i].extent(is_across).0 <= middle)
      high = positions.filter(i => edges[i].extent(is_across).1 > middle)
      pairs_left = low.size.pow(2) + high.size.pow(2)
      if 100 * pairs_left > most_pairs_percent * positions.size.pow(2) { continue }

      one = first_clash(edges, low) else return first_clash(edges, high)
      other = first_clash(edges, high) else return one
      return if search_order(one) <= search_order(other) { one } else { other }
    }
  }

  for count, later in positions {
    for earlier in reverse positions[..count] {
      if clash(edges, earlier, later) { return (earlier, later) }
    }
  }

  none
}

// Pairs are tried by their later side, and for each of those from the nearest earlier side back.
// A split search picks its clash by the same order, so that splitting never changes the answer,
// which decides where simplify.stet bends an edge.
fn search_order(pair: (Int, Int)) -> (Int, Int) {
  (earlier, later) = pair
  (later, -earlier)
}

fn Edge.extent(self, is_across: Bool) -> (Int, Int) {
  (from, to) = if is_across { (@from.x, @to.x) } else { (@from.y, @to.y) }
  (min(from, to), max(from, to))
}

fn clash(edges: [Edge], earlier: Int, later: Int) -> Bool {
  if earlier + 1 == later {
    folds_back(edges[earlier], edges[later])
  } else if earlier == 0 and later == edges.size - 1 {
    folds_back(edges[later], edges[earlier])
  } else {
    edges[earlier].touches(edges[later])
  }
}

pub fn folds_back(side: Edge, next: Edge) -> Bool {
  claim if side.to == next.from { result != meet_only_at_corner(side, next) }

  proof meeting.folding_is_meeting(side, next)
  side.holds(next.to) or next.holds(side.from)
}

// Whether a polygon runs clockwise round some area, and never meets itself.
pub fn is_simple(polygon: [Point]) -> Bool {
  claim result == (polygon.size >= 3 and double_area(polygon) > 0 and never_meets_itself(polygon))

  polygon.size >= 3 and double_area(polygon) > 0 and find_clash(polygon) is none
}
