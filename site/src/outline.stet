import vectors { vec2 }
import ./grid { Edge, Point, Vector, is_simple, sides }
import ./meeting { never_meets_itself }
import ./plane { distance_to_segment }

// More corners than this make facets too small to see, and a stone that's slow to cut.
pub const max_corners = 120

// The rim of a stone: straight edges that run clockwise and never meet each other.
pub type Outline { pub readonly corners: List<Point> }
  claim is_simple(@corners) and @corners.size <= max_corners
  claim never_meets_itself(@corners)

pub fn Outline.of(take corners: List<Point>) -> Outline? {
  claim (result is not none) == (is_simple(corners) and corners.size <= max_corners)
  claim if result is some(outline) { identical(outline.corners, corners) }

  if corners.size > max_corners or not is_simple(corners) { return none }
  Outline { corners }
}

pub data Circle { center: Vector, radius: F64 }

// The largest circle that fits in the outline, with its center at or near one of some places
// inside. The center moves by less than half the radius, so it can't pass through a waist.
pub fn Outline.largest_circle_near(self, places: [Vector]) -> Circle? {
  var center = try places.max_by(place => @distance_to(place))
  var step = @distance_to(center) / 4.0
  for _ in 0..4 {
    around = List.filled_by(8, i => {
      angle = (F64(i) * 45.0).to_radians()
      center + vec2(angle.cos(), angle.sin()) * step
    })

    center = (around + [center]).max_by(place => @distance_to(place)) else center
    step /= 2.0
  }

  Circle { center, radius: @distance_to(center) }
}

// The radius of the largest circle that can slide straight from one place inside to another.
pub fn Outline.clearance_between(self, from: Vector, to: Vector) -> F64 {
  way = Edge { from: Point.near(from), to: Point.near(to) }
  if sides(@corners).any(side => side.touches(way)) { return 0.0 }
  var least = min(@distance_to(from), @distance_to(to))
  for corner in @corners {
    least = min(least, distance_to_segment(corner.place(), from, to))
  }

  least
}

fn Outline.distance_to(self, place: Vector) -> F64 {
  var least = F64.infinity()
  for i, corner in @corners {
    next = @corners[(i + 1) % @corners.size]
    least = min(least, distance_to_segment(place, corner.place(), next.place()))
  }

  least
}
