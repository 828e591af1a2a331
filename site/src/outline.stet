import vectors { vec2 }
import ./grid { Point, Vector, is_simple }
import ./meeting { never_meets_itself }
import ./plane { distance_to_segment }

// More corners than this make facets too small to see, and a stone that's slow to cut.
pub const max_corners = 120

// The rim of a stone: straight edges that run clockwise and never meet each other.
pub type Outline { pub readonly corners: List<Point> }
  claim is_simple(@corners) and @corners.size <= max_corners
  claim never_meets_itself(@corners)

pub fn Outline.of(take corners: List<Point>) -> Outline? {
  claim (result is not none) == (is_simple(corners) and corners.size <= max_corners)
  claim if result is some(outline) { identical(outline.corners, corners) }

  if corners.size > max_corners or not is_simple(corners) { return none }
  Outline { corners }
}

// Whether a circle fits in the outline, with its center at or near one of some places inside. The
// center moves by less than half the radius, so it can't pass through a waist.
pub fn Outline.fits_circle_near(self, places: [Vector], radius: F64) -> Bool {
  var center = places.max_by(place => @distance_to(place)) else return false
  var step = @distance_to(center) / 4.0
  for _ in 0..4 {
    if @distance_to(center) + 2.0 * step < radius { return false }
    around = List.filled_by(8, i => {
      angle = (F64(i) * 45.0).to_radians()
      center + vec2(angle.cos(), angle.sin()) * step
    })

    center = (around + [center]).max_by(place => @distance_to(place)) else center
    step /= 2.0
  }

  @distance_to(center) >= radius
}

fn Outline.distance_to(self, place: Vector) -> F64 {
  var least = F64.infinity()
  for i, corner in @corners {
    next = @corners[(i + 1) % @corners.size]
    least = min(least, distance_to_segment(place, corner.place(), next.place()))
  }

  least
}
