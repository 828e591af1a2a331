import ./grid { Point, is_simple }
import ./meeting { never_meets_itself }

// More corners than this make facets too small to see, and a stone that's slow to cut.
pub const max_corners = 120

// The rim of a stone: straight edges that run clockwise and never meet each other.
pub type Outline { pub readonly corners: List<Point> }
  claim is_simple(@corners) and @corners.size <= max_corners
  claim never_meets_itself(@corners)

pub fn Outline.of(take corners: List<Point>) -> Outline? {
  claim (result is not none) == (is_simple(corners) and corners.size <= max_corners)
  claim if result is some(outline) { identical(outline.corners, corners) }

  if corners.size > max_corners or not is_simple(corners) { return none }
  Outline { corners }
}
