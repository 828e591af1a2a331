// The outline of a stone, and the rules that every one keeps.
import ./clearance { keep_apart }
import ./grid { Point, Rings, double_area, double_square_unit, encloses, is_simple, sides }
import ./meeting { never_meets_itself }

// More corners than this make facets too small to see, and a stone that's slow to cut.
pub const max_corners = 120

// Nothing with less area can be drawn, and Smaller leaves no rim with less. A link may hold one,
// so it's no claim of an Outline.
pub const least_double_area = 2500 * double_square_unit

// Whether a clockwise polygon has too little area to be cut.
pub fn is_too_small(polygon: [Point]) -> Bool { double_area(polygon) < least_double_area }

// The rim of a stone and its holes: straight edges that run clockwise and never meet each other.
pub type Outline { pub readonly corners: List<Point>, pub readonly holes: List<List<Point>> = [] }
  claim is_simple(@corners) and never_meets_itself(@corners)
  claim @corners.size + @holes.sum(hole => hole.size) <= max_corners
  claim every hole in @holes { is_simple(hole) and lies_within(hole, @corners) }
  claim every later in 0..@holes.size {
    every earlier in 0..later { lie_apart(@holes[earlier], @holes[later]) }
  }

// Polygons that keep apart never cross, so one corner shows whether one is inside the other.
fn lies_within(hole: [Point], rim: [Point]) -> Bool {
  keep_apart(hole, rim) and encloses(rim, hole[0])
}

fn lie_apart(one: [Point], other: [Point]) -> Bool {
  keep_apart(one, other) and not encloses(one, other[0]) and not encloses(other, one[0])
}

pub fn Outline.of(take corners: List<Point>) -> Outline? {
  claim (result is not none) == (is_simple(corners) and corners.size <= max_corners)
  claim if result is some(outline) {
    identical(outline.corners, corners) and outline.holes.is_empty()
  }

  if corners.size > max_corners or not is_simple(corners) { return none }
  Outline { corners }
}

// The rim's and the holes' together.
pub fn Outline.corner_count(self) -> Int { @corners.size + @holes.sum(hole => hole.size) }

pub fn Outline.rings(self) -> Rings { [@corners] + @holes.map(hole => hole.reversed()) }

pub fn Outline.with_hole(self, hole: List<Point>) -> Outline? {
  spec fits = is_simple(hole) and @corner_count() + hole.size <= max_corners
  claim (result is not none)
    == (fits and lies_within(hole, @corners) and every other in @holes { lie_apart(other, hole) })

  // Nothing else moves.
  claim if result is some(outline) {
    identical(outline.corners, @corners) and identical(outline.holes, @holes + [hole])
  }

  if @corner_count() + hole.size > max_corners or not is_simple(hole) { return none }
  if not (lies_within(hole, @corners) and @holes.all(other => lie_apart(other, hole))) {
    return none
  }

  Outline { corners: copy @corners, holes: copy @holes + [hole] }
}

// The same outline without the hole that a point is inside, if there is one.
pub fn Outline.filled_at(self, point: Point) -> Outline? {
  claim (result is none) == every hole in @holes { not surrounds(hole, point) }

  // Nothing else moves.
  claim if result is some(outline) {
    identical(outline.corners, @corners) and any i, hole in @holes {
      surrounds(hole, point) and identical(outline.holes, @holes[..i] + @holes[i + 1..])
    }
  }

  i = try @holes.find_where(hole => surrounds(hole, point))
  Outline { corners: @corners, holes: @holes[..i] + @holes[i + 1..] }
}

fn surrounds(hole: [Point], point: Point) -> Bool {
  encloses(hole, point) and not sides(hole).any(side => side.holds(point))
}
