// How near a hole may come to the rim or to another hole. It's decided in whole numbers, so a gap
// of exactly 10 units passes at any angle.
import ./grid { Edge, Point, sides, turn }

// 10 units, in the grid's steps.
const least_gap = 100_000

pub fn keep_apart(one: [Point], other: [Point]) -> Bool {
  other_sides = sides(other)
  sides(one).all(side => other_sides.all(other_side => are_clear(side, other_side)))
}

// Two edges that don't meet are nearest at an end of one of them.
fn are_clear(one: Edge, other: Edge) -> Bool {
  not one.touches(other)
    and is_clear(one.from, other)
    and is_clear(one.to, other)
    and is_clear(other.from, one)
    and is_clear(other.to, one)
}

fn is_clear(point: Point, edge: Edge) -> Bool {
  least = least_gap * least_gap
  if dot(edge.from, edge.to, point) <= 0 { return dot(edge.from, point, point) >= least }
  if dot(edge.to, edge.from, point) <= 0 { return dot(edge.to, point, point) >= least }
  area = i128(turn(edge.from, edge.to, point))
  area * area >= i128(dot(edge.from, edge.to, edge.to)) * least
}

// The dot product of the ways from one point to two others.
fn dot(from: Point, a: Point, b: Point) -> Int {
  (a.x - from.x) * (b.x - from.x) + (a.y - from.y) * (b.y - from.y)
}
