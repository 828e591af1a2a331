// How near a hole may come to the rim or to another hole. It's decided in whole numbers, so a gap
// of exactly 10 units passes at any angle.
import ./grid { Edge, Point, sides, turn }
import ./meeting { Shares, meet, meet_at, mix }
import ./winding { sides_of }

part proofs/clearance

// 10 units, in the grid's steps.
const least_gap = 100_000

// Every place on one edge is at least 10 units from every place on the other.
spec fn stay_clear(one: Edge, other: Edge) -> Bool {
  every shares: Shares {
    if is_on_both(shares) { is_clear_at(one, other, shares) }
  }
}

spec fn is_on_both(shares: Shares) -> Bool {
  shares.whole > 0 and 0 <= shares.one <= shares.whole and 0 <= shares.other <= shares.whole
}

spec fn is_clear_at(one: Edge, other: Edge, shares: Shares) -> Bool {
  (x, y) = offset(one, other, shares)
  x * x + y * y >= 100_000 * 100_000 * shares.whole * shares.whole
}

// `whole` times the way from a place on the other edge to a place on the one.
spec fn offset(one: Edge, other: Edge, shares: Shares) -> (Int, Int) {
  (
    mix(one.from.x, one.to.x, shares.one, shares.whole)
      - mix(other.from.x, other.to.x, shares.other, shares.whole),
    mix(one.from.y, one.to.y, shares.one, shares.whole)
      - mix(other.from.y, other.to.y, shares.other, shares.whole),
  )
}

pub fn keep_apart(one: [Point], other: [Point]) -> Bool {
  claim result == every side in sides_of(one) {
    every other_side in sides_of(other) { stay_clear(side, other_side) }
  }

  other_sides = sides(other)
  sides(one).all(side => other_sides.all(other_side => are_clear(side, other_side)))
}

// Two edges that don't meet are nearest at an end of one of them.
fn are_clear(one: Edge, other: Edge) -> Bool {
  claim result == stay_clear(one, other)

  proof ends_decide(one, other)
  not one.touches(other)
    and is_clear(one.from, other)
    and is_clear(one.to, other)
    and is_clear(other.from, one)
    and is_clear(other.to, one)
}

fn is_clear(point: Point, edge: Edge) -> Bool {
  least = least_gap * least_gap
  if dot(edge.from, edge.to, point) <= 0 { return dot(edge.from, point, point) >= least }
  if dot(edge.to, edge.from, point) <= 0 { return dot(edge.to, point, point) >= least }
  area = i128(turn(edge.from, edge.to, point))
  area * area >= i128(dot(edge.from, edge.to, edge.to)) * least
}

// The dot product of the ways from one point to two others.
fn dot(from: Point, a: Point, b: Point) -> Int {
  (a.x - from.x) * (b.x - from.x) + (a.y - from.y) * (b.y - from.y)
}
