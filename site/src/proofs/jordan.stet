// The half of Jordan's curve theorem that the covering needs: a polygon that never meets itself
// winds at most once round any point.
//
// A walk along one side crosses no other, so the winding just outside the polygon is the same at
// every corner. At the lowest corner it's at most 0. And any point is reached from just outside the
// nearest side to its right that goes down, by stepping over that side and no other that goes down.
part of meeting

pub proof fn winds_at_most_once(polygon: [Point], point: Point) {
  require polygon.size >= 3, never_meets_itself(polygon)
  claim winding(polygon, point) <= 1

  if nearest_descent(sides_of(polygon), point) is some(i) {
    outside_is_never_wound(polygon, i)
    steps_inside(polygon, i, point)
  }
}

spec fn before(size: Int, i: Int) -> Int {
  if i == 0 { size - 1 } else { i - 1 }
}

spec fn after(size: Int, i: Int) -> Int {
  if i == size - 1 { 0 } else { i + 1 }
}

spec fn height(edge: Edge) -> Int { edge.to.y - edge.from.y }

spec fn area(edge: Edge, point: Point) -> Int { turn(edge.from, edge.to, point) }

// Whether the ray from a point gets to one edge no later than to another, if both go down.
spec fn is_nearer(one: Edge, other: Edge, point: Point) -> Bool {
  area(one, point) * height(other) <= area(other, point) * height(one)
}

spec fn is_nearest_descent(edges: [Edge], i: Int, point: Point) -> Bool {
  0 <= i < edges.size and crossing(edges[i], point) == 1 and every edge in edges {
    if crossing(edge, point) == 1 { is_nearer(edges[i], edge, point) }
  }
}

spec fn nearest_descent(edges: [Edge], point: Point) -> Int? {
  claim match result {
    some(i) => is_nearest_descent(edges, i, point)
    none => every edge in edges { crossing(edge, point) <= 0 }
  }

  last = edges.last() else return none
  rest = nearest_descent(edges[..edges.size - 1], point)
  if crossing(last, point) != 1 { return rest }
  if rest is some(i) and is_nearer(edges[i], last, point) { return i }
  edges.size - 1
}

// A point on an edge counts as lying just to its right, or just below. This says if that's inward.
spec fn faces_right(edge: Edge) -> Bool {
  height(edge) < 0 or (height(edge) == 0 and edge.to.x > edge.from.x)
}

// 1 if the corner between two sides counts as lying inside them, and otherwise 0.
spec fn inside_corner(side: Edge, next: Edge) -> Int {
  is_convex = area(side, next.to) > 0
  Int(
    if is_convex {
      faces_right(side) and faces_right(next)
    } else {
      faces_right(side) or faces_right(next)
    }
  )
}

spec fn winding_outside(polygon: [Point], i: Int) -> Int {
  require 0 <= i < polygon.size

  sides = sides_of(polygon)
  winding(polygon, polygon[i]) - inside_corner(sides[before(polygon.size, i)], sides[i])
}

// Whether a ray passes over a corner as its start slides along a side, as far as a level: 1 on the
// way down, and -1 on the way up.
spec fn swept(side: Edge, level: Int, corner: Point) -> Int {
  swept_by_heights(level - side.from.y, corner.y - side.from.y, area(side, corner))
}

spec fn swept_by_heights(level: Int, corner: Int, turned: Int) -> Int {
  if 0 < corner <= level and turned < 0 { return 1 }
  if level < corner <= 0 and turned > 0 { return -1 }
  0
}

// What an edge adds to the winding on the way from a side's start to a point, leaving out what it
// only hands on to its neighbors as the ray passes over its ends.
spec fn gain(edge: Edge, side: Edge, point: Point) -> Int {
  crossing(edge, point)
    - crossing(edge, side.from)
    + swept(side, point.y, edge.to)
    - swept(side, point.y, edge.from)
}

// If the sides that aren't neighbors gain nothing, the winding grows by at most the others' gains.
proof fn only_neighbors_gain(polygon: [Point], i: Int, point: Point) {
  spec sides = sides_of(polygon)
  spec previous = before(polygon.size, i)
  spec next = after(polygon.size, i)

  require polygon.size >= 3, 0 <= i < polygon.size
  require every j in 0..polygon.size {
    j == previous or j == i or j == next or gain(sides[j], sides[i], point) <= 0
  }

  claim winding(polygon, point) - winding(polygon, polygon[i])
    <= gain(sides[previous], sides[i], point)
      + gain(sides[i], sides[i], point)
      + gain(sides[next], sides[i], point)

  gains_add_up(polygon, sides[i], point, polygon.size)
  gains = sides.map(edge => gain(edge, sides[i], point))
  sum_of_three(gains, previous, i, next, polygon.size)
}

proof fn gains_add_up(polygon: [Point], side: Edge, point: Point, count: Int) {
  spec done = sides_of(polygon)[..count]

  require 0 < count <= polygon.size

  claim done.sum(edge => gain(edge, side, point))
    == done.sum(edge => crossing(edge, point))
      - done.sum(edge => crossing(edge, side.from))
      + swept(side, point.y, done[count - 1].to)
      - swept(side, point.y, polygon[0])

  if count > 1 { gains_add_up(polygon, side, point, count - 1) }
}

proof fn sum_of_three(terms: [Int], a: Int, b: Int, c: Int, count: Int) {
  require 0 <= count <= terms.size, 0 <= min(a, min(b, c)), a != b, b != c, c != a
  require every j in 0..terms.size { j == a or j == b or j == c or terms[j] <= 0 }
  claim terms[..count].sum()
    <= (if a < count { terms[a] } else { 0 })
      + (if b < count { terms[b] } else { 0 })
      + (if c < count { terms[c] } else { 0 })

  if count > 0 { sum_of_three(terms, a, b, c, count - 1) }
}

// Two sides are strangers if they aren't neighbors.
proof fn strangers_never_meet(polygon: [Point], i: Int, j: Int) {
  require never_meets_itself(polygon), 0 <= i < polygon.size, 0 <= j < polygon.size
  require j != before(polygon.size, i), j != i, j != after(polygon.size, i)
  claim not meet(sides_of(polygon)[i], sides_of(polygon)[j])

  prove sides_stay_apart(polygon, min(i, j), max(i, j))

  seeming_is_meeting(sides_of(polygon)[i], sides_of(polygon)[j])
  seeming_is_meeting(sides_of(polygon)[j], sides_of(polygon)[i])
}

spec fn is_corner(side: Edge, next: Edge) -> Bool {
  side.to == next.from and not seem_to_fold(side, next)
}

proof fn neighbors_make_a_corner(polygon: [Point], i: Int) {
  require polygon.size >= 3, never_meets_itself(polygon), 0 <= i < polygon.size
  claim is_corner(sides_of(polygon)[i], sides_of(polygon)[after(polygon.size, i)])

  next = after(polygon.size, i)
  folding_is_meeting(sides_of(polygon)[i], sides_of(polygon)[next])
}

// No side crosses the ray from the lowest corner, and any other corner is a walk away from that.
proof fn outside_is_never_wound(polygon: [Point], i: Int) {
  require polygon.size >= 3, never_meets_itself(polygon), 0 <= i < polygon.size
  claim winding_outside(polygon, i) <= 0

  lowest = lowest_corner(polygon)
  prove every side in sides_of(polygon) { crossing(side, polygon[lowest]) == 0 }
  walks_round(polygon, lowest, i)
}

spec fn lowest_corner(polygon: [Point]) -> Int {
  require polygon.size > 0
  claim 0 <= result < polygon.size and every corner in polygon { corner.y <= polygon[result].y }

  last = polygon.size - 1
  if last == 0 { return 0 }
  rest = lowest_corner(polygon[..last])
  if polygon[last].y > polygon[rest].y { last } else { rest }
}

proof fn walks_round(polygon: [Point], from: Int, to: Int) {
  require polygon.size >= 3, never_meets_itself(polygon)
  require 0 <= from < polygon.size, 0 <= to < polygon.size
  claim winding_outside(polygon, to) <= winding_outside(polygon, from)
  decreases if from <= to { to - from } else { to - from + polygon.size }

  if to != from {
    walks_round(polygon, from, before(polygon.size, to))
    walks_a_side(polygon, before(polygon.size, to))
  }
}

proof fn walks_a_side(polygon: [Point], i: Int) {
  require polygon.size >= 3, never_meets_itself(polygon), 0 <= i < polygon.size
  claim winding_outside(polygon, after(polygon.size, i)) <= winding_outside(polygon, i)

  (sides, previous, next) = (sides_of(polygon), before(polygon.size, i), after(polygon.size, i))
  prove every j in 0..polygon.size {
    if j != previous and j != i and j != next { gain(sides[j], sides[i], sides[i].to) <= 0 }
  } by {
    strangers_never_meet(polygon, i, j)
    stranger_gains_nothing(sides[j], sides[i])
  }

  only_neighbors_gain(polygon, i, sides[i].to)
  neighbors_make_a_corner(polygon, previous)
  leaves_a_corner(sides[previous], sides[i])
  comes_to_a_corner(sides[i], sides[next])
  prove gain(sides[i], sides[i], sides[i].to) == 0
}

proof fn leaves_a_corner(previous: Edge, side: Edge) {
  require is_corner(previous, side)
  claim gain(previous, side, side.to) <= Int(faces_right(side)) - inside_corner(previous, side)
}

proof fn comes_to_a_corner(side: Edge, next: Edge) {
  require is_corner(side, next)
  claim gain(next, side, side.to) <= inside_corner(side, next) - Int(faces_right(side))
}

// The areas that each of two edges makes with the other's ends, if they never meet.
spec fn are_apart(a: Int, b: Int, c: Int, d: Int) -> Bool {
  min(a, b) > 0
    or max(a, b) < 0
    or min(c, d) > 0
    or max(c, d) < 0
    or (a == 0 and b == 0 and c == 0 and d == 0)
}

proof fn areas_of_strangers(edge: Edge, side: Edge) {
  spec (a, b) = (area(edge, side.from), area(edge, side.to))
  spec (c, d) = (area(side, edge.from), area(side, edge.to))

  require not meet(side, edge)

  claim a - b == d - c
  claim a * height(side) == d * (edge.from.y - side.from.y) - c * (edge.to.y - side.from.y)
  claim are_apart(a, b, c, d)

  if not are_apart(a, b, c, d) { crossing_edges_meet(side, edge) }
}

proof fn stranger_gains_nothing(edge: Edge, side: Edge) {
  require not meet(side, edge)
  claim gain(edge, side, side.to) <= 0

  areas_of_strangers(edge, side)
  (a, b) = (area(edge, side.from), area(edge, side.to))
  (c, d) = (area(side, edge.from), area(side, edge.to))
  passes_by(a, b, c, d, height(side), edge.from.y - side.from.y, edge.to.y - side.from.y)
}

// Each time that the ray gains or loses an edge that it never starts on, it has swept over an end.
proof fn passes_by(a: Int, b: Int, c: Int, d: Int, level: Int, from: Int, to: Int) {
  require a - b == d - c, a * level == d * from - c * to, are_apart(a, b, c, d)
  claim crossing_by_heights(from - level, to - level, b) - crossing_by_heights(from, to, a)
    <= swept_by_heights(level, from, c) - swept_by_heights(level, to, d)
}

proof fn steps_inside(polygon: [Point], i: Int, point: Point) {
  require polygon.size >= 3, never_meets_itself(polygon)
  require is_nearest_descent(sides_of(polygon), i, point)
  claim winding(polygon, point) <= winding_outside(polygon, i) + 1

  (sides, previous, next) = (sides_of(polygon), before(polygon.size, i), after(polygon.size, i))
  prove every j in 0..polygon.size {
    if j != previous and j != i and j != next { gain(sides[j], sides[i], point) <= 0 }
  } by {
    strangers_never_meet(polygon, i, j)
    stranger_gains_nothing_on_the_way_in(sides[j], sides[i], point)
  }

  only_neighbors_gain(polygon, i, point)
  neighbors_make_a_corner(polygon, previous)
  neighbors_make_a_corner(polygon, i)
  leaves_a_corner_for_inside(sides[previous], sides[i], point)

  // The next side gains nothing, and stepping over this one gains 1.
  prove gain(sides[next], sides[i], point) <= 0 and gain(sides[i], sides[i], point) == 1
}

proof fn leaves_a_corner_for_inside(previous: Edge, side: Edge, point: Point) {
  require is_corner(previous, side), crossing(side, point) == 1
  claim gain(previous, side, point) <= -inside_corner(previous, side)
}

// The way goes down the side to the point's level, and then left to the point.
proof fn stranger_gains_nothing_on_the_way_in(edge: Edge, side: Edge, point: Point) {
  require not meet(side, edge), crossing(side, point) == 1
  require if crossing(edge, point) == 1 { is_nearer(side, edge, point) }
  claim gain(edge, side, point) <= 0

  (a, b) = (area(edge, side.from), area(edge, side.to))
  (c, d) = (area(side, edge.from), area(side, edge.to))
  (level, from, to) = (point.y - side.from.y, edge.from.y - side.from.y, edge.to.y - side.from.y)
  areas_of_strangers(edge, side)
  passes_by_part_way(a, b, c, d, height(side), level, from, to)
  goes_left(edge, side, point)
}

proof fn passes_by_part_way(
  a: Int,
  b: Int,
  c: Int,
  d: Int,
  whole: Int,
  level: Int,
  from: Int,
  to: Int,
) {
  require a - b == d - c, a * whole == d * from - c * to, are_apart(a, b, c, d), 0 <= level < whole
  claim crossing_by_heights(from - level, to - level, mix(a, b, level, whole))
      - crossing_by_heights(from, to, a)
    <= swept_by_heights(level, from, c) - swept_by_heights(level, to, d)

  // The part of the side that's above the level is a shorter edge, whose areas are in proportion.
  passes_by(whole * a, mix(a, b, level, whole), level * c, level * d, level, from, to)
}

// Between the side and the point there are only edges that go up, which take from the winding.
proof fn goes_left(edge: Edge, side: Edge, point: Point) {
  spec level = point.y - side.from.y
  spec at_side = mix(area(edge, side.from), area(edge, side.to), level, height(side))

  require not meet(side, edge), crossing(side, point) == 1
  require if crossing(edge, point) == 1 { is_nearer(side, edge, point) }

  claim crossing(edge, point)
    <= crossing_by_heights(edge.from.y - point.y, edge.to.y - point.y, at_side)

  prove at_side == area(edge, point) * height(side) - area(side, point) * height(edge)
  if crossing(edge, point) == 1 and at_side == 0 { meet_at_a_level(side, edge, point) }
}

proof fn meet_at_a_level(side: Edge, edge: Edge, point: Point) {
  require side.from.y <= point.y < side.to.y, edge.from.y <= point.y < edge.to.y
  require area(edge, point) * height(side) == area(side, point) * height(edge)
  claim meet(side, edge)

  prove meet_at(side, edge, Shares {
    one: (point.y - side.from.y) * height(edge),
    other: (point.y - edge.from.y) * height(side),
    whole: height(side) * height(edge),
  })
}
