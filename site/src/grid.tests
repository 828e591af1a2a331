import random
import ./helpers { at, box, polygon, regular }

test "a place off the tray is brought to its rim" {
  expect Point.near(vec2(-5.0, 1200.0)) == at(0, 1000)
  expect at(12, 34).place() == vec2(12.0, 34.0)
}

test "a simple polygon runs clockwise, and may have a corner that doesn't turn" {
  expect is_simple(box(0, 0, 10, 10))
  expect not is_simple(box(0, 0, 10, 10).reversed())
  expect is_simple(polygon([(0, 0), (5, 0), (10, 0), (10, 10)]))
}

test "a polygon that crosses, touches or retraces itself isn't simple" {
  expect find_clash(polygon([(0, 0), (20, 0), (0, 10), (5, 10)])) == (1, 3)
  expect not is_simple(polygon([(0, 0), (10, 0), (10, 10), (5, 0), (0, 10)]))
  expect not is_simple(polygon([(0, 0), (20, 0), (10, 0), (10, 10)]))
  expect not is_simple(polygon([(0, 0), (10, 0), (10, 0), (10, 10)]))
  expect not is_simple(polygon([(0, 0), (10, 0)]))
  expect not is_simple([])
}

test "a star that winds twice round its middle isn't simple, though it's clockwise all the way" {
  pentagram = polygon([(500, 100), (735, 824), (120, 376), (880, 376), (265, 824)])
  expect double_area(pentagram) > 0 and not is_simple(pentagram)
}

// The clash whose later side comes first, and of those, the one whose sides are nearest in order.
fn first_clash_plainly(corners: [Point]) -> (Int, Int)? {
  edges = sides(corners)
  for later in 0..edges.size {
    for earlier in reverse 0..later {
      if clash(edges, earlier, later) { return (earlier, later) }
    }
  }

  none
}

test "a polygon with many sides has the same first clash as if every pair were tried" (seed: u16) {
  var rng = random.new(seed)
  var corners = regular(200, vec2(500.0, 500.0), 400.0, degrees: seed)
  for _ in 0..seed % 5 {
    corners[rng.below(200)] = at(rng.below(1000), rng.below(1000))
  }

  expect find_clash(corners) == first_clash_plainly(corners)
}
