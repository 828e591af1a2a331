import ./helpers { at, box, polygon }

test "a place off the tray is brought to its rim" {
  expect Point.near(vec2(-5.0, 1200.0)) == at(0, 1000)
  expect at(12, 34).place() == vec2(12.0, 34.0)
}

test "a simple polygon runs clockwise, and may have a corner that doesn't turn" {
  expect is_simple(box(0, 0, 10, 10))
  expect not is_simple(box(0, 0, 10, 10).reversed())
  expect is_simple(polygon([(0, 0), (5, 0), (10, 0), (10, 10)]))
}

test "a polygon that crosses, touches or retraces itself isn't simple" {
  expect find_clash(polygon([(0, 0), (20, 0), (0, 10), (5, 10)])) == (1, 3)
  expect not is_simple(polygon([(0, 0), (10, 0), (10, 10), (5, 0), (0, 10)]))
  expect not is_simple(polygon([(0, 0), (20, 0), (10, 0), (10, 10)]))
  expect not is_simple(polygon([(0, 0), (10, 0), (10, 0), (10, 10)]))
  expect not is_simple(polygon([(0, 0), (10, 0)]))
  expect not is_simple([])
}

test "a star that winds twice round its middle isn't simple, though it's clockwise all the way" {
  pentagram = polygon([(500, 100), (735, 824), (120, 376), (880, 376), (265, 824)])
  expect double_area(pentagram) > 0 and not is_simple(pentagram)
}
