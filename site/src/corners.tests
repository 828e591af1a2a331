import ./grid { Point, places }
import ./helpers { box, pierced, polygon }
import ./sketch { Sketch }

fn stroke_round(path: [Vector]) -> Sketch { Sketch {}.with_stroke(path + path[..1]) }

fn taps_round(path: [Vector]) -> Sketch {
  var sketch = Sketch {}
  for place in path + path[..1] { sketch.tap(place) }
  sketch
}

// There's a corner within `slack` units of each that was meant, and there's no other.
fn has_just(corners: [Point], meant: [Vector], slack: F64) -> Bool {
  corners.size == meant.size
    and meant.all(place => corners.any(corner => (corner.place() - place).length() <= slack))
}

test "a bar of 300 by 20 that's drawn with a shake isn't cut as a parallelogram" {
  shakes = List.filled_by(16, i => if i is 0 | 15 { 0 } else { 2 * (i % 2) - 1 })
  upper = List.filled_by(16, i => (350 + 20 * i, 500 - shakes[i]))
  lower = List.filled_by(16, i => (650 - 20 * i, 520 + shakes[i]))
  corners = stroke_round(places(polygon(upper + lower))).outline().corners
  expect has_just(corners, places(box(350, 500, 650, 520)), 2.0)
}

test "each end of a bar of 300 by 18 is one edge" {
  bar = places(box(350, 500, 650, 518))
  expect has_just(stroke_round(bar).outline().corners, bar, 0.0)
}

test "a square with two bevels has just its six corners, drawn or tapped, as a gem or a hole" {
  meant = places(polygon([(400, 400), (490, 400), (500, 410), (500, 490), (490, 500), (400, 500)]))
  sketch = if each(false, true) { taps_round(meant) } else { stroke_round(meant) }
  expect has_just(sketch.outline().corners, meant, 0.0)
  expect has_just(sketch.hole_in(pierced(box(200, 200, 800, 800), [])).holes[0], meant, 0.0)
}
