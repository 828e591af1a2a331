import ./helpers { at, box, dumbbell, frame, outline_of, pierced, polygon }
import ./tiling { is_tiling }
import ./grid { Point }

// What each edge sweeps if the fronts run until nothing is left.
fn skeleton(outline: Outline) -> List<List<Point>> {
  var ridges = Ridges()
  var fronts: List<Front> = [Front.start(outline, edit ridges)]
  while fronts.pop() is some(front) {
    fronts.append(front.advance(front.next_meeting(), edit ridges))
  }

  ridges.bands().map(band => band.corners)
}

test "a rectangle's edges meet in a hipped roof" {
  expect skeleton(outline_of([(0, 0), (60, 0), (60, 20), (0, 20)])) == [
    polygon([(0, 0), (60, 0), (50, 10), (10, 10)]),
    polygon([(60, 0), (60, 20), (50, 10)]),
    polygon([(60, 20), (0, 20), (10, 10), (50, 10)]),
    polygon([(0, 20), (0, 0), (10, 10)]),
  ]
}

test "a triangle's edges meet at the center of its inscribed circle" {
  faces = skeleton(outline_of([(0, 0), (40, 0), (0, 30)]))
  expect faces.map(face => face[2]) == polygon([(10, 10), (10, 10), (10, 10)])
}

test "the four notches of a cross meet at one point" {
  cross = outline_of([
    (20, 0), (40, 0), (40, 20), (60, 20), (60, 40), (40, 40), (40, 60), (20, 60), (20, 40), (0, 40),
    (0, 20), (20, 20),
  ])
  faces = skeleton(cross)
  expect is_tiling(faces.map(face => [face]), cross)
  expect faces.count(face => face.has(at(30, 30))) == 8
}

test "a front splits when it has moved half the width of a waist" {
  var ridges = Ridges()
  front = Front.start(dumbbell(200, 40), edit ridges)
  expect front.next_meeting() == 20.0
  expect front.advance(20.0, edit ridges).size == 2
  expect is_tiling(skeleton(dumbbell(200, 40)).map(face => [face]), dumbbell(200, 40))
}

test "a hole's edges meet the rim's in a ridge that goes right round it" {
  faces = skeleton(frame())
  expect faces.size == 8 and is_tiling(faces.map(face => [face]), frame())
  expect faces.flat_map(face => face[2..]).sorted()
    == box(300, 300, 700, 700).flat_map(corner => [corner, corner, corner, corner]).sorted()
}

test "a front stays whole when one way past a hole closes, and splits when the last does" {
  var ridges = Ridges()
  outline = pierced(box(100, 350, 900, 650), [box(400, 380, 600, 430)])
  var front = Front.start(outline, edit ridges)
  for (depth, parts) in [(15.0, 1), (110.0, 2)] {
    expect front.next_meeting() == depth
    rest = front.advance(depth, edit ridges)
    expect rest.size == parts
    front = rest[0]
  }
}

test "the corners of four holes meet at one point" {
  panes =
    [(200, 200), (600, 200), (200, 600), (600, 600)].map(((x, y)) => box(x, y, x + 200, y + 200))
  window = pierced(box(0, 0, 1000, 1000), panes)
  faces = skeleton(window)
  expect is_tiling(faces.map(face => [face]), window)
  expect faces.count(face => face.has(at(500, 500))) == 8
}
