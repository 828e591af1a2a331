import vectors { vec2 }
import ./grid { Point }
import ./outline { Outline }

// A point, in the tray's units.
pub fn at(x: Int, y: Int) -> Point { Point.near(vec2(F64(x), F64(y))) }

pub fn polygon(corners: [(Int, Int)]) -> List<Point> { corners.map(((x, y)) => at(x, y)) }

pub fn box(left: Int, top: Int, right: Int, bottom: Int) -> List<Point> {
  polygon([(left, top), (right, top), (right, bottom), (left, bottom)])
}

pub fn outline_of(corners: [(Int, Int)]) -> Outline {
  Outline.of(polygon(corners)) else panic("the test's outline isn't simple")
}

// Two squares, 300 and `small` units wide, joined by a bar that's `waist` units wide.
pub fn dumbbell(small: Int, waist: Int) -> Outline {
  upper: List<(Int, Int)> = [
    (100, 150),
    (400, 150),
    (400, waist / 2),
    (600, waist / 2),
    (600, small / 2),
    (600 + small, small / 2),
  ]
  outline_of(upper.map(((x, y)) => (x, 500 - y)) + upper.reversed().map(((x, y)) => (x, 500 + y)))
}
