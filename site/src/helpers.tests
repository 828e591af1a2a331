import vectors { vec2 }
import ./grid { Point }

// A point, in the tray's units.
pub fn at(x: Int, y: Int) -> Point { Point.near(vec2(F64(x), F64(y))) }

pub fn polygon(corners: [(Int, Int)]) -> List<Point> { corners.map(((x, y)) => at(x, y)) }

pub fn box(left: Int, top: Int, right: Int, bottom: Int) -> List<Point> {
  polygon([(left, top), (right, top), (right, bottom), (left, bottom)])
}
