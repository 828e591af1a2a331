// A shake is how a hand strays from the line that it means. Four files tell that from a corner, and
// this one has the measures that go with them. They work in this order:
//
// 1. corners.stet finds the corners, by how sharply the ring turns over a length that evens out a
//    shake.
// 2. short_sides.stet helps it where two corners are within that length of each other. It fits a
//    polygon to the ring, and drops the bends of that which are only a shake.
// 3. simplify.stet keeps those corners, and adds bends until the edges follow the ring. It allows
//    a large shape's edges to stray by more than a shake, so none is left in them.
// 4. steady.stet helps it with a small shape, whose edges have followed every shake. It drops the
//    added bends that are on a straight side.
//
// So only the first two decide what's a corner, and the last two are proved never to drop one.
import ./grid { Vector }
import ./plane { Bounds, center }

// A line is straight if it's within this many units of a straight one. It's allowed half a unit
// more, since the pointer is rounded, and so it fits in a strip of this width.
pub const widest_shake = 1.5
pub const strip_width = 2.0 * (widest_shake + 0.5)

// A small circle is made of pieces that look straight, so steps 2 and 4 both ask whether the ring
// is round. They need different limits on how many units its radius varies by. Step 2 would put
// corners on a circle that wavers by more than a shake, so its limit is loose. Step 4 leaves the
// shakes in whatever it takes for a circle, so its limit is just a shake's strip, and half a unit
// for how far that moves the middle.
const roundish_range = 6.0
const circle_range = strip_width + 0.5

// These two measure from different middles. Neither is more right, but they don't quite agree, and
// using either for both would change the corners of some small shapes that are near a limit.
pub fn is_roundish(ring: [Vector]) -> Bool { radius_range(ring, center(ring)) <= roundish_range }

pub fn is_circle(ring: [Vector]) -> Bool {
  bounds = Bounds.of(ring)
  radius_range(ring, bounds.low.mix(bounds.high, 0.5)) <= circle_range
}

// How much farther from a middle a ring's farthest place is than its nearest.
fn radius_range(ring: [Vector], middle: Vector) -> F64 {
  radii = ring.map(place => (place - middle).length())
  (radii.max() else 0.0) - (radii.min() else 0.0)
}
