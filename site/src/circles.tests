import ./helpers { is_in_shape, random_blocks, random_outline, room_at, samples, with_random_holes }

fn room_in(place: Vector, outline: Outline) -> F64 {
  outline.rings().map(ring => room_at(place, places(ring))).min() else panic("it has a rim")
}

test "every circle fits in the stone, and no place has room for one that's larger than all" (
  seed: u16,
) {
  spacing = [100, 20, 1][seed % 3]
  rim = if seed % 4 == 0 { random_blocks(seed) } else { random_outline(seed, spacing, seed % 40) }
  outline = if seed % 5 < 2 { with_random_holes(rim, seed, spacing) } else { rim }
  circles = widest_circles(outline)
  for circle in circles.filter(circle => circle.radius > 0.01) {
    expect is_in_shape(circle.center, outline.rings())
    expect room_in(circle.center, outline).is_near(circle.radius, 0.01)
  }

  for place in samples(20).filter(place => is_in_shape(place, outline.rings())) {
    expect room_in(place, outline) <= circles[0].radius + 0.1
  }
}
