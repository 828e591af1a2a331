import ./gem { Cut }
import ./helpers { frame, outline_of }

fn square_faces() -> List<Face> {
  square = outline_of([(400, 400), (600, 400), (600, 600), (400, 600)])
  gem = Gem.cut(square, Cut { style: :step, tiers: 1, top_percent: 50 }) else panic("it wasn't cut")
  trace_faces(gem, gem.underside(:step), 1.77)
}

test "a ray bends by Snell's law, and bounces as it would off a mirror" {
  slanting: Direction = vec3(0.6, 0.0, -0.8)
  bent = refract(slanting, -gaze, 1.5)
  expect bent.x.is_near(0.4, 1e-12) and bent.z < 0.0 and bent.length().is_near(1.0, 1e-12)
  expect reflect(slanting, -gaze) == vec3(0.6, 0.0, 0.8)
}

test "the shards of a flat top fill it" {
  top = square_faces()[4]
  expect top.is_top and top.backing.path == "M450 450L550 450L550 550L450 550Z"
  expect math.sum_of(top.shards, shard => shard.area).is_near(10_000.0, 0.1)
}

test "a lamp glares on the near side of a stone, and flashes from inside the far side" {
  faces = square_faces()
  lamp = vec2(330.0, 500.0)
  glaring = faces.max_by(face => face.glare(vec2(0.0, 500.0))) else panic("there are faces")
  expect glaring.backing.center.x < 450.0

  flashes = glints(faces, lamp)
  expect not flashes.is_empty() and flashes.all(glint => glint.place.x > 500.0)
}

test "a shard is brightest when its ray meets the lamp" {
  for shard in square_faces()[4].shards {
    lamp = shard.center + shard.exit.xy() * (lamp_height / shard.exit.z)
    expect shard.flash(lamp) > 0.999 and shard.brightness(lamp) > 0.9
    expect shard.flash(lamp + 400.0) < 0.01 and shard.brightness(lamp + 400.0) < 0.7
  }
}

test "the shards of a top that runs round a hole fill it, and no more" {
  gem = Gem.cut(frame(), Cut { style: :step, tiers: 1 }) else panic("it wasn't cut")
  top = trace_faces(gem, gem.underside(:step), 1.77)[8]
  ring_area = 490.0 * 490.0 - 310.0 * 310.0
  expect top.is_top and top.backing.area.is_near(ring_area, 0.1)
  expect math.sum_of(top.shards, shard => shard.area).is_near(ring_area, 0.1)
}
