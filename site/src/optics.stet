// Follows light through a gem, backward from the eye. A ray bends as it enters a facet, bounces
// once off the underside, and leaves. If it's then heading for the lamp, that part of the facet
// flashes.
//
// The rays don't depend on the lamp, so they're traced once, and moving the lamp costs little.
import math
import vectors { Vec3, vec2, vec3 }
import ./gem { Facet, Gem }
import ./grid { Rings, Vector, places, turn }
import ./plane { Bounds, area, center, clip, polygon_path, polygons_path }
import ./triangles { bridged, triangulate }

// z points up from the tray, toward the eye.
type Direction = Vec3<F64>

// These are in units, or square units.
const lamp_height = 480.0
const smallest_shard = 30.0

// One bounce off a shallow underside stands in for a real stone's two off a steep one.
const underside_flattening = 0.3

// The part of a facet through which one facet of the underside is seen.
pub data Shard { path: Text, center: Vector, area: F64, exit: Direction }

// `backing` is the whole facet. It shows wherever there's no shard large enough to draw.
pub data Face { backing: Shard, shards: List<Shard>, mirrored: Direction, is_top: Bool }

type Mirror { corners: List<Vector>, bounds: Bounds, normal: Direction }

const gaze: Direction = vec3(0.0, 0.0, -1.0)

pub fn trace_faces(gem: Gem, underside: [Facet], refractive_index: F64) -> List<Face> {
  mirrors = underside.map(facet => {
    corners = places(bridged(facet.rings))
    Mirror {
      bounds: Bounds.of(corners),
      corners,
      normal: normal_of(-facet.tilt * underside_flattening),
    }
  })

  thickness = gem.depth()
  gem.facets.map(facet => trace_face(facet, mirrors, thickness, refractive_index))
}

fn trace_face(facet: Facet, mirrors: [Mirror], thickness: F64, refractive_index: F64) -> Face {
  normal = normal_of(facet.tilt)
  ray = refract(gaze, normal, refractive_index)
  drift = ray.xy() * (thickness / -ray.z)
  rings = facet.rings.map(ring => places(ring))
  seen = Bounds.of(rings[0].map(corner => corner + drift))
  windows = convex_parts(facet.rings)

  var shards = List<Shard>()
  for mirror in mirrors {
    if not mirror.bounds.overlaps(seen) { continue }
    image = mirror.corners.map(corner => corner - drift)
    pieces = windows.map(window => seen_through(window, image)).filter(piece => piece.size >= 3)
    if total_area(pieces) >= smallest_shard {
      shards.push(shard_of(pieces, reflect(ray, mirror.normal)))
    }
  }

  backing = Shard { ..shard_of(rings, reflect(ray, -gaze)), area: total_area(windows) }
  Face { backing, shards, mirrored: reflect(gaze, normal), is_top: facet.wall is none }
}

fn shard_of(pieces: [List<Vector>], exit: Direction) -> Shard {
  Shard { path: polygons_path(pieces), center: center(pieces[0]), area: total_area(pieces), exit }
}

fn total_area(pieces: [List<Vector>]) -> F64 { math.sum_of(pieces, piece => area(piece)) }

fn convex_parts(shape: Rings) -> List<List<Vector>> {
  polygon = shape[0]
  for i, corner in polygon {
    turned = turn(corner, polygon[(i + 1) % polygon.size], polygon[(i + 2) % polygon.size])
    if shape.size > 1 or turned < 0 { return triangulate(shape).map(triangle => places(triangle)) }
  }

  [places(polygon)]
}

fn seen_through(window: [Vector], image: [Vector]) -> List<Vector> {
  var seen: List<Vector> = image
  for i, start in window {
    side = window[(i + 1) % window.size] - start
    seen = clip(seen, place => side.cross(place - start))
  }

  seen
}

fn normal_of(tilt: Vector) -> Direction { Vec3.of(tilt, 1.0).normalize_or_zero() }

fn reflect(ray: Direction, normal: Direction) -> Direction {
  ray - normal * (2.0 * ray.dot(normal))
}

// Snell's law, for a ray that goes from air into the stone.
fn refract(ray: Direction, normal: Direction, refractive_index: F64) -> Direction {
  sideways = (ray - normal * ray.dot(normal)) / refractive_index
  sideways - normal * (1.0 - sideways.length_squared()).sqrt()
}

// The cosine of the angle by which a ray from a place misses the lamp, or 0 if it heads away.
fn aim(from: Vector, ray: Direction, lamp: Vector) -> F64 {
  ray.dot(Vec3.of(lamp - from, lamp_height).normalize_or_zero()).clamp(0.0, 1.0)
}

// How much of the lamp itself a shard shows, from 0 to 1.
pub fn Shard.flash(self, lamp: Vector) -> F64 { aim(@center, @exit, lamp).powi(55) }

// From 0 to 1. Besides its flash, a shard shows the lamp's glow, and the room that the lamp lights.
// The room is just bright and dark bands, which make the stone shimmer as the lamp moves.
pub fn Shard.brightness(self, lamp: Vector) -> F64 {
  closeness = aim(@center, @exit, lamp)
  room = 0.5 + 0.5 * (closeness * 9.0 + @exit.x * 11.0 + @exit.y * 7.0).sin()
  min(0.04 + 0.22 * closeness.powi(3) + 0.42 * room * room + 0.66 * @flash(lamp), 1.0)
}

// The light that glances off a face without going in, from 0 to 1.
pub fn Face.glare(self, lamp: Vector) -> F64 { aim(@backing.center, @mirrored, lamp).powi(16) }

// A star of light on a shard. Its strength is from 0 to 1.
pub data Glint { place: Vector, strength: F64 }

const max_glints = 5
const glint_spacing = 70.0

pub fn glints(faces: [Face], lamp: Vector) -> List<Glint> {
  var candidates = List<Glint>()
  for face in faces {
    for shard in face.shards {
      strength = shard.flash(lamp) * min(shard.area / 400.0, 1.0).sqrt()
      if strength > 0.3 {
        candidates.push(Glint { place: shard.center, strength: (strength - 0.3) / 0.7 })
      }
    }
  }

  var chosen = List<Glint>()
  for glint in candidates.sorted_by(glint => -glint.strength) {
    is_apart = chosen.all(other => (other.place - glint.place).length() > glint_spacing)
    if is_apart and chosen.size < max_glints { chosen.push(glint) }
  }

  chosen
}

// A star with four long rays and four short ones.
pub fn Glint.path(self) -> Text {
  reaches = [62.0, 4.0, 20.0, 4.0]
  polygon_path(List.filled_by(16, i => {
    angle = (F64(i) * 22.5 + 12.0).to_radians()
    @place + vec2(angle.cos(), angle.sin()) * (reaches[i % 4] * @strength)
  }))
}
