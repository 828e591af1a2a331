// A gem under a lamp, as layers of flat shapes. Whatever shows or saves a gem draws these.
import ./design { Design }
import ./grid { Vector, places }
import ./optics { Face, Shard, glints }
import ./outline { Outline }
import ./plane { Bounds, center, polygons_path }
import ./stone { Color, Stone }

// The layers, from the bottom up. Edges are white, and widths and blurs are in units.
pub table Layer | edge_opacity: F64 | edge_width: F64 | blur: F64 {
  glow          | 0.0               | 0.0             | 26.0
  shards        | 0.0               | 0.0             | 0.0
  facets        | 0.24              | 1.0             | 0.0
  tops          | 0.6               | 1.8             | 0.0
  glints        | 0.18              | 4.0             | 0.0
}

pub data Mark { path: Text, color: Color, opacity: F64 = 1.0 }

pub fn Layer.marks(self, design: Design, faces: [Face], lamp: Vector) -> List<Mark> {
  stone = design.stone
  match self {
    :glow => [glow(design, lamp)]
    :shards => shards(faces, stone, lamp)
    :facets => polish(faces, false, stone, lamp)
    :tops => polish(faces, true, stone, lamp)
    :glints =>
      glints(faces, lamp).map(glint => Mark { path: glint.path(), color: stone.color(1.0) })
  }
}

// The light that passes through the stone stains the tray, on the side away from the lamp.
fn glow(design: Design, lamp: Vector) -> Mark {
  rings = design.outline.rings().map(ring => places(ring))
  cast = (center(rings[0]) - lamp) * 0.07
  Mark {
    path: polygons_path(rings.map(ring => ring.map(corner => corner + cast))),
    color: design.stone.color(0.4),
    opacity: 0.45,
  }
}

fn shards(faces: [Face], stone: Stone, lamp: Vector) -> List<Mark> {
  var marks = List<Mark>()
  for face in faces {
    marks.push(lit(face.backing, stone, lamp))
    for shard in face.shards { marks.push(lit(shard, stone, lamp)) }
  }

  marks
}

fn lit(shard: Shard, stone: Stone, lamp: Vector) -> Mark {
  Mark { path: shard.path, color: stone.color(shard.brightness(lamp)) }
}

// The shine on the surface of the tops, or of the other facets. A top always has a little, so that
// it's seen to be flat, and never so much that it hides what's inside.
fn polish(faces: [Face], of_tops: Bool, stone: Stone, lamp: Vector) -> List<Mark> {
  (least, most) = if of_tops { (0.08, 0.4) } else { (0.0, 0.9) }
  faces.filter_map(face => {
    if face.is_top != of_tops { return none }
    glare = face.glare(lamp)
    opacity = (least + (most - least) * glare).round_to(2)
    Mark { path: face.backing.path, color: stone.color(0.74 + 0.26 * glare), opacity }
  })
}

// A square of the tray that has the gem in its middle, with room round it for the glow.
pub data Frame { left: F64, top: F64, size: F64 }

pub fn Frame.around(outline: Outline, margin: F64 = 110.0) -> Frame {
  bounds = Bounds.of(places(outline.corners))
  size = ((bounds.high - bounds.low).max_abs_component() + 2.0 * margin).round()
  corner = bounds.low.mix(bounds.high, 0.5) - size / 2.0
  Frame { left: corner.x.round(), top: corner.y.round(), size }
}

pub fn Frame.view_box(self) -> Text { "{@left} {@top} {@size} {@size}" }
