// Makes a sketch into an outline. Its line is closed, its silhouette is taken, the corners that
// were drawn are found on that, and the rest is straightened.
import ./corners { find_drawn_corners }
import ./grid { Point, places }
import ./outline { Outline, is_too_small, max_corners }
import ./plane { area }
import ./refusal { Refusal }
import ./seam { close_line }
import ./silhouette { silhouette }
import ./simplify { simplify }
import ./sketch { Sketch }
import ./untangle { Untangled }

// An edge may stray by this share of the side of a square with the shape's area. The larger shares
// are for a shape that would otherwise have too many corners.
const tolerance_shares = [0.013, 0.02, 0.035]

// A stone with this shape cut out of it.
pub fn trace_hole(sketch: Sketch, stone: Outline) -> Outline fails Refusal {
  // The hole is the shape's own outline, and nothing else moves.
  claim if succeeds {
    identical(result.corners, stone.corners)
      and trace_outline(sketch, room: max_corners - stone.corner_count()) returns shape
      and identical(result.holes, stone.holes + [shape.corners])
  }

  shape = trace_outline(sketch, room: max_corners - stone.corner_count()) catch reason {
    fail if reason is :too_intricate { Refusal.too_many_in_all } else { reason }
  }

  stone.with_hole(shape.corners) else fail Refusal.not_in_stone
}

// Joins the ends of the line, however far apart they are, and straightens it to at most `room`
// corners.
pub fn trace_outline(sketch: Sketch, room: Int = max_corners) -> Outline fails Refusal {
  // The outline has each drawn corner that's found on the silhouette, and each tap that lies on it.
  claim if succeeds and silhouette_of(sketch) returns found {
    every i, point in found.ring {
      if find_drawn_corners(found.ring, sketch.taps).has(i)
          or sketch.taps.has(point)
          or found.spared.has(point) {
        result.corners.has(point)
      }
    }
  }

  // It has no corner that's off the silhouette.
  claim if succeeds and silhouette_of(sketch) returns found {
    every corner in result.corners { found.ring.has(corner) }
  }

  if sketch.is_too_tangled() { fail Refusal.too_tangled }
  Untangled { ring, spared } = silhouette_of(sketch)
  if is_too_small(ring) { fail Refusal.too_small }
  corners = find_drawn_corners(ring, sketch.taps)
  straighten(ring, corners, sketch.taps + spared, room) else fail Refusal.too_intricate
}

fn silhouette_of(sketch: Sketch) -> Untangled {
  silhouette(close_line(sketch.line, sketch.taps), taps: sketch.taps)
}

// `sharp_turns` are positions in the ring. `pinned` are points that stay however little the ring
// turns there, which are the taps and the corners that were spared beside a waist.
fn straighten(ring: [Point], sharp_turns: [Int], pinned: [Point], room: Int) -> Outline? {
  // Every sharp turn of the ring, and every pinned point that's on it, is a corner of the outline.
  claim if result is some(outline) {
    every i, point in ring {
      if sharp_turns.has(i) or pinned.has(point) { outline.corners.has(point) }
    }
  }

  // The outline has no corner that isn't on the ring.
  claim if result is some(outline) {
    every corner in outline.corners { ring.has(corner) }
  }

  (turn_set, pinned_set) = (Set.of(sharp_turns), Set.of(pinned))
  var corners = List<Int>()
  for i, point in ring {
    invariant every j in 0..i {
      if sharp_turns.has(j) or pinned.has(ring[j]) { corners.has(j) }
    }

    if turn_set.has(i) or pinned_set.has(point) { corners.push(i) }
  }

  if corners.size > room { return none }
  size = area(places(ring)).sqrt()
  for share in tolerance_shares {
    outline = Outline.of(simplify(ring, corners, size * share, room) else continue) else continue
    if outline.corners.size <= room { return outline }
  }

  none
}
