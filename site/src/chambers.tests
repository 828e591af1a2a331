// A slow model of where an outline has narrow waists, which shares nothing with the cut. A part is
// as wide as the largest circle that fits in it, and a waist as the largest that can pass through.
import ./grid { Vector, places }
import ./helpers { is_inside, samples }
import ./outline { Outline }
import ./plane { distance_to_segment }

const spacing = 8
const across = 1000 / spacing

// A waist's radius may be this much more than it seems from the samples.
const sampling_error = 0.71 * F64(spacing)

// The middle of each part that's cut off from every wider part by a waist of at most 60%.
pub fn chambers(outline: Outline) -> List<Vector> {
  (cells, rim) = (samples(spacing), places(outline.corners))
  holes = outline.holes.map(hole => places(hole))
  radii = cells.map(place => clearance(place, rim, holes))
  inside = List.filled_by(cells.size, i => i).filter(i => radii[i] > 0.0)

  // As the circle shrinks, the pools that it can move in grow, and join at the waists.
  var pools = Map<Int, Int>()
  var middles = List<Vector>()
  for cell in inside.sorted_by(i => -radii[i]) {
    pools[cell] = cell
    for next in [cell - 1, cell + 1, cell - across, cell + across] {
      if not pools.has(next) { continue }
      (one, other) = (middle_of(pools, cell), middle_of(pools, next))
      if one == other { continue }
      (smaller, larger) = if radii[one] <= radii[other] { (one, other) } else { (other, one) }
      if radii[cell] + sampling_error <= 0.6 * radii[smaller] { middles.push(cells[smaller]) }
      pools[smaller] = larger
    }
  }

  for cell, middle in pools {
    if cell == middle and sampling_error <= 0.6 * radii[cell] { middles.push(cells[cell]) }
  }

  middles
}

fn middle_of(pools: Map<Int, Int>, cell: Int) -> Int {
  var here = cell
  while pools.get(here) is some(next) and next != here { here = next }
  here
}

fn clearance(place: Vector, rim: List<Vector>, holes: List<List<Vector>>) -> F64 {
  if not is_inside(place, rim) or holes.any(hole => is_inside(place, hole)) { return 0.0 }
  var least = F64.infinity()
  for ring in holes + [rim] {
    for i, corner in ring {
      least = min(least, distance_to_segment(place, corner, ring[(i + 1) % ring.size]))
    }
  }

  least
}
