import random
import vectors { vec2 }
import ./gem { Cut, Gem }
import ./grid { places }
import ./helpers { box, polygon, shaky, spiky, stroke, tapped }
import ./outline { Outline }
import ./plane { arc, area }
import ./tracing { trace_outline }

test "taps close a shape only on its first corner" {
  square = box(100, 100, 500, 500)
  expect not tapped(square + polygon([(100, 150)])).is_closed()
  expect tapped(square + polygon([(110, 110)])).is_closed()
  expect trace_outline(tapped(square + polygon([(110, 110)]))).corners.sorted() == square.sorted()
}

// A shape in pieces that join end to end. The breaks are at corners or halfway along edges, and are
// well apart, since a line is closed as soon as its ends come near each other.
fn pieces_of(corners: [Vector], seed: Int) -> List<List<Vector>> {
  var rng = random.new(seed), lap = List<Vector>(), breaks = List<Int>()
  for i, corner in corners {
    lap.extend([corner, corner.mix(corners[(i + 1) % corners.size], 0.5)])
  }

  var positions = List.filled_by(lap.size, i => i)
  rng.shuffle(edit positions)
  for i in positions {
    is_apart = breaks.all(other => (lap[other] - lap[i]).length() > 100.0)
    if is_apart and breaks.size < 2 + seed % 5 { breaks.push(i) }
  }

  breaks.sort()
  pieces = List.filled_by(breaks.size, i => arc(lap, breaks[i], breaks[(i + 1) % breaks.size]))
  arc(pieces, seed % pieces.size, seed - 1)
}

// Each stroke begins at either end of the line so far, or is drawn backward into the loose end.
fn strokes_of(corners: [Vector], seed: Int) -> List<List<Vector>> {
  var rng = random.new(seed), pieces = pieces_of(corners, seed), strokes = List<List<Vector>>()
  var loose_end: Vector? = none
  while not pieces.is_empty() {
    piece = if rng.below(2) == 0 {
      pieces.remove(0)
    } else {
      pieces.remove(pieces.size - 1).reversed()
    }

    is_backward = piece[0] == loose_end and rng.below(2) == 0
    strokes.push(if is_backward { piece.reversed() } else { piece })
    loose_end = piece.last()
  }

  strokes
}

// The shape has to be closed by the last stroke, and not before.
fn outline_from(strokes: [List<Vector>]) -> Outline {
  var sketch = Sketch {}
  for i, path in strokes {
    sketch = sketch.with_stroke(path)
    expect sketch.is_closed() == (i == strokes.size - 1)
  }

  trace_outline(sketch)
}

test "a shape that's drawn in strokes has just its own corners, whichever end each begins at" (
  seed: u16,
) {
  meant = spiky(seed)
  expect outline_from(strokes_of(meant, seed)).corners.sorted() == meant.map(Point.near).sorted()
}

test "shaky strokes keep every corner and make one top, whichever end each begins at" (seed: u16) {
  triangle = polygon([(500, 250), (200, 800), (800, 800)])
  heart = polygon([
    (500, 400), (560, 290), (700, 260), (810, 380), (500, 860), (190, 380), (300, 260), (440, 290),
  ])

  for meant in [places(triangle), places(heart)] {
    outline = outline_from(strokes_of(meant, seed).map(path => shaky(path, seed)))
    corners = places(outline.corners)
    expect meant.all(place => corners.any(corner => (corner - place).length() < 12.0))
    expect area(corners).is_near(area(meant), area(meant) / 20.0)
    expect Gem.cut(outline, Cut {})?.top_count() == 1
  }
}

// The rules for joining a stroke, in whole numbers.
fn joined_plainly(line: [(Int, Int)], path: [(Int, Int)]) -> List<(Int, Int)> {
  (ring, loose) = (line[0], line[line.size - 1])
  (begins, finishes) = (path[0], path[path.size - 1])
  reach = 70 * 70
  if squared(begins, ring) <= reach and squared(begins, ring) < squared(begins, loose) {
    if path.any(place => squared(place, ring) > reach) { return line.reversed() + path }
  }

  if squared(begins, ring) > reach and squared(begins, loose) > reach {
    if squared(finishes, loose) <= reach and squared(finishes, loose) < squared(finishes, ring) {
      return line + path.reversed()
    }
  }

  line + path
}

fn squared(one: (Int, Int), other: (Int, Int)) -> Int {
  (one.0 - other.0).pow(2) + (one.1 - other.1).pow(2)
}

test "a stroke is joined by the rules, on each side of 70 units and of a tie" {
  // These are on the ring or a loose end, 70 or 71 units from one, or as near to one as to the
  // other.
  spots: List<(Int, Int)> = [
    (300, 300), (258, 244), (229, 300), (349, 300), (350, 300), (351, 300), (350, 340), (400, 300),
    (442, 356), (471, 300), (800, 300), (800, 370), (800, 371), (500, 900),
  ]
  line: List<(Int, Int)> =
    each([(300, 300), (300, 100), (400, 300)], [(300, 300), (800, 300)], [(300, 300)])
  for begins in spots {
    for finishes in spots {
      for by_way_of in [(310, 290), (600, 600)] {
        path = [begins, by_way_of, finishes]
        expect stroke(line).with_stroke(places(polygon(path))).line
          == without_repeats(stroke(joined_plainly(line, path)).line)
      }
    }
  }
}

fn without_repeats(line: [Vector]) -> List<Vector> {
  var kept = List<Vector>()
  for place in line {
    if kept.last() != place { kept.push(place) }
  }

  kept
}

test "a tap is joined to the loose end, even where a stroke would carry on from the ring" {
  var sketch = stroke([(300, 300), (700, 300), (700, 700)])
  sketch.tap(vec2(300.0, 350.0))
  expect sketch.line == stroke([(300, 300), (700, 300), (700, 700), (300, 350)]).line
}

test "a stroke can carry on from the first tap, and then a tap on the ring closes the shape" {
  corners = polygon([(500, 98), (900, 100), (900, 900), (100, 900), (100, 100)])
  var sketch = tapped(corners[..3]).with_stroke(places([corners[0], corners[4], corners[3]]))
  expect not sketch.is_closed()
  sketch.tap(vec2(890.0, 890.0))
  expect sketch.is_closed() and trace_outline(sketch).corners.sorted() == corners.sorted()
}
