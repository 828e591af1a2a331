import vectors { vec2 }
import ./gem { Tiers }
import ./grid { Point }
import ./helpers { frame, pierced }
import ./shapes { Shape }

type Step = draw(u8) | slide(Tiers) | undo | redo

test "a journal agrees with a plain list of every state, and a place in it" (steps: List<Step>) {
  var states: List<Work> = [Work { design: Design { outline: Shape.star.outline() } }]
  var journal = Journal(states[0]), here = 0, has_just_slid = false
  for step in steps {
    var next = copy states[here]
    match step {
      :draw(x) => {
        next.sketch.draw_to(vec2(F64(x), 0.0))
        journal.change(next)
      }
      :slide(tiers) => {
        next.design.cut.tiers = tiers
        journal.slide_to(next.design.cut)
      }
      :undo => journal.undo()
      :redo => journal.redo()
    }

    if step is :undo {
      (here, has_just_slid) = (max(here - 1, 0), false)
    } else if step is :redo {
      here = min(here + 1, states.size - 1)
    } else if next != states[here] {
      if not (has_just_slid and step is :slide(_)) { here += 1 }
      states = states[..here] + [next]
      has_just_slid = step is :slide(_)
    }

    expect journal.work == states[here]
    expect journal.can_undo() == (here > 0) and journal.can_redo() == (here < states.size - 1)
  }
}

const stroke = Sketch { line: [vec2(400.0, 400.0), vec2(600.0, 400.0)] }

// A star has replaced a heart, and a hole is about to be drawn in it.
fn awaiting_hole() -> Journal {
  var journal = Journal(Work { design: Design { outline: Shape.heart.outline() } })
  journal.open(Design { outline: Shape.star.outline() })
  journal.begin_hole()
  journal
}

test "asking for a hole is no step, and drops nothing that could be redone" {
  var journal = awaiting_hole()
  journal.undo()
  expect not journal.can_undo() and not journal.is_cutting_hole()
  journal.begin_hole()
  journal.draw(Sketch {})
  expect journal.is_cutting_hole() and not journal.can_undo() and journal.can_redo()
  journal.redo()
  expect journal.work.design.outline == Shape.star.outline() and not journal.is_cutting_hole()
}

test "taking back a hole's first stroke leaves the next to be a hole too" {
  var journal = awaiting_hole()
  journal.draw(stroke)
  journal.undo()
  expect journal.is_cutting_hole() and journal.work.sketch.line.is_empty()
}

test "a hole that's discarded or cut comes back as a hole, and Redo ends it again" {
  var journal = awaiting_hole()
  journal.draw(stroke)
  journal.open(each(journal.work.design, Design { outline: frame() }))
  expect not journal.is_cutting_hole()
  journal.undo()
  expect journal.is_cutting_hole() and journal.work.sketch == stroke
  journal.redo()
  expect not journal.is_cutting_hole()
}

type Move = begin_hole | draw | discard | undo | redo

test "a sketch is of a hole for good if it was begun as one, and otherwise never" (
  moves: List<Move>,
) {
  var journal = awaiting_hole()
  var begun_as_hole = Map<Int, Bool>()
  for turn, move in moves {
    var sketch = copy journal.work.sketch
    match move {
      :begin_hole => journal.begin_hole()
      :draw => {
        if sketch.line.is_empty() { begun_as_hole[turn] = journal.is_cutting_hole() }
        sketch.line.push(vec2(F64(turn), 0.0))
        journal.draw(sketch)
      }
      :discard => journal.open(copy journal.work.design)
      :undo => journal.undo()
      :redo => journal.redo()
    }

    start = journal.work.sketch.line.first() else continue
    expect begun_as_hole.get(start.x.to_int_clamped()) == journal.is_cutting_hole()
  }
}

// A comb with 28 teeth, which has area enough to be cut though each is under half a unit wide.
fn fine_comb() -> List<Point> {
  var steps = List<(Int, Int)>()
  for tooth in 0..28 {
    (left, right) = (1_000_000 + tooth * 200_000, 1_004_800 + tooth * 200_000)
    steps.extend([(left, 9_000_000), (left, 1_000_000), (right, 1_000_000), (right, 9_000_000)])
  }

  steps.extend([(steps[steps.size - 1].0, 9_004_800), (1_000_000, 9_004_800)])
  steps.map(((x, y)) => Point { x, y })
}

test "a press is refused if the gem would be all speck, and couldn't be cut" {
  work = Work { design: Design { outline: pierced(fine_comb(), []) } }
  expect Gem.cut(work.design.outline, work.design.cut) is not none
  var journal = Journal(work)
  expect journal.resize(:smaller) fails Refusal.too_fine
  expect journal.work == work and not journal.can_undo()
}
