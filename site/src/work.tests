import vectors { vec2 }
import ./gem { Tiers }
import ./shapes { Shape }

type Step = draw(u8) | slide(Tiers) | undo | redo

test "a journal agrees with a plain list of every state, and a place in it" (steps: List<Step>) {
  var states: List<Work> = [Work { design: Design { outline: Shape.star.outline() } }]
  var journal = Journal(states[0]), here = 0, has_just_slid = false
  for step in steps {
    var next = copy states[here]
    match step {
      :draw(x) => {
        next.sketch.draw_to(vec2(F64(x), 0.0))
        journal.change(next)
      }
      :slide(tiers) => {
        next.design.cut.tiers = tiers
        journal.slide_to(next.design.cut)
      }
      :undo => journal.undo()
      :redo => journal.redo()
    }

    if step is :undo {
      (here, has_just_slid) = (max(here - 1, 0), false)
    } else if step is :redo {
      here = min(here + 1, states.size - 1)
    } else if next != states[here] {
      if not (has_just_slid and step is :slide(_)) { here += 1 }
      states = states[..here] + [next]
      has_just_slid = step is :slide(_)
    }

    expect journal.work == states[here]
    expect journal.can_undo() == (here > 0) and journal.can_redo() == (here < states.size - 1)
  }
}
