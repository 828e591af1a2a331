// The sketch that's being drawn. It may take several strokes, and is cut as soon as it's closed.
import extra/undo
import ./bench
import ./grid { Vector, places }
import ./plane { line_path }
import ./sketch { Refusal, Sketch }

// A press that moves less than this many units is a tap.
const tap_slack = 12.0

data Stroke { pointer: Int, start: Vector, is_tap: Bool }

pub var sketch = Sketch {}
pub var refusal: Refusal? = none
var stroke: Stroke? = none
var earlier = undo.History<Sketch>.new()

pub live is_down = @stroke is not none
pub live is_sketching = @is_down or not @sketch.line.is_empty()

pub fn press(pointer: Int, place: Vector) {
  if @is_down { return }
  @stroke = Stroke { pointer, start: place, is_tap: true }
  @earlier.record(@sketch)
  @refusal = none
}

pub fn drag(pointer: Int, place: Vector) {
  held = stroke_of(pointer) else return
  if held.is_tap {
    if (place - held.start).length() < tap_slack { return }
    @stroke = Stroke { ..held, is_tap: false }
    @sketch.draw_to(held.start)
  }

  @sketch.draw_to(place)
}

pub fn lift(pointer: Int) {
  held = stroke_of(pointer) else return
  @stroke = none
  if held.is_tap { @sketch.tap(held.start) }
  if @sketch.is_closed() { finish() }
}

// The browser has taken the pointer away, so its stroke wasn't finished on purpose.
pub fn interrupt(pointer: Int) {
  if stroke_of(pointer) is not none { undo_stroke() }
}

fn stroke_of(pointer: Int) -> Stroke? {
  if @stroke?.pointer == pointer { @stroke } else { none }
}

pub fn undo_stroke() {
  @stroke = none
  @earlier.undo(edit @sketch)
}

pub fn finish() {
  drawn = copy @sketch
  discard()
  outline = drawn.outline() catch reason {
    @refusal = reason
    return
  }

  bench.set_outline(outline)
}

pub fn discard() {
  @sketch = Sketch {}
  @stroke = none
  @refusal = none
  @earlier.clear()
}

// A refusal is shown in place of the gem's figures, so it doesn't stay for good.
task forget_refusal {
  run while @refusal is not none

  await sleep(8s)
  @refusal = none
}

pub view Ink() {
  start = (@sketch.line.first() else @stroke?.start) else return
  end = @sketch.line.last() else start

  <g class="ink">
    <path class="way-back" d={line_path([end, start])}/>
    <path class="line" d={line_path(@sketch.line)}/>
    <circle class="start" cx={start.x} cy={start.y} r="26"/>
    for i, tap in places(@sketch.taps) key i { <circle class="tap" cx={tap.x} cy={tap.y} r="6"/> }
  </g>
}
