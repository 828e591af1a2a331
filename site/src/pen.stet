// The sketch that's being drawn. It may take several strokes, and is cut as soon as it's closed.
// Undo, Redo and the sketch's own buttons come through here, as they may interrupt a stroke.
import browser
import ./bench
import ./grid { Point, Vector, places }
import ./outline { Outline }
import ./plane { line_path }
import ./refusal { Refusal }
import ./sketch { Sketch }
import ./tracing { trace_hole, trace_outline }
import ./warning

// A press that moves less than this many units is a tap.
const tap_slack = 12.0

// `path` is empty until the press has moved too far to be a tap. Till then its places wait in
// `lead_in`, as there may be a corner among them.
data Stroke { pointer: Int, start: Vector, lead_in: List<Vector> = [], path: List<Vector> = [] }

fn Stroke.is_tap(self) -> Bool { @path.is_empty() }

var stroke: Stroke? = none

// The bench's sketch, with as much of any stroke as has been drawn.
pub live sketch = bench.sketch.with_stroke(@stroke?.path else [])
pub live is_sketching = @stroke is not none or not bench.sketch.line.is_empty()

// The pen has the whole tray, even under the lamp.
pub live is_in_use = @is_sketching or bench.is_cutting_hole

pub fn press(pointer: Int, place: Vector) {
  if @stroke is not none { return }
  @stroke = Stroke { pointer, start: place }
  warning.clear()
}

pub fn drag(pointer: Int, place: Vector) {
  if edit @stroke is some(held) and held.pointer == pointer {
    if held.is_tap() {
      if (place - held.start).length() < tap_slack { return held.lead_in.push(place) }
      held.path = [held.start] + held.lead_in
    }

    held.path.push(place)
  }
}

pub fn lift(pointer: Int) {
  held = @stroke else return
  if held.pointer != pointer { return }
  if held.is_tap() { return tap(held.start) }
  @stroke = none
  cut_if_closed(bench.sketch.with_stroke(held.path))
}

pub fn tap(place: Vector) {
  put_down()
  may_fill = bench.is_cutting_hole and bench.sketch.line.is_empty()
  if may_fill and bench.outline.filled_at(Point.near(place)) is some(filled) {
    return bench.set_outline(filled)
  }

  var tapped = copy bench.sketch
  tapped.tap(place)
  cut_if_closed(tapped)
}

fn cut_if_closed(drawn: Sketch) {
  if drawn.is_closed() { cut(drawn) } else { bench.set_sketch(drawn) }
}

// The browser has taken the pointer away, so its stroke wasn't finished on purpose.
pub fn interrupt(pointer: Int) {
  if @stroke?.pointer == pointer { undo() }
}

// Ends any stroke where it has got to, so that it's not lost to whatever comes next. Any warning
// was about what came before, so it goes.
pub fn put_down() {
  if @stroke.take() is some(held) { bench.set_sketch(bench.sketch.with_stroke(held.path)) }
  warning.clear()
}

task put_down_on_leaving { window.on_pagehide(_ => put_down()) }

pub fn undo() {
  has_left_no_mark = @stroke?.is_tap() == true
  put_down()
  if not has_left_no_mark { bench.undo() }
}

pub fn redo() {
  put_down()
  bench.redo()
}

pub fn discard() {
  put_down()
  bench.discard()
}

pub fn toggle_hole() {
  if bench.is_cutting_hole { return discard() }
  put_down()
  bench.begin_hole()
}

pub fn finish() {
  put_down()
  cut(bench.sketch)
}

fn cut(drawn: Sketch) {
  outline = outline_with(drawn) catch reason {
    // It's a step of its own, so that Undo brings back all of it.
    bench.set_sketch(drawn)
    discard()
    return warning.show(reason)
  }

  bench.set_outline(outline)
}

fn outline_with(drawn: Sketch) -> Outline fails Refusal {
  if bench.is_cutting_hole { trace_hole(drawn, bench.outline) } else { trace_outline(drawn) }
}

pub view Ink() {
  start = (@sketch.line.first() else @stroke?.start) else return
  end = @sketch.line.last() else start

  <g class="ink">
    <path class="way-back" d={line_path([end, start])}/>
    <path class="line" d={line_path(@sketch.line)}/>
    <circle class="start" cx={start.x} cy={start.y} r="26"/>
    for i, tap in places(@sketch.taps) key i { <circle class="tap" cx={tap.x} cy={tap.y} r="6"/> }
  </g>
}
