// A pen for the keyboard, which is only seen while it has the focus.
import vectors { vec2 }
import ./grid { Vector, tray_size }
import ./pen

// These are in units.
const key_step = 25.0
const fine_step = 5.0

var place: Vector = vec2(tray_size, tray_size) / 2.0

fn hear(event: KeyEvent) {
  if event.ctrl or event.alt or event.meta { return }
  step = if event.shift { fine_step } else { key_step }
  match event.key {
    "ArrowLeft" => move_by(-step, 0.0)
    "ArrowRight" => move_by(step, 0.0)
    "ArrowUp" => move_by(0.0, -step)
    "ArrowDown" => move_by(0.0, step)
    "Enter" | " " => if not event.repeat { pen.tap(@place) }
    else => return
  }

  event.prevent_default()
}

fn move_by(x: F64, y: F64) {
  @place = (@place + vec2(x, y)).map(n => n.clamp(0.0, tray_size))
}

pub view Nib() {
  <g
    class="nib"
    transform="translate({@place.x} {@place.y})"
    tabindex="0"
    role="application"
    aria-label="Pen. Move it with the arrow keys, and press Enter to place a corner."
    on.keydown={hear(event)}
  >
    <path d="M-22 0H-6M6 0H22M0 -22V-6M0 6V22"/>
    <text
      x={(@place.x.clamp(190.0, tray_size - 190.0) - @place.x)}
      y={if @place.y < tray_size / 2.0 { 60 } else { -44 }}
    >
      "arrows move, Enter taps"
    </text>
  </g>
}
