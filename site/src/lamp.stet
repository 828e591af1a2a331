// The lamp, which can be dragged, moved by the arrow keys, or left to circle the tray.
import vectors { vec2 }
import ./grid { Vector, tray_size }
import ./pen
import ./replay

// These are in units.
const rim_margin = 40.0
const grab_radius = 60.0
const label_reach: Vector = vec2(60.0, 20.0)
const key_step = 25.0
const orbit_radius = 440.0

const orbit_radians_a_second = 0.22

pub var place: Vector = vec2(190.0, 130.0)
pub var is_circling = not Window.matches_media("(prefers-reduced-motion: reduce)")
var has_been_moved = false

// The pointer that holds the lamp, and where the lamp is from that pointer.
data Grip { pointer: Int, offset: Vector }

var grip: Grip? = none
pub live is_held = @grip is not none

// How far the middle of the label is below the lamp. It's on the side that has more room.
live label_drop = if @place.y < tray_size / 2.0 { 56.0 } else { -56.0 }

pub fn is_under(pointer_place: Vector) -> Bool {
  offset = pointer_place - @place
  is_on_label = offset.x.abs() <= label_reach.x and (offset.y - @label_drop).abs() <= label_reach.y
  offset.length() <= grab_radius or (is_on_label and not @has_been_moved)
}

pub fn grab(pointer: Int, at: Vector) {
  take_by_hand()
  @grip = Grip { pointer, offset: @place - at }
}

pub fn drag(pointer: Int, to: Vector) {
  if @grip is some(grip) and grip.pointer == pointer { move_to(to + grip.offset) }
}

pub fn release(pointer: Int) {
  if @grip?.pointer == pointer { @grip = none }
}

fn move_to(target: Vector) {
  @place = target.map(n => n.clamp(rim_margin, tray_size - rim_margin))
}

fn nudge(x: F64, y: F64) {
  take_by_hand()
  move_to(@place + vec2(x, y) * key_step)
}

fn take_by_hand() {
  @is_circling = false
  @has_been_moved = true
}

pub fn set_circling(is_on: Bool) { @is_circling = is_on }

task circle {
  run while @is_circling and not (pen.is_in_use or replay.is_playing)

  var last_frame = await Window.next_frame()
  loop {
    now = await Window.next_frame()
    orbit(min(now - last_frame, 100.0) / 1000.0)  // A hidden tab gets no frames.
    last_frame = now
  }
}

// Goes round the tray's center, easing into the orbit from wherever the lamp was left.
fn orbit(seconds: F64) {
  arm = @place - tray_size / 2.0
  angle = arm.y.atan2(arm.x) + orbit_radians_a_second * seconds
  radius = arm.length() + (orbit_radius - arm.length()) * seconds
  move_to(vec2(angle.cos(), angle.sin()) * radius + tray_size / 2.0)
}

pub view Lamp() {
  <g
    class="lamp"
    class.held={@is_held}
    transform="translate({@place.x.round_to(1)} {@place.y.round_to(1)})"
    tabindex="0"
    role="application"
    aria-label="Lamp. Move it with the arrow keys."
    on.keydown.left.prevent={nudge(-1.0, 0.0)}
    on.keydown.right.prevent={nudge(1.0, 0.0)}
    on.keydown.up.prevent={nudge(0.0, -1.0)}
    on.keydown.down.prevent={nudge(0.0, 1.0)}
  >
    <radialGradient id="lamp-halo">
      <stop offset="0.2" stop-color="#ffe9bd" stop-opacity="0.95"/>
      <stop offset="0.45" stop-color="#ffc978" stop-opacity="0.3"/>
      <stop offset="1" stop-color="#ffc978" stop-opacity="0"/>
    </radialGradient>
    <circle r={grab_radius} fill="url(#lamp-halo)"/>
    <circle class="lamp-ring" r="32"/>
    <circle r="15" fill="#fffaf0"/>
    if not @has_been_moved {
      <text y={@label_drop + 8.0}>"drag me"</text>
    }
  </g>
}

// The pool of light that the lamp throws on the tray.
pub view LampLight() {
  <radialGradient id="lamp-light">
    <stop offset="0" stop-color="#ffd9a0" stop-opacity="0.17"/>
    <stop offset="0.45" stop-color="#ffd9a0" stop-opacity="0.05"/>
    <stop offset="1" stop-color="#ffd9a0" stop-opacity="0"/>
  </radialGradient>
  <circle cx={@place.x} cy={@place.y} r="620" fill="url(#lamp-light)"/>
}
