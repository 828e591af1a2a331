// The velvet tray, which holds the gem and the lamp, and hears the pointer.
import vectors { vec2 }
import ./bench
import ./grid { Vector, tray_size }
import ./jewel { Jewel }
import ./lamp { Lamp, LampLight }
import ./nib { Nib }
import ./pen { Ink }
import ./replay { Replay }

fn place_of(event: PointerEvent) -> Vector {
  (vec2(event.x, event.y) * (tray_size / event.width)).map(n => n.round().clamp(0.0, tray_size))
}

fn press(event: PointerEvent) {
  if event.button != 0 { return }
  place = place_of(event)
  if lamp.is_under(place) and not pen.is_in_use {
    lamp.grab(event.id, place)
  } else if not lamp.is_held {
    pen.press(event.id, place)
  }
}

fn drag(event: PointerEvent) {
  lamp.drag(event.id, place_of(event))
  pen.drag(event.id, place_of(event))
}

fn lift(event: PointerEvent) {
  lamp.release(event.id)
  pen.lift(event.id)
}

fn interrupt(event: PointerEvent) {
  lamp.release(event.id)
  pen.interrupt(event.id)
}

pub view Tray() {
  <svg
    id="tray"
    class.sketching={pen.is_sketching and not bench.is_cutting_hole}
    class.piercing={bench.is_cutting_hole}
    class.cutting={replay.is_playing and not bench.is_cutting_hole}
    viewBox="0 0 {tray_size} {tray_size}"
    role="group"
    aria-label="Tray"
    on.pointerdown={press(event)}
    on.pointermove={drag(event)}
    on.pointerup={lift(event)}
    on.pointercancel={interrupt(event)}
  >
    <LampLight/>
    <Replay/>
    <Jewel design={bench.design} faces={bench.faces} lamp={lamp.place}/>
    <Lamp/>
    <Ink/>
    <Nib/>
  </svg>
}
