// The velvet tray, which holds the gem and the lamp, and hears the pointer.
import vectors { vec2 }
import ./bench
import ./grid { Vector, tray_size }
import ./jewel { Jewel }
import ./lamp { Lamp, LampLight }

fn place_of(event: PointerEvent) -> Vector {
  (vec2(event.x, event.y) * (tray_size / event.width)).map(n => n.round().clamp(0.0, tray_size))
}

fn press(event: PointerEvent) {
  if event.button != 0 { return }
  if lamp.is_under(place_of(event)) { lamp.grab(event.id, place_of(event)) }
}

pub view Tray() {
  <svg
    id="tray"
    viewBox="0 0 {tray_size} {tray_size}"
    role="group"
    aria-label="Tray"
    on.pointerdown={press(event)}
    on.pointermove={lamp.drag(event.id, place_of(event))}
    on.pointerup={lamp.release(event.id)}
    on.pointercancel={lamp.release(event.id)}
  >
    <LampLight/>
    <g class="jewel"><Jewel design={bench.design} faces={bench.faces} lamp={lamp.place}/></g>
    <Lamp/>
  </svg>
}
