// The gems that someone has kept in this browser.
import icons { Icon }
import json { Json }
import storage
import vectors { vec2 }
import widgets/toasts
import ./bench
import ./design { Design }
import ./gem { Gem }
import ./jewel { Jewel }
import ./optics { trace_faces }
import ./pen
import ./picture { Frame }

// Each gem is stored under its design's code, so keeping one twice makes no second copy.
data Entry { kept_at: Moment }
Entry is Json

live entries = storage.records<Entry>("jewel-box")
live newest_first = @entries.all.map((code, entry) => (entry.kept_at, code)).sorted().reversed()

// A gem shows in the box before it's stored, and still does if storing it failed.
pub fn has(design: Design) -> Bool { @entries.all.has(design.code()) and not @entries.has_failed }

pub fn keep(design: Design) { @entries.set(design.code(), Entry { kept_at: Clock.now() }) }

action remove(code: Text, kept_at: Moment) {
  overlap if running

  @entries.remove(code)
  if await toasts.show_with_button("The gem was removed.", "Put it back") {
    @entries.set(code, Entry { kept_at })
  }
}

fn take_out(design: Design) {
  pen.put_down()
  bench.open(design)
  Window.scroll_into_view("tray")
}

pub view JewelBox() {
  <section class="box">
    <h2>"Jewel box"</h2>
    if @newest_first.is_empty() and not @entries.is_loading {
      <p class="muted">"The gems that you keep will wait for you here, in this browser."</p>
    }
    <ul class="tiles" tabindex="-1">
      for i, (kept_at, code) in @newest_first key code {
        <Compartment code={code} number={i + 1} on.remove={remove(code, kept_at)}/>
      }
    </ul>
  </section>
}

view Compartment(code: Str, number: Int, on.remove) {
  live kept = Design.from_code(code)

  design = @kept else return
  name = "gem {number}, {design.stone.name}"

  <li>
    <button
      class="plain tile"
      aria-label="Open {name}"
      aria-pressed={design == bench.design}
      on.click={take_out(design)}
    >
      <Miniature design={design}/>
    </button>
    <button class="plain remove" aria-label="Remove {name}" on.click={on.remove()}>
      <Icon name={icons.x}/>
    </button>
  </li>
}

// At this size the underside can't be made out, so it isn't traced.
view Miniature(design: Design) {
  gem = Gem.cut(design.outline, design.cut) else return
  frame = Frame.around(design.outline, margin: 10.0)

  <svg viewBox={frame.view_box()} aria-hidden="true">
    <Jewel
      design={design}
      faces={trace_faces(gem, [], design.stone.refractive_index)}
      lamp={vec2(frame.left, frame.top) + frame.size / 2.0 - 220.0}
    />
  </svg>
}
