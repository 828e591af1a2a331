// The choices of size, outline, stone and cut.
import icons { Icon }
import ./bench
import ./gem { max_tiers, max_top_percent, min_tiers, min_top_percent }
import ./grid { places }
import ./lamp
import ./pattern { Style }
import ./pen
import ./plane { polygon_path }
import ./resize { Resizing }
import ./shapes { Shape }
import ./stone { Stone }
import ./warning

fn choose_size(way: Resizing) {
  pen.put_down()
  bench.resize(way) catch reason { warning.show(reason) }
}

pub view SizeControls() {
  <section class="size">
    <h2>"Size"</h2>
    for way in Resizing.all {
      <button disabled={pen.is_in_use or bench.gem is none} on.click={choose_size(way)}>
        <Icon name={if way is :smaller { icons.shrink } else { icons.expand }}/>{way.title}
      </button>
    }
  </section>
}

fn choose_shape(shape: Shape) {
  pen.put_down()
  bench.set_outline(shape.outline())
}

pub view ShapePicker() {
  <section class="shapes">
    <h2>"Or borrow an outline"</h2>
    <div class="tiles">
      for shape in Shape.all {
        outline = shape.outline()
        <button
          class="plain tile"
          aria-pressed={outline == bench.design.outline}
          on.click={choose_shape(shape)}
        >
          <svg viewBox="80 80 840 840" aria-hidden="true">
            <path d={polygon_path(places(outline.corners))}/>
          </svg>
          {shape.title}
        </button>
      }
    </div>
  </section>
}

pub view StonePicker() {
  <section>
    <h2>"Stone" <span class="chosen">{bench.design.stone.title}</span></h2>
    <div class="swatches">
      for stone in Stone.all {
        <button
          class="plain swatch"
          aria-label={stone.title}
          aria-pressed={stone == bench.design.stone}
          on.click={bench.set_stone(stone)}
        >
          <Swatch stone={stone}/>
        </button>
      }
    </div>
  </section>
}

// A tiny gem with six sides.
view Swatch(stone: Stone) {
  <svg viewBox="-10 -10 20 20" aria-hidden="true">
    for i, brightness in [0.62, 0.42, 0.24, 0.33, 0.55, 0.8] key i {
      side = stone.color(brightness)
      <path
        d="M0 0L0 -10L8.66 -5Z"
        transform="rotate({i * 60})"
        fill="rgb({side.red} {side.green} {side.blue})"
      />
    }
    top = stone.color(0.5)
    <path d="M0 -5L4.33 -2.5V2.5L0 5L-4.33 2.5V-2.5Z" fill="rgb({top.red} {top.green} {top.blue})"/>
  </svg>
}

pub view CutControls() {
  live cut = bench.design.cut

  <section>
    <h2>"Cut"</h2>
    <div class="segmented" role="group" aria-label="Style">
      for style in Style.all {
        <button aria-pressed={style == @cut.style} on.click={bench.set_style(style)}>
          {style.title}
        </button>
      }
    </div>
    <label>
      <span>"Tiers" <span class="chosen">"{@cut.tiers}"</span></span>
      <input
        type="range"
        aria-label="Tiers"
        min={min_tiers}
        max={max_tiers}
        value={@cut.tiers}
        on.input={bench.set_tiers(value)}
      />
    </label>
    <label>
      <span>"Flat top" <span class="chosen">"{@cut.top_percent}%"</span></span>
      <input
        type="range"
        aria-label="Flat top"
        min={min_top_percent}
        max={max_top_percent}
        step="5"
        value={@cut.top_percent}
        on.input={bench.set_top_percent(value)}
      />
    </label>
  </section>
}

pub view LampControls() {
  <section>
    <h2>"Lamp"</h2>
    <label>
      <input
        type="checkbox"
        role="switch"
        checked={lamp.is_circling}
        on.change={lamp.set_circling(checked)}
      />
      "Circle the gem"
    </label>
  </section>
}
