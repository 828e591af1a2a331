// The ways to take a gem away.
import browser
import icons { Icon }
import ./bench
import ./jewel_box
import ./lamp
import ./pen
import ./png_file
import ./sharing
import ./svg_file

live can_save = bench.gem is not none and not pen.is_sketching
live is_kept = jewel_box.has(bench.design)

fn download_svg() {
  text = svg_file.draw(bench.design, bench.faces, lamp.place)
  Files.download(File([text], "{bench.design.stone.name}.svg", type: "image/svg+xml"))
}

action download_png() {
  skip if running

  name = "{bench.design.stone.name}.png"
  picture = await png_file.draw(bench.design, bench.faces, lamp.place)
  Files.download(File([picture], name, type: "image/png"))
}

pub view SaveControls() {
  <section>
    <h2>"Save"</h2>
    <button
      class="primary"
      disabled={@is_kept or not @can_save}
      on.click={jewel_box.keep(bench.design)}
    >
      <Icon name={if @is_kept { icons.check } else { icons.gem }}/>
      if @is_kept { "In the jewel box" } else { "Keep this gem" }
    </button>
    <div class="tiles">
      <button disabled={not @can_save} on.click={download_png()}>
        <Icon name={icons.download}/>"PNG"
      </button>
      <button disabled={not @can_save} on.click={download_svg()}>
        <Icon name={icons.download}/>"SVG"
      </button>
      <button
        aria-label="Copy link"
        disabled={not @can_save}
        on.click={sharing.copy_link(bench.design)}
      >
        <Icon name={icons.link}/>"Link"
      </button>
    </div>
  </section>
}
