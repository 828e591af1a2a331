// Draws a gem under a lamp.
import ./design { Design }
import ./grid { Vector }
import ./optics { Face }
import ./picture { Layer }

pub view Jewel(design: Design, faces: [Face], lamp: Vector) {
  <g class="jewel" stroke="white" stroke-linejoin="round">
    for layer in Layer.all {
      <g
        class={layer.name}
        stroke-opacity={layer.edge_opacity}
        stroke-width={layer.edge_width}
        style.--blur="{layer.blur}px"
      >
        for i, mark in layer.marks(design, faces, lamp) key i {
          <path
            d={mark.path}
            fill="rgb({mark.color.red} {mark.color.green} {mark.color.blue})"
            fill-opacity={mark.opacity}
          />
        }
      </g>
    }
  </g>
}
