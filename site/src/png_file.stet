// A gem as a PNG picture, on velvet.
import browser
import ./design { Design }
import ./grid { Vector }
import ./optics { Face }
import ./picture { Frame, Layer, Mark }

const pixels = 1600.0

pub fn draw(design: Design, faces: [Face], lamp: Vector) -> Blob {
  canvas = OffscreenCanvas(pixels, pixels)
  brush = canvas.get_context("2d") else panic("a new canvas has a 2D context")
  brush.fill_style = "#130d17"
  brush.fill_rect(0, 0, pixels, pixels)

  frame = Frame.around(design.outline)
  scale = pixels / frame.size
  brush.scale(scale, scale)
  brush.translate(-frame.left, -frame.top)
  brush.stroke_style = "white"
  brush.line_join = :round
  for layer in Layer.all {
    brush.filter = if layer.blur > 0.0 { "blur({layer.blur * scale}px)" } else { "none" }
    for mark in layer.marks(design, faces, lamp) { paint(brush, layer, mark) }
  }

  await canvas.convert_to_blob(type: "image/png")
}

fn paint(brush: OffscreenCanvasRenderingContext2D, layer: Layer, mark: Mark) {
  shape = Path2D(mark.path)
  brush.global_alpha = mark.opacity
  brush.fill_style = mark.color.hex()
  brush.fill(shape)
  if layer.edge_width == 0.0 { return }
  brush.global_alpha = layer.edge_opacity
  brush.line_width = layer.edge_width
  brush.stroke(shape)
}
