// A gem as an SVG file, on a clear background.
import markup
import ./design { Design }
import ./grid { Vector }
import ./optics { Face }
import ./picture { Frame, Layer, Mark }

pub fn draw(design: Design, faces: [Face], lamp: Vector) -> Text {
  layers = Layer.all.map(layer => group(layer, layer.marks(design, faces, lamp)))
  file: Html = """
    <svg xmlns="http://www.w3.org/2000/svg" viewBox="{Frame.around(design.outline).view_box()}" stroke="white" stroke-linejoin="round">
    <title>{design.stone.title}</title>
    <filter id="blur" x="-100%" y="-100%" width="300%" height="300%"><feGaussianBlur stdDeviation="{Layer.glow.blur}"/></filter>
    {layers}</svg>
    """
  file.xml()
}

fn group(layer: Layer, marks: [Mark]) -> Html {
  paths = marks.map(mark => path(mark))
  drawn: Html = """
    <g id="{layer.name}" stroke-opacity="{layer.edge_opacity}" stroke-width="{layer.edge_width}">
    {paths}</g>
    """
  if layer.blur > 0.0 { "<g filter='url(#blur)'>{drawn}</g>" } else { drawn }
}

fn path(mark: Mark) -> Html {
  "<path d=\"{mark.path}\" fill=\"{mark.color.hex()}\" fill-opacity=\"{mark.opacity}\"/>\n"
}
