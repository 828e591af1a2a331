// Everything that someone chooses about a gem.
import codec
import ./gem { Cut, Tiers, TopPercent }
import ./grid { Coordinate, Point }
import ./outline { Outline }
import ./pattern { Style }
import ./stone { Stone }

pub data Design { outline: Outline, stone: Stone = :ruby, cut: Cut = Cut {} }

// A design as text that can go in a link, such as "ruby.step.2.45.AAAA…", with one more part after
// the rim for each hole. People keep these, so a later version has to go on reading this form.
pub fn Design.code(self) -> Text {
  polygons = ([@outline.corners] + @outline.holes).map(polygon => write_polygon(polygon))
  "{@stone.name}.{@cut.style.name}.{@cut.tiers}.{@cut.top_percent}.{polygons.join(".")}"
}

fn write_polygon(corners: [Point]) -> Text {
  var bytes = List<u8>()
  for corner in corners {
    bytes.put_be32(u32(corner.x))
    bytes.put_be32(u32(corner.y))
  }

  codec.base64_url(bytes)
}

pub fn Design.from_code(code: Str) -> Design? {
  parts = code.split('.').list()
  [stone, style, tiers, top_percent, rim, ..] = parts else return none
  cut = Cut {
    style: try Style.from_name(style),
    tiers: try Tiers.of(try tiers.to_int()),
    top_percent: try TopPercent.of(try top_percent.to_int()),
  }

  var outline = try Outline.of(try read_polygon(rim))
  for hole in parts[5..] { outline = try outline.with_hole(try read_polygon(hole)) }
  Design { outline, stone: try Stone.from_name(stone), cut }
}

fn read_polygon(text: Str) -> List<Point>? {
  bytes = try codec.from_base64_exact(text, codec.base64_url_safe)
  var corners = List<Point>()
  for pair in bytes.chunks(8) {
    (x, y) = (try pair.be32(0), try pair.be32(4))
    corners.push(Point { x: try Coordinate.of(x), y: try Coordinate.of(y) })
  }

  corners
}
