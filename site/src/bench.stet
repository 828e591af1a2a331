// The gem that's on the tray.
import ./design { Design }
import ./gem { Gem }
import ./optics { Face, trace_faces }
import ./shapes { Shape }

pub var design = Design { outline: Shape.heart.outline() }

pub live gem = Gem.cut(@design.outline, @design.cut)

pub live faces: List<Face> =
  @gem.map(gem => trace_faces(gem, @design.cut.style, @design.stone.refractive_index)) else []
