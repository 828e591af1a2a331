// Draws a gem under a lamp.
import ./grid { Vector, places, tray_size }
import ./optics { Face, Shard, glints }
import ./design { Design }
import ./plane { polygon_path }
import ./stone { Stone }

pub view Jewel(design: Design, faces: [Face], lamp: Vector) {
  live rim = polygon_path(places(design.outline.corners))
  live glow = design.stone.color(0.4)

  // The light that passes through the stone stains the tray on the side away from the lamp.
  live cast = (-lamp + tray_size / 2.0) * 0.07

  <path
    class="cast-light"
    d={@rim}
    transform="translate({@cast.x} {@cast.y})"
    fill="rgb({@glow.red} {@glow.green} {@glow.blue})"
  />
  <g class="shards">
    for i, face in faces key i {
      <LitShard shard={face.backing} stone={design.stone} lamp={lamp}/>
      for j, shard in face.shards key j {
        <LitShard shard={shard} stone={design.stone} lamp={lamp}/>
      }
    }
  </g>
  <g class="facets">
    for i, face in faces key i {
      <path
        class.top={face.is_top}
        d={face.backing.path}
        fill-opacity={face.glare(lamp).round_to(2)}
      />
    }
  </g>
  <g class="glints">
    for i, glint in glints(faces, lamp) key i { <path d={glint.path()}/> }
  </g>
}

view LitShard(shard: Shard, stone: Stone, lamp: Vector) {
  live color = stone.color(shard.brightness(lamp))

  <path d={shard.path} fill="rgb({@color.red} {@color.green} {@color.blue})"/>
}
