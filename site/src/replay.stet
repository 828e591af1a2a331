// Shows a cut being made, with the edges moving inward and the ridges growing behind them.
import ./bench
import ./gem { Cut, Gem }
import ./plane { polygon_path }

const replay_ms = 1500.0

// From 0 to 1, while the cut is being shown.
var progress = 1.0

pub live is_playing = @progress < 1.0

pub action play() {
  restart if running

  @progress = 0.0
  start = await Window.next_frame()
  while @is_playing {
    now = await Window.next_frame()
    @progress = min((now - start) / replay_ms, 1.0)
  }
}

task show_each_new_outline {
  restart on bench.outline

  if not Window.matches_media("(prefers-reduced-motion: reduce)") { play() }
}

pub view Replay() {
  // A step cut's only lines are its ridges and its tiers.
  live bare = Gem.cut(bench.outline, Cut { ..bench.design.cut, style: :step })

  gem = @bare else return

  <g class="replay">
    for i, ground in gem.swept(gem.depth() * @progress) key i { <path d={polygon_path(ground)}/> }
  </g>
}
