// The line under the tray, which says what's there and offers the next step.
import icons { Icon }
import ./bench
import ./outline { max_corners }
import ./pen
import ./refusal { Refusal }
import ./replay
import ./warning

table explain(refusal: Refusal) -> Text {
  :too_tangled     => "That line is too tangled to cut. Try a shorter one."
  :too_small       => "That’s too small to cut. Draw a bigger, wider shape."
  :too_intricate   => "That has too many corners to cut. Try a simpler shape."
  :too_many_in_all => "That’s too many corners. A gem and its holes can have {max_corners} in all."
  :not_in_stone    => "That’s not clear in the stone. Keep it inside, away from the rim and other holes."
  :off_tray        => "There’s no room on the tray for a larger gem."
  :rim_too_small   => "Any smaller would be too small to cut."
  :holes_too_near  => "A hole would be too near the rim or another hole."
  :too_fine        => "This gem would be too fine to cut at that size."
}

pub view Caption() {
  <div class="caption">
    <p role="status"><Status/></p>
    <div class="row">
      <button class="ghost" disabled={not bench.can_undo} on.click={pen.undo()}>
        <Icon name={icons.undo_2}/>"Undo"
      </button>
      <button class="ghost" disabled={not bench.can_redo} on.click={pen.redo()}>
        <Icon name={icons.redo_2}/>"Redo"
      </button>
      <button
        class="ghost"
        aria-pressed={bench.is_cutting_hole}
        disabled={not bench.is_cutting_hole and (pen.is_sketching or bench.gem is none)}
        on.click={pen.toggle_hole()}
      >
        <Icon name={icons.circle_dot}/>"Cut a hole"
      </button>
      if pen.is_in_use {
        <button class="ghost" on.click={pen.discard()}>"Discard"</button>
        <button disabled={pen.sketch.line.size < 3} on.click={pen.finish()}>"Close shape"</button>
      } else {
        <button class="ghost" on.click={replay.play()}>
          <Icon name={icons.play}/>"Watch the cut"
        </button>
      }
    </div>
  </div>
}

view Status() {
  if pen.is_sketching {
    "Come back to the ring to finish."
  } else if bench.is_cutting_hole {
    if bench.outline.holes.is_empty() {
      "Draw a hole inside the gem."
    } else {
      "Draw a hole inside the gem, or tap one to fill it in."
    }
  } else if warning.refusal is some(refusal) {
    <span class="warning">{explain(refusal)}</span>
  } else if bench.gem is some(gem) {
    edges = gem.outline.corner_count()
    tops = gem.top_count().with_noun("top", "tops")
    holes = gem.outline.holes.size
    ending = if holes == 0 { "" } else { " · {holes.with_noun("hole", "holes")}" }
    "{edges} edges · {gem.facets.size} facets · {tops}{ending}"
  } else {
    <span class="warning">"This outline won’t take that cut. Try another."</span>
  }
}
