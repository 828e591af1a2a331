// The refusal that the caption is showing, whether of a drawing or of a press of Smaller or Larger.
import ./refusal { Refusal }

pub var refusal: Refusal? = none

// It's shown in place of the gem's figures, so it doesn't stay for good.
pub action show(reason: Refusal) {
  restart if running

  @refusal = reason
  await sleep(8s)
  @refusal = none
}

pub fn clear() { @refusal = none }
