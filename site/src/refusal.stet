// Why a drawing or a press was refused.

pub type Refusal =
  // These are for any shape that's drawn.
  | too_tangled
  | too_small
  | too_intricate
  // These are for a hole.
  | too_many_in_all
  | not_in_stone
  // These are for Smaller and Larger.
  | off_tray
  | rim_too_small
  | holes_too_near
  | too_fine
