// Shapes to draw, and what the caption says of them, for the tests in this folder.
pub const square: List<(Int, Int)> = [(300, 300), (700, 300), (700, 700), (300, 700), (300, 300)]

pub const star: List<(Int, Int)> = [
  (500, 220), (570, 430), (790, 430), (612, 560), (680, 770),
  (500, 640), (320, 770), (388, 560), (210, 430), (430, 430),
]

pub const square_figures = "4 edges · 25 facets · 1 top"
pub const heart_figures = "20 edges · 121 facets · 1 top"
pub const frame_figures = "8 edges · 49 facets · 1 top · 1 hole"
pub const still_open = "Come back to the ring to finish."
pub const no_room = "There’s no room on the tray for a larger gem."
