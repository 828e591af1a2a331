import ./gem { Cut, Gem }

test "the heart has one top, and the cat has one each for its head, body and tail" {
  expect Gem.cut(Shape.heart.outline(), Cut {})?.top_count() == 1
  expect Gem.cut(Shape.cat.outline(), Cut {})?.top_count() == 3
}

test "every shape takes every cut" (shape: Shape, cut: Cut) {
  expect Gem.cut(shape.outline(), cut) is not none
}
