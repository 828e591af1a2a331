// Links that hold a gem.
import test_tabs { css, open_tab }
import ../design { Design }
import ../helpers { frame, outline_of, polygon }
import ./examples { heart_figures, square, square_figures, star }
import ./screen { corners_of, expect_outline, status }
import ./tabs { copy_link, drag_along }

with test_tabs

test "a copied link opens the same gem in another browser" {
  tab = open_tab("/")
  drag_along(tab, square)
  tab.click("Sapphire")
  tab.type("Flat top", "70")
  friend = open_tab(copy_link(tab), browser: "friend")
  expect friend.texts(css(".chosen")) == ["Sapphire", "2", "70%"]
  expect corners_of(friend, ".tops path") == ["360 360", "360 640", "640 360", "640 640"]
}

test "a link shows its own gem, and Undo brings back the one that the tab had" {
  tab = open_tab("/")
  drag_along(tab, square)
  link = "/?gem={Design { outline: outline_of(star) }.code()}"
  tab.visit(link)
  expect status(tab).starts_with("10 edges") and tab.address() == link
  tab.click("Undo")
  expect status(tab) == square_figures and tab.address() == "/"
}

test "a damaged link says so, and shows the heart" {
  tab = open_tab("/?gem=ruby.step.2")
  expect tab.is_visible("The gem in that link couldn’t be read.")
  expect status(tab) == heart_figures
}

test "a link from before there were holes still opens, and one with a stray hole says it can't" {
  triangle = "AExLQAAmJaAAehIAAHoSAAAehIAAehIA"
  expect status(open_tab("/?gem=emerald.step.2.45.{triangle}")) == "3 edges · 7 facets · 1 top"
  tab = open_tab("/?gem={Design { outline: frame() }.code()}.{triangle}")
  expect tab.is_visible("The gem in that link couldn’t be read.") and status(tab) == heart_figures
}

test "a link that's cut short at the end of a corner opens as a gem without that corner" {
  link = "/?gem=ruby.brilliant.2.45.AC3GwAAtxsAAas_AAC3GwAB6EgAATEtAAGrPwABqz8AALcbAAGrPwA"
  expect status(open_tab(link)) == "5 edges · 31 facets · 1 top"
  tab = open_tab(link[..link.size - 11])
  expect status(tab) == square_figures
  expect_outline(tab, polygon([(300, 300), (700, 300), (800, 500), (700, 700)]))
}
