import test_tabs { css, open_tab }

with test_tabs

// The topsoil's foot is at 156 on the drawing, where a centimeter is 0.8.
test "dragging a grip thickens its layer, as one step to undo" {
  tab = open_tab("/")
  tab.point_at("Foot of Topsoil", 12.0, 12.0)
  tab.pointer_down()
  for y in [164.0, 172.0] { tab.point_at(css(".section"), 60.0, y) }
  tab.pointer_up()
  tab.point_at("Foot of Topsoil", 12.0, 20.0)
  expect tab.value("Thickness of Topsoil") == "50"
  expect tab.texts(css(".floor-note text")) == ["Earliest floor: 4 × 2 m, at 2.80 m"]
  tab.click("Undo")
  expect tab.value("Thickness of Topsoil") == "30" and tab.is_disabled("Undo")
}

test "the arrow keys move a grip, but can't make a layer vanish" {
  tab = open_tab("/")
  tab.press_in("Foot of Topsoil", "down")
  expect tab.value("Thickness of Topsoil") == "35"
  for _ in 0..8 { tab.press("up") }
  expect tab.value("Thickness of Topsoil") == "5"
}
