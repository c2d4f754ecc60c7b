import test_tabs { BrowserTab, css, open_tab }
import ./visits { open_phone }

with test_tabs

// The topsoil's foot is at 156 on the drawing, where a centimeter is 0.8.
test "dragging a grip thickens its layer, as one step to undo" {
  tab = open_tab("/")
  tab.point_at("Foot of Topsoil", 12.0, 12.0)
  tab.pointer_down()
  for y in [164.0, 172.0] { tab.point_at(css(".section"), 60.0, y) }
  tab.pointer_up()
  tab.point_at("Foot of Topsoil", 12.0, 20.0)
  expect tab.value("Thickness of Topsoil") == "50"
  expect tab.texts(css(".floor-note text")) == ["Earliest floor: 4 × 2 m, at 2.80 m"]
  tab.click("Undo")
  expect tab.value("Thickness of Topsoil") == "30" and tab.is_disabled("Undo")
}

test "the arrow keys move a grip, but can't make a layer vanish" {
  tab = open_tab("/")
  tab.press_in("Foot of Topsoil", "down")
  expect tab.value("Thickness of Topsoil") == "35"
  for _ in 0..8 { tab.press("up") }
  expect tab.value("Thickness of Topsoil") == "5"
}

fn thicknesses(tab: BrowserTab) -> List<Text> {
  tab.texts(css(".stratum .name")).map(name => tab.value("Thickness of {name}"))
}

test "the grip above two thin layers changes its own, and its label names it" {
  tab = open_phone()
  for name in ["Burnt daub", "Iron Age yard"] {
    tab.type("Thickness of {name}", "15")
    tab.press("enter")
  }

  tab.finger_down("Foot of Roman midden", 12.0, 12.0)
  tab.finger_move("Foot of Roman midden", 12.0, 22.0)
  expect tab.texts(css(".grip span")) == ["Roman midden, 76 cm thick"]
  tab.finger_up()
  expect thicknesses(tab) == ["30", "50", "55", "76", "15", "15"]
  expect tab.texts(css(".verdict h2")) == ["Yes, with 3 days to spare."]
  expect tab.texts(css(".verdict dd"))[4] == "34 trays"
}
