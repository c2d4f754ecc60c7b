import test_tabs { BrowserTab, css, open_tab, role }
import ./shown
import ./visits { enter }

with test_tabs

fn names(tab: BrowserTab) -> List<Text> { tab.texts(css(".stratum .name")) }

test "a layer's numbers all reach the model" {
  tab = open_tab("/")
  enter(tab, "Thickness of Topsoil", "50")
  enter(tab, "Pace of Topsoil", "4")
  enter(tab, "Finds of Topsoil", "0.5")
  enter(tab, "Records of Topsoil", "1")
  enter(tab, "Loosening of Topsoil", "50")

  // All 24 m³ comes out on the first day, and its 24 sheets take three.
  tab.type("Day", "1")
  expect tab.texts(css("figcaption b")) == ["0.50 m", "36.0 m³", "12 trays"]
  expect tab.texts(css(".layer-key td"))[..3] == ["Topsoil", "24.0 m³", "3"]
  tab.type("Day", "2")
  expect tab.texts(css(".today")) == ["Day 2, Tue 6 Jul. Topsoil: held up by recording."]
}

test "a layer can be renamed and redrawn, but not left nameless" {
  tab = open_tab("/")
  enter(tab, "Name of Topsoil", "  ")
  expect tab.value("Name of Topsoil") == "Topsoil"
  enter(tab, "Name of Topsoil", " Dune ")
  tab.type("Dune is drawn as", "Sand")
  expect tab.texts(css(".stratum.soil-sand .name")) == ["Dune"]
}

test "a new layer has a name, a soil and numbers of its own, and lies just above the floor" {
  tab = open_tab("/")
  tab.click("Add a layer")
  expect names(tab).last() == "New layer 7" and tab.value("New layer 7 is drawn as") == "sand"
  titles = ["Thickness", "Pace", "Finds", "Records", "Loosening"]
  expect titles.map(title => tab.value("{title} of New layer 7")) == ["20", "0.8", "1", "1", "25"]
  expect shown.answer(tab) == "Yes, with 1 day to spare."
  expect shown.unwashed(tab).value == "25 trays" and shown.unwashed(tab).note == "of 137 found"
  expect tab.texts(css(".floor-note text")) == ["Earliest floor: 4 × 2 m, at 2.80 m"]
}

test "there are from one to ten layers" {
  tab = open_tab("/")
  for _ in 0..4 { tab.click("Add a layer") }
  expect names(tab).size == 10 and tab.is_disabled("Add a layer")
  for name in names(tab)[1..] { tab.click("Remove {name}") }
  expect names(tab) == ["Topsoil"] and tab.is_disabled("Remove Topsoil")
}

test "removing the lit layer puts the light out for good" {
  tab = open_tab("/")
  tab.click(role(:button, "Iron Age yard"))
  tab.click("Remove Iron Age yard")
  expect tab.count(css(".lit, .veil")) == 0
  tab.click("Add a layer")
  expect tab.count(css(".lit, .veil")) == 0
}

test "a layer can be moved down" {
  tab = open_tab("/")
  tab.focus("Move Topsoil")
  for key in ["space", "down", "space"] { tab.press(key) }
  expect names(tab)[..3] == ["Medieval rubble", "Topsoil", "Flood silt"]
}
