import test_tabs { css, open_tab }

with test_tabs

// The ground is at 132, and a meter of depth is 80.
test "the section draws each layer at its depth" {
  tab = open_tab("/")
  expect tab.texts(css(".stratum .name"))
    == ["Topsoil", "Medieval rubble", "Flood silt", "Roman midden", "Burnt daub", "Iron Age yard"]
  midden = tab.attribute(css(".stratum.soil-midden .tint"), "points") else ""
  expect midden.starts_with("40.0,240.0 ") and midden.ends_with(" 40.0,280.0")
  expect tab.texts(css(".floor-note text")) == ["Earliest floor: 4 × 2 m, at 2.60 m"]
  expect tab.texts(css(".heap text")) == ["Spoil, 113.2 m³"]
  expect tab.count(css(".from-above .step")) == 3
}
