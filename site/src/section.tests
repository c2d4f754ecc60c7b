import test_tabs { css, open_tab }

with test_tabs

// The ground is at 132, and a meter of depth is 80.
test "the section draws each layer at its depth" {
  tab = open_tab("/")
  expect tab.texts(css(".stratum .name"))
    == ["Topsoil", "Medieval rubble", "Flood silt", "Roman midden", "Burnt daub", "Iron Age yard"]
  midden = tab.attribute(css(".stratum.soil-midden .tint"), "points") else ""
  expect midden.starts_with("40.0,240.0 ") and midden.ends_with(" 40.0,280.0")
  expect tab.texts(css(".floor-note text")) == ["Earliest floor: 4 × 2 m, at 2.60 m"]
  expect tab.texts(css(".heap text")) == ["Spoil, 113.2 m³"]
  expect tab.count(css(".from-above .step")) == 3
}

// The drawing takes in 8.5 m across 380, so a meter is 44.7, and the trench's middle is at 230.
test "the whole planned trench and its floor show from the first day" {
  tab = open_tab("/")
  tab.type("Day", "1")
  expect (tab.attribute(css(".planned"), "points") else "").contains("185.3,340.0 274.7,340.0")
  expect (tab.attribute(css(".paving.bare"), "x1") else "").starts_with("185.2")
  expect tab.attribute(css(".from-above .step:first-child"), "width") == "104"
  expect tab.attribute(css(".from-above .floor"), "width") == "52"
}

// The full heap reaches 56 to either side of 452. The square root of 15 / 113.2 is 0.364.
test "the heap's area follows the spoil" {
  tab = open_tab("/")
  expect (tab.attribute(css(".heap .tint"), "points") else "").starts_with("396.0,132.0 ")
  tab.type("Day", "1")
  expect (tab.attribute(css(".heap .tint"), "points") else "").starts_with("431.6,132.0 ")
}

// With 85 cm of yard, the floor is as low on the drawing as it ever gets.
test "the note that there's no room has a plain label, clear of the floor's line and the scale" {
  set_time_limit(120s)
  tab = open_tab("/")
  tab.type("Width", "400")
  for yard in ["45", "85"] {
    tab.type("Thickness of Iron Age yard", yard)
    tab.press("enter")
    for width in [390, 1280] {
      tab.resize(width, 800)
      label = tab.bounding_box(css(".floor-note rect"))
      words = tab.bounding_box(css(".floor-note rect + text"))
      expect label.x < words.x and words.x + words.width < label.x + label.width
      expect label.y < words.y and words.y + words.height < label.y + label.height
      expect label.y > tab.bounding_box(css(".soil-natural .tint")).y + 3.0
      expect tab.bounding_boxes(css(".scale-bar *")).all(box => not box.overlaps(label))
    }
  }
}
