import test_tabs { BoundingBox, css, open_tab }
import ./alder_knap { first_plan }
import ./plan { Layer }
import ./visits { enter, open_halted, save_plan }

with test_tabs

// The ground is at 132, and a meter of depth is 80.
test "the section draws each layer at its depth" {
  tab = open_tab("/")
  expect tab.texts(css(".stratum .name"))
    == ["Topsoil", "Medieval rubble", "Flood silt", "Roman midden", "Burnt daub", "Iron Age yard"]
  midden = tab.attribute(css(".stratum.soil-midden .tint"), "points") else ""
  expect midden.starts_with("40.0,240.0 ") and midden.ends_with(" 40.0,280.0")
  expect tab.texts(css(".floor-note text")) == ["Earliest floor: 4 × 2 m, at 2.60 m"]
  expect tab.texts(css(".heap text")) == ["Spoil, 113.2 m³"]
  expect tab.count(css(".from-above .step")) == 3
}

// The drawing takes in 8.5 m across 380, so a meter is 44.7, and the trench's middle is at 230.
test "the whole planned trench and its floor show from the first day" {
  tab = open_tab("/")
  tab.type("Day", "1")
  expect (tab.attribute(css(".planned"), "points") else "").contains("185.3,340.0 274.7,340.0")
  expect (tab.attribute(css(".paving.bare"), "x1") else "").starts_with("185.2")
  expect tab.attribute(css(".from-above .step:first-child"), "width") == "104"
  expect tab.attribute(css(".from-above .floor"), "width") == "52"
}

// The full heap reaches 56 to either side of 452. The square root of 15 / 113.2 is 0.364.
test "the heap's area follows the spoil" {
  tab = open_tab("/")
  expect (tab.attribute(css(".heap .tint"), "points") else "").starts_with("396.0,132.0 ")
  tab.type("Day", "1")
  expect (tab.attribute(css(".heap .tint"), "points") else "").starts_with("431.6,132.0 ")
}

// With 85 cm of yard, the floor is as low on the drawing as it ever gets.
test "the note that there's no room has a plain label, clear of the floor's line and the scale" {
  set_time_limit(120s)
  tab = open_tab("/")
  tab.type("Width", "400")
  for yard in ["45", "85"] {
    enter(tab, "Thickness of Iron Age yard", yard)
    for width in [390, 1280] {
      tab.resize(width, 800)
      label = tab.bounding_box(css(".floor-note rect"))
      words = tab.bounding_box(css(".floor-note rect + text"))
      expect label.x < words.x and words.x + words.width < label.x + label.width
      expect label.y < words.y and words.y + words.height < label.y + label.height
      expect label.y > tab.bounding_box(css(".soil-natural .tint")).y + 3.0
      expect tab.bounding_boxes(css(".scale-bar *")).all(box => not box.overlaps(label))
    }
  }
}

// Ten layers with long names, some of them very thin, over a floor at the foot of the drawing.
fn crowded_site() -> Plan {
  var site = first_plan().with_opening(1050, 1150)
  layer = Layer { ..site.layers[0], name: "Roman demolition dump", thickness: 5 }
  site.layers = List.filled_by(10, id => Layer { ..layer, id })
  for at in 6..10 { site.layers[at].thickness = 242 }
  site.trench.step_width = 11
  site
}

// Type under 11 px has a box no more than 12 px high. A box's top and bottom pixels are blank.
test "on a phone the lettering is large enough, stays on its plate and never collides" {
  set_time_limit(120s)
  tab = open_tab("/")
  tab.resize(390, 800)
  halted = Plan { ..first_plan().with_opening(1100, 700), if_time_runs_out: :call_halt }
  for site in [first_plan(), first_plan().with_opening(800, 400), crowded_site(), halted] {
    save_plan(tab, site)
    plate = tab.bounding_box(css(".plate:has(.section)"))
    boxes = tab.bounding_boxes(css(".section text"))
    for at, box in boxes {
      expect box.height >= 12.5
      expect plate.x < box.x and box.x + box.width < plate.x + plate.width
      inked = BoundingBox { ..box, y: box.y + 1.0, height: box.height - 2.0 }
      expect boxes[..at].all(other => not other.overlaps(inked))
    }
  }
}

test "a name in the widest letters doesn't make a phone scroll sideways" {
  tab = open_tab("/")
  tab.resize(390, 800)
  enter(tab, "Name of Topsoil", "W".repeat(40))
  expect not tab.overflows_horizontally(css("html, .layer-key, .layer-key td"))
}

// The halt's 2.51 m is at 332.8 on the drawing, and the floor is at 340.
test "a halted season's section never shows the floor bare" {
  tab = open_halted(900, 600)
  bare = css(".paving.bare, .from-above .floor")
  expect (tab.attribute(css(".hole"), "points") else "").contains("185.3,332.8 274.7,332.8")
  expect tab.texts(css(".floor-note text")) == ["Earliest floor: not reached, at 2.60 m"]
  for day in 24..=30 {
    tab.type("Day", "{day}")
    expect tab.count(bare) == 0 and tab.count(css(`.hole[points*=",340.0"]`)) == 0
  }

  tab.type("If time runs out", "Work on")
  expect tab.count(bare) == 2 and tab.count(css(`.hole[points*=",340.0"]`)) == 1
}

test "a pinned plan's outline stops at its own halt" {
  tab = open_halted(900, 600)
  tab.click("Pin this plan")
  tab.type("If time runs out", "Work on")
  outline = css(".section .pinned")
  expect (tab.attribute(outline, "points") else "").contains("185.3,332.8 274.7,332.8")
  tab.click("Swap plans")
  expect (tab.attribute(outline, "points") else "").contains("185.3,340.0 274.7,340.0")
}
