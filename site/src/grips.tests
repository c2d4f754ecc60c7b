import json
import test_tabs { BoundingBox, BrowserTab, css, open_tab }
import ./alder_knap { first_plan }
import ./board { Board }
import ./plan { Thickness }
import ./shown
import ./visits { enter, open_phone, save_plan, saved_text }

with test_tabs

// The topsoil's foot is at 156 on the drawing, where a centimeter is 0.8.
test "dragging a grip thickens its layer, as one step to undo" {
  tab = open_tab("/")
  tab.point_at("Foot of Topsoil", 12.0, 12.0)
  tab.pointer_down()
  for y in [164.0, 172.0] { tab.point_at(css(".section"), 60.0, y) }
  tab.pointer_up()
  tab.point_at("Foot of Topsoil", 12.0, 20.0)
  expect tab.value("Thickness of Topsoil") == "50"
  expect tab.texts(css(".floor-note text")) == ["Earliest floor: 4 × 2 m, at 2.80 m"]
  tab.click("Undo")
  expect tab.value("Thickness of Topsoil") == "30" and tab.is_disabled("Undo")
}

test "the arrow keys move a grip, but can't make a layer vanish" {
  tab = open_tab("/")
  tab.press_in("Foot of Topsoil", "down")
  expect tab.value("Thickness of Topsoil") == "35"
  for _ in 0..8 { tab.press("up") }
  expect tab.value("Thickness of Topsoil") == "5"
}

fn thicknesses(tab: BrowserTab) -> List<Text> {
  tab.texts(css(".stratum .name")).map(name => tab.value("Thickness of {name}"))
}

test "the grip above two thin layers changes its own, and its label names it" {
  tab = open_phone()
  for name in ["Burnt daub", "Iron Age yard"] { enter(tab, "Thickness of {name}", "15") }

  tab.finger_down("Foot of Roman midden", 12.0, 12.0)
  tab.finger_move("Foot of Roman midden", 12.0, 22.0)
  expect tab.texts(css(".grip span")) == ["Roman midden, 76 cm thick"]
  tab.finger_up()
  expect tab.texts(css(".grip span")).is_empty()
  expect thicknesses(tab) == ["30", "50", "55", "76", "15", "15"]
  expect shown.answer(tab) == "Yes, with 3 days to spare."
  expect shown.unwashed(tab).value == "34 trays"
}

// Ten layers, of which all but the top one are 5 cm thick. A week's season is quick to draw.
fn thin_site(top: Thickness) -> Plan {
  var site = first_plan()
  layer = Layer { ..site.layers[0], thickness: 5 }
  site.layers = List.filled_by(10, id => Layer { ..layer, id, name: "Spit {id}" })
  (site.layers[0].thickness, site.calendar.weeks) = (top, 1)
  site
}

test "however thin the layers, a drag from the middle of a grip changes that layer alone" {
  set_time_limit(120s)
  (site, is_phone) = (thin_site(each(5, 300)), each(true, false))
  tab = if is_phone { open_phone() } else { open_tab("/") }
  if not is_phone { tab.resize(1400, 900) }
  for at, layer in site.layers {
    save_plan(tab, site)

    // A layer that's as thick as it can be is dragged up instead.
    (grip, down) = ("Foot of {layer.name}", if layer.thickness == thickest { -10.0 } else { 10.0 })
    if is_phone {
      tab.finger_down(grip, 12.0, 12.0)
      tab.finger_move(grip, 12.0, 12.0 + down)
      tab.finger_up()
    } else {
      tab.point_at(grip, 12.0, 12.0)
      tab.pointer_down()
      tab.point_at(grip, 12.0, 12.0 + down)
      tab.pointer_up()
    }

    saved = json.decode<Board>(saved_text(tab) else "").plan
    thickness = saved.layers[at].thickness
    expect F64(thickness - layer.thickness) * down > 0.0
    expect saved == site.with_thickness(at, thickness)
  }
}

test "at any width, no grip covers another, and each grip and its label stay on the plate" {
  set_time_limit(120s)
  var site = thin_site(each(5, 300))
  for edit layer in site.layers { layer.name = "{"W".repeat(39)}{layer.id}" }
  tab = open_tab("/")
  save_plan(tab, site)
  for width in [320, 390, 900, 1400] {
    tab.resize(width, 900)
    grips = tab.bounding_boxes(css(".grip"))
    expect grips.size == 10
    for at, box in grips {
      // Grips may touch, and their edges are rounded to a part of a pixel.
      inside = BoundingBox { ..box, x: box.x + 0.1, width: box.width - 0.2 }
      expect grips[..at].all(other => not other.overlaps(inside))
    }

    plate = tab.bounding_box(css(".plate:has(.section)"))
    for at in [0, 4, 9] {
      tab.hover("Foot of {site.layers[at].name}")
      expect tab.texts(css(".grip span")).size == 1
      for box in tab.bounding_boxes(css(".grip, .grip span")) {
        expect plate.x < box.x and box.x + box.width < plate.x + plate.width
      }
    }
  }
}
