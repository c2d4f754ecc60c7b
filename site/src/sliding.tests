import test_tabs { BrowserTab, css }
import ./visits { open_phone }

with test_tabs

fn readings(tab: BrowserTab) -> List<Text> {
  ["Length", "Width", "Weeks", "People", "Diggers", "Diggers and recorders"].map(
    slider => tab.value(slider)
  )
}

const first_readings: List<Text> = ["800", "600", "6", "9", "6", "8"]

test "a swipe that scrolls from a slider leaves the plan, its save and Undo alone" {
  set_time_limit(120s)
  tab = open_phone()
  for slider in ["Length", "Width", "Weeks", "People", "Diggers"] {
    tab.finger_down(slider, 50.0, 10.0)
    top = tab.bounding_box(css("h1")).y
    tab.finger_move(slider, 50.0, -190.0)
    tab.finger_up()
    expect tab.bounding_box(css("h1")).y < top - 100.0
    expect readings(tab) == first_readings and tab.is_disabled("Undo")
  }

  tab.reload()
  expect readings(tab) == first_readings
}

test "a sideways drag sets a slider as it goes, and is one step to undo" {
  tab = open_phone()
  tab.finger_down("Length", 50.0, 10.0)
  tab.finger_move("Length", 145.0, 10.0)
  expect tab.attribute("Length", "aria-valuetext") == "9 m"
  tab.finger_up()
  expect tab.value("Length") == "900"
  tab.click("Undo")
  expect readings(tab) == first_readings and tab.is_disabled("Undo")
}
