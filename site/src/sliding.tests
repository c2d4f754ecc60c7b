import test_tabs { BoundingBox, BrowserTab, css }
import ./visits { open_phone, saved_text }

with test_tabs

const sliders: List<Text> = [
  "Length",
  "Width",
  "Weeks",
  "People",
  "Diggers",
  "Diggers and recorders",
  "Day",
]

fn readings(tab: BrowserTab) -> List<Text> { sliders.map(slider => tab.value(slider)) }

const first_readings: List<Text> = ["800", "600", "6", "9", "6", "8", "21"]

// Leaves room to swipe either way from the slider, and for the page to scroll either way.
fn make_room(tab: BrowserTab, slider: Str) -> BoundingBox {
  tab.hover(slider)
  tab.scroll_by(slider, 0.0, tab.bounding_box(slider).y - 280.0)
  tab.bounding_box(slider)
}

test "a swipe that scrolls from a slider leaves the plan, its save and Undo alone" {
  set_time_limit(120s)
  tab = open_phone()
  for slider in ["Length", "Width", "Weeks", "People", "Diggers"] {
    before = make_room(tab, slider)
    tab.finger_down(slider, 50.0, 10.0)
    tab.finger_move(slider, 50.0, -190.0)
    tab.finger_up()
    expect tab.bounding_box(slider).y < before.y - 100.0
    expect readings(tab) == first_readings and tab.is_disabled("Undo")
  }

  tab.reload()
  expect readings(tab) == first_readings
}

test "a sideways drag sets a slider as it goes, and is one step to undo" {
  tab = open_phone()
  tab.finger_down("Length", 50.0, 10.0)
  tab.finger_move("Length", 145.0, 10.0)
  expect tab.attribute("Length", "aria-valuetext") == "9 m"
  tab.finger_up()
  expect tab.value("Length") == "900"
  tab.click("Undo")
  expect readings(tab) == first_readings and tab.is_disabled("Undo")
}

// Each is the points that a finger passes, from where it lands. They go up, down, aslant, along the
// very diagonal, up after a sideways wobble, and sideways once the page has moved.
const swipes: List<List<(F64, F64)>> = [
  [(0.0, -120.0)],
  [(0.0, 120.0)],
  [(70.0, -120.0)],
  [(160.0, -160.0)],
  [(12.0, 0.0), (12.0, -120.0)],
  [(0.0, -60.0), (150.0, -60.0)],
]

test "no swipe that scrolls changes anything, even for a moment, on any slider of the page" {
  set_time_limit(120s)
  tab = open_phone()
  expect tab.count(css(`input[type="range"]`)) == sliders.size
  slider = each(sliders)
  reports = css(".verdict, .choices, .today")
  shown = tab.texts(reports)
  for swipe in swipes {
    landed = make_room(tab, slider)
    tab.finger_down(slider, 10.0, 10.0)
    for (inward, down) in swipe {
      right = if landed.x < 195.0 { inward } else { -inward }
      expect tab.texts(reports) == shown
      box = tab.bounding_box(slider)
      tab.finger_move(slider, landed.x - box.x + 10.0 + right, landed.y - box.y + 10.0 + down)
    }

    tab.finger_up()
    expect (tab.bounding_box(slider).y - landed.y).abs() > 30.0
    expect readings(tab) == first_readings and tab.texts(reports) == shown
    expect saved_text(tab) is none and tab.is_disabled("Undo")
  }

  // The slider isn't left deaf to its keys.
  tab.press_in(slider, "right")
  expect tab.texts(reports) != shown
}

test "each tap sets any of the plan's sliders, as a step of its own to undo" {
  set_time_limit(120s)
  tab = open_phone()
  slider = each(sliders.filter(name => name != "Day"))
  var before = List<List<Text>>()
  for share in [0.15, 0.98] {
    before.push(readings(tab))
    tab.finger_down(slider, share * tab.bounding_box(slider).width, 10.0)
    tab.finger_up()
    expect readings(tab) != before.last() and saved_text(tab) is not none
  }

  for earlier in reverse before {
    tab.click("Undo")
    expect readings(tab) == earlier
  }

  expect tab.is_disabled("Undo")
}
