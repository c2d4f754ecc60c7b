import json
import test_tabs { BrowserTab, css, open_blank_tab, open_tab, role }
import ./shown
import ./visits { machine_rate, reload_from, save_plan, saved_text }

with test_tabs

test "both plans are still there after a reload" {
  tab = open_tab("/")
  tab.click("Pin this plan")
  tab.type("Length", "950")
  tab.reload()
  expect shown.compared(tab, "Opening") == ["9.5 × 6 m", "8 × 6 m"]
}

test "a save from before there were halts works on, and the choice is saved and undone" {
  older = json.encode(Board { plan: first_plan().with_opening(1100, 700), pinned: first_plan() })
    .replace(`,"if_time_runs_out":"work_on"`, "")
  expect not older.contains("work_on")
  tab = open_tab("/")
  expect tab.value("If time runs out") == "work_on"
  reload_from(tab, older)
  expect tab.value("Length") == "1100" and tab.value("If time runs out") == "work_on"
  tab.type("If time runs out", "Call a halt")
  tab.click("Undo")
  expect tab.value("If time runs out") == "work_on"
  tab.click("Redo")
  tab.reload()
  expect tab.value("If time runs out") == "call_halt"
}

test "a save from before there were machines has none, in either plan" {
  wider = first_plan().with_opening(900, 600)
  older =
    json.encode(Board { plan: wider, pinned: first_plan() }).replace(`,"machine_backfill":0`, "")
  expect not older.contains("machine")
  tab = open_tab("/")
  reload_from(tab, older)
  expect tab.value("Length") == "900" and tab.value(machine_rate) == "0"
  tab.click("Swap plans")
  expect tab.value("Length") == "800" and tab.value(machine_rate) == "0"
}

test "each change can be undone and redone, even starting over" {
  tab = open_tab("/")
  tab.type("Diggers", "5")
  tab.type("Diggers", "4")
  tab.click("Start over")
  tab.click("Go back to Alder Knap")
  expect tab.value("Diggers") == "6"
  for diggers in ["4", "5", "6"] {
    tab.click("Undo")
    expect tab.value("Diggers") == diggers
  }

  expect tab.is_disabled("Undo")
  tab.click("Redo")
  expect tab.texts(css(".jobs li")) == ["5 digging", "3 recording", "1 washing"]
}

test "starting over can be canceled, and one Undo brings back both plans" {
  tab = open_tab("/")
  tab.click("Pin this plan")
  tab.type("Length", "900")
  for button in ["Start over", "Cancel"] { tab.click(button) }
  expect shown.compared(tab, "Opening") == ["9 × 6 m", "8 × 6 m"]
  for button in ["Start over", "Go back to Alder Knap"] { tab.click(button) }
  expect tab.value("Length") == "800" and tab.value("Width") == "600"
  expect tab.count(css(".comparison, .pinned")) == 0
  tab.click("Undo")
  expect shown.compared(tab, "Opening") == ["9 × 6 m", "8 × 6 m"]
}

test "one drag of a slider is one step" {
  tab = open_tab("/")
  tab.point_at("Length", 100.0, 8.0)
  tab.pointer_down()
  for x in [120.0, 150.0] { tab.point_at("Length", x, 8.0) }
  tab.pointer_up()
  tab.click("Undo")
  expect tab.value("Length") == "800" and tab.is_disabled("Undo")
}

test "two tabs share the plan, and neither can undo the other's work" {
  (first, second) = (open_tab("/"), open_tab("/"))
  first.type("Length", "900")
  second.type("Width", "700")
  expect first.value("Width") == "700" and second.value("Length") == "900"
  expect first.is_disabled("Undo") and not second.is_disabled("Undo")
}

test "a damaged save is reported, and the page still works" {
  sound = json.encode(Board { plan: first_plan() })
  damaged =
    each("nonsense", sound.replace(`"pace":2000`, `"pace":0`), sound.replace(`"id":2`, `"id":1`))
  tab = open_tab("/")
  reload_from(tab, damaged)
  expect tab.has_text(css(".alert"), "couldn't be read")
    and tab.is_visible("Yes, with 2 days to spare.")
}

// A tab that's frozen, or that's been left and come back to, isn't told what was saved meanwhile.
test "a tab that missed another's save doesn't write over it" {
  tab = open_tab("/")
  save_plan(tab, first_plan().with_thickness(0, 77), pinned: first_plan(), is_heard: false)
  tab.type("Width", "700")
  tab.reload()
  expect tab.value("Thickness of Topsoil") == "77"
  expect shown.compared(tab, "Opening") == ["8 × 7 m", "8 × 6 m"]
}

// Opens a tab that has a step to undo and one to redo, and then saves other plans behind it. The
// seasons are a week long, which is quick to draw.
fn overtaken_tab(is_heard: Bool) -> BrowserTab {
  var brief = first_plan()
  brief.calendar.weeks = 1
  tab = open_blank_tab(browser: if is_heard { "awake" } else { "frozen" })
  save_plan(tab, brief)
  tab.visit("/")
  for button in ["Pin this plan", "Rain in week 1", "Undo"] { tab.click(button) }

  var theirs = brief.with_thickness(5, 77)
  theirs.remove_layer(1)
  save_plan(tab, theirs, pinned: theirs.with_opening(900, 900), is_heard: is_heard)
  tab
}

// A tab that missed a save has to end up as one that heard it does, and so does its next Undo.
fn check_catches_up(act: fn(BrowserTab)) {
  (awake, frozen) = (overtaken_tab(true), overtaken_tab(false))
  for tab in [awake, frozen] { act(tab) }
  expect saved_text(frozen) == saved_text(awake)
  for tab in [awake, frozen] { press_if_enabled(tab, "Undo") }
  expect saved_text(frozen) == saved_text(awake)
}

fn press_if_enabled(tab: BrowserTab, button: Str) {
  if tab.is_enabled(button) { tab.click(button) }
}

test "no button loses a save that its tab missed" {
  set_time_limit(120s)
  button = each(
    "Undo",
    "Redo",
    "Pin this one instead",
    "Unpin",
    "Swap plans",
    "Rain in week 1",
    "Add a layer",
    "Remove Flood silt",
  )
  check_catches_up(tab => press_if_enabled(tab, button))
}

test "no field loses a save that its tab missed" {
  set_time_limit(120s)
  (field, text) = each(
    ("Length", "950"),
    ("People", "12"),
    ("Diggers", "4"),
    ("If time runs out", "Call a halt"),
    ("Name of Flood silt", "Alluvium"),
    ("Pace of Iron Age yard", "3"),
    ("Tallest wall", "1.5"),
    ("First day", "2028-06-05"),
  )
  check_catches_up(tab => {
    tab.type(field, text)
    tab.focus("Width")
  })
}

test "sketching or moving a layer doesn't lose a save that its tab missed" {
  set_time_limit(120s)
  (handle, keys) = each(("Foot of Flood silt", "down"), ("Move Flood silt", "space down space"))
  check_catches_up(tab => {
    tab.focus(handle)
    for key in keys.words() { tab.press(key) }
  })
}

test "changes that can't be saved are kept, and are saved once there's room" {
  tab = open_tab("/")
  tab.type("Weeks", "7")
  tab.set_storage_full(true)
  for side in ["Width", "Length"] { tab.type(side, "700") }
  expect tab.has_text(role(:alert), "couldn't be saved")
  tab.click("Undo")
  tab.set_storage_full(false)
  tab.type("Weeks", "8")
  tab.reload()
  expect ["Width", "Length", "Weeks"].map(slider => tab.value(slider)) == ["700", "800", "8"]
}
