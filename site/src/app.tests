import test_tabs { css, open_tab }
import ./samples { largest_site }
import ./shown { Figure }
import ./visits { enter, machine_rate, open_trench, save_plan }

with test_tabs

// The 88 m³ of soil loosens to 113.2 m³, and nine people put back 27 m³ a day, so that takes five
// days. The layers hold 135 trays. There are hands to wash 120, but on day 3 only 1.82 trays are
// waiting for a washer who could do 2.5, so 15.68 are left.
test "the first screen answers the question" {
  tab = open_tab("/")
  expect shown.answer(tab) == "Yes, with 2 days to spare."
  expect tab.texts(css(".verdict p"))
    == ["The floor is bare on Mon 2 Aug, and the trench is recorded and filled in by Wed 11 Aug."]
  expect shown.floor(tab)
    == Figure { heading: "Floor within reach", value: "8.0 m²", note: "of 48.0 m² opened" }
  expect shown.deadline(tab)
    == Figure { heading: "Start backfilling by", value: "Mon 9 Aug", note: "it takes 5 dry days" }
  expect shown.unwashed(tab)
    == Figure { heading: "Left unwashed", value: "16 trays", note: "of 135 found" }
  expect tab.count(css(".verdict dl > div")) == 3
}

test "the README's example runs as it's shown" {
  tab = open_tab("/")
  tab.click("Pin this plan")
  tab.type("Length", "900")
  expect shown.answer(tab) == "Not in time: 3 days over."
  expect shown.reason(tab)
    == "If the crew works on, the floor is reached and recorded, but 75.1 m³ is still on the heap on the last evening."
  expect shown.remedy(tab)
    == "Call a halt on Thu 5 Aug, at 2.51 m, in the Iron Age yard, and the trench is closed on Fri 13 Aug."

  tab.type("If time runs out", "Call a halt")
  expect tab.texts(css(".floor-note text")) == ["Earliest floor: not reached, at 2.60 m"]

  enter(tab, machine_rate, "76")
  expect shown.answer(tab) == "Yes, on the very last day."
  expect shown.floor(tab).heading == "Floor within reach" and shown.floor(tab).value == "10.0 m²"
  expect shown.deadline(tab).heading == "Start backfilling by"
  expect shown.deadline(tab).value == "Thu 12 Aug"

  tab.type("Day", tab.attribute("Day", "max") else panic("a slider has an end"))
  expect tab.texts(css(".today"))
    == ["Day 30, Fri 13 Aug. Backfilling. The machine puts back 75.1 m³."]
}

// The page runs as JavaScript, and this plan's products pass 2^53. Each of its ten layers takes a
// day, and rain takes three. Then 24 people put back 1200 m³ a day, so half is back on day 19.
test "the figures are exact for the largest trench through the deepest site" {
  tab = open_tab("/")
  save_plan(tab, largest_site())
  tab.reload()
  expect shown.answer(tab) == "Yes, with 5 days to spare."
  expect shown.deadline(tab).value == "Thu 29 Jul"
  expect shown.deadline(tab).note == "it takes 12 dry days"
  tab.type("Day", "19")
  expect tab.texts(css("figcaption b"))[..2] == ["15.00 m", "7200.0 m³"]
  expect tab.texts(css(".account"))
    == ["7200.0 m³ dug loosens to 14400.0 m³: 7200.0 m³ on the heap and 7200.0 m³ returned."]
}

test "the assumption on rain warns that the deadline could be earlier" {
  warning = "Rain later in the week can bring the backfill deadline forward."
  expect open_tab("/").has_text(css("main"), warning)
}

test "the assumptions explain the halt" {
  expect open_tab("/").has_text(css("main"), "A halt never makes a plan fit")
}

test "the assumptions explain the machine" {
  expect open_tab("/").has_text(css("main"), "A hired machine comes for one day")
}

test "a season that needs no halt is the same under both choices, and none is spoken of" {
  tab = open_trench(800, each(600, 400))
  parts = ":is(.verdict, .drawing, .layer-key, .charts)"
  everything = css("{parts}, {parts} *")
  before = tab.texts(everything)
  tab.type("If time runs out", "Call a halt")
  expect tab.texts(everything) == before and not before.join(" ").lower_ascii().contains("halt")
}

test "the page fits a phone" {
  tab = open_tab("/")
  tab.click("Pin this plan")
  tab.type("People", "24")
  tab.resize(360, 740)
  expect not tab.overflows_horizontally(css("html"))
}

test "on a phone, the opening, crew and season controls come before the plates" {
  tab = open_tab("/")
  tab.resize(390, 800)
  for side in ["Length", "Width"] { tab.type(side, "700") }
  plates = tab.bounding_boxes(css(".plate"))
  for control in ["Length", "Width", "People", "Weeks", "Rain in week 6"] {
    box = tab.bounding_box(control)
    expect plates.all(plate => box.y + box.height < plate.y)
  }
}

test "random clicks, entries and reloads never break the page" {
  set_time_limit(120s)
  open_tab("/").run_random_steps(120)
}
