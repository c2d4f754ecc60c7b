import test_tabs { BrowserTab, css, open_tab }
import ./samples { small_pit }
import ./shown
import ./visits { enter, machine_rate, open_halted, save_plan }

with test_tabs

const first =
  "8 × 6 m | 6 + 2 + 1 | 6, 1 rainy | 8.0 m² | Mon 9 Aug | 16 trays | Yes, with 2 days to spare."

fn rows(tab: BrowserTab) -> List<Text> {
  tab.texts(css(".comparison td > span")).chunks(8).map(cells => cells.join(" | "))
}

test "a pinned plan stays as it was while the other changes" {
  tab = open_tab("/")
  tab.click("Pin this plan")
  tab.type("Width", "400")
  expect rows(tab)[0].starts_with("This plan | 8 × 4 m | 6 + 2 + 1 | 6, 1 rainy | 0.0 m²")
  expect rows(tab)[1] == "Pinned | {first}"

  // The narrower trench has all 9.6 m³ of its topsoil out on the first day.
  tab.type("Day", "1")
  expect tab.texts(css("figcaption b")) == ["0.30 m", "12.0 m³", "3 trays"]
  expect tab.texts(css("figcaption i")) == ["pinned 0.25 m", "pinned 15.0 m³", "pinned 4 trays"]
  expect (tab.attribute(css(".chart-depth .pinned"), "points") else "").starts_with(
    "0,25 1,25 1,30"
  )
  expect (tab.attribute(css(".chart-spoil .pinned"), "points") else "").starts_with("0,10500 ")
  expect (tab.attribute(css(".section .pinned"), "points") else "").starts_with("95.9,132.0 ")
}

test "plans can be swapped and unpinned" {
  tab = open_tab("/")
  tab.click("Pin this plan")
  tab.type("Weeks", "12")
  tab.type("Day", "60")
  expect tab.count(css("figcaption i")) == 0
  tab.click("Swap plans")
  expect rows(tab)[0] == "This plan | {first}" and rows(tab)[1].contains("12, 1 rainy")
  expect tab.attribute(css(".chart-depth svg"), "viewBox") == "0 0 60 300"
  tab.click("Unpin")
  expect rows(tab).is_empty() and tab.count(css(".pinned")) == 0 and tab.value("Weeks") == "6"
}

test "a rainy week that's outside a shortened season isn't counted" {
  tab = open_tab("/")
  tab.click("Pin this plan")
  tab.type("Weeks", "2")
  expect rows(tab)[0].contains("| 2, 0 rainy |")
}

test "only the late plan's floor is said to need more time, whichever is pinned" {
  tab = open_tab("/")
  tab.click("Pin this plan")
  tab.type("Length", "1100")
  tab.type("Width", "700")
  expect shown.compared(tab, "Floor") == ["would finish 21.0 m² with more time", "8.0 m²"]
  tab.click("Swap plans")
  expect shown.compared(tab, "Floor") == ["8.0 m²", "would finish 21.0 m² with more time"]
}

test "a late plan's longer label doesn't make the comparison scroll sideways" {
  tab = open_tab("/")
  tab.click("Pin this plan")
  tab.type("Length", "1100")
  for width in [390, 900, 1200] {
    tab.resize(width, 800)
    expect not tab.overflows_horizontally(css("html, .comparison div"))
  }
}

// The season has two days, so that even a crew with all that it needs is late.
test "more time isn't promised to a crew with no diggers, or with sheets and no recorders" {
  (diggers, recorders, lower_sheets, floor_sheets, can_finish) = each(
    (0, 1, 0, 0, false),
    (2, 0, 1, 0, false),
    (2, 0, 0, 1, false),
    (2, 0, 0, 0, true),
    (2, 1, 1, 1, true),
  )
  var pit = small_pit()
  (pit.crew.diggers, pit.crew.recorders, pit.calendar.days_a_week) = (diggers, recorders, 1)
  (pit.layers[0].sheets, pit.layers[1].sheets) = (0, lower_sheets)
  pit.rates.floor_sheets = floor_sheets

  tab = open_tab("/")
  save_plan(tab, pit, pinned: small_pit())
  (label, cell) = if can_finish {
    ("Floor it would finish with more time", "would finish 4.0 m² with more time")
  } else {
    ("Floor this crew can't finish", "this crew can't finish 4.0 m²")
  }

  expect shown.floor(tab).heading == label
  expect shown.floor(tab).value == "4.0 m²"
  expect shown.compared(tab, "Floor") == [cell, "4.0 m²"]
}

fn halts_and_after(tab: BrowserTab) -> List<Text> {
  tab.texts(css(".comparison td:nth-child(n + 6) > span")).chunks(4).map(cells => cells.join(" | "))
}

test "a pinned plan follows its own choice, which is saved, swapped and undone with it" {
  tab = open_halted(1100, 700)
  tab.click("Pin this plan")
  tab.type("If time runs out", "Work on")
  tab.reload()
  expect halts_and_after(tab) == [
    "Works on | Wed 4 Aug | 126 trays | Not in time: 18 days over.",
    "Tue 3 Aug, at 1.91 m, in the Burnt daub | Fri 6 Aug | 104 trays | Not in time: 18 days over.",
  ]
  expect not tab.has_text(css(".comparison"), "assumptions differ")

  // The axis ends at 200 m³, and the last 24.86 of 159.86 m³ goes back on day 29, Thu 12 Aug.
  spoil = tab.attribute(css(".chart-spoil .pinned"), "points") else ""
  expect spoil.ends_with(" 28,17514 28,20000 29,20000 29,20000 30,20000")
  tab.click("Swap plans")
  expect tab.value("If time runs out") == "call_halt"
  tab.click("Undo")
  expect tab.value("If time runs out") == "work_on"
}

test "the comparison only speaks of halts while one of its seasons is halted" {
  tab = open_halted(800, 600)
  tab.click("Pin this plan")
  expect rows(tab) == ["This plan | {first}", "Pinned | {first}"]
  tab.type("Diggers", "8")
  expect halts_and_after(tab) == [
    "Not opened | No date | 0 trays | Not in time: more than 30 days over.",
    "None needed | Mon 9 Aug | 16 trays | Yes, with 2 days to spare.",
  ]
}

test "a trench whose sides close in can be halted, and the whole page shows that season" {
  tab = open_halted(2000, 400)
  tab.click("Pin this plan")
  expect tab.texts(css(".floor-note text")) == ["No room to dig below 2.40 m"]
  expect shown.in_key(tab, "Burnt daub", "To dig") == "6.0 of 10.8 m³ dug"
  expect shown.in_key(tab, "Iron Age yard", "Days") == "not reached"
  expect shown.deadline(tab).heading == "Start backfilling by"
  expect shown.deadline(tab).value == "Fri 6 Aug"
  expect shown.unwashed(tab).value == "75 trays" and shown.unwashed(tab).note == "of 163 found"
  expect shown.compared(tab, "Floor") == List.filled(2, "0.0 m²")
  expect shown.compared(tab, "Halt") == List.filled(2, "Mon 2 Aug, at 2.01 m, in the Burnt daub")
}

test "a halt doesn't make anything scroll sideways" {
  set_time_limit(120s)
  tab = open_halted(1100, 700)
  tab.click("Pin this plan")
  enter(tab, "Name of Burnt daub", "W".repeat(40))
  for course in ["Call a halt", "Work on"] {
    tab.type("If time runs out", course)
    for width in [390, 900, 1200] {
      tab.resize(width, 800)
      expect not tab.overflows_horizontally(css("html, .choices, .verdict, .comparison div"))
    }
  }
}

// Each part's lettering has one size, so a figure on two lines would be the taller by far.
fn check_nothing_is_split(tab: BrowserTab) {
  for width in [390, 900, 1200, 1400] {
    tab.resize(width, 800)
    expect not tab.overflows_horizontally(css("html, .verdict, .verdict div, .comparison div"))
    for (part, tallest) in [
      (".verdict h2", 45.0),
      (".verdict dd:not(.note)", 35.0),
      (":is(.verdict p, .verdict .note, .comparison)", 25.0),
    ] {
      boxes = tab.bounding_boxes(css("{part} .unbroken"))
      expect not boxes.is_empty() and boxes.all(box => box.height < tallest)
    }
  }
}

test "no figure or date is split in the headline or the comparison, with a machine or without" {
  set_time_limit(120s)
  tab = open_halted(1100, 700)
  tab.click("Pin this plan")
  tab.type("Length", "900")
  tab.type("Width", "600")
  expect shown.reason(tab)
    == "If the crew works on, the floor is reached and recorded, but 75.1 m³ is still on the heap on the last evening."
  expect tab.texts(css(".verdict .unbroken")) == [
    "3 days", "75.1 m³", "Thu 5 Aug,", "2.51 m,", "Fri 13 Aug.", "10.0 m²", "54.0 m²", "Mon 9 Aug",
    "5 dry days", "54 trays",
  ]
  expect tab.texts(css(".comparison .unbroken")) == [
    "9 × 6 m", "6 + 2 + 1", "10.0 m²", "Thu 5 Aug,", "2.51 m,", "Mon 9 Aug", "54 trays", "3 days",
    "11 × 7 m", "6 + 2 + 1", "21.0 m²", "Tue 3 Aug,", "1.91 m,", "Fri 6 Aug", "104 trays",
    "18 days",
  ]
  check_nothing_is_split(tab)
  enter(tab, machine_rate, "30")
  check_nothing_is_split(tab)
}

test "a comparison says when the two plans' assumptions differ" {
  tab = open_tab("/")
  tab.click("Pin this plan")
  tab.type("Width", "700")
  expect not tab.has_text(css(".comparison"), "assumptions differ")
  enter(tab, "Days lost", "1")
  expect tab.has_text(css(".comparison"), "assumptions differ")
}
