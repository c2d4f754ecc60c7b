import test_tabs { BrowserTab, css, open_tab }
import ./shown
import ./visits { after_entering, enter, machine_rate, saved_text }

with test_tabs

test "the assumptions about the sides decide how much floor there is" {
  expect shown.floor(after_entering("Tallest wall", "1.3")).value == "24.0 m²"
  expect shown.floor(after_entering("Width of a step", "0")).value == "48.0 m²"
  tab = after_entering("Least room to dig in", "1.6")
  tab.type("Width", "550")
  expect shown.floor(tab).value == "0.0 m²"
}

test "each rate of work changes the season" {
  // The daub's day of waiting goes, and the floor takes one day and not two.
  expect after_entering("One recorder finishes", "8").is_visible("Yes, with 4 days to spare.")
  expect after_entering("The floor needs", "4").is_visible("Yes, on the very last day.")
  expect shown.unwashed(after_entering("One washer cleans", "50")).value == "0 trays"
  expect shown.unwashed(after_entering("Places at the wash tubs", "0")).value == "135 trays"
  expect shown.deadline(after_entering("One person backfills", "13")).value == "Fri 13 Aug"
}

test "a season can end with the floor bare but unrecorded, or too soon for any backfill" {
  expect shown.reason(after_entering("The floor needs", "10")).contains("before the recording")
  expect shown.deadline(after_entering("One person backfills", "0.4")).value == "No day will do"
}

test "the calendar moves the deadline" {
  expect shown.deadline(after_entering("First day", "2028-06-06")).value == "Tue 11 Jul"
  expect shown.deadline(after_entering("Working days", "6")).value == "Tue 10 Aug"
  expect after_entering("Days lost", "4").is_visible("Yes, with 1 day to spare.")
}

test "the calendar names the days that are worked" {
  expect open_tab("/").has_text(css(".working-week"), "The crew works Monday to Friday.")
  tab = after_entering("First day", "2027-07-07")
  expect tab.has_text(css(".working-week"), "The crew works Wednesday to Sunday.")
  expect tab.attribute("Weeks", "aria-valuetext") == "6, to Sun 15 Aug"
  expect shown.deadline(tab).value == "Wed 11 Aug"
  enter(tab, "Working days", "1")
  expect tab.has_text(css(".working-week"), "The crew works only on Wednesday.")
}

test "a machine that the plan doesn't need still widens its margins and Plate III" {
  tab = open_tab("/")
  expect tab.value(machine_rate) == "0" and tab.texts(css(".thicker"))[4].starts_with("+35 cm")
  enter(tab, machine_rate, "100")
  expect tab.texts(css(".thicker"))[4].starts_with("+100 cm")
  expect tab.count(css(".square.outcome-fits")) == 23
  expect tab.texts(css(".advice b"))[0] == "10.0 m²"
}

test "a first day that's blank or out of range is turned down" {
  tab = after_entering("First day", each("", "0020-07-05"))
  expect tab.has_text(css(".toast"), "from 1900 to 2200") and tab.value("First day") == "2027-07-05"
}

// Presses the keys one at a time, from the month on, as in "06282027".
fn press_date(tab: BrowserTab, keys: Str) {
  tab.focus("Days lost")
  tab.focus("First day")
  for key in keys.chars { tab.press("{key}") }
}

test "a first day that doesn't exist changes nothing, and the message says what stands" {
  tab = open_tab("/")
  press_date(tab, each("06312027", "02292027"))
  tab.focus("Length")
  expect shown.deadline(tab).value == "Mon 9 Aug" and tab.is_disabled("Undo")
  expect tab.count(css(".toast")) == 1 and tab.value("First day") == "2027-07-05"
  expect tab.has_text(css(".toast"), "from 1900 to 2200. It's still Mon 5 Jul 2027.")
}

test "a first day that's half typed isn't saved" {
  tab = open_tab("/")
  press_date(tab, "1")
  tab.reload()
  expect tab.value("First day") == "2027-07-05"
}

test "a typed first day is taken on Enter or when it's left, as one step to undo" {
  tab = open_tab("/")
  press_date(tab, "06282027")
  expect shown.deadline(tab).value == "Mon 9 Aug"
  if each(true, false) { tab.press("enter") } else { tab.focus("Length") }
  expect shown.deadline(tab).value == "Mon 2 Aug"
  tab.click("Undo")
  expect shown.deadline(tab).value == "Mon 9 Aug" and tab.is_disabled("Undo")
}

test "the keys of a date give that very date if it's real and in range, and otherwise nothing" {
  set_time_limit(120s)
  tab = open_tab("/")
  year = each(1899, 1900, 2028, 2200, 2201, 20_275)
  for (month, day) in [(2, 29), (4, 30), (4, 31), (12, 31)] {
    (before, saved) = (tab.value("First day"), saved_text(tab))
    always(() => saved_text(tab) == saved, () => press_date(tab, "{month.zero_pad(2)}{day}{year}"))
    tab.press("enter")
    meant = "{year}-{month.zero_pad(2)}-{day}"
    if 1900 <= year <= 2200 and Date.parse(meant) is not none {
      expect saved_text(tab) != saved and tab.count(css(".toast")) == 0
      tab.reload()
      expect tab.value("First day") == meant
    } else {
      tab.focus("Length")
      expect saved_text(tab) == saved and tab.value("First day") == before
      expect tab.count(css(".toast")) == 1 and tab.has_text(css(".toast"), "It's still")
      tab.reload()
    }
  }
}

// No step picks from the calendar, so this sends what a pick does: a click, and then an input.
test "a first day that's picked is taken at once, even after some typing" {
  tab = open_tab("/")
  press_date(tab, "06282027")
  tab.click("First day")
  expect shown.deadline(tab).value == "Mon 9 Aug"
  tab.fire_event("First day", "input")
  expect shown.deadline(tab).value == "Mon 2 Aug"
  tab.click("Undo")
  expect shown.deadline(tab).value == "Mon 9 Aug" and tab.is_disabled("Undo")
}
