import test_tabs { css, open_tab }
import ./shown

with test_tabs

test "a narrow trench closes in above the floor" {
  tab = open_tab("/")
  tab.type("Width", "450")
  expect shown.answer(tab) == "No. The sides close in."
  expect shown.reason(tab).contains("below 2.40 m, which is 0.20 m above the floor")
  expect shown.floor(tab).value == "0.0 m²"
  expect shown.floor(tab).note == "of 36.0 m² opened"
  expect tab.texts(css(".floor-note text")) == ["No room to dig below 2.40 m"]
}

test "rain in the last week moves the deadline, and leaves soil on the heap" {
  tab = open_tab("/")
  tab.click("Rain in week 6")
  expect shown.answer(tab) == "Not in time: 1 day over."
  expect shown.deadline(tab).value == "Wed 4 Aug"

  // Four days put back 108 of the 113.2 m³.
  expect shown.reason(tab).contains("but 5.2 m³ is still on the heap")
  tab.click("Rain in week 6")
  expect shown.answer(tab) == "Yes, with 2 days to spare."
}

test "a late plan's floor isn't called within reach, however late it is" {
  (weeks, answer) = each(("6", "18 days over."), ("1", "more than 30 days over."))
  tab = open_tab("/")
  expect shown.floor(tab).heading == "Floor within reach"
  for (slider, amount) in [("Length", "1100"), ("Width", "700"), ("Weeks", weeks)] {
    tab.type(slider, amount)
  }

  expect shown.answer(tab) == "Not in time: {answer}"
  expect shown.floor(tab).heading == "Floor it would finish with more time"
  expect shown.floor(tab).value == "21.0 m²"
}

test "a short season ends above the floor" {
  tab = open_tab("/")
  tab.type("Weeks", "1")

  // The topsoil and the rubble take the five days, and week 3's rain is outside the season.
  expect shown.answer(tab) == "Not in time: 20 days over."
  expect shown.reason(tab).contains("still 1.80 m above the floor")
}

test "the thumbs share the crew out, and follow it when its size changes" {
  tab = open_tab("/")
  tab.type("Diggers", "8")
  expect tab.texts(css(".jobs li")) == ["8 digging", "0 recording", "1 washing"]
  expect shown.reason(tab).contains("Nobody is recording")
  tab.type("Diggers", "0")
  tab.type("Diggers and recorders", "3")
  expect tab.texts(css(".jobs li")) == ["0 digging", "3 recording", "6 washing"]
  expect shown.reason(tab).contains("Nobody is digging")
  tab.type("People", "20")
  expect tab.texts(css(".jobs li")) == ["11 digging", "3 recording", "6 washing"]
  expect tab.value("Diggers") == "11" and tab.value("Diggers and recorders") == "14"
}

test "trying one person fewer and going back keeps the split" {
  tab = open_tab("/")
  tab.type("Diggers", "4")
  for size in ["8", "9"] { tab.type("People", size) }
  expect tab.texts(css(".jobs li")) == ["4 digging", "4 recording", "1 washing"]
}

test "only the last split that she chose comes back" {
  tab = open_tab("/")
  for (slider, amount) in [("People", "12"), ("Diggers", "6"), ("People", "9")] {
    tab.type(slider, amount)
  }

  expect tab.texts(css(".jobs li")) == ["4 digging", "4 recording", "1 washing"]
  tab.type("People", "12")
  expect tab.texts(css(".jobs li")) == ["6 digging", "5 recording", "1 washing"]
}

test "once she has split the crew, each size has one split, however she comes to it" {
  set_time_limit(120s)
  tab = open_tab("/")
  tab.type("Weeks", "1")
  for (diggers, in_trench) in [(6, 8), (3, 7), (0, 2), (1, 9), (9, 9)] {
    tab.type("Diggers", "{diggers}")
    tab.type("Diggers and recorders", "{in_trench}")

    var splits = Map<Int, List<Text>>()
    for size in [9, 10, 9, 8, 3, 1, 3, 24, 10, 8, 9] {
      tab.type("People", "{size}")
      jobs = tab.texts(css(".jobs li"))
      expect splits.get_or_insert(size, jobs) == jobs
    }
  }
}
