import test_tabs { css, open_tab }
import ./shown
import ./visits { enter }

with test_tabs

test "each slider runs from the least that the model allows to the most" {
  tab = open_tab("/")
  for (slider, low, high) in [
    ("Length", "200", "2000"), ("Width", "200", "1200"), ("People", "1", "24"),
    ("Weeks", "1", "12"),
  ] {
    expect tab.attribute(slider, "min") == low and tab.attribute(slider, "max") == high
  }
}

test "the thumbs share the crew out, and follow it when its size changes" {
  tab = open_tab("/")
  tab.type("Diggers", "8")
  expect tab.texts(css(".jobs li")) == ["8 digging", "0 recording", "1 washing"]
  expect shown.reason(tab).contains("Nobody is recording")
  tab.type("Diggers", "0")
  tab.type("Diggers and recorders", "3")
  expect tab.texts(css(".jobs li")) == ["0 digging", "3 recording", "6 washing"]
  expect shown.reason(tab).contains("Nobody is digging")
  tab.type("People", "20")
  expect tab.texts(css(".jobs li")) == ["11 digging", "3 recording", "6 washing"]
  expect tab.value("Diggers") == "11" and tab.value("Diggers and recorders") == "14"
}

test "trying one person fewer and going back keeps the split" {
  tab = open_tab("/")
  tab.type("Diggers", "4")
  for size in ["8", "9"] { tab.type("People", size) }
  expect tab.texts(css(".jobs li")) == ["4 digging", "4 recording", "1 washing"]
}

test "only the last split that she chose comes back" {
  tab = open_tab("/")
  for (slider, amount) in [("People", "12"), ("Diggers", "6"), ("People", "9")] {
    tab.type(slider, amount)
  }

  expect tab.texts(css(".jobs li")) == ["4 digging", "4 recording", "1 washing"]
  tab.type("People", "12")
  expect tab.texts(css(".jobs li")) == ["6 digging", "5 recording", "1 washing"]
}

test "once she has split the crew, each size has one split, however she comes to it" {
  set_time_limit(120s)
  tab = open_tab("/")
  tab.type("Weeks", "1")
  for (diggers, in_trench) in [(6, 8), (3, 7), (0, 2), (1, 9), (9, 9)] {
    tab.type("Diggers", "{diggers}")
    tab.type("Diggers and recorders", "{in_trench}")

    var splits = Map<Int, List<Text>>()
    for size in [9, 10, 9, 8, 3, 1, 3, 24, 10, 8, 9] {
      tab.type("People", "{size}")
      jobs = tab.texts(css(".jobs li"))
      expect splits.get_or_insert(size, jobs) == jobs
    }
  }
}

test "a rainy week loses no more days than are worked, and the echo repeats the headline" {
  tab = open_tab("/")
  enter(tab, "Days lost", "7")
  expect tab.texts(css(".weather + .hint"))
    == ["Press a week to make it rainy. That's assumed to close the trench for 5 days."]
  expect shown.answer(tab) == "Yes, on the very last day."
  expect tab.texts(css(".echo")) == ["Yes, on the very last day."]
}

test "with no steps, the sides are said to be shored, and there's more to dig" {
  tab = open_tab("/")
  enter(tab, "Width of a step", "0")
  expect tab.is_visible("The sides are assumed to be shored, with no steps.")
  expect shown.answer(tab) == "Not in time: 23 days over."
  expect shown.remedy(tab)
    == "Call a halt on Tue 3 Aug, at 2.10 m, in the Burnt daub, and the trench is closed on Thu 12 Aug."
}
