import test_tabs { BrowserTab, css, open_tab }

with test_tabs

const pace = "Pace of Roman midden"

fn enter(tab: BrowserTab, text: Str) {
  tab.type(pace, text)
  tab.press("enter")
}

test "a comma is a decimal point, typed or pasted" {
  tab = open_tab("/")
  if each(true, false) {
    tab.type(pace, "0,4")
  } else {
    tab.type(pace, "")
    tab.paste(pace, "0,4")
  }

  tab.press("enter")
  expect tab.value(pace) == "0.4" and tab.count(css(".toast")) == 0
  expect tab.texts(css(".verdict h2")) == ["Yes, with 1 day to spare."]
  expect tab.texts(css(".verdict dd"))[4] == "24 trays"
  enter(tab, "0,456")
  expect tab.value(pace) == "0.46"
  expect tab.has_text(css(".toast"), "{pace}: your number was rounded to 0.46.")
}

test "what isn't a number is refused, even if its digits would make one" {
  tab = open_tab("/")
  enter(tab, each("1/2", "1 5", "1m20", "0,4,5"))
  expect tab.value(pace) == "0.6" and tab.is_disabled("Undo")
  expect tab.has_text(css(".toast"), "{pace} needs a number from 0.05 to 50. It's still 0.6.")
}
