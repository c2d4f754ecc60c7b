import test_tabs { css, open_tab }

with test_tabs

// The 88 m³ of soil loosens to 113.2 m³, and nine people put back 27 m³ a day, so that takes five
// days. The layers hold 135 trays. There are hands to wash 120, but on day 3 only 1.82 trays are
// waiting for a washer who could do 2.5, so 15.68 are left.
test "the first screen answers the question" {
  tab = open_tab("/")
  expect tab.texts(css(".verdict h2")) == ["Yes, with 2 days to spare."]
  expect tab.texts(css(".verdict p"))
    == ["The floor is bare on Mon 2 Aug, and the trench is recorded and filled in by Wed 11 Aug."]
  expect tab.texts(css(".verdict dd")) == [
    "8.0 m²",
    "of 48.0 m² opened",
    "Mon 9 Aug",
    "it takes 5 dry days",
    "16 trays",
    "of 135 found",
  ]
}

test "the page fits a phone" {
  tab = open_tab("/")
  tab.click("Pin this plan")
  tab.type("People", "24")
  tab.resize(360, 740)
  expect not tab.overflows_horizontally(css("html"))
}

test "random clicks, entries and reloads never break the page" {
  set_time_limit(120s)
  open_tab("/").run_random_steps(120)
}
