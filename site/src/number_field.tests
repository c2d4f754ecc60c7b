import test_tabs { css, open_tab, wait }
import ./shown
import ./visits { after_entering, enter, machine_rate, number_fields, saved_text }

with test_tabs

const pace = "Pace of Roman midden"

test "a comma is a decimal point, typed or pasted" {
  tab = open_tab("/")
  if each(true, false) {
    tab.type(pace, "0,4")
  } else {
    tab.type(pace, "")
    tab.paste(pace, "0,4")
  }

  tab.press("enter")
  expect tab.value(pace) == "0.4" and tab.count(css(".toast")) == 0
  expect shown.answer(tab) == "Yes, with 1 day to spare."
  expect shown.unwashed(tab).value == "24 trays"
  enter(tab, pace, "0,456")
  expect tab.value(pace) == "0.46"
  expect tab.has_text(css(".toast"), "{pace}: your number was rounded to 0.46.")
}

test "what isn't a number is refused, even if its digits would make one" {
  tab = open_tab("/")
  enter(tab, pace, each("1/2", "1 5", "1m20", "0,4,5"))
  expect tab.value(pace) == "0.6" and tab.is_disabled("Undo")
  expect tab.has_text(css(".toast"), "{pace} needs a number from 0.05 to 50. It's still 0.6.")
}

test "every key reaches every number field, and an entry that's refused changes nothing" {
  set_time_limit(120s)
  tab = open_tab("/")
  for label in number_fields {
    held = tab.value(label)
    for text in ["{held}m", "{held} 0", "~{held}", "{held},0,0", "{held}.0,0"] {
      tab.type(label, text)
      expect tab.value(label) == text
      tab.press("enter")
      expect tab.value(label) == held and tab.has_text(css(".toast"), "{label} needs a number")
    }
  }

  expect tab.is_disabled("Undo") and saved_text(tab) is none
}

test "only a decimal mark or an exponent can stand between two digits" {
  set_time_limit(120s)
  tab = open_tab("/")
  for key in " !\"#$%&'()*+-/:;<=>?@[\\]^_`\{|}~dmx·½’٫".chars {
    enter(tab, pace, "1{key}0")
    expect tab.value(pace) == "0.6" and tab.is_disabled("Undo")
  }

  for (key, taken) in [(",", "2.1"), ("e", "20"), (".", "2.1")] {
    enter(tab, pace, "2{key}1")
    expect tab.value(pace) == taken
  }
}

test "an arrow key goes to the next step in range from what's in the field, as one step to undo" {
  set_time_limit(120s)
  tab = open_tab("/")
  for (typed, key, taken) in [
    ("0.6", "up", "0.61"),
    ("0.6", "down", "0.59"),
    ("0.7", "shift+up", "0.71"),
    ("0.456", "up", "0.46"),
    ("0.456", "down", "0.45"),
    ("", "up", "0.05"),
    ("99", "down", "50"),
    ("0.01", "up", "0.05"),
  ] {
    tab.type(pace, typed)
    tab.press(key)
    expect tab.value(pace) == taken and tab.count(css(".toast")) == 0
    tab.click("Undo")
    expect tab.value(pace) == "0.6" and tab.is_disabled("Undo")
  }

  for (end, key) in [("50", "up"), ("0.05", "down")] {
    enter(tab, pace, end)
    tab.press(key)
    expect tab.value(pace) == end and tab.count(css(".toast")) == 0
  }
}

test "an arrow key reads the field as Enter does, and leaves it showing the plan's number" {
  tab = open_tab("/")
  for (typed, taken, is_refused) in [
    ("0,4", "0.41", false), ("0.4", "0.41", false), ("1/2", "0.41", true),
  ] {
    tab.type(pace, typed)
    tab.press("up")
    expect tab.value(pace) == taken
    tab.focus("Length")
    expect tab.value(pace) == taken and tab.count(css(".toast")) == (if is_refused { 1 } else { 0 })
  }
}

// Chromium sends no change here, and `point_at` makes the test run there.
test "typing the old number again after an arrow key brings it back" {
  tab = open_tab("/")
  tab.point_at(pace, 10.0, 10.0)
  tab.type(pace, "0.7")
  tab.press("up")
  tab.type(pace, "0.6")
  tab.press(each("enter", "tab"))
  expect tab.attribute(pace, "aria-valuenow") == "0.6"
}

test "a number that's blank or out of range is turned down" {
  tab = after_entering("Tallest wall", each("", "0", "-1", "3.5"))
  expect tab.has_text(css(".toast"), "Tallest wall needs a number from 0.5 to 3. It's still 1.2.")
  expect tab.value("Tallest wall") == "1.2" and shown.floor(tab).value == "8.0 m²"
}

// This is what shows that each field was given the measure of its own type.
test "every number field takes both ends of the range that it offers" {
  set_time_limit(120s)
  tab = open_tab("/")
  tab.type("Weeks", "1")
  for label in number_fields {
    for end in ["aria-valuemin", "aria-valuemax"] {
      limit = tab.attribute(label, end) else panic("a number field has a range")
      enter(tab, label, limit)
      expect tab.value(label) == limit
    }
  }
}

test "there's a message just when a number is rounded, even to what its field already held" {
  tab = open_tab("/")
  for (typed, held, is_rounded) in [
    ("0.04", "0.1", true),
    ("0.25", "0.3", true),
    ("0.31", "0.3", true),
    ("0.50", "0.5", false),
    ("0", "0", false),
  ] {
    enter(tab, "Records of Topsoil", typed)
    expect tab.value("Records of Topsoil") == held
    if is_rounded {
      expect tab.has_text(css(".toast"), "Records of Topsoil: your number was rounded to {held}.")
      wait(10s)
    }

    expect tab.count(css(".toast")) == 0
  }
}

test "a small number doesn't do away with the steps, the floor's recording or the washing" {
  (label, step) =
    each(("Width of a step", "0.01"), ("The floor needs", "0.1"), ("Places at the wash tubs", "1"))
  tab = after_entering(label, "0.001")
  expect tab.value(label) == step
  expect tab.has_text(css(".toast"), "{label}: your number was rounded to {step}.")
}

test "no key in any field reaches the plan before Enter" {
  set_time_limit(120s)
  tab = open_tab("/")
  for label in number_fields + ["Name of Topsoil", "First day"] {
    tab.focus(label)
    for key in ["backspace", "1", "2"] {
      tab.press(key)
      expect saved_text(tab) is none and tab.is_disabled("Undo")
    }

    tab.reload()
  }
}

test "the machine's rate is saved, compared, refused, rounded and undone like any other" {
  tab = open_tab("/")
  tab.click("Pin this plan")
  enter(tab, machine_rate, "100")
  tab.reload()
  expect tab.value(machine_rate) == "100" and tab.has_text(css(".comparison"), "assumptions differ")
  expect shown.compared(tab, "Start backfill by") == ["Fri 13 Aug", "Mon 9 Aug"]
  enter(tab, machine_rate, "501")
  expect tab.has_text(css(".toast"), "{machine_rate} needs a number from 0 to 500. It's still 100.")
  expect tab.value(machine_rate) == "100"
  enter(tab, machine_rate, "0.2")
  expect tab.has_text(css(".toast"), "{machine_rate}: your number was rounded to 1.")
  expect tab.value(machine_rate) == "1"
  tab.click("Undo")
  expect tab.value(machine_rate) == "100"
}
