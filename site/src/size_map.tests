import test_tabs { css, open_tab }
import ./samples { small_pit }
import ./shown
import ./visits { enter, machine_rate, open_halted, save_plan }

with test_tabs

test "each square agrees with the verdict that a click on it gives" {
  (sides, outcome, label, answer) = each(
    ("7 × 5 m", "fits", "3", "Yes"),
    ("20 × 4 m", "too_narrow", "", "The sides close in"),
    ("12 × 9 m", "late", "", "Not in time"),
  )
  tab = open_tab("/")
  tab.click(css(".outcome-{outcome}[data-tip=\"{sides}\"]"))
  expect tab.texts(css(".square.current")) == [label]
  expect shown.answer(tab).contains(answer)
  expect tab.texts(css(".from-above text")) == ["From above, {sides}"]
}

// By hand, the layers of a 7 × 7 m trench take 2 + 3 + 2 + 4 + 4 + 4 days. With 3 for the floor, 3
// of rain and 5 of backfilling, that's all 30. The next larger floor, from 9 × 6 m, would take 33.
test "the best opening can be tried, and there may be none" {
  tab = open_tab("/")
  expect tab.texts(css(".advice b")) == ["9.0 m²", "7 × 7 m"]
  tab.click("Try 7 × 7 m")
  expect tab.value("Length") == "700" and tab.is_visible("Yes, on the very last day.")
  tab.type("Weeks", "1")
  expect tab.has_text(css(".advice"), "No opening") and tab.count(css(".square.outcome-fits")) == 0
}

test "the advice says that its opening has no day to spare, though the plan in hand has two" {
  advice = "In whole meters, the most floor that this crew can finish is 9.0 m², from an opening of"
  expect open_tab("/").texts(css(".advice")) == ["{advice} 7 × 7 m. It has no day to spare."]
}

// The largest trench takes a day for each layer and one to fill in, and has nothing to record.
test "the advice counts its days to spare as the headline does" {
  (days_a_week, spare) = each((4, "1 day"), (7, "4 days"))
  var pit = small_pit().with_thickness(0, 5)
  for edit layer in pit.layers { (layer.pace, layer.sheets) = (50_000, 0) }
  (pit.rates.backfill_a_day, pit.rates.floor_sheets) = (50_000, 0)
  (pit.calendar.weeks, pit.calendar.days_a_week) = (1, days_a_week)

  tab = open_tab("/")
  save_plan(tab, pit)
  expect tab.has_text(css(".advice"), "It has {spare} to spare.")
  tab.click("Try 20 × 12 m")
  expect shown.answer(tab) == "Yes, with {spare} to spare."
}

test "the legend gives each color its own meaning, and the axes run as the squares do" {
  tab = open_tab("/")
  expect tab.texts(css("li.outcome-fits")) == ["Fits, with this many m² of floor"]
  expect tab.texts(css("li.outcome-late")) == ["Time runs out"]
  expect tab.texts(css("li.outcome-too_narrow")) == ["The sides close in"]
  labels = tab.texts(css(".map > span")).filter_map(text => text.to_int())
  expect labels == List.filled_by(11, at => 12 - at) + List.filled_by(19, at => 2 + at)
}

// Two steps of 3 m on each side use up all 12 m of the broadest opening.
test "more weeks aren't advised when the sides close in on every opening" {
  tab = open_tab("/")
  enter(tab, "Width of a step", "3")
  expect tab.count(css(".square.outcome-too_narrow")) == 11 * 19
  expect not tab.has_text(css(".advice"), "Try more weeks")
}

// There are two steps. At 2.8 m each, only a width of 12 m leaves the 0.8 m that digging needs.
test "the advice blames whatever the map shows to be in the way" {
  set_time_limit(120s)
  tab = open_tab("/")
  var pit = small_pit().with_thickness(0, 250)
  for step_width in [0, 280, 281] {
    for weeks in [1, 12] {
      (pit.trench.step_width, pit.calendar.weeks) = (step_width, weeks)
      save_plan(tab, pit)
      (fitting, late) =
        (tab.count(css(".square.outcome-fits")), tab.count(css(".square.outcome-late")))
      expect tab.has_text(css(".advice"), "the most floor") == (fitting > 0)
      expect tab.has_text(css(".advice"), "Try more weeks") == (fitting == 0 and late > 0)
      expect tab.has_text(css(".advice"), "The sides close in") == (fitting + late == 0)
    }
  }
}

test "with a halt, a late square has its layer's tint and tip, and the rest stay as they were" {
  tab = open_tab("/")
  unchanged = css(".advice, .square")
  before = tab.texts(unchanged)
  expect tab.count(css(".halted, .halts, .halting")) == 0

  tab.type("If time runs out", "Call a halt")
  expect tab.texts(unchanged) == before and tab.count(css(".halting .square.outcome-fits")) == 17
  expect tab.attribute(css(`.halted.soil-burnt[data-tip^="11 × 7 m"]`), "data-tip")
    == "11 × 7 m: halt at 1.91 m, in the Burnt daub"
  expect tab.attribute(css(`.halted.soil-rubble[data-tip^="20 × 12 m"]`), "data-tip")
    == "20 × 12 m: halt at 0.72 m, in the Medieval rubble"
  expect tab.count(css(`.outcome-too_narrow:not(.halted)[data-tip="20 × 4 m"]`)) == 1
  expect tab.texts(css(".halts li"))
    == ["Medieval rubble", "Flood silt", "Roman midden", "Burnt daub", "Iron Age yard"]
  expect tab.texts(css(".halts .soil-silt")) == ["Flood silt"]

  tab.click("Remove Iron Age yard")
  expect tab.count(css(".halted.soil-clay")) == 0 and tab.count(css(".square")) == 11 * 19
}

test "a late square with no halt keeps its plain tint" {
  tab = open_halted(800, 600)
  tab.type("Diggers", "8")
  expect tab.count(css(`.outcome-late[data-tip="11 × 7 m"]`)) == 1
  expect tab.count(css(".halted, .halts")) == 0
}

fn square(sides: Str) -> Text { css(".square[data-tip=\"{sides}\"]") }

test "a square with less than a square meter of floor says so" {
  tab = open_tab("/")
  enter(tab, "Width of a step", "1.05")
  expect tab.texts(square("5 × 5 m")) == ["<1"]
  expect tab.texts(css(".square")).count(label => label == "<1") == 1
  tab.click(square("5 × 5 m"))
  expect shown.answer(tab) == "Yes, with 15 days to spare."
  expect shown.floor(tab).value == "0.6 m²" and shown.floor(tab).note == "of 25.0 m² opened"
}

test "of two openings with the same floor, the advice names the narrower" {
  tab = open_tab("/")
  enter(tab, machine_rate, "100")
  for sides in ["9 × 6 m", "6 × 9 m"] { expect tab.texts(square(sides)) == ["10"] }
  expect tab.has_text(css(".advice"), "from an opening of 9 × 6 m. It has no day to spare.")
}
