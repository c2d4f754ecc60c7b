import test_tabs { BrowserTab, css, open_tab }
import ./shown
import ./visits { enter, machine_rate, open_halted, open_trench }

with test_tabs

test "a narrow trench closes in above the floor" {
  tab = open_tab("/")
  tab.type("Width", "450")
  expect shown.answer(tab) == "No. The sides close in."
  expect shown.reason(tab).contains("below 2.40 m, which is 0.20 m above the floor")
  expect shown.floor(tab).value == "0.0 m²"
  expect shown.floor(tab).note == "of 36.0 m² opened"
  expect tab.texts(css(".floor-note text")) == ["No room to dig below 2.40 m"]
}

test "rain in the last week moves the deadline, and leaves soil on the heap" {
  tab = open_tab("/")
  tab.click("Rain in week 6")
  expect shown.answer(tab) == "Not in time: 1 day over."
  expect shown.deadline(tab).value == "Wed 4 Aug"

  // Four days put back 108 of the 113.2 m³.
  expect shown.reason(tab).contains("but 5.2 m³ is still on the heap")
  tab.click("Rain in week 6")
  expect shown.answer(tab) == "Yes, with 2 days to spare."
}

test "a late plan's floor isn't called within reach, however late it is" {
  (weeks, answer) = each(("6", "18 days over."), ("1", "more than 30 days over."))
  tab = open_tab("/")
  expect shown.floor(tab).heading == "Floor within reach"
  for (slider, amount) in [("Length", "1100"), ("Width", "700"), ("Weeks", weeks)] {
    tab.type(slider, amount)
  }

  expect shown.answer(tab) == "Not in time: {answer}"
  expect shown.floor(tab).heading == "Floor it would finish with more time"
  expect shown.floor(tab).value == "21.0 m²"
}

test "a short season ends above the floor" {
  tab = open_tab("/")
  tab.type("Weeks", "1")

  // The topsoil and the rubble take the five days, and week 3's rain is outside the season.
  expect shown.answer(tab) == "Not in time: 20 days over."
  expect shown.reason(tab).contains("still 1.80 m above the floor")
}

fn answer_and_remedy(tab: BrowserTab) -> (Text, Text?) { (shown.answer(tab), shown.remedy(tab)) }

test "a plan that would leave its trench open is told when to halt, and no other is" {
  set_time_limit(120s)
  expect answer_and_remedy(open_trench(1100, 700))
    == (
      "Not in time: 18 days over.",
      "Call a halt on Tue 3 Aug, at 1.91 m, in the Burnt daub, and the trench is closed on Thu 12 Aug.",
    )
  expect answer_and_remedy(open_trench(900, 600))
    == (
      "Not in time: 3 days over.",
      "Call a halt on Thu 5 Aug, at 2.51 m, in the Iron Age yard, and the trench is closed on Fri 13 Aug.",
    )
  expect answer_and_remedy(open_trench(2000, 400))
    == (
      "No. The sides close in.",
      "Call a halt on Mon 2 Aug, at 2.01 m, in the Burnt daub, and the trench is closed on Wed 11 Aug.",
    )
  expect answer_and_remedy(open_trench(800, 400)) == ("No. The sides close in.", none)
  expect answer_and_remedy(open_trench(800, 600)) == ("Yes, with 2 days to spare.", none)
}

test "rain in the last week brings the halt forward, to the foot of a layer" {
  tab = open_trench(1100, 700)
  tab.click("Rain in week 6")
  expect shown.remedy(tab)
    == "Call a halt on Mon 2 Aug, at 1.85 m, at the foot of the Roman midden, and the trench is closed on Fri 13 Aug."
}

test "a lone recorder brings the halt forward, to the foot of a layer" {
  tab = open_tab("/")
  tab.type("Diggers", "7")
  expect shown.remedy(tab)
    == "Call a halt on Thu 29 Jul, at 2.15 m, at the foot of the Burnt daub, and the trench is closed on Wed 11 Aug."
}

test "a crew with no recorders can only dig what needs no sheets" {
  tab = open_tab("/")
  tab.type("Diggers", "8")
  expect shown.remedy(tab) == "Don't open this trench: no day will do for a halt."
  expect shown.floor(tab).heading == "Floor this crew can't finish"
  expect shown.floor(tab).value == "8.0 m²"
  enter(tab, "Records of Topsoil", "0")
  expect shown.remedy(tab)
    == "Call a halt on Mon 5 Jul, at 0.30 m, at the foot of the Topsoil, and the trench is closed on Tue 6 Jul."
  expect shown.floor(tab).heading == "Floor this crew can't finish"
  expect shown.floor(tab).value == "8.0 m²"
}

// Nine people put back 27 m³ a day, so the 159.9 m³ on the heap takes six days.
test "calling the halt changes the deadline and the trays, but not the verdict or the floor" {
  tab = open_halted(1100, 700)
  unchanged = css(".verdict :is(h2, p, dl > :first-child)")
  said = tab.texts(unchanged)
  expect shown.deadline(tab).value == "Fri 6 Aug"
  expect shown.deadline(tab).note == "it takes 6 dry days"
  expect shown.unwashed(tab).value == "104 trays" and shown.unwashed(tab).note == "of 183 found"
  tab.type("If time runs out", "Work on")
  expect shown.deadline(tab).value == "Wed 4 Aug"
  expect shown.deadline(tab).note == "it takes 8 dry days"
  expect shown.unwashed(tab).value == "126 trays"
  expect tab.texts(unchanged) == said and said.size == 4
}

test "a halted season's deadline allows for the rain that follows it" {
  tab = open_halted(1100, 700)
  tab.click("Rain in week 6")
  expect shown.deadline(tab).value == "Tue 3 Aug"
  expect shown.deadline(tab).note == "it takes 6 dry days"
}

test "a trench that's left unopened has no backfill date and no finds" {
  tab = open_halted(800, 600)
  tab.type("Diggers", each("0", "8"))
  expect shown.deadline(tab).value == "No date"
  expect shown.deadline(tab).note == "nothing is dug"
  expect shown.unwashed(tab).value == "0 trays" and shown.unwashed(tab).note == "of 0 found"
}

test "under either choice, a late plan is told how its season ends if the crew works on" {
  tab = open_trench(900, 600)
  tab.type("If time runs out", each("Work on", "Call a halt"))
  expect shown.reason(tab)
    == "If the crew works on, the floor is reached and recorded, but 75.1 m³ is still on the heap on the last evening."
  tab.click("Rain in week 6")
  expect shown.reason(tab)
    == "If the crew works on, the floor is reached, but the season ends before the recording does."
  tab.type("Length", "800")
  tab.type("Weeks", "1")
  expect shown.reason(tab)
    == "If the crew works on, it is still 1.80 m above the floor on the last evening."
}

test "working on isn't spoken of with no recorders, no diggers or no room" {
  tab = open_tab("/")
  tab.type("If time runs out", each("Work on", "Call a halt"))
  tab.type("Diggers", "8")
  expect shown.reason(tab) == "Nobody is recording, so the trench can't be finished."
  tab.type("Diggers", "0")
  expect shown.reason(tab) == "Nobody is digging."
  tab.type("Width", "400")
  expect shown.reason(tab).starts_with("The steps leave no room to dig below 2.40 m")
}

test "a machine puts off the deadline of a crew that closes the trench without it" {
  tab = open_tab("/")
  enter(tab, machine_rate, "100")
  expect answer_and_remedy(tab) == ("Yes, with 2 days to spare.", none)
    and shown.reason(tab).ends_with("by Wed 11 Aug.")
  expect shown.deadline(tab).value == "Fri 13 Aug"
  expect shown.deadline(tab).note == "it takes 1 dry day with the machine"
  enter(tab, machine_rate, "0")
  expect shown.deadline(tab).value == "Mon 9 Aug"
  expect shown.deadline(tab).note == "it takes 5 dry days"
}

test "a late plan fits just when the machine can put back all that the crew would leave" {
  tab = open_trench(900, 600)
  enter(tab, machine_rate, "30")
  expect shown.answer(tab) == "Not in time: 2 days over."
  expect shown.reason(tab).ends_with("but 45.1 m³ is still on the heap on the last evening.")
  expect shown.deadline(tab).value == "Tue 10 Aug"
  expect shown.deadline(tab).note == "it takes 4 dry days with the machine"
  enter(tab, machine_rate, "75")
  expect shown.answer(tab) == "Not in time: 1 day over."
  for rate in ["76", "100"] {
    enter(tab, machine_rate, rate)
    expect answer_and_remedy(tab) == ("Yes, on the very last day.", none)
    expect shown.deadline(tab).value == "Thu 12 Aug"
    expect shown.deadline(tab).note == "it takes 2 dry days with the machine"
  }
}

test "a machine lets the crew dig deeper before its halt" {
  tab = open_halted(800, 600)
  enter(tab, "One person backfills", "1")
  expect (shown.remedy(tab) else "").starts_with("Call a halt on Tue 27 Jul, at 2.15 m,")
  enter(tab, machine_rate, "30")
  expect shown.remedy(tab)
    == "Call a halt on Fri 30 Jul, at 2.37 m, in the Iron Age yard, and the trench is closed on Fri 13 Aug."
  expect tab.attribute(css(".square.current"), "data-tip")
    == "8 × 6 m: halt at 2.37 m, in the Iron Age yard"
}

test "on a phone, the machine's note leaves the three figures level" {
  tab = open_trench(900, 600)
  enter(tab, machine_rate, "30")
  tab.resize(390, 800)
  tops = tab.bounding_boxes(css(".verdict dd:not(.note)")).map(box => box.y)
  expect tops.size == 3 and tops.all(top => (top - tops[0]).abs() < 1.0)
}

const for_whole_trench = "For the whole trench, start backfilling by"

test "beside a halt that isn't called, the deadline is said to be the whole trench's" {
  tab = open_tab("/")
  expect shown.deadline(tab).heading == "Start backfilling by"
  expect shown.deadline(tab).value == "Mon 9 Aug"
  enter(tab, "One person backfills", "0.8")
  expect (shown.remedy(tab) else "").starts_with("Call a halt on Fri 23 Jul,")
  expect shown.deadline(tab).heading == for_whole_trench
  expect shown.deadline(tab).value == "Fri 23 Jul"
  enter(tab, "One person backfills", "0.4")
  expect shown.deadline(tab).heading == for_whole_trench
  expect shown.deadline(tab).value == "No day will do"
  tab.type("If time runs out", "Call a halt")
  expect shown.deadline(tab).heading == "Start backfilling by"
  expect shown.deadline(tab).value == "Thu 15 Jul"
  enter(tab, "One person backfills", "0.8")
  expect shown.deadline(tab).heading == "Start backfilling by"
  expect shown.deadline(tab).value == "Tue 27 Jul"
}

// The openings fit, are late, close in with time to spare, and close in too late.
test "the deadline is headed as the whole trench's just when other advice stands beside it" {
  set_time_limit(120s)
  (length, width) = each((800, 600), (1100, 700), (800, 400), (2000, 400))
  tab = open_trench(length, width)
  for diggers in ["6", "8", "0"] {
    tab.type("Diggers", diggers)
    tab.type("If time runs out", "Work on")
    has_advice = shown.remedy(tab) is not none
    expect shown.deadline(tab).heading
      == (if has_advice { for_whole_trench } else { "Start backfilling by" })
    tab.type("If time runs out", "Call a halt")
    expect shown.deadline(tab).heading == "Start backfilling by"
  }
}

test "the longer heading needs no scrolling sideways, and leaves a phone's figures level" {
  set_time_limit(120s)
  tab = open_tab("/")
  enter(tab, "One person backfills", "0.4")
  for machine in ["0", "1"] {
    enter(tab, machine_rate, machine)
    expect shown.deadline(tab).heading == for_whole_trench
    expect shown.deadline(tab).value == "No day will do"
    for width in [360, 390, 560, 900] {
      tab.resize(width, 800)
      expect not tab.overflows_horizontally(css("html, .verdict, .verdict dl > div"))
      tops = tab.bounding_boxes(css(".verdict dd:not(.note)")).map(box => box.y)
      expect tops.all(top => (top - tops[0]).abs() < 1.0)
    }
  }
}
