import test_tabs { BrowserTab, css, open_tab, role, wait }
import ./shown
import ./visits { enter, machine_rate, open_halted, open_trench }

with test_tabs

fn height(tab: BrowserTab, chart: Str, day: Int) -> Text? {
  tab.attribute(css(`.chart-` + chart + ` .column[x="` + "{day - 1}" + `"]`), "height")
}

// On day 1, six diggers take 12 m³ from 48 m² of topsoil. It loosens by 25%, and gives 3.6 trays.
test "each chart draws its own series" {
  tab = open_tab("/")
  expect ["depth", "spoil", "trays"].map(chart => height(tab, chart, 1)) == ["25", "1500", "360"]
  expect [2, 5, 21, 28].map(day => height(tab, "depth", day)) == ["30", "80", "260", "0"]
  expect [23, 24].map(day => height(tab, "spoil", day)) == ["11320", "8620"]
  expect tab.attribute(css(`.chart-spoil .column[x="0"]`), "y") == "10500"
  expect tab.texts(css(".chart-spoil .axis span")) == ["120 m³", "0"]
  expect tab.attribute(css(`.chart-crew .job-recording[x="0"]`), "y") == "1"
  expect tab.attribute(css(`.chart-crew .job-recording[x="0"]`), "height") == "2"
}

test "the charts mark the rain, the morning of the deadline, and an overrun" {
  tab = open_tab("/")
  expect tab.count(css(".chart-depth .rain")) == 3 and tab.count(css(".overrun")) == 0
  expect tab.attribute(css(".chart-depth .deadline"), "x1") == "25"
  tab.type("Weeks", "5")
  expect tab.attribute(css(".chart-depth .deadline"), "x1") == "20"
  expect tab.attribute(css(".chart-depth .overrun"), "x") == "25"
  expect tab.attribute(css(".chart-depth .overrun"), "width") == "3"
}

test "choosing a day shows it in the readings and in the section" {
  tab = open_tab("/")
  tab.type("Day", "1")
  expect tab.texts(css("figcaption b")) == ["0.25 m", "15.0 m³", "4 trays"]
  expect tab.texts(css(".chart-crew .swatch")) == ["6 digging", "2 recording", "1 idle"]
  expect tab.attribute(css(".hole"), "points") == "95.9,132.0 95.9,152.0 364.1,152.0 364.1,132.0"
  tab.type("Day", "25")
  expect tab.texts(css(".today")) == ["Day 25, Fri 6 Aug. Backfilling."]
  expect tab.texts(css(".account"))
    == ["88.0 m³ dug loosens to 113.2 m³: 59.2 m³ on the heap and 54.0 m³ returned."]
  expect tab.texts(css(".heap text")) == ["Spoil, 59.2 m³"]

  // That leaves 46.0 m³ of the hole open, which is 95 cm of its top step.
  expect (tab.attribute(css(".backfill .tint"), "points") else "").starts_with("95.9,208.0 ")
}

test "a late plan's days can be chosen until its trench is closed, and say if they're past the end" {
  tab = open_trench(900, 600)
  tab.type("Day", "30")
  expect tab.texts(css(".today")) == ["Day 30, Fri 13 Aug. Backfilling."]
  tab.type("Day", "31")
  expect tab.texts(css(".today")) == ["Day 31, Mon 16 Aug (past the end). Backfilling."]
  expect tab.has_text(css(".account"), ": 48.1 m³ on the heap and 81.0 m³ returned.")
  expect tab.attribute("Day", "max") == "33"
}

// The days are of digging, rain, waiting for records, recording the floor, backfilling and closure.
test "the crew's chart gives each of the nine people one job, on every kind of day" {
  tab = open_tab("/")
  for (day, jobs) in [
    (2, "6 digging, 2 recording, 1 washing"),
    (11, "4 washing, 5 idle"),
    (18, "2 recording, 4 washing, 3 idle"),
    (22, "2 recording, 4 washing, 3 idle"),
    (24, "9 backfilling"),
    (29, "4 washing, 5 idle"),
  ] {
    tab.type("Day", "{day}")
    expect tab.texts(css(".chart-crew .swatch")).join(", ") == jobs
    var drawn = List<Text>()
    for job in Job.all {
      bar = css(".chart-crew .column.job-{job.name}[x=\"{day - 1}\"]")
      if tab.count(bar) > 0 {
        drawn.push("{tab.attribute(bar, "height") else ""} {job.name}")
      }
    }

    expect drawn.join(", ") == jobs
  }
}

test "the season plays, pauses, stops at its end and can be played again" {
  tab = open_tab("/")
  tab.click("Play the season")
  wait(1s)
  tab.click("Pause")
  wait(1s)
  expect tab.value("Day") == "4"
  tab.click("Play the season")
  wait(10s)
  expect tab.value("Day") == "30"
  tab.click("Play the season")
  expect tab.value("Day") == "1"
}

test "changing the plan during play goes back to the deepest day" {
  tab = open_tab("/")
  tab.type("Day", "29")
  tab.click("Play the season")
  tab.type("Weeks", "1")
  wait(2s)
  expect tab.value("Day") == "5" and tab.is_visible("Play the season")
}

test "pointing at a chart previews a day, and a click keeps it" {
  tab = open_tab("/")
  tab.point_at(css(".chart-depth svg"), 0.5, 10.0)
  expect tab.value("Day") == "1"
  tab.hover(css("h1"))
  expect tab.value("Day") == "21"
  tab.point_at(css(".chart-depth svg"), 0.5, 10.0)
  tab.pointer_down()
  tab.pointer_up()
  tab.hover(css("h1"))
  expect tab.value("Day") == "1"
}

test "the axis is dated, the deadline is flagged, and days have their layer's tint" {
  tab = open_tab("/")
  expect tab.texts(css(".week")) == ["5 Jul", "12 Jul", "19 Jul", "26 Jul", "2 Aug", "9 Aug"]
  expect (tab.attribute(css(".flag"), "style") else "").contains("83.33")
  expect tab.count(css(".chart-spoil .soil-rubble")) == 3
  expect tab.count(css(".chart-spoil .job-backfilling")) == 5
}

test "no tint is drawn over the pinned plan's line" {
  tab = open_tab("/")
  tab.click("Pin this plan")
  tab.type("Weeks", "5")
  tab.click(role(:button, "Roman midden"))
  for tint in [".veil", ".lit", ".overrun"] {
    expect tab.count(css("{tint} ~ .pinned")) == 3 and tab.count(css(".pinned ~ {tint}")) == 0
  }
}

// The trench is closed for the last two days, on which four people wash and five are idle.
test "the legend names idle, whose tint is kept for people" {
  tab = open_tab("/")
  expect tab.texts(css(".legend .job-idle, .legend .past-the-end")) == ["idle", "past the end"]
  expect tab.count(css(".chart-trays .stage-closed")) == 2
  expect tab.count(css(".column.job-idle")) == tab.count(css(".chart-crew .column.job-idle"))
}

fn evening(tab: BrowserTab, day: Int) -> Text {
  tab.type("Day", "{day}")
  tab.texts(css(".today")).join("") + " " + tab.texts(css(".chart-crew .swatch")).join(", ")
}

test "a halted season is recorded and filled in, and plays to the last evening" {
  tab = open_halted(1100, 700)
  expect tab.texts(css(".today")) == ["Day 22, Tue 3 Aug. Burnt daub: digging."]
  expect tab.texts(css("figcaption b"))[..2] == ["1.91 m", "159.9 m³"]
  expect [23, 24, 29, 30].map(day => evening(tab, day)) == [
    "Day 23, Wed 4 Aug. Burnt daub: recording after the halt. 2 recording, 4 washing, 3 idle",
    "Day 24, Thu 5 Aug. Backfilling. 9 backfilling",
    "Day 29, Thu 12 Aug. Backfilling. 9 backfilling",
    "Day 30, Fri 13 Aug. Trench closed. 4 washing, 5 idle",
  ]
  expect tab.has_text(css(".account"), "0.0 m³ on the heap and 159.9 m³ returned")
  tab.click("Play the season")
  wait(20s)
  expect tab.value("Day") == "30" and tab.count(css(".overrun")) == 0
  expect tab.count(css(`line.halt[x1="21.5"]`)) == 4 and tab.count(css(`.deadline[x1="24"]`)) == 4

  tab.type("If time runs out", "Work on")
  expect tab.count(css(".charts .halt")) == 0 and tab.attribute("Day", "max") == "48"
}

test "with no sheet due, backfilling starts the morning after the halt, and waits out the rain" {
  tab = open_halted(1100, 700)
  tab.click("Rain in week 6")
  expect [22, 26, 30].map(day => evening(tab, day)) == [
    "Day 22, Tue 3 Aug. Backfilling. 9 backfilling",
    "Day 26, Mon 9 Aug. Rained off. 4 washing, 5 idle",
    "Day 30, Fri 13 Aug. Backfilling. 9 backfilling",
  ]
  expect height(tab, "spoil", 30) == "0"
}

test "a halt's mark is clear of a deadline on the next morning" {
  tab = open_halted(1100, 700)
  tab.click("Rain in week 6")
  tab.resize(390, 800)
  flags = tab.bounding_boxes(css(".flag"))
  expect flags.size == 2 and not flags[0].overlaps(flags[1])
  halt = tab.bounding_box(css(".chart-depth .halt"))
  expect tab.bounding_box(css(".chart-depth .deadline")).x - halt.x > 4.0
}

// A phone's charts are about 285 px wide, and each mark is 2 px thick.
test "however narrow the days are, a halt's mark stays in its own, clear of the next morning" {
  for span in 2..=84 + 30 {
    gap = 1.0 - halt_mark(1, span)
    expect gap < 1.0 and gap * 285.0 / F64(span) > 2.0
  }
}

test "a halt just above the floor spends no day on recording it" {
  tab = open_halted(900, 600)
  expect tab.count(css(".column.stage-floor")) == 0 and height(tab, "depth", 24) == "251"
  tab.type("If time runs out", "Work on")
  expect tab.count(css(".column.stage-floor")) > 0 and height(tab, "depth", 25) == "260"
}

test "everyone is idle on every day, if the trench isn't opened" {
  tab = open_halted(800, 600)
  tab.type("Diggers", "8")
  expect tab.count(css(`.chart-crew .job-idle[height="9"]`)) == 30
  expect tab.count(css(".charts :is(.halt, .deadline, .flag)")) == 0
  expect evening(tab, 11) == "Day 11, Mon 19 Jul. Trench not opened. 9 idle"
  expect tab.texts(css("figcaption b")) == ["0.00 m", "0.0 m³", "0 trays"]
}

fn machine_captions(tab: BrowserTab, from: Int, to: Int) -> List<Text> {
  var captions = List<Text>()
  for day in from..=to {
    tab.type("Day", "{day}")
    captions.append(tab.texts(css(".today")).filter(text => text.contains("machine")))
  }

  captions
}

test "no caption speaks of a machine that comes to a closed trench" {
  tab = open_tab("/")
  enter(tab, machine_rate, "100")
  expect machine_captions(tab, 1, 30).is_empty()
}

test "the caption gives the machine what the crew leaves, up to its rate" {
  tab = open_trench(900, 600)
  enter(tab, machine_rate, "100")
  tab.type("Day", "28")
  expect tab.texts(css(".today")) == ["Day 28, Wed 11 Aug. Recording the floor."]
  tab.type("Day", "29")
  expect tab.texts(css(".today")) == ["Day 29, Thu 12 Aug. Backfilling."]
  expect machine_captions(tab, 30, 30)
    == ["Day 30, Fri 13 Aug. Backfilling. The machine puts back 75.1 m³."]
  expect tab.texts(css(".chart-crew .swatch")) == ["9 backfilling"]
  expect tab.texts(css(".chart-spoil figcaption b")) == ["0.0 m³"]
  enter(tab, machine_rate, "30")
  expect machine_captions(tab, 29, 32)
    == ["Day 30, Fri 13 Aug. Backfilling. The machine puts back 30.0 m³."]
  enter(tab, machine_rate, "76")
  tab.type("Day", "30")
  expect tab.has_text(css(".today"), "The machine puts back 75.1 m³.")
}

test "the machine comes before a last week that's all rain" {
  tab = open_tab("/")
  for week in [3, 6] { tab.click("Rain in week {week}") }
  tab.type("Days lost", "5")
  tab.type("One person backfills", "2")
  enter(tab, machine_rate, "50")
  expect machine_captions(tab, 21, 30)
    == ["Day 25, Fri 6 Aug. Backfilling. The machine puts back 23.2 m³."]
  expect shown.answer(tab) == "Yes, with 5 days to spare."
  expect shown.deadline(tab).value == "Tue 3 Aug"
  expect shown.deadline(tab).note == "it takes 4 dry days with the machine"
}

// The halt leaves 110.3 m³ of spoil, and the crew has nine days to put back 81 m³ of it.
test "a halted season's caption has the machine's share of what was dug" {
  tab = open_halted(800, 600)
  tab.type("One person backfills", "1")
  enter(tab, machine_rate, "30")
  expect machine_captions(tab, 29, 30)
    == ["Day 30, Fri 13 Aug. Backfilling. The machine puts back 29.3 m³."]
}
